import math { pi }
import ./poses { posed }

test "a basin is as wide as its number says" (width: Width) {
  rims = posed(width, 100.0, 0.0).outline()
  expect (rims[5].x - rims[0].x + thickness).is_near(F64(width), 0.001)
}

test "the top follows the basin as it turns" {
  // A 50 is 16 deep, with its center 4.8 above its floor, and the metal adds 0.8.
  expect posed(50, 0.0, 100.0).top().is_near(112.0, 0.001)
  expect posed(50, 0.0, 100.0, degrees: 180.0).top().is_near(105.6, 0.001)
  expect posed(50, 0.0, 100.0, degrees: 90.0).top().is_near(125.0, 0.001)
}

test "whole turns don't change which way up a basin is" {
  upright = posed(60, 0.0, 0.0)
  expect posed(40, 0.0, 0.0, degrees: each(0.0, 44.0, -44.0, 360.0, -700.0)).is_same_way_up(upright)
  expect not posed(40, 0.0, 0.0, degrees: each(46.0, -46.0, 180.0, 540.0)).is_same_way_up(upright)
  expect Basin { ..upright, angle: 3.0 * pi }.is_upside_down() and not upright.is_upside_down()
}

test "a basin is inside another only when all of its foot is" {
  host = posed(60, 0.0, 0.0)
  expect posed(40, 0.0, 0.5).is_inside(host)
  expect not posed(40, 0.0, 18.0).is_inside(host)
  expect not posed(40, 20.0, 10.0).is_inside(host)
  expect not posed(40, 0.0, -4.0).is_inside(host)
}

test "a lid is upside down, wider and on top" {
  pot = posed(40, 0.0, 0.0)
  expect posed(60, 3.0, 8.0, degrees: 180.0).covers(pot)
  expect not posed(60, 3.0, 8.0).covers(pot)
  expect not posed(32, 3.0, 8.0, degrees: 180.0).covers(pot)
  expect not posed(60, 3.0, -8.0, degrees: 180.0).covers(pot)
  expect not posed(60, 55.0, 8.0, degrees: 180.0).covers(pot)
}

test "a basin's outside is under its floor and beside its walls, whichever way it's turned" {
  // A 50 has its floor 4.8 below its center, and its rims 11.2 above and 24.2 to each side.
  degrees = each(0.0, 40.0, -120.0)
  (basin, turn) = (posed(50, 0.0, 0.0, degrees), heading(degrees.to_radians()))
  for point in [vec2(0.0, -5.6), vec2(24.5, 10.0), vec2(-24.5, 10.0)] {
    expect basin.has_on_outside(point.rotate(turn))
  }

  for point in [vec2(0.0, -4.0), vec2(22.8, 10.0), vec2(23.6, 11.7), vec2(-23.6, 11.7)] {
    expect not basin.has_on_outside(point.rotate(turn))
  }
}

test "upside down means within 45 degrees" {
  expect posed(40, 0.0, 0.0, degrees: each(136.0, -136.0, 224.0)).is_upside_down()
  expect not posed(40, 0.0, 0.0, degrees: each(134.0, -134.0, 226.0, 91.0)).is_upside_down()
}

test "either end of the foot can be what sticks out" {
  // A 40's foot ends 12 to each side. Just under the rim of a 60, the hollow is 28 to each side.
  (host, side) = (posed(60, 0.0, 0.0), each(-1.0, 1.0))
  expect posed(40, side * 15.0, 15.0).is_inside(host)
    and not posed(40, side * 18.0, 15.0).is_inside(host)
}

test "a lid covers only what has its center under the mouth" {
  (lid, side) = (posed(60, 0.0, 8.0, degrees: 180.0), each(-1.0, 1.0))
  expect lid.covers(posed(40, side * 29.0, 0.0)) and not lid.covers(posed(40, side * 31.0, 0.0))
  expect not lid.covers(posed(60, 0.0, 0.0))
}
