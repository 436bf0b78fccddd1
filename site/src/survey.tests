import math { pi }
import vectors { vec2 }
import ./basin { depth, thickness }

// An upright basin whose underside is `lift` above the mats.
fn upright(width: Width, x: F64, lift: F64) -> Basin {
  Basin { width, center: vec2(x, stall.mat_level + lift + thickness / 2.0 + 0.3 * depth(width)) }
}

// An upside-down basin whose rim is `lift` above the mats.
fn upturned(width: Width, x: F64, lift: F64) -> Basin {
  y = stall.mat_level + lift + thickness / 2.0 + 0.7 * depth(width)
  Basin { width, center: vec2(x, y), angle: pi }
}

fn places(basins: [Basin]) -> List<Place> { Survey(basins).findings.map(found => found.place) }

const middle: F64 = Mat.middle.x

test "an empty stall has no stacks" {
  survey = Survey([])
  expect survey.spilled().is_empty()
  expect Mat.all.all(mat => survey.stack(mat).is_empty() and survey.height(mat) == 0)
}

test "each basin nests in the one that it rests in, whatever their order in the list" {
  basins = [upright(30, middle, 3.2), upright(50, middle, 1.6), upright(60, middle, 0.0)]
  expect places(basins)
    == [:stacked(:middle, :nested(1)), :stacked(:middle, :nested(2)), :stacked(:middle, :base)]

  // The 60 is 18.2 deep and 1.6 thick, and the others end below its rim.
  expect Survey(basins).height(:middle) == 198
  expect Survey(basins).height(:near) == 0
}

test "a big basin on a small one is perched, and their heights add up" {
  basins = [upright(30, middle, 0.0), upright(60, middle, 13.2)]
  expect places(basins) == [:stacked(:middle, :base), :stacked(:middle, :perched)]
  expect Survey(basins).height(:middle) == 132 + 198
}

test "a basin isn't nested in one of its own width" {
  expect places([upright(50, middle, 0.0), upright(50, middle, 3.9)])[1]
    == :stacked(:middle, :perched)
}

test "a basin that's upside down in a wider one isn't nested" {
  expect places([upright(68, middle, 0.0), upturned(30, middle, 1.6)])[1]
    == :stacked(:middle, :perched)
}

test "a basin on a smaller one isn't nested in the big one around them both" {
  basins = [upright(68, middle, 0.0), upright(24, middle, 1.6), upright(44, middle, 13.5)]
  expect basins[2].is_inside(basins[0])
  expect places(basins)[2] == :stacked(:middle, :perched)
}

test "a wide basin upside down over a narrow one is a lid, and nests nothing" {
  basins = [upright(30, middle, 0.0), upturned(60, middle, 0.0)]
  expect places(basins) == [:stacked(:middle, :base), :stacked(:middle, :lid)]
  expect places([upturned(30, middle, 0.0), upturned(60, middle, 0.0)]) == places(basins)
}

test "basins on the ground are spilled, even one inside another" {
  basins = [upright(60, middle, -stall.mat_level), upright(40, middle, 1.6 - stall.mat_level)]
  expect places(basins) == [:spilled, :spilled]
  expect Survey(basins).spilled().size == 2 and Survey(basins).height(:middle) == 0
}

test "a basin that bridges two mats is in the nearer stack, with all that it holds" {
  between = (Mat.near.x + middle) / 2.0
  expect places([upright(68, between + 2.0, 0.0), upright(24, between - 3.0, 1.6)])
    == [:stacked(:middle, :base), :stacked(:middle, :nested(0))]
  expect places([upright(68, between - 2.0, 0.0)]) == [:stacked(:near, :base)]
}

test "a tower is one stack to its very top, whatever its order in the list" {
  // Each 68 stands 21.56 high, and they're upright and upside down by turns.
  tower = List.filled_by(12, i => if i % 2 == 0 {
    upright(68, middle, 21.56 * F64(i))
  } else {
    upturned(68, middle, 21.56 * F64(i))
  })

  for basins in [tower, tower.reversed()] {
    expect Survey(basins).stack(:middle).size == 12 and Survey(basins).height(:middle) == 2587
  }
}

test "a basin that lies on two stacks is in the nearer, with all that it holds" {
  between = (Mat.near.x + middle) / 2.0
  (left, right) = (upturned(30, between - 24.0, 0.0), upturned(30, between + 24.0, 0.0))
  for (aside, mat) in [(2.0, Mat.middle), (-2.0, Mat.near)] {
    (bridge, held) = (upright(68, between + aside, 13.2), upright(24, between - aside, 14.8))
    expect rests_on(bridge, left) and rests_on(bridge, right)
    expect places([left, right, bridge, held])[2..]
      == [:stacked(mat, :perched), :stacked(mat, :nested(2))]
    expect places([held, bridge, right, left])[..2]
      == [:stacked(mat, :nested(1)), :stacked(mat, :perched)]
  }
}

test "a basin is spilled if nothing holds it up, or only a fallen one does" {
  expect places([upright(60, middle, 0.0), upright(40, middle, 60.0)])[1] == :spilled

  (fallen, above) = (upturned(60, 203.0, -19.8), upright(30, 203.0, 0.0))
  expect rests_on(above, fallen) and places([fallen, above]) == [:spilled, :spilled]
}

test "a lid that's tipped up nests nothing, though a narrower basin lies on its lower wall" {
  lid = Basin { width: 60, center: vec2(200.6, 87.33), angle: 140.0.to_radians() }
  for (offset, degrees) in [(vec2(1.0, -17.0), 140.0), (vec2(6.0, -13.0), 110.0)] {
    under = Basin { width: 40, center: lid.center + offset, angle: degrees.to_radians() }
    expect under.is_inside(lid) and under.is_same_way_up(lid) and rests_on(under, lid)
    expect places([lid, under]) == [:stacked(:middle, :lid), :stacked(:middle, :perched)]
  }
}

test "an upside-down basin over another stack's basin is no lid, but a bottom basin" {
  (over, under) = (upturned(68, 190.0, 0.0), upright(24, 221.0, 0.0))
  expect over.covers(under)
  expect places([over, under]) == [:stacked(:near, :base), :stacked(:middle, :base)]
}

test "an upside-down basin over a spilled one is no lid" {
  basins = [upturned(60, middle, 0.0), upright(30, middle, -stall.mat_level)]
  expect basins[0].covers(basins[1]) and places(basins) == [:stacked(:middle, :base), :spilled]
}

test "basins side by side are both at the bottom, and one across them isn't" {
  basins = [
    upright(24, middle - 15.0, 0.0),
    upright(24, middle + 15.0, 0.0),
    upright(50, middle, 11.9),
  ]
  expect places(basins)
    == [:stacked(:middle, :base), :stacked(:middle, :base), :stacked(:middle, :perched)]
}
