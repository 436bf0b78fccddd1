import ./spears { is_speared }
import ./world { World }

test "an arc peaks at the height that was chosen, and comes down where it was aimed" (aim: Aim) {
  centers = List.filled_by(
    400,
    i => in_the_air(DealtBasin { width: 40 }, aim, F64(i) * tick_seconds).center,
  )
  peak = centers.max_by(center => center.y) else panic("there are 400")
  landing = centers.first_where(center => center.y < target_level) else panic("it never came down")
  expect peak.y.is_near(F64(aim.arc), 0.01)
  expect peak.x.is_near(aim.peak().x, 1.5)
  expect landing.x.is_near(F64(aim.reach), 2.5)
}

test "a tossed basin follows the flight that was shown, and then hits something" (
  aim: Aim,
  width: Width,
  tilt: i8,
) {
  dealt = DealtBasin { width, tilt }
  path = flight(dealt, aim, [])
  var world = World()
  world.add(launch(dealt, aim))
  for shown in path[1..] {
    expect world.tick() is none
    actual = world.basins()[0]
    expect (actual.center - shown.center).length() < 0.01
      and actual.angle.is_near(shown.angle, 0.001)
  }

  // It may only graze the end of a mat, but it's never far from what stopped the flight.
  last = path[path.size - 1].outline()
  nearby = Mat.all.map(mat => mat.outline()) + [stall.ground]
  expect nearby.any(other => not gaps.between(last, other, 4.0).is_empty())
}

test "a flight ends where it grazes the end of a mat" {
  path = flight(DealtBasin { width: 35 }, Aim(398, 135, 0), [])
  expect path[path.size - 1].center.y > stall.mat_level
}

test "a flight ends at a basin that's in its way" {
  (dealt, aim) = (DealtBasin { width: 40 }, Aim(254, 200, 0))
  blocker = Basin { width: 60, center: vec2(240.0, 110.0) }
  expect flight(dealt, aim, [blocker]).size < flight(dealt, aim, []).size - 20
}

test "spin is clockwise, in degrees a second" {
  expect in_the_air(DealtBasin { width: 40, tilt: 30 }, Aim(254, 200, 120), 0.5).angle
    .to_degrees()
    .is_near(-90.0, 0.001)
}

expect Aim(0, 999, -999) == Aim { reach: 110, arc: 205, spin: -360 }
expect Aim(214, 180, 0).mat() == Mat.middle and Aim(213, 180, 0).mat() is none

// Tosses the basins in turn, and gives where they settle.
fn landed(tosses: [(DealtBasin, Aim)]) -> List<Basin> {
  var world = World()
  for (dealt, aim) in tosses {
    world.add(launch(dealt, aim))
    while not world.is_settled() { _ = world.tick() }
  }

  world.basins()
}

test "a basin that hits the end of a mat from the side isn't left hanging with the mat through it" {
  expect not is_speared(landed([(DealtBasin { width: 60 }, Aim(194, 160, -180))])[0])
}

// Each aim is tried low as well, since a low toss is the likeliest to meet a mat's end.
test "tossed basins never come to rest with a mat through them" (aim: Aim, width: Width, tilt: i8) {
  set_time_limit(2m)
  dealt = DealtBasin { width, tilt }
  expect not landed([(dealt, Aim { ..aim, arc: lowest_arc }), (dealt, aim)]).any(is_speared)
}

test "a spilled basin that stands on edge can reach up in front of a mat" {
  toss = (DealtBasin { width: 65 }, Aim(115, 135, -357))
  standing = landed([toss, toss])[1]
  expect standing.center.y < 30.0 and gaps.do_cross(standing.outline(), Mat.near.outline())
}
