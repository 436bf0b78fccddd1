import ./survey { Place, Survey }

// Lets a basin go above the middle mat, and runs the world until it has settled.
fn World.drop(edit self, width: Width, aside: F64 = 0.0, degrees: F64 = 0.0) {
  center = vec2(Mat.middle.x + aside, 130.0)
  @add(Body { basin: Basin { width, center, angle: degrees.to_radians() } })
  for _ in 0..6 * ticks_a_second {
    _ = @tick()
    if @is_settled() { return }
  }

  panic("the basins didn't settle")
}

fn World.places(self) -> List<Place> { Survey(@basins()).findings.map(found => found.place) }

test "a dropped basin comes to rest on the mat, as tall as it's made" {
  var world = World()
  world.drop(50, degrees: each(0.0, 20.0, 180.0))
  expect world.places() == [:stacked(:middle, :base)]
  expect 175 <= Survey(world.basins()).height(:middle) <= 176
}

test "a basin that misses the mats falls to the ground" {
  var world = World()
  world.drop(40, aside: 190.0)
  expect world.places() == [:spilled]
}

test "a basin that catches the rim slides in" {
  var world = World()
  world.drop(64)
  world.drop(48, aside: each(-13.0, 13.0))
  expect world.places()[1] == :stacked(:middle, :nested(0))
}

test "all twelve sizes nest, largest first" {
  var world = World()
  for i in 0..12 { world.drop(68 - 4 * i, aside: 2.0) }
  for i in 1..12 {
    expect world.places()[i] == :stacked(:middle, :nested(i - 1))
  }
}

type Drop {
  width: Int where 24 <= it <= 44,
  aside: Int where -10 <= it <= 10,
  degrees: Int where -90 <= it <= 90,
}

test "a nest stays a nest, however a narrower basin is dropped into it" (drop: Drop) {
  set_time_limit(2m)
  var world = World()
  world.drop(60)
  world.drop(48)
  world.drop(drop.width, aside: F64(drop.aside), degrees: F64(drop.degrees))
  basins = world.basins()
  if basins[2].is_inside(basins[1]) { expect world.places()[1] == :stacked(:middle, :nested(0)) }
}

test "a big basin on a small one wastes space, or makes a lid" {
  var loose = World(), lidded = World()
  loose.drop(36)
  loose.drop(64)
  expect loose.places()[1] == :stacked(:middle, :loose)
  expect Survey(loose.basins()).height(:middle) > 340

  lidded.drop(36)
  lidded.drop(64, degrees: 180.0)
  expect lidded.places()[1] == :stacked(:middle, :lid)
  expect Survey(lidded.basins()).height(:middle) < 210
}

test "a landing is heard, and a basin at rest is silent" {
  var world = World(), knocks = List<Knock>()
  world.drop(60)
  expect world.tick() is none
  world.add(Body { basin: Basin { width: 40, center: vec2(Mat.middle.x, 130.0) } })
  while not world.is_settled() {
    if world.tick() is some(knock) { knocks.push(knock) }
  }

  expect knocks[0].width == 40 and knocks[0].is_on_metal() and knocks[0].speed > 250.0
}

// Heights are given to the millimeter, so they mustn't be read while anything is still sinking.
test "basins that have settled stay where they are" {
  set_time_limit(2m)
  var world = World()
  world.drop(each(36, 64))
  world.drop(48, aside: each(0.0, 13.0), degrees: each(0.0, 50.0, 90.0))
  settled = world.basins()
  for _ in 0..ticks_a_second { _ = world.tick() }
  for i, basin in world.basins() { expect basin.top().is_near(settled[i].top(), 0.1) }
}

test "a basin counts as moving if its rim does, at a fifth of a millimeter a second" {
  basin = Basin { width: 40, center: Point.zero() }
  for body in [
    Body { basin, spin: each(-0.0012, 0.0012) },
    Body { basin, velocity: vec2(0.0, -0.024) },
  ] {
    expect body.rim_speed() > still_speed
  }
}

test "even a basin that's laid down gently has to lie still for a quarter of a second" {
  var world = World(), ticks = 0
  world.drop(60)
  resting = world.bodies[0]
  world = World()
  world.add(resting)
  while not world.is_settled() {
    _ = world.tick()
    ticks += 1
  }

  expect ticks >= ticks_a_second / 4
}

test "what lay in a basin that's taken drops to the mat, and nothing touches that basin again" {
  var world = World()
  world.drop(60)
  world.drop(44)
  world.take_away([0])
  taken = world.basins()[0]
  while not world.is_settled() { _ = world.tick() }
  expect world.places() == [:taken, :stacked(:middle, :base)]
  expect 162 <= Survey(world.basins()).height(:middle) <= 163

  world.drop(68, degrees: 180.0)
  expect world.places()[2] == :stacked(:middle, :lid) and world.basins()[0] == taken
  expect Survey(world.basins()).height(:middle) < 220
}

test "what lay in a basin that's taken from a nest drops into the one below, and nothing else stirs" {
  var world = World()
  for width in [68, 52, 36] { world.drop(Width(width)) }
  bottom = world.basins()[0]
  world.take_away([1])
  expect not world.is_settled()
  while not world.is_settled() { _ = world.tick() }
  expect world.places() == [:stacked(:middle, :base), :taken, :stacked(:middle, :nested(0))]
  expect (world.basins()[0].center - bottom.center).length() < 0.1
}

// Otherwise the piles that are left would sag for a moment.
test "the other basins keep their pushes when one is taken, and its own soon go" {
  var world = World()
  for width in [68, 52, 36] { world.drop(Width(width)) }
  before = copy world.pushes
  world.take_away([0])
  expect before.any((key, _) => key.0 == 0) and before.any((key, _) => key.0 == 1)
  expect world.pushes == before
  _ = world.tick()
  expect world.pushes.all((key, _) => key.0 == 1) and not world.pushes.is_empty()
}
