import ./basin { Basin, Width }
import ./stall { mat_width }
import ./survey { Survey }
import ./world { Body, World }

// Drops the basins on the middle mat, each with its distance from the center and its angle.
fn pile(drops: [(Width, F64, F64)]) -> World {
  var world = World()
  for (width, aside, angle) in drops {
    world.add(Body { basin: Basin { width, center: vec2(Mat.middle.x + aside, 115.0), angle } })
    while not world.is_settled() { _ = world.tick() }
  }

  expect Survey(world.basins()).stack(:middle).size == drops.size
  world
}

fn left_after_lift(take world: World) -> List<Int> {
  for ticks in 0..lift_ticks { _ = world.tick(hold: hold(:middle, ticks)) }
  while not world.is_settled() { _ = world.tick() }
  Survey(world.basins()).stack(:middle).map(found => Int(found.width))
}

test "he puts the mat back where it was" {
  last = hold(:far, lift_ticks - 1)
  expect last.center == Mat.far.center() and last.angle.abs() < 0.0001
  expect hold(:far, 400).center.y == Mat.far.center().y + 34.0
}

test "a nest holds, and so does a lid" {
  expect left_after_lift(pile([(64, 0.0, 0.0), (48, 0.0, 0.0), (28, 0.0, 0.0)])) == [64, 48, 28]
  expect left_after_lift(pile([(48, 0.0, 0.0), (56, 0.0, pi)])) == [48, 56]
}

test "a big basin that's perched on a small one slides off" {
  expect left_after_lift(pile([(32, 0.0, 0.0), (68, 3.0, 0.0)])) == [32]
}

// `aside` is a percentage of the room that the widest basin has on the mat, to either side.
data Lying {
  width: Width,
  aside: Int where -100 <= it <= 100,
  is_upside_down: Bool,
  holds_another: Bool,
}

test "a basin or a nest that stands wholly on its mat stays there, wherever that is" (
  lying: Lying,
) {
  set_time_limit(2m)
  footprint = F64(lying.width) * (if lying.is_upside_down { 1.0 } else { 0.6 })
  aside = (mat_width - footprint - 6.0) / 2.0 * F64(lying.aside) / 100.0
  var drops = [(lying.width, aside, if lying.is_upside_down { pi } else { 0.0 })].list()
  if lying.holds_another
      and not lying.is_upside_down
      and Width.of(lying.width - 12) is some(narrower) {
    drops.push((narrower, aside, 0.0))
  }

  expect left_after_lift(pile(drops)) == drops.map(drop => Int(drop.0))
}
