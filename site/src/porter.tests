import ./basin { Basin, Width }
import ./gaps
import ./spears { is_speared }
import ./stall { mat_width }
import ./survey { Survey }
import ./world { Body, World }

// Drops the basins over the middle mat, each with its distance from the center and its angle.
fn dropped(drops: [(Width, F64, F64)]) -> World {
  var world = World()
  for (width, aside, angle) in drops {
    world.add(Body { basin: Basin { width, center: vec2(Mat.middle.x + aside, 115.0), angle } })
    while not world.is_settled() { _ = world.tick() }
  }

  world
}

fn pile(drops: [(Width, F64, F64)]) -> World {
  world = dropped(drops)
  expect Survey(world.basins()).stack(:middle).size == drops.size
  world
}

fn after_lift(take world: World) -> List<Basin> {
  for ticks in 0..lift_ticks { _ = world.tick(hold: hold(:middle, ticks)) }
  while not world.is_settled() { _ = world.tick() }
  world.basins()
}

fn left_after_lift(take world: World) -> List<Int> {
  Survey(after_lift(world)).stack(:middle).map(found => Int(found.width))
}

test "he puts the mat back where it was" {
  last = hold(:far, lift_ticks - 1)
  expect last.center == Mat.far.center() and last.angle.abs() < 0.0001
  expect hold(:far, 400).center.y == Mat.far.center().y + 34.0
}

test "a nest holds, and so does a lid" {
  expect left_after_lift(pile([(64, 0.0, 0.0), (48, 0.0, 0.0), (28, 0.0, 0.0)])) == [64, 48, 28]
  expect left_after_lift(pile([(48, 0.0, 0.0), (56, 0.0, pi)])) == [48, 56]
}

test "a big basin that's loose on a small one slides off" {
  expect left_after_lift(pile([(32, 0.0, 0.0), (68, 3.0, 0.0)])) == [32]
}

// `aside` is a percentage of the room that the widest basin has on the mat, to either side.
data Lying {
  width: Width,
  aside: Int where -100 <= it <= 100,
  is_upside_down: Bool,
  holds_another: Bool,
}

test "a basin or a nest that stands wholly on its mat stays there, wherever that is" (
  lying: Lying,
) {
  set_time_limit(2m)
  footprint = F64(lying.width) * (if lying.is_upside_down { 1.0 } else { 0.6 })
  aside = (mat_width - footprint - 6.0) / 2.0 * F64(lying.aside) / 100.0
  var drops = [(lying.width, aside, if lying.is_upside_down { pi } else { 0.0 })].list()
  if lying.holds_another
      and not lying.is_upside_down
      and Width.of(lying.width - 12) is some(narrower) {
    drops.push((narrower, aside, 0.0))
  }

  expect left_after_lift(pile(drops)) == drops.map(drop => Int(drop.0))
}

// A basin near the middle of the mat, and a wider one that's dropped anywhere from mat to mat.
data Pair {
  under: Int where 24 <= it <= 48,
  under_aside: Int where -15 <= it <= 15,
  over: Int where 52 <= it <= 68,
  over_aside: Int where -60 <= it <= 60,
}

test "no lift leaves a mat through a basin, or one basin through another" (pair: Pair) {
  set_time_limit(3m)
  for angle in [0.0, pi] {
    basins = after_lift(dropped([
      (pair.under, F64(pair.under_aside), 0.0),
      (pair.over, F64(pair.over_aside), angle),
    ]))
    expect not basins.any(is_speared)
      and not gaps.do_cross(basins[0].outline(), basins[1].outline())
  }
}
