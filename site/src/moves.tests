// When a toss, pick-off, lift or carry is over.
import random
import ./game { Game, Phase }
import ./solver { ticks_a_second }
import ./stall { Mat }
import ./survey { Survey }
import ./toss { Aim }

// It's the same all through one move, and differs from the next one's.
fn at_its_start(phase: Phase) -> Phase {
  match phase {
    :lifting(mat, _) => :lifting(mat, 0)
    :carrying(mat, _) => :carrying(mat, 0)
    else => phase
  }
}

// Plays out the move that's under way, which has 20 seconds, and returns how many it took.
fn finish_move(edit game: Game) -> F64 {
  move = at_its_start(game.phase)
  var ticks = 0
  while at_its_start(game.phase) == move {
    expect ticks < 20 * ticks_a_second
    _ = game.tick()
    ticks += 1
  }

  F64(ticks) / F64(ticks_a_second)
}

fn finish_moves(edit game: Game) {
  while game.phase.is_moving() { _ = finish_move(edit game) }
}

// In a script, "152" or "152/190/0" is a toss, "far" is a trip, and "far-36" picks that basin off.
// A move that isn't offered is skipped.
fn begin_move(edit game: Game, word: Str) {
  (name, width) = word.cut('-')
  if Mat.from_name(name) is some(mat) {
    wanted = width else return game.send_porter(mat)
    loose = game.survey.findings.find_where(
      found => found.is_on(mat) and found.is_loose() and "{found.width}" == wanted
    )
    if loose is some(position) { game.pick_off(position) }
    return
  }

  match word.split('/').list().filter_map(part => part.to_int()) {
    [reach] => game.toss(Aim(reach, 190, 0))
    [reach, arc, spin] => game.toss(Aim(reach, arc, spin))
    else => panic("it's a toss")
  }
}

fn play(edit game: Game, script: Str) {
  for word in script.words() {
    begin_move(edit game, word)
    finish_moves(edit game)
  }
}

fn expect_report(edit game: Game) {
  while game.phase == :aiming { play(edit game, "254") }
  game.call_porter()
  finish_moves(edit game)
  tally = game.tally() else panic("the report has come")
  expect tally.carried + tally.left + tally.spilled == 24
}

test "a night that's all heaped short of the near mat comes to its report" {
  set_time_limit(5m)
  var game = Game(:night(896), 0)
  play(edit game, "110 ".repeat(13) + "near " + "110 ".repeat(11))
  expect_report(edit game)
}

test "a toss onto a heap ends, and the next basin comes to hand" {
  set_time_limit(5m)
  var game = Game(:night(469), 0)
  play(edit game, "110 ".repeat(23))
  expect game.phase == :aiming and game.in_hand()?.width == 60
}

test "a night that ends with a swaying pile comes to its report" {
  set_time_limit(5m)
  var game = Game(:night(538), 0)
  play(edit game, """
    155/187/-35 251/190/-85 254/159/0 255/190/-40 middle 251/190/-125 354/164/-145 255/190/-165
    357/148/-115 255/167/145 354/160/50 far-36 356 middle 357 355/190/-125 252/190/45 354/173/140
    middle-68 154/194/0 far 256/190/40 255/194/80 middle 152/190/85 357/190/-160 355/190/40 354
    250/190/-40 152/190/-125 252/190/85 150/190/40
    """)
  expect_report(edit game)
}

test "an evening's toss or lift that won't settle gets all 20 seconds, and is measured as it lies" {
  var tossed = Game(:evening(:monday), 0), lifted = Game(:evening(:monday), 0)
  play(edit tossed, "215/183/7")
  begin_move(edit tossed, "212/198/-25")
  expect finish_move(edit tossed) == 20.0 and tossed.in_hand()?.width == 68
  expect tossed.survey == Survey(tossed.world.basins())

  play(edit lifted, "209/182/-28 182/170/5 230/191/-25 181/172/-29 224/170/22")
  lifted.call_porter()
  var seconds = List<F64>()
  while lifted.phase.is_moving() { seconds.push(finish_move(edit lifted)) }
  expect seconds.has(20.0) and lifted.tally()?.total() == 5
}

// Five more seconds of physics change no basin's place or role, and no height by over a millimeter.
fn expect_at_rest(game: Game) {
  var world = copy game.world
  for _ in 0..5 * ticks_a_second { _ = world.tick() }
  later = Survey(world.basins())
  expect later.findings.map(found => found.place) == game.survey.findings.map(found => found.place)
  for mat in Mat.all {
    expect (later.height(mat) - game.survey.height(mat)).abs() <= 1
  }
}

// The tosses are all around one mat, so that many catch a rim or the mat's end.
test "after a toss, a pick-off or a trip, the basins stay as they were measured" {
  set_time_limit(5m)
  var rng = random.new(each(1, 2, 3))
  for _ in 0..100 {
    var game = Game(:night(rng.between(1, 999)), 0)
    for move in 0..6 {
      match move {
        4 => game.pick_off(game.survey.findings.find_where(found => found.is_loose()) else continue)
        5 => game.send_porter(:middle)
        else => game.toss(Aim(rng.between(214, 294), rng.between(160, 205), rng.between(-170, 170)))
      }

      finish_moves(edit game)
      expect_at_rest(game)
    }
  }
}

test "an ordinary toss is over within three seconds" {
  var game = Game(:night(1), 0)
  for reach in [152, 152, 152, 254, 254, 356, 254, 152] {
    game.toss(Aim(reach, 190, 0))
    expect finish_move(edit game) <= 3.0
  }
}
