// When a toss, pick-off, lift or carry is over.
import random
import ./game { Game }
import ./scripts { Playable, played, read_move }
import ./solver { ticks_a_second }
import ./stall { Mat }
import ./survey { Survey }
import ./toss { Aim }

fn expect_report(edit game: Game) {
  while game.phase == :aiming { game.play("254") }
  game.play("porter")
  tally = game.tally() else panic("the report has come")
  expect tally.carried + tally.left + tally.spilled == 24
}

test "a night that's all heaped short of the near mat comes to its report" {
  set_time_limit(5m)
  var game = played(:night(896), "110 ".repeat(13) + "near " + "110 ".repeat(11))
  expect_report(edit game)
}

test "a toss onto a heap ends, and the next basin comes to hand" {
  set_time_limit(5m)
  game = played(:night(469), "110 ".repeat(23))
  expect game.phase == :aiming and game.in_hand()?.width == 60
}

test "a night that ends with a swaying pile comes to its report" {
  set_time_limit(5m)
  var game = played(:night(538), """
    155/187/-35 251/190/-85 254/159/0 255/190/-40 middle 251/190/-125 354/164/-145 255/190/-165
    357/148/-115 255/167/145 354/160/50 356 middle 357 355/190/-125 252/190/45 354/173/140 154/194/0
    far 256/190/40 255/194/80 middle 152/190/85 357/190/-160 355/190/40 354 250/190/-40 152/190/-125
    """)
  expect_report(edit game)
}

test "an evening's toss or lift that won't settle gets all 20 seconds, and is measured as it lies" {
  var tossed = played(:evening(:monday), "215/183/7")
  tossed.toss(Aim(212, 198, -25))
  expect tossed.settle() == [20.0] and tossed.in_hand()?.width == 68
  expect tossed.survey == Survey(tossed.world.basins())

  var lifted = played(:evening(:monday), "209/182/-28 182/170/5 230/191/-25 181/172/-29 224/170/22")
  lifted.call_porter()
  expect lifted.settle().has(20.0) and lifted.tally()?.total() == 5
}

test "a pick-off that won't settle gets all 20 seconds, and then the basin can be tossed" {
  var game = played(:night(1), "211 209 225 200")
  game.begin(read_move("middle-68"))
  expect game.settle() == [20.0] and game.phase == :aiming and game.in_hand()?.width == 68
  expect game.stack(:middle).map(found => (Int(found.width), found.is_nested()))
    == [(60, false), (44, true), (32, true)]
  expect game.height(:middle) == 244
}

// Five more seconds of physics change no basin's place or role, and no height by over a millimeter.
fn expect_at_rest(game: Game) {
  var world = copy game.world
  for _ in 0..5 * ticks_a_second { _ = world.tick() }
  later = Survey(world.basins())
  expect later.findings.map(found => found.place) == game.survey.findings.map(found => found.place)
  for mat in Mat.all {
    expect (later.height(mat) - game.survey.height(mat)).abs() <= 1
  }
}

// The tosses are all around one mat, so that many catch a rim or the mat's end.
test "after a toss, a pick-off or a trip, the basins stay as they were measured" {
  set_time_limit(5m)
  var rng = random.new(each(1, 2, 3))
  for _ in 0..100 {
    var game = Game(:night(rng.between(1, 999)), 0)
    for move in 0..6 {
      match move {
        4 => game.pick_off(game.survey.findings.find_where(found => found.is_loose()) else continue)
        5 => game.send_porter(:middle)
        else => game.toss(Aim(rng.between(214, 294), rng.between(160, 205), rng.between(-170, 170)))
      }

      game.settle()
      expect_at_rest(game)
    }
  }
}

test "an ordinary toss is over within three seconds" {
  var game = Game(:night(1), 0)
  for reach in [152, 152, 152, 254, 254, 356, 254, 152] {
    game.toss(Aim(reach, 190, 0))
    expect game.settle().sum() <= 3.0
  }
}
