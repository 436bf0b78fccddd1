import random
import ./basin { Basin, depth }
import ./evening { Day }
import ./gaps
import ./scripts { Playable, monday_well, played, read_move, rest_of_88, trips_of_88 }
import ./spears { is_speared }

fn solution(day: Day) -> Str {
  match day {
    :monday => monday_well
    :tuesday => "152/190/60 152/190/-80 254/190/-160 254/190/105 152/190/-170 254/190/-55"
    :wednesday => "152 254/190/-160 152/190/50 356/190/-40 254/190/85 152/190/-140 356 254/190/125"
    :thursday => "152/190/-25 254/190/80 152/190/-160 356 254/190/-110 152/190/-165 356/190/40"
    :friday => """
      152 152/190/40 254/190/-80 152/190/-170 356/190/80 254/190/-40 152/190/125 356/190/-170
      """
    :saturday => """
      152/190/80 254 152/190/-120 356/190/-160 254/190/40 152/190/-80 356/190/125 254/190/-40
      152/190/-165 356/190/-170 254/190/55 356/190/-110
      """
    :sunday => "152/190/120 254 152 152/190/-40 254/190/40 254 152/190/85 254 254/190/-125"
  }
}

test "every evening can be won with three stars" {
  set_time_limit(2m)
  for day in Day.all {
    expect played(:evening(day), "{solution(day)} porter").stars() == 3
  }
}

test "a second toss, or an early porter, changes nothing" {
  var game = Game(:evening(:monday), 0)
  game.call_porter()
  expect game.phase == :aiming
  game.toss(Aim(254, 190, 0))
  game.toss(Aim(152, 190, 0))
  expect game.waiting().size == 4 and game.in_hand() is none
  game.settle()
  expect game.in_hand()?.width == 44 and game.verdict(:middle) is none
}

test "the porter has nothing to lift when everything was spilled" {
  game = played(:evening(:monday), "400/135/0 ".repeat(5) + "porter")
  expect game.tally() == Tally { carried: 0, left: 0, spilled: 5, nested: 0 }
  expect game.lifts.is_empty()
}

// Plays a Monday, and gives every verdict that the mat's card shows, in turn.
fn verdicts_shown(tosses: Str, mat: Mat) -> List<Verdict> {
  var game = played(:evening(:monday), tosses), shown = List<Verdict>()
  game.call_porter()
  while game.phase.is_moving() {
    _ = game.tick()
    if game.verdict(mat) is some(verdict) and shown.last() != verdict { shown.push(verdict) }
  }

  shown
}

// In each of these games, lifting a later stack once changed the verdict on this one.
test "a verdict stands, whatever the next lift drops on its stack or knocks off it" {
  set_time_limit(2m)
  dropped_on = "157/190/42 342/190/25 349/190/36 251/190/-25 148/190/-44"
  expect verdicts_shown(dropped_on, :middle) == [:carried]

  knocked_off = "161/190/41 249/190/-12 354/190/-21 154/190/-10 269/190/18"
  expect verdicts_shown(knocked_off, :middle) == [:carried]

  lowered = "145/190/26 240/190/-10 244/190/-41 163/190/36 140/190/34"
  expect verdicts_shown(lowered, :near) == [:too_tall]
}

fn widths(findings: [Finding]) -> List<Int> { findings.map(found => Int(found.width)) }

test "a basin that falls where a stack was passed isn't carried with it" {
  game = played(:evening(:monday), """
    368/190/21 370/190/22 370/190/48 249/190/-46 349/190/-18 porter
    """)
  expect widths(game.before_porter.stack(:middle)) == [32] and widths(game.stack(:middle)) == [32]
  expect widths(game.survey.spilled()) == [52]
  expect game.verdict(:middle) == :carried and game.verdict(:far) == :fell_apart
  expect game.tally() == Tally { carried: 1, left: 3, spilled: 1, nested: 0 }
}

test "a basin that tumbles onto a mat while the porter has it isn't carried with its stack" {
  game = played(:evening(:friday), """
    271/184/-80 398/148/-115 343/142/-275 387/191/120 180/191/-30 359/138/-215 110/148/115
    279/192/-360 porter
    """)
  lift = game.lifts.get(:middle) else panic("he lifted it")
  expect lift.picked_up.stack(:middle).size == 3 and lift.after.stack(:middle).size == 4
  expect game.verdict(:middle) == :carried and game.verdict(:far) == :fell_apart
  expect lift.picked_up.findings[5].is_on(:far) and lift.after.findings[5].is_nested()
  expect widths(game.stack(:middle)) == [64, 68, 52] and widths(game.left_behind(:middle)) == [48]
  expect game.tally() == Tally { carried: 3, left: 1, spilled: 4, nested: 0 } and game.stars() == 0
}

test "a stack that's all knocked off its mat before its turn has fallen apart, unlifted" {
  game = played(:evening(:monday), "175 187 203 217 236 porter")
  expect not game.before_porter.stack(:middle).is_empty() and not game.lifts.has(:middle)
  expect game.verdict(:middle) == :fell_apart and game.verdict(:far) == :empty
}

test "a lid that slides over the end of its mat in a lift doesn't sink through it" {
  var game = played(:evening(:thursday), """
    158/190/-30 248/190/80 151/190/-150 357/190/5 257/190/-105 146/190/165 354/190/55
    """)
  expect game.height(:near) == 274
  game.play("porter")

  // It has slid until it's hooked over the mat's end, and is low enough that way.
  expect not is_speared(game.world.basins()[5]) and widths(game.stack(:near)) == [40, 28, 68]
  expect game.verdict(:middle) == :carried and game.verdict(:far) == :carried
}

test "a basin that bounces up from below a mat's end isn't left hanging on it" {
  game = played(:evening(:wednesday), "139/181/-180 186/143/45 170/182/-130 288/173/170")
  expect not game.world.basins().any(is_speared)
  expect widths(game.survey.spilled()) == [60, 68]
}

test "a well-placed lid holds" {
  game = played(:evening(:thursday), """
    152/190/-25 254/190/80 152/190/-165 356 254/190/-110 152/190/165 356/190/40 porter
    """)
  expect game.stack(:near)[2].is_lid() and game.height(:near) == 216
  expect game.tally()?.carried == 7 and game.stars() == 3
}

fn wild_game(seed: Int) -> Game {
  var rng = random.new(seed)
  (low, high) = if seed % 2 == 0 { (110, 400) } else { (235, 275) }
  tosses = List.filled_by(
    12,
    _ => "{rng.between(low, high)}/{rng.between(135, 205)}/{rng.between(-360, 360)}",
  )
  played(:evening(:saturday), tosses.join(" ") + " porter")
}

fn expect_apart(basins: [Basin]) {
  for i, basin in basins {
    for other in basins[..i] {
      if other.is_taken != basin.is_taken { continue }
      expect gaps.between(basin.outline(), other.outline(), 0.0).all(gap => gap.size > -0.2)
      expect not gaps.do_cross(basin.outline(), other.outline())
    }
  }
}

// In the named games, the porter once crushed a basin between two mats and sent it flying.
test "wild tosses all come to rest, apart, in sight and as tall as the survey says" {
  set_time_limit(3m)
  for seed in [1, 2, 3, 4, 144, 299, 379, 827, 1629] {
    game = wild_game(seed)
    basins = game.world.basins()
    expect game.tally()?.total() == 12 and not basins.any(is_speared)
    expect_apart(basins)
    for i, basin in basins {
      expect basin.outline().all(corner => corner.y > 0.5) and basin.center.x.abs() < 700.0
      expect F64(game.survey.findings[i].top).is_near(plain_top(basin), 0.51)
    }
  }
}

test "a mat that's lowered onto basins gives way, and doesn't crush one through another" {
  game = played(:evening(:monday), "195/202/7 213/193/22 205/201/4 168/184/24 193/176/2 porter")
  expect_apart(game.world.basins())
  expect not game.world.basins().any(is_speared)
}

test "a basin that's jammed between two mats isn't shot through its neighbor by a knock" {
  game = played(:evening(:wednesday), """
    212/195/1 238/204/-179 211/179/56 176/181/-69 250/185/70 224/182/-119 167/192/13 189/188/145
    porter
    """)
  expect_apart(game.world.basins())
}

test "a basin that leans on the end of a raised mat comes down with it, and isn't run through" {
  game = played(:evening(:monday), """
    146/147/-345 387/161/300 182/183/315 380/176/275 279/150/-180 porter
    """)
  expect not is_speared(game.world.basins()[2]) and not game.survey.findings[2].is_spilled()
}

test "a basin that a mat goes through is spilled, even if it stays hooked on a stack" {
  game = played(:evening(:thursday), """
    191/194/-28 229/185/93 188/172/-146 201/182/-13 224/194/-113 175/185/24 220/197/54 porter
    """)
  expect is_speared(game.world.basins()[5]) and game.survey.findings[5].is_spilled()
  expect_apart(game.world.basins())
}

// Tosses that are aimed between two mats, where they wedge and bridge.
fn crowding_aim(dealt: DealtBasin, edit rng: random.Rng) -> Aim {
  Aim(rng.between(160, 250), rng.between(170, 205), rng.between(-30, 30) - dealt.tilt * 100 / 112)
}

// The proof of this rule leaves out tangled basins, so the games have to have some.
test "in crowded games, even a tangled basin that lies on two stacks is in the nearer" {
  set_time_limit(3m)
  var tangled_bridges = 0
  for seed in 0..6 {
    var game = Game(:evening(:saturday), 0), rng = random.new(seed)
    while game.in_hand() is some(dealt) {
      game.toss(crowding_aim(dealt, edit rng))
      game.settle()
      basins = game.world.basins()
      placings = support.find_stacks(basins)
      for i, basin in basins {
        if support.is_unstackable(basin) or support.mat_beneath(basin) is not none { continue }
        var beneath = Set<Mat>()
        for j, lower in basins {
          if placings[j].mat is some(mat) and support.rests_on(basin, lower) { beneath.add(mat) }
        }

        expect placings[i].mat
          == Mat.all.filter(mat => beneath.has(mat)).min_by(mat => (mat.x - basin.center.x).abs())
        if beneath.size > 1 and placings[i].is_tangled { tangled_bridges += 1 }
      }
    }
  }

  expect tangled_bridges > 0
}

test "a wedged basin that lies on two stacks is in the nearer, whichever is decided first" {
  game = played(:evening(:saturday), """
    214/177/110 180/187/0 199/201/-90 214/197/-130 163/193/15 160/173/-110 244/176/110
    """)
  basins = game.world.basins()

  // The 64 lies on the 44 and the 32, and is just on the near side of halfway.
  expect [0, 2].all(j => support.rests_on(basins[3], basins[j])) and basins[3].center.x < 203.0
  expect game.survey.findings[0].is_on(:middle) and game.survey.findings[2].is_on(:near)
  expect game.survey.findings[3].is_on(:near)
}

// The top in millimeters above the mats, worked out without the basin's own outline.
fn plain_top(basin: Basin) -> F64 {
  (across, deep) = (F64(basin.width), depth(basin.width))
  corners = [(across / 2.0 - 0.8, 0.7), (0.38 * across, -0.05), (0.3 * across, -0.3)]
  rises = corners.map(((x, y)) => x * basin.angle.sin().abs() + y * deep * basin.angle.cos())
  10.0 * (basin.center.y + (rises.max() else 0.0) + 0.8 - 58.0)
}

fn Game.earned(self) -> List<Int> { @loads.map(load => loads.points(load.stack)) }

test "a night's two basins of one width don't nest" {
  game = played(:night(1), "152 152 152 near 254 356 356")
  expect widths(game.stack(:far)) == [52, 52] and loads.points(game.stack(:far)) == 2
}

test "a trip carries away just the stack that he was sent for, and frees its mat" {
  var game = played(:night(1), "152 152 152 254")
  expect game.score() == 0 and Mat.all.map(mat => game.can_send(mat)) == [true, true, false]
  game.play("far near near")
  expect game.loads.map(load => (widths(load.stack), load.height())) == [([60, 44, 32], 198)]
  expect game.score() == 9 and game.trips_left == 3 and game.in_hand()?.width == 52
  expect game.stack(:near).is_empty() and widths(game.stack(:middle)) == [68]
}

test "he can't be sent while anything moves, or on an evening" {
  var game = played(:night(1), "152")
  game.toss(Aim(254, 190, 0))
  expect not game.can_send(:near)
  game.settle()
  game.send_porter(:near)
  expect not game.can_send(:middle) and game.in_hand() is none
  expect not played(:evening(:monday), "152").can_send(:near)
}

test "a stack that fell apart on one trip is judged afresh on the next" {
  var game = played(:night(1), "152 152 356 254 356 far")
  expect game.last_trip?.lift.verdict(:far) == :fell_apart and game.loads.is_empty()
  game.play("far")
  expect game.last_trip?.lift.verdict(:far) == :too_tall and game.trips_left == 2
}

test "a stack that failed can be tossed onto, and then carried" {
  var game = played(:night(1), "244 197 181 146 near")
  expect game.loads.is_empty() and widths(game.stack(:near)) == [68]
  game.play("152 near")
  expect game.loads.map(load => widths(load.stack)) == [[68, 52]] and game.trips_left == 2
}

test "a basin that stays behind on a trip starts its mat's next stack" {
  var game = played(:night(1), "181 169 251 260 150 middle")
  expect game.loads.map(load => widths(load.stack)) == [[32]]
    and widths(game.stack(:middle)) == [68]
  game.play("middle")
  expect game.loads.map(load => widths(load.stack)) == [[32], [68]] and game.score() == 2
}

test "a whole night has four trips, and then a closing that costs none" {
  set_time_limit(2m)
  var game = played(:night(1), trips_of_88)
  expect game.earned() == [9, 9, 16, 25] and game.score() == 59 and not game.can_send(:middle)
  game.play("{rest_of_88} porter")
  expect game.earned() == [9, 9, 16, 25, 4, 16, 9] and game.score() == 88 and game.stars() is none
  expect game.tally() == Tally { carried: 24, left: 0, spilled: 0, nested: 17 }
}

fn Game.choices(self) -> List<Int> { List.filled_by(28, i => i - 1).filter(i => @can_pick_off(i)) }

test "a loose basin is picked off into her hand, ahead of the one that she held" {
  var game = played(:night(1), "152 152 152 near 254 254 254")
  expect game.choices() == [5] and game.pick_offs_left() == 2
  game.play("middle-52")
  expect widths(game.stack(:middle)) == [68, 52] and game.height(:middle) == 216
  expect game.waiting()[..4].map(dealt => Int(dealt.width)) == [52, 36, 24, 64]
  expect game.waiting().size == 19 and game.phase == :aiming
  expect (game.score(), game.trips_left, game.pick_offs_left()) == (9, 3, 1)
}

test "a lid, a spilled basin and a loose one in a load can't be picked off" {
  var game = played(:night(1), "400 152 356 152/190/165")
  expect game.survey.findings[0].is_spilled() and game.survey.findings[3].is_lid()
  expect game.choices().is_empty()

  // The 44 lies upside down in the 60, and is low enough to be carried.
  game = played(:night(1), "152 152/190/165")
  expect game.choices() == [1]
  game.play("near")
  expect game.loads[0].stack[1].is_loose() and game.choices().is_empty()
}

test "a load keeps its own basins when one that was tossed before them is picked off" {
  var game = played(:night(1), "152 152 152 152 254 356 far middle")
  before = game.loads.map(load => (load.mat, load.stack, game.basins_in(load)))
  expect game.loads.map(load => load.positions) == [[5], [4]]
  game.play("near-68 356 far")
  expect game.loads[..2].map(load => (load.mat, load.stack, game.basins_in(load))) == before
  expect widths(game.loads[2].stack) == [68] and game.score() == 3
}

test "a nested basin names its own host, during a pick-off and in a load that's older" {
  var game = played(:night(1), "152 152 152 152 254 356 254 middle 356")
  game.begin(read_move("near-68"))
  for stack in [game.loads[0].stack, game.stack(:far)] {
    :stacked(mat, :nested(host)) = stack[1].place else panic("it's nested")
    expect game.survey.findings[host].width == 52
    expect mat.distance(game.world.basins()[host].center.x) < 10.0
  }
}

test "what lay in a basin that's picked off has to settle before the next move" {
  var game = played(:night(1), "152 152 152 152 152")
  expect widths(game.stack(:near)) == [60, 44, 32, 68, 52] and game.stack(:near)[4].is_nested()
  game.pick_off(3)
  falling = copy game
  game.toss(Aim(254, 190, 0))
  game.send_porter(:near)
  expect game == falling and game.choices().is_empty() and game.in_hand()?.width == 68
  expect widths(game.stack(:near)) == [60, 44, 32, 52] and game.survey.spilled().is_empty()
  game.settle()
  expect game.height(:near) < falling.height(:near) and game.choices() == [4]

  game.play("near-52")
  expect game.waiting()[..4].map(dealt => Int(dealt.width)) == [52, 68, 52, 36]
}

test "nothing can be picked off once the porter is called" {
  set_time_limit(2m)
  var game = played(:night(1), "152 152 152 152 " + "400 400 110 400 ".repeat(5))
  expect game.phase == :ready and game.choices().has(3)
  game.call_porter()
  expect game.choices().is_empty()
  game.settle()
  expect game.survey.findings.any(found => found.is_loose()) and game.choices().is_empty()
}
