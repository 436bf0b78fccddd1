import random
import ./scripts { Playable }

test "the last three tosses can be taken back in turn, and no more" {
  var play = Play(:night(1), 0)
  play.play("152 153 154 254 255")
  expect [play.take_back(), play.take_back(), play.take_back(), play.take_back()].map(
    it => it?.reach
  ) == [some(255), some(254), some(154), none]
  play.play("356")
  expect play.take_back() is none and play.game.in_hand()?.width == 68
}

test "no take-back undoes a trip or a toss before it, whatever the verdict" {
  var play = Play(:night(1), 0)
  play.play("152 152 356 254 356")
  play.send_porter(each(Mat.near, Mat.far))
  expect play.take_back() is none
  play.settle()
  expect play.take_back() is none and play.take_backs_left == 3
  play.play("254")
  expect play.take_back()?.reach == 254 and play.take_back() is none and play.game.trips_left == 3
}

test "a trip or a pick-off that can't be made leaves the tosses to take back" {
  var play = Play(:night(1), 0)
  play.play("152")
  play.send_porter(:far)
  play.pick_off(0)
  play.call_porter()
  expect play.take_back()?.reach == 152 and play.game.trips_left == 4
}

test "no take-back undoes a pick-off or a toss before it, or gives the pick-off back" {
  var play = Play(:night(1), 0)
  play.play("152 152 152 152")
  play.pick_off(3)
  expect play.take_back() is none
  play.settle()
  picked = copy play.game
  expect play.take_back() is none and play.take_backs_left == 3
  play.play("254")
  expect play.take_back()?.reach == 254 and play.take_back() is none
  expect play.game == picked and play.game.pick_offs_left() == 1
}

fn Play.make_drawn_move(edit self, choice: Int, aim: Aim) {
  match choice {
    0 | 1 => @send_porter(Mat.all[choice])
    2 => _ = @take_back()
    else => if @game.phase == :ready { @call_porter() } else { @toss(aim) }
  }
}

// The tosses crowd two mats, so that trips fail, knock basins off and leave some behind.
test "a rough night that's saved and read back again and again ends just as it would have" {
  set_time_limit(5m)
  var play = Play(:night(2), 0), twin = Play(:night(2), 0), rng = random.new(each(1, 2))
  while play.game.phase != :finished {
    (choice, aim) = (rng.below(12), Aim(rng.between(130, 280), 190, rng.between(-170, 170)))
    play.make_drawn_move(choice, aim)
    twin.make_drawn_move(choice, aim)
    for _ in 0..rng.below(600) {
      _ = play.tick()
      _ = twin.tick()
    }

    twin = json.decode<Play>(json.encode(twin))
    expect twin == play and json.encode(twin) == json.encode(play)
  }
}

fn sorted_widths(game: Game) -> List<Int> {
  carried = game.loads.flat_map(load => game.basins_in(load))
  landed = game.world.basins().filter(basin => not basin.is_taken) + carried
  (landed.map(basin => Int(basin.width)) + game.waiting().map(dealt => Int(dealt.width))).sorted()
}

// Any basin may be asked for at any moment, so most of the pick-offs that are tried are refused.
test "a rough night with pick-offs keeps its basins and loads, and is read back as it was" {
  set_time_limit(5m)
  var play = Play(:night(3), 0), twin = Play(:night(3), 0), rng = random.new(each(0..8)), picked = 0
  dealt = sorted_widths(play.game)
  while play.game.phase != :finished {
    before = copy play.game
    if rng.below(2) == 0 {
      loose = before.survey.findings.find_where(found => found.is_loose())
      position = if loose is some(first) and rng.below(2) == 0 { first } else { rng.below(26) }
      play.pick_off(position)
      twin.pick_off(position)
      if play.game != before {
        picked += 1
        expect before.phase.is_players_turn() and before.survey.findings[position].is_loose()
        expect play.game.in_hand()?.width == before.survey.findings[position].width
      }
    } else {
      (choice, aim) = (rng.below(12), Aim(rng.between(130, 280), 190, rng.between(-170, 170)))
      play.make_drawn_move(choice, aim)
      twin.make_drawn_move(choice, aim)
    }

    twin = json.decode<Play>(json.encode(twin))
    for _ in 0..rng.below(600) {
      _ = play.tick()
      _ = twin.tick()
    }

    expect twin == play and sorted_widths(play.game) == dealt
    expect play.game.pick_offs_left() == 2 - picked
    for i, load in before.loads {
      expect play.game.basins_in(play.game.loads[i]) == before.basins_in(load)
    }
  }

  expect picked == 2 and play.game.tally()?.total() == 24
}
