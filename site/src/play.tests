import random

fn Play.settle(edit self) {
  while @game.phase.is_moving() { _ = @tick() }
}

fn Play.toss_at(edit self, reaches: [Int]) {
  for reach in reaches {
    @toss(Aim(reach, 190, 0))
    @settle()
  }
}

test "the last three tosses can be taken back in turn, and no more" {
  var play = Play(:night(1), 0)
  play.toss_at([152, 153, 154, 254, 255])
  expect [play.take_back(), play.take_back(), play.take_back(), play.take_back()].map(
    it => it?.reach
  ) == [some(255), some(254), some(154), none]
  play.toss_at([356])
  expect play.take_back() is none and play.game.in_hand()?.width == 68
}

test "no take-back undoes a trip or a toss before it, whatever the verdict" {
  var play = Play(:night(1), 0)
  play.toss_at([152, 152, 356, 254, 356])
  play.send_porter(each(Mat.near, Mat.far))
  expect play.take_back() is none
  play.settle()
  expect play.take_back() is none and play.take_backs_left == 3
  play.toss_at([254])
  expect play.take_back()?.reach == 254 and play.take_back() is none and play.game.trips_left == 3
}

test "a trip that can't be made leaves the tosses to take back" {
  var play = Play(:night(1), 0)
  play.toss_at([152])
  play.send_porter(:far)
  play.call_porter()
  expect play.take_back()?.reach == 152 and play.game.trips_left == 4
}

fn Play.make_move(edit self, choice: Int, aim: Aim) {
  match choice {
    0 | 1 => @send_porter(Mat.all[choice])
    2 => _ = @take_back()
    else => if @game.phase == :ready { @call_porter() } else { @toss(aim) }
  }
}

// The tosses crowd two mats, so that trips fail, knock basins off and leave some behind.
test "a rough night that's saved and read back again and again ends just as it would have" {
  set_time_limit(5m)
  var play = Play(:night(2), 0), twin = Play(:night(2), 0), rng = random.new(each(1, 2))
  while play.game.phase != :finished {
    (choice, aim) = (rng.below(12), Aim(rng.between(130, 280), 190, rng.between(-170, 170)))
    play.make_move(choice, aim)
    twin.make_move(choice, aim)
    for _ in 0..rng.below(600) {
      _ = play.tick()
      _ = twin.tick()
    }

    twin = json.decode<Play>(json.encode(twin))
    expect twin == play and json.encode(twin) == json.encode(play)
  }
}
