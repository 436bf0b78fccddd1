fn Play.settle(edit self) {
  while @game.phase.is_moving() { _ = @tick() }
}

fn Play.toss_at(edit self, reaches: [Int]) {
  for reach in reaches {
    @toss(Aim(reach, 190, 0))
    @settle()
  }
}

test "the last three tosses can be taken back in turn, and no more" {
  var play = Play(:night(1), 0)
  play.toss_at([152, 153, 154, 254, 255])
  expect [play.take_back(), play.take_back(), play.take_back(), play.take_back()].map(
    it => it?.reach
  ) == [some(255), some(254), some(154), none]
  play.toss_at([356])
  expect play.take_back() is none and play.game.in_hand()?.width == 68
}

test "no take-back undoes a trip or a toss before it, whatever the verdict" {
  var play = Play(:night(1), 0)
  play.toss_at([152, 152, 356, 254, 356])
  play.send_porter(each(Mat.near, Mat.far))
  expect play.take_back() is none
  play.settle()
  expect play.take_back() is none and play.take_backs_left == 3
  play.toss_at([254])
  expect play.take_back()?.reach == 254 and play.take_back() is none and play.game.trips_left == 3
}

test "a trip that can't be made leaves the tosses to take back" {
  var play = Play(:night(1), 0)
  play.toss_at([152])
  play.send_porter(:far)
  play.call_porter()
  expect play.take_back()?.reach == 152 and play.game.trips_left == 4
}
