test "night 1 comes upright, in its fixed order" {
  expect deal(1).map(dealt => "{dealt.width}").join(" ")
    == "60 44 32 68 52 52 36 24 64 40 56 28 68 48 60 36 44 64 28 56 32 48 40 24"
  expect deal(1).all(dealt => dealt.tilt == 0)
}

test "every night deals each width twice, at Sunday's angles, and no two are alike" {
  var deals = Set<List<DealtBasin>>()
  for night in 1..=999 {
    order = deal(night)
    expect order.map(dealt => Int(dealt.width)).sorted()
      == List.filled_by(24, i => 24 + 4 * (i / 2))
    expect order.all(dealt => [-135, -90, -45, 0, 45, 90, 135, 180].has(dealt.tilt))
    deals.add(order)
  }

  expect deals.size == 999
}

expect Night.of(0) is none and Night.of(1000) is none

test "a number deals what it always has, since its best score is kept" {
  expect deal(2)[..8].map(dealt => "{dealt.width}/{dealt.tilt}").join(" ")
    == "48/90 64/45 24/45 32/-90 28/-90 68/0 52/90 44/0"
}
