// The fewest nests that an order can make is the length of its longest rising run.
fn fewest_nests(order: [DealtBasin]) -> Int {
  var runs = List<Int>()
  for i, dealt in order {
    var longest = 0
    for j in 0..i {
      if order[j].width <= dealt.width { longest = max(longest, runs[j]) }
    }

    runs.push(longest + 1)
  }

  runs.max() else 0
}

test "each fixed evening asks for as many nests as its order allows" {
  expect Day.all[..6].map(day => fewest_nests(day.order(0))) == [2, 2, 3, 4, 3, 4]
  for day in Day.all[..6] {
    expect day.nests_wanted == day.order(0).size - fewest_nests(day.order(0))
  }
}

test "a lucky dip is nine different basins that fit on three mats" (seed: Int) {
  order = Day.sunday.order(seed)
  expect order.size == 9 and Set.of(order.map(dealt => dealt.width)).size == 9
  expect fewest_nests(order) <= 3
}

expect Day.sunday.order(1) != Day.sunday.order(2)
expect Day.saturday.next() == Day.sunday and Day.sunday.next() is none

test "no evening has two basins of one width" (seed: Int) {
  for day in Day.all {
    expect Set.of(day.order(seed).map(dealt => dealt.width)).size == day.order(seed).size
  }
}

expect Day.sunday.nests_wanted == Day.sunday.order(0).size - 3
expect Day.all.map(day => day.limit) == [380, 320, 260, 260, 260, 260, 260]
