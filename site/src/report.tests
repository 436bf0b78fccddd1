import test_tabs { BrowserTab, css, wait }
import ./playing { drawn_pose, open_stall, play_in }
import ./scripts { monday_well }

with test_tabs

// How many were carried, left and spilled.
fn figures(tab: BrowserTab) -> List<Text> { tab.texts(css(".report dd")) }

fn stars_shown(tab: BrowserTab) -> Int { tab.count(css(".report .won")) }

test "the porter lifts each stack in turn, with its basins, and then reports" {
  tab = open_stall()
  play_in(tab, monday_well)
  tab.click("Call the porter")
  wait(1300ms)
  expect tab.is_visible("The porter tries the near stack.") and tab.count(css(".verdict")) == 0
  expect drawn_pose(tab, ".mat-near").1 == 91.2 and drawn_pose(tab, ".mat-middle").1 == 57.2
  expect drawn_pose(tab, ".tossed .basin.size-60").1 > 95.0

  wait(3s)
  expect tab.is_visible("The porter takes the near stack away.")

  wait(1s)
  expect tab.is_visible("The porter tries the middle stack.")
  expect tab.texts(css(".on-near .verdict")) == ["It holds!"] and tab.count(css(".verdict")) == 1

  wait(5s)
  expect figures(tab) == ["5", "0", "0"] and stars_shown(tab) == 3
  expect tab.is_visible("Carried in nests: 3. The goal was 3.")
}

test "a stack that the porter refuses is left, and its nests don't count" {
  tab = open_stall()
  play_in(tab, "152 152 158 356 400 porter")
  expect tab.texts(css(".on-near li")) == ["60", "44 nested", "68 loose"]
  expect tab.texts(css(".verdict")) == ["Too tall", "It holds!"]
  expect figures(tab) == ["1", "3", "1"] and stars_shown(tab) == 0
  expect tab.is_visible("Carried in nests: 0. The goal was 3.")
}

test "a wobbly stack is low enough, but falls apart when it's rocked" {
  tab = open_stall()
  play_in(tab, "152 152 254 356 356")
  expect tab.texts(css(".on-far li")) == ["32", "52 loose"] and tab.count(css(".over")) == 0
  play_in(tab, "porter")
  expect tab.texts(css(".verdict")) == ["It holds!", "It holds!", "Fell apart"]
  expect figures(tab) == ["3", "2", "0"] and stars_shown(tab) == 1
  expect tab.is_visible("Some got home") and tab.is_visible("On to Tuesday")
  expect tab.count(css(".day-monday .won")) == 1
}

test "a stack that holds keeps its verdict when a basin falls on its mat, and that basin is left" {
  tab = open_stall()
  play_in(tab, "145 253 256 364 352")
  expect tab.texts(css(".stacks li")) == ["Nothing", "60", "44", "68 loose", "32", "52"]
  play_in(tab, "porter")
  expect tab.texts(css(".on-near li")) == ["60", "68 left"] and tab.count(css(".over")) == 0
  expect tab.texts(css(".verdict")) == ["It holds!", "Fell apart", "It holds!"]
  expect figures(tab) == ["3", "2", "0"]
}

test "carrying everything in too few nests earns two stars" {
  tab = open_stall()
  play_in(tab, "152 152 254 356 254 porter")
  expect figures(tab) == ["5", "0", "0"] and stars_shown(tab) == 2
  expect tab.is_visible("Carried in nests: 2. The goal was 3.")
  expect tab.is_visible("All carried home") and tab.count(css(".day-monday .won")) == 2

  tab.click("Play again")
  expect tab.count(css(".tossed .basin")) == 0 and tab.count(css(".verdict")) == 0
}

test "a lone basin that lies a little off the middle of its mat is carried" {
  tab = open_stall()
  play_in(tab, "400 400 400 166 356")
  expect tab.texts(css(".on-near li")) == ["32"]
  play_in(tab, "porter")
  expect tab.texts(css(".verdict")) == ["It holds!", "It holds!"]
  expect figures(tab) == ["2", "0", "3"]
}

test "a passed stack's card doesn't change when the next lift drops a basin on its mat" {
  tab = open_stall()
  play_in(tab, "152 254 254 152 356 porter")
  expect tab.texts(css(".on-near .height")) == ["19.8 cm"] and tab.count(css(".on-near .over")) == 0
  expect tab.texts(css(".on-near ul:first-of-type li")) == ["60", "32 nested"]
  expect tab.texts(css(".on-near .left-behind li")) == ["68 left"]
  expect tab.texts(css(".verdict")) == ["It holds!", "Fell apart", "It holds!"]
  expect figures(tab) == ["3", "2", "0"] and stars_shown(tab) == 1
  expect tab.is_visible("Carried in nests: 1. The goal was 3.")
}

test "the porter can't knock a basin off a stack that he has passed" {
  set_time_limit(2m)
  tab = open_stall()
  tab.click("Wednesday, 0 stars")
  play_in(tab, """
    154/190/-15 239/190/-140 140/190/25 348/190/-35 267/190/95 148/190/-145 341/190/-10 254/190/90
    porter
    """)
  expect tab.texts(css(".verdict")) == ["It holds!", "It holds!", "It holds!"]
  expect figures(tab) == ["8", "0", "0"] and stars_shown(tab) == 2
  expect tab.is_visible("Carried in nests: 3. The goal was 5.")
}

test "a stack that falls apart stays on its mat, and the next is carried away" {
  tab = open_stall()
  play_in(tab, "254 152 152 254 152 porter")
  expect tab.texts(css(".verdict")) == ["Fell apart", "It holds!"]
  expect tab.texts(css(".on-near li")) == ["44"]
  expect tab.texts(css(".on-middle li")) == ["60", "32 nested"]
  expect tab.texts(css(".tossed text")) == ["68", "52", "44"]
  (x, y, _) = drawn_pose(tab, ".tossed .basin.size-44")
  expect x.is_near(152.0, 40.0) and 58.0 < y < 70.0
  expect figures(tab) == ["2", "1", "2"] and stars_shown(tab) == 0
}
