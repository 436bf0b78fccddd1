import test_tabs { BrowserTab, css, wait }
import ./playing { open_stall, wait_for_turn }

with test_tabs

// Moves the pointer to a place in the world, in centimeters.
fn point_to(tab: BrowserTab, x: F64, y: F64) { tab.point_at(css(".scene"), x, -y) }

fn drag_between(tab: BrowserTab, from: (F64, F64), to: (F64, F64)) {
  point_to(tab, from.0, from.1)
  tab.pointer_down()
  point_to(tab, to.0, to.1)
  tab.pointer_up()
}

fn sliders(tab: BrowserTab) -> List<Text> { ["Reach", "Arc", "Spin"].map(name => tab.value(name)) }

test "each handle drags its own part of the aim, and stops when it's let go" {
  tab = open_stall()
  drag_between(tab, (254.0, 42.0), (356.0, 90.0))
  expect sliders(tab) == ["356", "190", "0"]
  drag_between(tab, (300.0, 200.0), (100.0, 160.0))
  expect sliders(tab) == ["356", "160", "0"]
  drag_between(tab, (62.0, 170.0), (122.0, 184.0))
  expect sliders(tab) == ["356", "160", "225"]
  point_to(tab, 200.0, 100.0)
  expect sliders(tab) == ["356", "160", "225"]
  expect tab.attribute(css(".handle-reach"), "transform") == "translate(356.00,-42.00)"
}

test "a press on a stool aims there, but not while a basin is in the air" {
  tab = open_stall()
  drag_between(tab, (152.0, 30.0), (152.0, 30.0))
  expect sliders(tab) == ["152", "190", "0"]
  tab.click("Toss")
  drag_between(tab, (356.0, 30.0), (356.0, 30.0))
  wait_for_turn(tab)
  expect sliders(tab) == ["152", "190", "0"]
}

test "only the latest finger drags, and it goes on when another is lifted" {
  tab = open_stall()
  tab.finger_down(css(".scene"), 254.0, -42.0)
  tab.finger_down(css(".scene"), 300.0, -170.0, finger: 2)
  tab.finger_move(css(".scene"), 152.0, -42.0)
  expect sliders(tab) == ["254", "170", "0"]
  tab.finger_up()
  tab.finger_move(css(".scene"), 300.0, -150.0, finger: 2)
  expect sliders(tab) == ["254", "150", "0"]
}

test "the outline of the landing is where the basin first meets the mat" {
  tab = open_stall()
  tab.type("Spin", "165")
  points = tab.attribute(css(".landing"), "points") else panic("there's no outline")
  numbers = points.replace(" ", ",").split(',').list().filter_map(part => part.to_float())

  // It's upside down, so its right rim comes first, and both rims are just above the mat.
  expect numbers[0].is_near(254.0 + 29.2, 4.0) and numbers[10].is_near(254.0 - 29.2, 4.0)
  expect -66.0 < numbers[1] < -58.0 and -66.0 < numbers[11] < -58.0
}
