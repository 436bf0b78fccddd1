import test_tabs { BrowserTab, css, wait }
import ./playing { open_stall, play_in, sliders, wait_for_turn }

with test_tabs

// Moves the pointer to a place in the world, in centimeters.
fn point_to(tab: BrowserTab, x: F64, y: F64) { tab.point_at(css(".scene"), x, -y) }

fn drag_between(tab: BrowserTab, from: (F64, F64), to: (F64, F64)) {
  point_to(tab, from.0, from.1)
  tab.pointer_down()
  point_to(tab, to.0, to.1)
  tab.pointer_up()
}

test "each handle drags its own part of the aim, and stops when it's let go" {
  tab = open_stall()
  drag_between(tab, (254.0, 42.0), (356.0, 90.0))
  expect sliders(tab) == ["356", "190", "0"]
  drag_between(tab, (300.0, 200.0), (100.0, 160.0))
  expect sliders(tab) == ["356", "160", "0"]
  drag_between(tab, (62.0, 170.0), (122.0, 184.0))
  expect sliders(tab) == ["356", "160", "225"]
  point_to(tab, 200.0, 100.0)
  expect sliders(tab) == ["356", "160", "225"]
  expect tab.attribute(css(".handle-reach"), "transform") == "translate(356.00,-42.00)"
}

test "a press on a stool aims there, but not while a basin is in the air" {
  tab = open_stall()
  drag_between(tab, (152.0, 30.0), (152.0, 30.0))
  expect sliders(tab) == ["152", "190", "0"]
  tab.click("Toss")
  drag_between(tab, (356.0, 30.0), (356.0, 30.0))
  wait_for_turn(tab)
  expect sliders(tab) == ["152", "190", "0"]
}

test "a toss in the middle of a drag ends the drag" {
  tab = open_stall()
  point_to(tab, 254.0, 42.0)
  tab.pointer_down()
  tab.press("space")
  point_to(tab, 356.0, 42.0)
  expect sliders(tab) == ["254", "190", "0"] and tab.count(css(".tossed .basin")) == 1
}

test "only the latest finger drags, and it goes on when another is lifted" {
  tab = open_stall()
  tab.finger_down(css(".scene"), 254.0, -42.0)
  tab.finger_down(css(".scene"), 300.0, -170.0, finger: 2)
  tab.finger_move(css(".scene"), 152.0, -42.0)
  expect sliders(tab) == ["254", "170", "0"]
  tab.finger_up()
  tab.finger_move(css(".scene"), 300.0, -150.0, finger: 2)
  expect sliders(tab) == ["254", "150", "0"]
}

// The corners of a polyline, each as its x and its height.
fn corners(tab: BrowserTab, selector: Str) -> List<(F64, F64)> {
  points = tab.attribute(css(selector), "points") else panic("it has no points")
  numbers = points.replace(" ", ",").split(',').list().filter_map(part => part.to_float())
  numbers.chunks(2).map(pair => (pair[0], -pair[1]))
}

test "the outline of the landing is where the basin first meets the mat" {
  tab = open_stall()
  tab.type("Spin", "165")
  [far_rim, _, _, _, _, near_rim] = corners(tab, ".landing") else panic("a basin has six corners")

  // It's upside down, so its far rim comes first, and both rims are just above the mat.
  expect far_rim.0.is_near(254.0 + 29.2, 4.0) and near_rim.0.is_near(254.0 - 29.2, 4.0)
  expect 58.0 < far_rim.1 < 66.0 and 58.0 < near_rim.1 < 66.0
}

test "the outline of a basin that won't fit stops above the stack" {
  tab = open_stall()
  play_in(tab, "356 152")

  // The 44's rim is 16.3 above the mat, and the 68's foot is too wide to get far past it.
  expect corners(tab, ".landing").all(corner => corner.1 > 58.0 + 16.0)
}

test "basins are drawn at their true size, with the narrower in front" {
  tab = open_stall()
  play_in(tab, "152 152 254")
  expect tab.texts(css(".tossed text")) == ["68", "60", "44"]
  expect corners(tab, ".tossed .basin.size-60 .wall")[3..]
    == [(18.0, -5.46), (22.8, -0.91), (29.2, 12.74)]
}
