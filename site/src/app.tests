import test_tabs { css, wait }
import ./playing { drawn_pose, expect_in_sight, open_stall, play_in, sliders, wait_for_turn }

with test_tabs

test "a tossed basin is drawn lying on the mat that it was aimed at" {
  tab = open_stall()
  expect tab.texts(css(".in-hand text")) == ["60"]
  play_in(tab, "356")
  expect tab.texts(css(".in-hand text")) == ["44"]

  // The mat is 58 up, and a 60 has its center 0.8 + 0.3 × 18.2 above its underside.
  (x, y, degrees) = drawn_pose(tab, ".tossed .basin")
  expect x.is_near(356.0, 8.0) and y.is_near(64.26, 0.05) and degrees.abs() < 0.1
}

test "pressing Toss twice tosses one basin, and the sliders wait for it to land" {
  tab = open_stall()
  tab.double_click("Toss")
  wait(500ms)
  expect tab.is_disabled("Reach") and tab.count(css(".guide")) == 0
  wait_for_turn(tab)
  expect tab.count(css(".tossed .basin")) == 1 and tab.count(css(".guide")) == 1
}

test "the sliders say where the toss will go, and the spin starts afresh for each basin" {
  tab = open_stall()
  expect tab.texts(css(".reading")) == ["middle mat", "190 cm high", "none"]
  tab.type("Reach", "147")
  tab.type("Arc", "160")
  tab.type("Spin", "-45")
  expect tab.texts(css(".reading")) == ["near, 5 cm short", "160 cm high", "45°/s back"]
  play_in(tab, "203/160/90")
  expect tab.texts(css(".reading")) == ["off the mats", "160 cm high", "none"]
}

test "a flipped basin lands upside down" {
  tab = open_stall()
  play_in(tab, "254/190/165")
  expect drawn_pose(tab, ".tossed .basin").2.is_near(180.0, 0.1)
}

test "a basin's width is written upright, whichever way up the basin is" {
  tab = open_stall()
  tab.click("Tuesday, 0 stars")
  play_in(tab, "254/190/-100")
  for (basin, degrees) in [(".tossed .basin", -180.0), (".in-hand .basin", 90.0)] {
    expect drawn_pose(tab, basin).2.is_near(degrees, 0.1)
    expect drawn_pose(tab, "{basin} text").2 == -drawn_pose(tab, basin).2
  }
}

test "on a phone, the picture and the Toss button fit on the screen together" {
  tab = open_stall()
  tab.resize(360, 740)
  button = tab.bounding_box("Toss")
  expect not tab.overflows_horizontally(css("html")) and button.y + button.height <= 740.0
  play_in(tab, "152 152")
  expect tab.bounding_box("Toss").y.is_near(button.y, 1.0)
}

test "on a phone, the picture, Coming next and Toss fit however tall a card grows" {
  set_time_limit(2m)
  tab = open_stall()
  tab.resize(390, 800)
  tab.click("Saturday, 0 stars")
  play_in(tab, "254 ".repeat(8))
  expect tab.count(css(".on-middle li")) >= 5
  expect_in_sight(tab, [".scene", ".queue", "#go"])
  expect not tab.bounding_box(css(".queue")).overlaps(tab.bounding_box(css(".controls")))
  expect tab.bounding_box(css(".gauge text")).height >= 12.0
}

test "random clicks, keys and reloads break nothing" {
  set_time_limit(2m)
  open_stall().run_random_steps(60)
}

test "on a small phone, the rules open at their beginning" {
  tab = open_stall()
  tab.resize(340, 600)
  tab.click("How to play")
  expect tab.bounding_box(css(".help h2")).y >= 0.0
}
