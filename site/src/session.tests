import test_tabs { css, wait }
import ./playing { drawn_pose, open_stall, play_in }
import ./scripts { monday_well }

with test_tabs

test "a toss that's taken back leaves the stall and the aim as they were" {
  tab = open_stall()
  expect tab.is_disabled("Take back (3)")
  play_in(tab, "152")
  pose = drawn_pose(tab, ".tossed .basin")
  play_in(tab, "130/190/200")
  tab.click("Take back (3)")
  expect drawn_pose(tab, ".tossed .basin") == pose and tab.texts(css(".in-hand text")) == ["44"]
  expect tab.value("Reach") == "130" and tab.value("Spin") == "200"
  expect tab.texts(css(".stacks li")) == ["Nothing", "60", "Empty", "Empty"]
}

test "a double click on Take back undoes two tosses" {
  tab = open_stall()
  play_in(tab, "152 152 254")
  tab.double_click("Take back (3)")
  expect tab.texts(css(".in-hand text")) == ["44"] and tab.count(css(".tossed .basin")) == 1
  expect tab.is_enabled("Take back (1)")
}

test "a basin can be taken back in the air, three times an evening" {
  tab = open_stall()
  for left in reverse 1..=3 {
    tab.click("Toss")
    wait(400ms)
    tab.click("Take back ({left})")
    wait(3s)
    expect tab.count(css(".tossed .basin")) == 0
  }

  play_in(tab, "254")
  expect tab.is_disabled("Take back (0)")
  tab.click("Start over")
  expect tab.is_disabled("Take back (3)") and tab.count(css(".tossed .basin")) == 0
}

test "once the porter is called there's no taking back, and starting over sends him away" {
  tab = open_stall()
  play_in(tab, monday_well)
  expect not tab.is_disabled("Take back (3)")
  tab.click("Call the porter")
  wait(1500ms)
  expect tab.is_disabled("Take back (3)")
  tab.click("Start over")
  wait(10s)
  expect drawn_pose(tab, ".mat-near") == (152.0, 57.2, 0.0) and tab.count(css(".week .won")) == 0
}

test "the key for taking back works until the porter comes, and can't undo his verdicts" {
  tab = open_stall()
  play_in(tab, monday_well)
  tab.press("z")
  expect tab.count(css(".tossed .basin")) == 4
  play_in(tab, "254 porter")
  tab.press("z")
  expect tab.texts(css(".verdict")) == ["It holds!", "It holds!"] and tab.count(css(".report")) == 1
}

test "a toss lands in the same place at any frame rate" {
  set_time_limit(2m)
  (slow, fast) = (open_stall(), open_stall())
  fast.set_frame_rate(144)
  play_in(slow, "240/190/70")
  play_in(fast, "240/190/70")
  expect drawn_pose(slow, ".tossed .basin") == drawn_pose(fast, ".tossed .basin")
}
