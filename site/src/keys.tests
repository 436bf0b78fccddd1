import test_tabs { BrowserTab, css, role, wait }
import ./playing { open_stall, play_in, wait_for_turn }
import ./scripts { monday_well }

with test_tabs

test "the keys aim, toss and take back" {
  tab = open_stall()
  for key in ["3", "left", "left", "right", "down", "down", "up", "a", "a", "a", "d"] {
    tab.press(key)
  }

  expect tab.texts(css(".reading")) == ["far, 2 cm short", "185 cm high", "20°/s back"]
  tab.press("space")
  wait_for_turn(tab)
  expect tab.texts(css(".on-far li")) == ["60"]
  tab.press("z")
  expect tab.texts(css(".on-far li")) == ["Empty"]
}

// README.md shows these keys, and what the page says to each.
test "a whole evening can be played from the keyboard, and the next begun" {
  tab = open_stall()
  for (mat, said) in [
    ("1", "The 60 sits on the near mat."),
    ("1", "The 44 nests in the 60."),
    ("2", "The 68 sits on the middle mat."),
    ("1", "The 32 nests in the 44."),
    ("2", "The 52 nests in the 68."),
  ] {
    tab.press(mat)
    tab.press("space")
    wait_for_turn(tab)
    expect tab.is_visible(said)
  }

  tab.press("space")
  wait(10s)
  expect tab.is_visible("A perfect closing")
  tab.press("space")
  expect tab.texts(css(".in-hand text")) == ["56"] and tab.count(css(".tossed .basin")) == 0
}

const other_buttons: List<Text> = [
  "Monday, 0 stars", "Tuesday, 0 stars", "Wednesday, 0 stars", "Thursday, 0 stars",
  "Friday, 0 stars", "Saturday, 0 stars", "Sunday, 0 stars", "Sound", "How to play", "Near mat",
  "Middle mat", "Far mat", "Take back (3)", "Start over", "Market night",
]

test "after a click on any other button, the space bar tosses" {
  set_time_limit(2m)
  tab = open_stall()
  tab.click("Toss")
  wait_for_turn(tab)
  expect tab.count(css("button:not(#go)")) == other_buttons.size

  tab.click(other_buttons[each(0..other_buttons.size)])
  if tab.count(role(:dialog)) > 0 { tab.press("escape") }
  tab.press("space")
  expect tab.is_visible("Here it comes…") and tab.count(role(:dialog)) == 0
}

test "a control that has the focus keeps its own keys" {
  tab = open_stall()
  tab.press_in("Near mat", "space")
  expect tab.value("Reach") == "152" and tab.count(css(".tossed .basin")) == 0
  tab.press_in("Spin", "right")
  expect tab.value("Reach") == "152" and tab.value("Spin") == "5"
}

test "the help lists the keys, which do nothing while it's open" {
  tab = open_stall()
  tab.click("How to play")
  expect tab.has_text(role(:dialog), "Spin forward")
  tab.press("1")
  tab.press("escape")
  expect tab.count(role(:dialog)) == 0 and tab.value("Reach") == "254"
}

test "after the rules have been read and closed with the mouse, the space bar tosses" {
  tab = open_stall()
  tab.click("How to play")
  tab.click("Back to the stall")
  tab.press("space")
  expect tab.count(role(:dialog)) == 0 and tab.count(css(".tossed .basin")) == 1
}

test "the space bar tosses once the button that had the focus has been disabled" {
  tab = open_stall()
  tab.press("space")
  tab.press_in("Take back (3)", "enter")
  expect tab.is_disabled("Take back (2)")
  tab.press("space")
  expect tab.count(css(".tossed .basin")) == 1
}

test "rules that were opened from the keyboard give the focus back to their button" {
  tab = open_stall()
  tab.press_in("How to play", "space")
  tab.press("escape")
  expect tab.is_focused("How to play") and tab.count(css(".tossed .basin")) == 0
}

// Holds a key down for ten seconds, which is long enough for a toss or for two lifts.
fn hold_down(tab: BrowserTab, key: Str) {
  tab.key_down(key)
  for _ in 0..20 {
    wait(500ms)
    tab.key_repeat(key)
  }

  tab.key_up(key)
}

test "a space bar that's still down from calling the porter doesn't dismiss his report" {
  tab = open_stall()
  play_in(tab, monday_well)
  hold_down(tab, "space")
  expect tab.is_visible("A perfect closing")
}

test "holding a key down plays no more of the game than pressing it once" {
  set_time_limit(2m)
  (key, script) = (each("space", "enter", "z"), each("152 152", monday_well))
  (pressed, held) = (open_stall(), open_stall())
  for tab in [pressed, held] { play_in(tab, script) }

  pressed.press(key)
  hold_down(held, key)
  expect held.screen() == pressed.screen()
}

test "a long press of the space bar still presses the button that it began on" {
  tab = open_stall()
  tab.focus("Near mat")
  hold_down(tab, "space")
  expect tab.value("Reach") == "152"
}
