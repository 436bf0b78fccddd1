import test_tabs { BrowserTab, css, role }
import ./playing { card, choose_night, open_night, open_stall, play_in }

with test_tabs

fn said(tab: BrowserTab) -> List<Text> { tab.texts(css(".commentary")) }

test "the cards start empty, and pressing one aims at its mat" {
  tab = open_stall()
  expect tab.texts(css(".stacks li")) == ["Nothing", "Empty", "Empty", "Empty"]
  tab.click("Far mat")
  expect tab.value("Reach") == "356"
    and tab.texts(css("[aria-pressed=true]", text: "Far mat")).size == 1
  expect tab.attribute("Middle mat", "aria-pressed") == "false"
}

test "each basin is listed once, where it settled, with the stack's height" {
  tab = open_stall()
  play_in(tab, "152")
  expect said(tab) == ["The 60 sits on the near mat."]
  play_in(tab, "152")
  expect said(tab) == ["The 44 nests in the 60."]
  play_in(tab, "356 400")
  expect said(tab) == ["The 32 is spilled."]

  expect tab.texts(css(".stacks li")) == ["32", "60", "44 nested", "Empty", "68"]
  expect tab.texts(css(".spilled li")) == ["32"] and tab.texts(css(".on-far li")) == ["68"]

  // A basin stands 5 + 0.22 × its width, and 1.6 more for the metal.
  expect tab.texts(css(".height")) == ["19.8 cm", "21.6 cm"]
  expect tab.attribute(css(".gauge-far .rod"), "d") == "M 3 0 V -21.6 m -2 0 h 4"
  expect tab.attribute(css(".gauge-far .limit"), "d") == "M -80 -38 H 5"
  expect tab.count(css(".over")) == 0
}

test "a nested basin's own host is named" {
  tab = open_stall()
  play_in(tab, "152 152 254 152")
  expect said(tab) == ["The 32 nests in the 44."]
}

test "a big basin on a smaller one is loose, and the player is warned of the height" {
  tab = open_stall()
  play_in(tab, "356 152 158")
  expect tab.texts(css(".on-near li")) == ["44", "68 loose"]
  expect said(tab) == ["The 68 is loose, not nested. That stack is too tall to carry."]
  expect tab.count(css(".on-near .over")) == 1 and tab.count(css(".gauge.over")) == 1
}

test "a big basin that's flipped over a smaller one is a lid" {
  tab = open_stall()
  play_in(tab, "356 152 152/190/165")
  expect said(tab) == ["The 68 makes a lid."]
  expect tab.texts(css(".on-near li")) == ["44", "68 lid"]
}

test "an upside-down basin is a lid however far above a narrower one it lies" {
  tab = open_night()
  choose_night(tab, "944")
  play_in(tab, "129 129 129")
  expect said(tab) == ["The 44 makes a lid. That stack is too tall to carry."]
  expect card(tab, "near") == ["36.4 cm", "Would earn 3", "24", "56 loose", "44 lid"]
}

test "a basin that a mat's end goes through is said to be spilled" {
  tab = open_stall()
  tab.click("Wednesday, 0 stars")
  play_in(tab, "139/181/-180 186/143/45 170/182/-130 288/173/170")
  expect said(tab) == ["The 68 is spilled."] and tab.texts(css(".on-far li")) == ["Empty"]
}

test "a basin that slides in slowly is nested by the player's next turn" {
  tab = open_night()
  for script in ["152 133", "356"] {
    play_in(tab, script)
    expect card(tab, "near") == ["19.8 cm", "Would earn 4", "60", "44 nested"]
    expect tab.count(css(".pick-off")) == 0
  }
}

test "a basin that tips slowly off its mat is spilled by the player's next turn" {
  tab = open_night()
  play_in(tab, "254")
  for script in ["220/190/-10", "356"] {
    play_in(tab, script)
    expect tab.texts(css(".spilled li")) == ["44"]
    expect tab.texts(css(".on-middle :is(.height, li)")) == ["19.8 cm", "60"]
  }
}
