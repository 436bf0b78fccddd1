// Which layout a window gets, and that the game can be played in each. test/old_browser.sh runs
// these again as a browser without container style queries would.
import test_tabs { BoundingBox, BrowserTab, css }
import ./playing {
  encloses, open_stall, open_touch_screen, play_in, standing, tap_near_stool, window,
}
import ./scripts { monday_well }

with test_tabs

type Layout = desk | upright | sideways

fn is_right_of(box: BoundingBox, other: BoundingBox) -> Bool { box.x >= other.x + other.width }

fn is_below(box: BoundingBox, other: BoundingBox) -> Bool { box.y >= other.y + other.height }

// It goes by where things are, and is none if that's as in no layout.
fn layout_shown(tab: BrowserTab) -> Layout? {
  picture = tab.bounding_box(css(".scene"))
  controls = tab.bounding_box(css(".controls"))
  cards = tab.bounding_box(css(".stacks"))
  if not is_below(cards, picture) { return none }
  if is_right_of(controls, picture) and is_right_of(controls, cards) { return :desk }
  if not is_below(cards, controls) { return none }
  if is_right_of(controls, picture) { return :sideways }
  if is_below(controls, picture) { :upright } else { none }
}

test "a window on either side of each boundary gets its layout" {
  set_time_limit(2m)
  windows: List<(Int, Int, Layout)> = [
    (897, 513, :desk),
    (897, 1200, :desk),
    (897, 512, :sideways),
    (896, 513, :sideways),
    (896, 896, :sideways),
    (480, 320, :sideways),
    (480, 480, :sideways),
    (896, 897, :upright),
    (479, 320, :upright),
    (480, 481, :upright),
  ]
  tab = open_stall()
  for game in ["Monday, 0 stars", "Market night"] {
    tab.click(game)
    for (width, height, layout) in windows {
      tab.resize(width, height)
      expect layout_shown(tab) == layout
    }
  }
}

test "on a desk, Toss is to the right of the picture, and a click on it tosses" {
  tab = open_stall()
  picture = tab.bounding_box(css(".scene"))
  expect picture.width.round() == 920.0 and is_right_of(tab.bounding_box("Toss"), picture)
  play_in(tab, "254")
  expect tab.texts(css(".commentary")) == ["The 60 sits on the middle mat."]
}

test "on an upright phone, the picture is all on the screen, and Toss is below it" {
  tab = open_stall()
  tab.resize(390, 800)
  picture = tab.bounding_box(css(".scene"))
  expect picture.width == 374.0 and encloses(window(390, 800), picture)
  expect is_below(tab.bounding_box("Toss"), picture)
}

test "on a phone held sideways, Toss is beside the picture, and a tap on a stool doesn't aim" {
  (width, height) = each((844, 390), (667, 375))
  tab = open_touch_screen(width, height, false)
  (picture, toss) = (tab.bounding_box(css(".scene")), tab.bounding_box("Toss"))
  expect is_right_of(toss, picture)
  expect encloses(window(width, height), picture) and encloses(window(width, height), toss)
  tap_near_stool(tab)
  expect tab.value("Reach") == "254"
}

test "on an upright tablet, Monday is won, and its verdicts are on the cards" {
  set_time_limit(2m)
  tab = open_stall()
  tab.resize(768, 1024)
  play_in(tab, "{monday_well} porter")
  expect tab.texts(css(".report h2")) == ["A perfect closing"]
  for card in [".on-near", ".on-middle"] {
    expect tab.texts(css("{card} .verdict")) == ["It holds!"]
    expect encloses(tab.bounding_box(css(card)), tab.bounding_box(css("{card} .verdict")))
  }
}

test "on a desk, a night is played, and a trip's verdict is stamped on the stool's legs" {
  set_time_limit(2m)
  tab = open_stall()
  tab.click("Market night")
  play_in(tab, "152 152 152 152 near-68 254 near")
  expect standing(tab) == ["9", "3"] and tab.texts(css(".verdict")) == ["It holds!"]
  verdict = tab.bounding_box(css(".verdict"))
  expect verdict.overlaps(tab.bounding_boxes(css(".legs"))[0])
  expect encloses(tab.bounding_box(css(".scene")), verdict)
}
