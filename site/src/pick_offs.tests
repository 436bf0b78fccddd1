import test_tabs { BrowserTab, css, role, wait }
import ./playing {
  card, choices, choose_night, drawn_pose, expect_in_sight, in_hand, open_night, open_stall,
  pick_offs_left, play_in, standing, wait_for_turn,
}
import ./scripts { night_of_88, without_last_move }

with test_tabs

const loose_52 = "152 152 152 near 254 254 254"

fn coming_next(tab: BrowserTab) -> List<Text> { tab.texts(css(".queue small, .queue text")) }

test "a loose basin comes to her hand, for a pick-off and nothing else" {
  tab = open_night()
  play_in(tab, loose_52)
  expect tab.texts(css(".on-middle li")) == ["68", "52 nested", "52 loose"]
  expect choices(tab) == ["52 loose"] and pick_offs_left(tab) == ["2"]

  play_in(tab, "middle-52")
  expect card(tab, "middle") == ["21.6 cm", "Would earn 4", "68", "52 nested"]
  expect tab.texts(css(".tossed text")) == ["68", "52"]
  expect in_hand(tab) == ["52"] and coming_next(tab) == ["18 more", "36", "24", "64"]
  expect standing(tab) == ["9", "3"] and pick_offs_left(tab) == ["1"]
  expect tab.texts(css(".commentary")) == ["She picked the loose 52 off the middle stack."]
  before = tab.screen()
  tab.press("z")
  expect tab.is_disabled("Take back (3)") and tab.screen() == before
}

test "a pick-off outlasts a reload, a Monday and the take-back of a later toss" {
  set_time_limit(2m)
  tab = open_night()
  play_in(tab, loose_52)
  play_in(tab, "middle-52")
  (before, middle) = (tab.screen(), card(tab, "middle"))
  tab.reload()
  tab.set_frame_rate(10)
  tab.click("Monday, 0 stars")
  tab.click("Market night")
  expect tab.screen() == before

  play_in(tab, "152")
  expect card(tab, "near") == ["18.0 cm", "Would earn 1", "52"] and in_hand(tab) == ["36"]
  expect tab.is_visible("The 52 sits on the near mat.")
  tab.click("Take back (3)")
  expect card(tab, "near") == ["Would earn 0", "Empty"] and card(tab, "middle") == middle
  expect in_hand(tab) == ["52"] and pick_offs_left(tab) == ["1"]
}

test "a stack that was too tall is carried once its loose basin is off" {
  set_time_limit(2m)
  tab = open_night()
  play_in(tab, "{loose_52} middle")
  expect tab.texts(css(".verdict")) == ["Too tall"]
  play_in(tab, "middle-52")
  expect tab.count(css(".verdict")) == 0
  play_in(tab, "middle")
  expect tab.is_visible("He took the middle stack, for 4 points.")
  expect standing(tab) == ["13", "1"] and in_hand(tab) == ["52"]
}

test "there's no third pick-off, even after a reload, until the night is started over" {
  set_time_limit(2m)
  tab = open_night()
  play_in(tab, loose_52)
  for _ in 0..2 { play_in(tab, "middle-52 254") }

  for _ in 0..2 {
    expect tab.texts(css(".on-middle li")) == ["68", "52 nested", "52 loose"]
    expect tab.count(css(".pick-off")) == 0 and pick_offs_left(tab) == ["0"]
    tab.reload()
  }

  tab.click("Start over")
  tab.click("Yes, give it up")
  expect pick_offs_left(tab) == ["2"]
}

test "a basin can be picked off by the keyboard alone, and a key that's held doesn't toss it" {
  set_time_limit(2m)
  key = each("enter", "space")
  tab = open_night()
  play_in(tab, "152 152 152 152 254")
  for _ in 0..15 {
    if not tab.is_focused("Pick off the loose 68 on the near mat") { tab.press("shift+tab") }
  }

  tab.key_down(key)
  for _ in 0..4 {
    wait(500ms)
    tab.key_repeat(key)
  }

  tab.key_up(key)
  wait_for_turn(tab)
  expect card(tab, "near") == ["19.8 cm", "Would earn 9", "60", "44 nested", "32 nested"]
  expect tab.texts(css(".on-middle li")) == ["52"] and in_hand(tab) == ["68"]

  tab.press("3")
  tab.press("space")
  wait_for_turn(tab)
  expect tab.is_visible("The 68 sits on the far mat.") and in_hand(tab) == ["52"]
}

test "the last basin can be picked off, and has to be tossed before the porter is called" {
  set_time_limit(5m)
  tab = open_night()
  play_in(tab, "{without_last_move(night_of_88)} 152/190/195")
  expect tab.texts(css("#go")) == ["Call the porter"] and choices(tab) == ["24 loose"]
  play_in(tab, "near-24")
  expect tab.texts(css("#go")) == ["Toss"] and coming_next(tab).is_empty()
  play_in(tab, "152 porter")
  expect tab.texts(css(".report dd")) == ["24", "0", "0"] and standing(tab) == ["88", "0"]
  expect pick_offs_left(tab) == ["1"]
}

test "it comes to hand upright and without spin, and the one that she held keeps its angle" {
  tab = open_night()
  choose_night(tab, "2")
  play_in(tab, "152/190/-80 152/190/-40")
  held = drawn_pose(tab, ".in-hand .basin")
  expect held.2 != 0.0
  tab.type("Spin", "100")
  play_in(tab, "near-64")
  expect drawn_pose(tab, ".in-hand .basin").2 == 0.0 and tab.value("Spin") == "0"
  play_in(tab, "254")
  expect card(tab, "middle") == ["20.7 cm", "Would earn 1", "64"]
  expect in_hand(tab) == ["24"] and drawn_pose(tab, ".in-hand .basin") == held
}

test "nothing can be picked off while a basin is in the air, or the porter is on a trip" {
  tab = open_night()
  play_in(tab, "152 152 152 152")
  tab.press("2")
  for key in ["space", "w"] {
    tab.press(key)
    wait(500ms)
    expect tab.is_disabled("Pick off the loose 68 on the near mat")
    wait_for_turn(tab)
    expect choices(tab) == ["68 loose"]
  }
}

test "an evening has no pick-offs" {
  tab = open_stall()
  play_in(tab, "152 152 152")
  expect tab.texts(css(".on-near li")) == ["60", "44 nested", "68 loose"]
  expect tab.count(css(".pick-off, .pick-offs")) == 0
}

test "while the stack settles, the basin is already in her hand, and can't be tossed yet" {
  tab = open_night()
  play_in(tab, "152 152 152 152 152")
  tab.click("Pick off the loose 68 on the near mat")
  tab.press("space")
  expect in_hand(tab) == ["68"] and coming_next(tab) == ["19 more", "52", "36", "24"]
  expect tab.count(css(".guide")) == 0 and tab.texts(css(".spilled li")) == ["Nothing"]
  wait_for_turn(tab)
  expect tab.texts(css(".on-near li")) == ["60", "44 nested", "32 nested", "52 loose"]
  expect tab.count(css(".guide")) == 1 and in_hand(tab) == ["68"]
}

test "of two loose basins of one width, she takes just the one that's pressed" {
  set_time_limit(2m)
  (chip, height) = each((2, "35.6 cm"), (3, "36.7 cm"))
  tab = open_night()
  play_in(tab, "400 254 152 400 152 152")
  expect card(tab, "near") == ["39.7 cm", "Would earn 3", "32", "52 loose", "52 loose"]
  tab.double_click(css(".on-near li:nth-child({chip}) button"))
  wait_for_turn(tab)
  expect pick_offs_left(tab) == ["1"] and tab.texts(css(".on-near .height")) == [height]
}

test "a load and later nests are as they should be when an earlier basin is picked off" {
  set_time_limit(2m)
  tab = open_night()
  play_in(tab, "152 152 152 152 254 356 254 middle near-68 254 356")
  expect tab.is_visible("The 24 nests in the 52.") and standing(tab) == ["4", "3"]
  expect tab.texts(css(".rack :is(text, span, b)")) == ["52", "36", "18.0 cm", "4 pts"]
  expect card(tab, "near") == ["19.8 cm", "Would earn 9", "60", "44 nested", "32 nested"]
  expect card(tab, "middle") == ["21.6 cm", "Would earn 1", "68"]
  expect card(tab, "far") == ["18.0 cm", "Would earn 4", "52", "24 nested"]
  expect in_hand(tab) == ["64"]
}

test "a basin that falls off after a pick-off is spilled, and costs 2" {
  tab = open_night()
  play_in(tab, "157 120 127 130 near-68")
  expect tab.texts(css(".spilled li")) == ["44"]
  expect card(tab, "near") == ["19.8 cm", "Would earn 4", "60", "32 nested"]
  play_in(tab, "near")
  expect tab.texts(css(".rack b")) == ["4 pts"] and standing(tab) == ["2", "3"]
}

test "the porter can make a trip while a basin that was picked off last is in her hand" {
  set_time_limit(5m)
  tab = open_night()
  play_in(tab, "152 152 152 152 " + "400 400 110 400 ".repeat(5) + "near-68 near")
  expect tab.is_visible("He took the near stack, for 9 points.") and standing(tab) == ["0", "3"]
  expect tab.count(css(".spilled li")) == 16
  expect in_hand(tab) == ["68"] and tab.texts(css("#go")) == ["Toss"]
}

test "the help explains pick-offs" {
  tab = open_stall()
  tab.click("How to play")
  expect tab.has_text(role(:dialog), "Twice a night, on your turn, press a loose basin on its card")
}

test "on a phone, the count is in sight, and a loose basin fits its card and can be tapped" {
  set_time_limit(2m)
  tab = open_night()
  tab.resize(each(320, 390), 800)
  choose_night(tab, "999")
  expect not tab.overflows_horizontally(css("html, .scoreboard"))
  choose_night(tab, "1")
  play_in(tab, "152 152 152 152")
  expect_in_sight(tab, [".pick-offs", ".scene", "#go"])
  expect not tab.overflows_horizontally(css("html, .on-near"))
  expect tab.bounding_box(css(".pick-off")).height >= 24.0
  tab.tap(css(".pick-off"))
  expect pick_offs_left(tab) == ["1"] and in_hand(tab) == ["68"]
}
