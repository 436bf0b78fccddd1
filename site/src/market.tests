import test_tabs { BrowserTab, css, open_tab, role, wait }
import ./playing {
  best_shown, choose_night, expect_in_sight, in_hand, open_night, open_stall, play_in, standing,
  wait_for_turn,
}
import ./scripts { rest_of_88, trips_of_88, without_last_move }

with test_tabs

test "a trip turns what a stack would earn into the score, and can't be taken back" {
  tab = open_night()
  expect tab.texts(css(".queue text")) == ["44", "32", "68"] and tab.count(css(".landing")) == 0
  expect tab.texts(css(".gauge text")) == ["26 cm"]
  play_in(tab, "152 152 152")
  expect tab.texts(css(".worth")) == ["Would earn 9", "Would earn 0", "Would earn 0"]
  expect standing(tab) == ["0", "4"] and tab.is_enabled("Take back (3)")
  expect tab.is_disabled("Send porter to the middle mat")
    and tab.is_disabled("Send porter to the far mat")

  play_in(tab, "near")
  expect standing(tab) == ["9", "3"] and in_hand(tab) == ["68"]
  expect tab.texts(css(".on-near li")) == ["Empty"] and tab.count(css(".rod")) == 0
  expect tab.is_visible("He took the near stack, for 9 points.")
  tab.press("z")
  expect tab.is_disabled("Take back (3)") and standing(tab) == ["9", "3"] and in_hand(tab) == ["68"]
}

test "a stack that's too tall stays, and each try spends a trip" {
  tab = open_night()
  play_in(tab, "152 152 152 near 254 254 254")
  for trips in ["2", "1"] {
    play_in(tab, "middle")
    expect tab.texts(css(".on-middle li")) == ["68", "52 nested", "52 loose"]
    expect tab.texts(css(".verdict")) == ["Too tall"] and standing(tab) == ["9", trips]
    expect tab.is_visible("The middle stack is too tall, so he left it.")
  }

  play_in(tab, "152")
  expect tab.count(css(".verdict")) == 0 and tab.is_visible("The 36 sits on the near mat.")
}

test "two basins of one width are both listed and drawn, and neither is nested" {
  tab = open_night()
  play_in(tab, "152 152 152 near")
  expect tab.texts(css(".queue text")) == ["52", "52", "36"]
  play_in(tab, "254 356 356")
  expect tab.texts(css(".on-far li")) == ["52", "52 loose"]
  expect tab.texts(css(".on-far .worth")) == ["Would earn 2"]
  expect tab.texts(css(".tossed text")) == ["68", "52", "52"]
}

test "a spill before the first load still costs 2" {
  tab = open_night()
  play_in(tab, "152 152 152 110/135/0")
  expect tab.texts(css(".spilled li")) == ["68"] and standing(tab) == ["0", "4"]
  play_in(tab, "near")
  expect standing(tab) == ["7", "3"]
}

test "taking back a spill gives its points back" {
  tab = open_night()
  play_in(tab, "152 152 152 near 110/135/0")
  expect standing(tab) == ["7", "3"]
  tab.click("Take back (3)")
  expect standing(tab) == ["9", "3"] and in_hand(tab) == ["68"]
}

test "a key sends the porter, once however long it's held, and only while things are still" {
  tab = open_night()
  play_in(tab, "152 152 356 254")
  tab.press("3")
  tab.press("space")
  tab.press("q")
  wait_for_turn(tab)
  expect standing(tab) == ["0", "4"]
  tab.key_down("e")
  expect tab.is_visible("The porter tries the far stack.")
  tab.press("w")
  wait_for_turn(tab)
  tab.key_repeat("e")
  expect tab.is_visible("The far stack fell apart, so he left it.") and standing(tab) == ["0", "3"]
}

test "after a click has sent the porter, the space bar tosses" {
  tab = open_night()
  play_in(tab, "152 near")
  tab.press("space")
  expect tab.is_visible("Here it comes…")
}

test "an evening has no trips and no score" {
  tab = open_night()
  tab.click("Monday, 0 stars")
  play_in(tab, "152")
  tab.press("q")
  expect tab.is_visible("The 60 sits on the near mat.")
  expect tab.count(css(".scoreboard, .worth, .send")) == 0
}

test "a whole night ends with seven loads in sight and a new best, on a phone too" {
  set_time_limit(5m)
  tab = open_stall()
  tab.store(:local, "nest-the-basins.best", `{"stars":{"monday":2}}`)
  tab.resize(390, 800)
  tab.click("Market night")
  play_in(tab, without_last_move(trips_of_88))
  expect_in_sight(tab, [".scoreboard", ".rack", ".scene", ".queue", "#go", ".send"])
  play_in(tab, "near")
  expect tab.texts(css(".rack b")) == ["9 pts", "9 pts", "16 pts", "25 pts"]
  tab.press("w")
  expect standing(tab) == ["59", "0"] and tab.count(css(".send:enabled")) == 0

  play_in(tab, rest_of_88)
  expect best_shown(tab) == ["none"]
  play_in(tab, "porter")
  expect tab.texts(css(".report h2, .report p"))
    == ["88 points", "A new best for night 1!", "7 loads: 9 + 9 + 16 + 25 + 4 + 16 + 9."]
  expect tab.texts(css(".report dd")) == ["24", "0", "0"] and standing(tab) == ["88", "0"]
  expect tab.texts(css(".worth")) == ["Earned 4", "Earned 16", "Earned 9"]
  expect tab.count(css(".rack li")) == 7 and tab.count(css(".rack .basin")) == 24
  expect_in_sight(tab, [".rack li", ".report"])
  expect not tab.overflows_horizontally(css("html, .rack li"))

  report = tab.screen()
  tab.reload()
  expect tab.screen() == report
  expect best_shown(tab) == ["88"] and tab.count(css(".week .won")) == 2
  choose_night(tab, "2")
  expect best_shown(tab) == ["none"]
}

test "a night with nothing left to lift is still recorded, and only a higher score is a new best" {
  set_time_limit(5m)
  (earlier, later) = each(("", "0"), ("[1,0]", "0"), ("[1,5]", "5"))
  tab = open_stall()
  tab.store(:local, "nest-the-basins.scores", "\{\"by_night\":[{earlier}]}")
  tab.click("Market night")
  play_in(tab, "152 near")

  // A single heap would grow until it reached a mat.
  for i in 0..23 { play_in(tab, "{[400, 400, 110][i % 3]}/135/0") }
  tab.click("Call the porter")
  expect tab.texts(css(".reckoning")) == ["1 load: 1, less 46 for spills."]
  expect tab.texts(css(".report dd")) == ["1", "0", "23"] and tab.is_visible("0 points")
  expect best_shown(tab) == [later] and (tab.count(css(".new-best")) == 1) == earlier.is_empty()

  tab.click("On to night 2")
  expect best_shown(tab) == ["none"] and standing(tab) == ["0", "4"] and in_hand(tab) == ["48"]
}

test "Start over asks before it loses a night, and an unfinished one has no best" {
  tab = open_night()
  play_in(tab, "152 152 152 near")
  before = tab.screen()
  tab.click("Start over")
  expect tab.is_visible("Give up night 1?")
  tab.click("No, keep playing")
  expect tab.screen() == before and tab.is_focused("Toss")

  tab.click("Start over")
  tab.click("Yes, give it up")
  expect standing(tab) == ["0", "4"] and in_hand(tab) == ["60"] and best_shown(tab) == ["none"]
  expect tab.count(css(".rack li")) == 0 and tab.is_focused("Toss")
}

test "choosing another night asks too, but choosing this one changes nothing" {
  tab = open_night()
  play_in(tab, "152")
  before = tab.screen()
  tab.click("Market night")
  choose_night(tab, "1")
  expect tab.screen() == before

  choose_night(tab, "123")
  tab.press("q")
  tab.click("No, keep playing")
  expect tab.screen() == before

  choose_night(tab, "123")
  tab.click("Yes, give it up")
  expect tab.texts(css(".best dt")) == ["Night 123 best"] and tab.count(css(".tossed .basin")) == 0
  tab.press("space")
  expect tab.is_visible("Here it comes…")
}

// The basin in hand, its angle and the next three, before each of the first two tosses.
fn opening(browser: Str, night: Str) -> List<Text> {
  tab = open_tab("/", browser: browser)
  tab.click("Sound")
  tab.click("Market night")
  choose_night(tab, night)
  var seen = List<Text>()
  for _ in 0..2 {
    seen.extend(tab.texts(css(".in-hand text, .queue text")))
    seen.push(tab.attribute(css(".in-hand .basin"), "transform") else panic("it's placed"))
    play_in(tab, "400")
  }

  seen
}

test "a number deals the same in any browser, and another number deals another way" {
  set_time_limit(2m)
  second = opening("one", "2")
  expect second[..5] == ["48", "64", "24", "32", "translate(62.00,-124.00) rotate(90.00)"]
  expect opening("two", "2") == second and opening("three", "3") != second
}

test "there's no night 0 or 1000" {
  tab = open_night()
  choose_night(tab, "999")
  choose_night(tab, each("0", "1000", "", "1.5"))
  expect tab.texts(css(".best dt")) == ["Night 999 best"]
}

test "the help explains the night, and lists its keys" {
  tab = open_stall()
  tab.click("How to play")
  for words in ["four trips", "three with two nested make 9", "Trip to the far mat"] {
    expect tab.has_text(role(:dialog), words)
  }
}

test "on a phone, choosing a night brings its picture back into sight" {
  tab = open_night()
  tab.resize(390, 800)
  choose_night(tab, "999")
  wait(1s)
  expect_in_sight(tab, [".scoreboard", ".scene", ".queue", "#go"])
}

test "random clicks, keys and reloads break nothing at night" {
  set_time_limit(3m)
  tab = open_night()
  play_in(tab, "152 152 254 near")
  tab.run_random_steps(60)
}
