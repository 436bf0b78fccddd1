// No unfinished night is lost unless the player agreed to give up that very night.
import random
import test_tabs { BrowserTab, css, open_tab, role }
import ./playing { choose_night, night_key, open_night, open_stall, play_in, wait_for_turn }

with test_tabs

fn is_asking(tab: BrowserTab) -> Bool { tab.count(role(:dialog)) > 0 }

fn expect_night(tab: BrowserTab, number: Int, tossed: Int) {
  wait_for_turn(tab)
  expect tab.texts(css(".best dt")) == ["Night {number} best"]
  expect tab.count(css(".tossed .basin")) == tossed
}

test "a question about a night that another tab has replaced closes, and changes nothing" {
  set_time_limit(2m)
  first = open_night()
  play_in(first, "152")
  if each(true, false) { first.click("Start over") } else { choose_night(first, "2") }
  expect first.is_visible("Give up night 1?") and is_asking(first)

  second = open_stall()
  choose_night(second, "5")
  second.click("Yes, give it up")
  expect not is_asking(first)
  play_in(second, "152 254")
  for tab in [first, second] {
    expect_night(tab, 5, 2)
    tab.reload()
    expect_night(tab, 5, 2)
  }
}

// The night that the browser should have, and the night that each tab's open question would begin.
data Model { number: Int = 1, tossed: Int = 0, wanted: List<Int?> = [none, none] }

fn Model.begin(edit self, number: Int) { self = Model { number } }

fn Model.ask(edit self, who: Int, number: Int) {
  if @tossed == 0 { @begin(number) } else { @wanted[who] = number }
}

fn take_a_step(tab: BrowserTab, who: Int, edit model: Model, edit rng: random.Rng) {
  if model.wanted[who] is some(number) {
    if rng.below(3) == 0 {
      tab.click("No, keep playing")
      model.wanted[who] = none
    } else {
      tab.click("Yes, give it up")
      model.begin(number)
    }

    return
  }

  match rng.below(6) {
    0 | 1 => {
      tab.click("Start over")
      model.ask(who, model.number)
    }
    2 => {
      other = model.number % 3 + 1
      choose_night(tab, "{other}")
      model.ask(who, other)
    }
    3 => {
      tab.click("Monday, 0 stars")
      tab.click("Market night")
    }
    else => {
      play_in(tab, "400")
      model.tossed += 1
    }
  }
}

test "whatever two tabs do, a night goes only by a yes to a question about that very night" {
  set_time_limit(3m)
  tabs = [open_night(), open_night()]
  var model = Model {}, rng = random.new(each(0..4))
  for _ in 0..40 {
    who = rng.below(2)
    take_a_step(tabs[who], who, edit model, edit rng)
    for i, tab in tabs {
      expect_night(tab, model.number, model.tossed)
      expect is_asking(tab) == (model.wanted[i] is not none)
    }
  }
}

// A tab that's frozen, or left by the Back button, can miss what another one saves.
test "a tab that hasn't heard of a new night can't lose it, whatever is pressed there" {
  set_time_limit(3m)
  number = each(1, 5)
  elsewhere = open_tab("/", browser: "elsewhere")
  for press in ["Sound", "Market night", "Start over"] { elsewhere.click(press) }
  choose_night(elsewhere, "{number}")
  play_in(elsewhere, "152 254")

  tab = open_night()
  (script, presses) = each<(Str, List<Str>)>(
    ("152", ["Start over", "Yes, give it up"]),
    ("", ["Start over"]),
    ("152", ["Toss"]),
    ("152", ["Take back (3)"]),
    ("152", ["Send porter to the near mat"]),
    ("152", ["Monday, 0 stars", "Market night"]),
  )
  play_in(tab, script)
  tab.store(:local, night_key, elsewhere.stored(:local, night_key), is_heard: false)
  for press in presses { tab.click(press) }
  expect_night(tab, number, 2)
  tab.reload()
  expect_night(tab, number, 2)
}
