// No unfinished night is lost unless the player agreed to give up that very night.
import test_tabs { BrowserTab, css, role }
import ./playing { choose_night, open_night, open_stall, play_night, wait_for_turn }

with test_tabs

fn is_asking(tab: BrowserTab) -> Bool { tab.count(role(:dialog)) > 0 }

fn expect_night(tab: BrowserTab, number: Int, tossed: Int) {
  wait_for_turn(tab)
  expect tab.texts(css(".best dt")) == ["Night {number} best"]
  expect tab.count(css(".tossed .basin")) == tossed
}

test "a question about a night that another tab has replaced closes, and changes nothing" {
  set_time_limit(2m)
  first = open_night()
  play_night(first, "152")
  if each(true, false) { first.click("Start over") } else { choose_night(first, "2") }
  expect first.is_visible("Give up night 1?") and is_asking(first)

  second = open_stall()
  choose_night(second, "5")
  second.click("Yes, give it up")
  expect not is_asking(first)
  play_night(second, "152 254")
  for tab in [first, second] {
    expect_night(tab, 5, 2)
    tab.reload()
    expect_night(tab, 5, 2)
  }
}
