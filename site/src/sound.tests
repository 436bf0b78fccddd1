import test_tabs { open_tab }
import ./playing { play_in }
import ./scripts { monday_well }

with test_tabs

test "an evening plays through with the sound on, and switching it off is remembered" {
  set_time_limit(2m)
  tab = open_tab("/")
  tab.set_frame_rate(10)
  expect tab.attribute("Sound", "aria-pressed") == "true"
  play_in(tab, "{monday_well} porter")
  expect tab.is_visible("A perfect closing")

  tab.click("Sound")
  tab.reload()
  expect tab.attribute("Sound", "aria-pressed") == "false"
}
