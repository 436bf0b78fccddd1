import test_tabs
import ./playing { open_stall, toss_at }

with test_tabs

test "the game plays on without sound, and remembers the choice" {
  tab = open_stall()
  expect tab.attribute("Sound", "aria-pressed") == "true"
  tab.click("Sound")
  toss_at(tab, 152)
  expect tab.is_visible("The 60 sits on the near mat.")
  tab.reload()
  expect tab.attribute("Sound", "aria-pressed") == "false"
}
