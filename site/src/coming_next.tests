import test_tabs { BrowserTab, css, wait }
import ./playing { open_stall, play_in }

with test_tabs

fn queue(tab: BrowserTab) -> List<Text> { tab.texts(css(".queue text")) }

test "the queue shows the next three basins, and shortens as they're tossed" {
  tab = open_stall()
  expect queue(tab) == ["44", "68", "32"] and tab.texts(css(".queue small")) == ["4 more"]
  tab.click("Toss")
  expect queue(tab) == ["44", "68", "32"]
  wait(5s)
  expect queue(tab) == ["68", "32", "52"] and tab.texts(css(".queue small")) == ["3 more"]
  play_in(tab, "400 ".repeat(3))
  expect tab.count(css(".queue")) == 0 and tab.texts(css(".in-hand text")) == ["52"]
}
