import test_tabs { css, wait }
import ./playing { open_stall, play_in }
import ./scripts { monday_well }

with test_tabs

test "another evening starts afresh, even with a basin in the air" {
  tab = open_stall()
  tab.click("Toss")
  wait(500ms)
  tab.click("Wednesday, 0 stars")
  wait(3s)
  expect tab.count(css(".tossed .basin")) == 0 and tab.texts(css(".in-hand text")) == ["48"]
  expect tab.texts(css(".goals li"))
    == ["Half of them carried", "All 8, in stacks up to 26 cm", "…with 5 nested"]
}

test "choosing the evening that's under way keeps its basins" {
  tab = open_stall()
  play_in(tab, "152")
  tab.click("Monday, 0 stars")
  expect tab.texts(css(".on-near li")) == ["60"]
}

test "the landing is outlined by daylight, and not at dusk" {
  tab = open_stall()
  expect tab.count(css(".landing")) == 1
  tab.click("Friday, 0 stars")
  expect tab.count(css(".landing")) == 0 and tab.count(css(".outline")) == 3
}

test "the best stars outlast a worse game and a reload, which resumes at the next evening" {
  tab = open_stall()
  play_in(tab, "{monday_well} porter")
  expect tab.is_focused("On to Tuesday")
  tab.click("Play again")
  play_in(tab, "400 ".repeat(5))
  play_in(tab, "porter")
  expect tab.is_visible("A noisy night") and not tab.is_visible("On to Tuesday")

  tab.reload()
  expect tab.count(css(".day-monday .won")) == 3 and tab.count(css(".week .won")) == 3
  expect tab.attribute("Tuesday, 0 stars", "aria-pressed") == "true"
}

test "stars are saved under the evening that won them, and replace a worse score" {
  tab = open_stall()
  tab.store(:local, "nest-the-basins.best", `{"stars":{"monday":2,"tuesday":1}}`)
  tab.reload()
  expect tab.attribute("Wednesday, 0 stars", "aria-pressed") == "true"
  tab.click("Tuesday, 1 star")
  play_in(tab, "152/190/60 152/190/-80 254/190/-160 254/190/105 152/190/-170 254/190/-55")
  expect tab.count(css(".day-tuesday .won")) == 1
  play_in(tab, "porter")

  tab.reload()
  expect tab.count(css(".day-monday .won")) == 2 and tab.count(css(".day-tuesday .won")) == 3
  expect tab.count(css(".week .won")) == 5
}

test "with a star for every evening, the page opens on Sunday" {
  tab = open_stall()
  stars = Day.all.map(day => "\"{day.name}\":1").join(",")
  tab.store(:local, "nest-the-basins.best", "\{\"stars\":\{{stars}}}")
  tab.reload()
  expect tab.attribute("Sunday, 1 star", "aria-pressed") == "true"
}

test "Sunday deals another order each time" {
  tab = open_stall()
  tab.click("Sunday, 0 stars")
  first = tab.texts(css(".queue text"))
  tab.click("Start over")
  expect first.size == 3 and tab.texts(css(".queue text")) != first
}

test "a damaged save starts the week over" {
  tab = open_stall()
  tab.store(:local, "nest-the-basins.best", `{"stars":{"monday":9}}`)
  tab.reload()
  expect tab.attribute("Monday, 0 stars", "aria-pressed") == "true"
}
