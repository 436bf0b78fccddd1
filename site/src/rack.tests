import test_tabs { becomes_true, css }
import vectors { vec2 }
import ./playing { drawn_pose, open_night, play_in, wait_for_turn }

with test_tabs

test "a load goes up to the rack as it was stacked, and leaves nothing in the picture" {
  tab = open_night()
  play_in(tab, "152 152 152")
  expect tab.is_visible("The porter's loads go up here.")
  tab.click("Send porter to the near mat")
  expect becomes_true(5s, () => tab.is_visible("The porter takes the near stack away."))
  poses = [60, 44, 32].map(width => drawn_pose(tab, ".shelf .basin.size-{width}"))
  wait_for_turn(tab)
  expect tab.count(css(".shelf, .tossed .basin")) == 0

  play_in(tab, "152 near")
  expect [60, 44, 32].map(width => drawn_pose(tab, ".rack .basin.size-{width}")) == poses
  expect tab.texts(css(".rack text")) == ["60", "44", "32", "68"]
  expect tab.texts(css(".rack span")) == ["19.8 cm", "21.6 cm"]
  expect tab.texts(css(".rack b")) == ["9 pts", "1 pt"]
}

test "the rack is clear of the picture, which doesn't move when a load arrives" {
  set_time_limit(2m)
  tab = open_night()
  (width, height) = each((1280, 800), (920, 600), (390, 800))
  tab.resize(width, height)
  scene = tab.bounding_box(css(".scene"))
  play_in(tab, "152 near")
  expect tab.bounding_box(css(".scene")) == scene
  expect not tab.bounding_box(css(".rack li")).overlaps(scene)
  expect not tab.overflows_horizontally(css("html, .rack li"))
}

test "a load's frame takes in a basin that hangs over its board" {
  expect frame(:near, []) == "112 -85 80 30"
  over = Basin { width: 68, center: vec2(190.0, 60.0), angle: -1.0 }
  [x, y, width, height] = frame(:near, [over]).words().list().filter_map(it => it.to_float()) else {
    panic("a view box has four numbers")
  }

  expect over.outline().all(corner => x < corner.x < x + width and -corner.y < y + height)
}
