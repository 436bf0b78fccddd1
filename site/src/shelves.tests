import test_tabs { BrowserTab, becomes_true, css, wait }
import ./playing { drawn_pose, open_stall, play_in }
import ./scripts { monday_well }

with test_tabs

// How far a stack has been raised above its mat.
fn rise(tab: BrowserTab, mat: Mat) -> F64 { drawn_pose(tab, ".shelf-{mat.name} .load").1 }

test "a passed stack is seen to go, as it was stacked, before the next is lifted" {
  tab = open_stall()
  play_in(tab, monday_well)
  tab.click("Call the porter")
  expect becomes_true(5s, () => tab.is_visible("The porter takes the near stack away."))
  poses = [60, 44, 32].map(width => drawn_pose(tab, ".shelf-near .basin.size-{width}"))
  expect rise(tab, :near) < 10.0 and tab.texts(css(".tossed text")) == ["68", "52"]
  wait(500ms)
  expect 30.0 < rise(tab, :near) < 100.0

  expect becomes_true(5s, () => tab.is_visible("The porter tries the middle stack."))
  expect rise(tab, :near) == 118.0 and drawn_pose(tab, ".mat-near") == (152.0, 57.2, 0.0)

  expect becomes_true(10s, () => tab.is_visible("A perfect closing"))
  expect [60, 44, 32].map(width => drawn_pose(tab, ".shelf-near .basin.size-{width}")) == poses
  expect tab.count(css(".tossed .basin")) == 0 and rise(tab, :middle) == 118.0
  expect tab.texts(css(".shelf text")) == ["60", "44", "32", "68", "52"]
  expect tab.texts(css(".height")) == ["19.8 cm", "21.6 cm"]
  expect tab.texts(css(".stacks li"))
    == ["Nothing", "60", "44 nested", "32 nested", "68", "52 nested", "Empty"]

  tab.click("Play again")
  expect tab.count(css(".shelf")) == 0 and tab.texts(css(".scene .basin text")) == ["60"]
}

test "starting over while he has a stack in his hands leaves none in the picture" {
  tab = open_stall()
  play_in(tab, monday_well)
  tab.click("Call the porter")
  expect becomes_true(5s, () => tab.count(css(".shelf")) == 1)
  expect tab.is_disabled("Take back (3)")
  tab.click("Start over")
  wait(10s)
  expect tab.count(css(".shelf")) == 0 and tab.count(css(".verdict")) == 0
}

test "on a phone, the carried stacks are in the picture, above the mats" {
  set_time_limit(2m)
  tab = open_stall()
  (width, height) = each((360, 740), (340, 600))
  tab.resize(width, height)
  play_in(tab, "{monday_well} porter")
  wait(1s)
  expect tab.is_focused("On to Tuesday")
    and tab.bounding_box(css(".report h2")).y < F64(height) - 30.0
  scene = tab.bounding_box(css(".scene"))
  for mat in [Mat.near, :middle] {
    stack = tab.bounding_box(css(".shelf-{mat.name} .load"))
    expect scene.x < stack.x and stack.x + stack.width < scene.x + scene.width
    expect 0.0 < stack.y and scene.y < stack.y
    expect stack.y + stack.height < tab.bounding_box(css(".mat-{mat.name}")).y - 75.0
  }
}

test "no board or stack hangs in front of the moon" {
  set_time_limit(2m)
  tab = open_stall()
  play_in(tab, "152 152 254 356 254 porter")
  (shelves, moon) = (tab.bounding_boxes(css(".shelf")), tab.bounding_box(css(".moon")))
  expect shelves.size == 3 and not shelves.any(shelf => shelf.overlaps(moon))
}
