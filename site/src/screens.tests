// The page on screens of many shapes.
import test_tabs { BoundingBox, BrowserTab, css }
import ./playing { call_porter, open_night, open_stall, play_night, toss_monday_well }

with test_tabs

fn encloses(outer: BoundingBox, inner: BoundingBox) -> Bool {
  outer.x <= inner.x
    and inner.x + inner.width <= outer.x + outer.width
    and outer.y <= inner.y
    and inner.y + inner.height <= outer.y + outer.height
}

// It's on the mat's card, or else in the picture with its middle under that mat.
fn expect_verdict_in_place(tab: BrowserTab, mat: Str) {
  verdict = tab.bounding_box(css(".on-{mat} .verdict"))
  straw = tab.bounding_box(css(".mat-{mat}"))
  is_by_stack = encloses(tab.bounding_box(css(".scene")), verdict)
    and straw.x < verdict.x + verdict.width / 2.0 < straw.x + straw.width
  expect is_by_stack or encloses(tab.bounding_box(css(".on-{mat}")), verdict)
  for control in tab.bounding_boxes(css("button, input, .handle")) {
    expect not verdict.overlaps(control)
  }
}

test "Monday's verdicts are by their stacks or on their cards, and cover no control" {
  set_time_limit(2m)
  tab = open_stall()
  toss_monday_well(tab)
  call_porter(tab)
  expect tab.count(css(".report .won")) == 3 and tab.texts(css(".height")) == ["19.8 cm", "21.6 cm"]
  expect tab.texts(css(".verdict")) == ["It holds!", "It holds!"]
  for width in [390, 641, 768, 896, 1280] {
    tab.resize(width, 1024)
    for mat in ["near", "middle"] { expect_verdict_in_place(tab, mat) }
  }
}

test "so is the verdict of a trip" {
  set_time_limit(2m)
  tab = open_night()
  play_night(tab, "152 152 near")
  expect tab.texts(css(".verdict")) == ["It holds!"]
  for width in [390, 641, 768, 896, 1280] {
    tab.resize(width, 1024)
    expect_verdict_in_place(tab, "near")
  }
}
