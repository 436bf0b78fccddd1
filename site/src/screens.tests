// The page on screens of many shapes.
import test_tabs { BoundingBox, BrowserTab, css }
import ./playing { call_porter, open_night, open_stall, play_night, toss_monday_well }

with test_tabs

fn encloses(outer: BoundingBox, inner: BoundingBox) -> Bool {
  outer.x <= inner.x
    and inner.x + inner.width <= outer.x + outer.width
    and outer.y <= inner.y
    and inner.y + inner.height <= outer.y + outer.height
}

// It's on the mat's card, or else in the picture with its middle under that mat.
fn expect_verdict_in_place(tab: BrowserTab, mat: Str) {
  verdict = tab.bounding_box(css(".on-{mat} .verdict"))
  straw = tab.bounding_box(css(".mat-{mat}"))
  is_by_stack = encloses(tab.bounding_box(css(".scene")), verdict)
    and straw.x < verdict.x + verdict.width / 2.0 < straw.x + straw.width
  expect is_by_stack or encloses(tab.bounding_box(css(".on-{mat}")), verdict)
  for control in tab.bounding_boxes(css("button, input, .handle")) {
    expect not verdict.overlaps(control)
  }
}

test "Monday's verdicts are by their stacks or on their cards, and cover no control" {
  set_time_limit(2m)
  tab = open_stall()
  toss_monday_well(tab)
  call_porter(tab)
  expect tab.count(css(".report .won")) == 3 and tab.texts(css(".height")) == ["19.8 cm", "21.6 cm"]
  expect tab.texts(css(".verdict")) == ["It holds!", "It holds!"]
  for width in [390, 641, 768, 896, 1280] {
    tab.resize(width, 1024)
    for mat in ["near", "middle"] { expect_verdict_in_place(tab, mat) }
  }
}

test "so is the verdict of a trip" {
  set_time_limit(2m)
  tab = open_night()
  play_night(tab, "152 152 near")
  expect tab.texts(css(".verdict")) == ["It holds!"]
  for width in [390, 641, 768, 896, 1280] {
    tab.resize(width, 1024)
    expect_verdict_in_place(tab, "near")
  }
}

// Widths from a small phone's to a large monitor's, and each side of those where the styles change.
fn all_widths() -> List<Int> {
  List.filled_by(17, i => 320 + 100 * i) + [640, 641, 896, 897]
}

const all_heights = [320, 430, 520, 700, 1200]

test "in any window, each of a closing's verdicts is in its place" {
  set_time_limit(3m)
  tab = open_stall()
  play_night(tab, "152 152 254 356 356")
  call_porter(tab)
  expect tab.texts(css(".verdict")) == ["It holds!", "It holds!", "Fell apart"]
  for width in all_widths() {
    for height in all_heights {
      tab.resize(width, height)
      for mat in ["near", "middle", "far"] { expect_verdict_in_place(tab, mat) }
    }
  }
}

test "in any window, a trip's verdict is in its place, with the reach's handle at that mat" {
  set_time_limit(3m)
  (script, mat) = each(("152 near", "near"), ("152 152 356 254 356 far", "far"))
  tab = open_night()
  play_night(tab, script)
  for width in all_widths() {
    for height in all_heights {
      tab.resize(width, height)
      expect_verdict_in_place(tab, mat)
    }
  }
}
