// The page on screens of many shapes.
import test_tabs { BrowserTab, css, open_tab }
import ./playing {
  encloses, open_night, open_stall, open_touch_screen, play_in, sliders, tap_near_stool, window,
}
import ./scripts { monday_well }

with test_tabs

// It's on the mat's card, or else in the picture with its middle under that mat.
fn expect_verdict_in_place(tab: BrowserTab, mat: Str) {
  verdict = tab.bounding_box(css(".on-{mat} .verdict"))
  straw = tab.bounding_box(css(".mat-{mat}"))
  is_by_stack = encloses(tab.bounding_box(css(".scene")), verdict)
    and straw.x < verdict.x + verdict.width / 2.0 < straw.x + straw.width
  expect is_by_stack or encloses(tab.bounding_box(css(".on-{mat}")), verdict)
  for control in tab.bounding_boxes(css("button, input, .handle")) {
    expect not verdict.overlaps(control)
  }
}

test "Monday's verdicts are by their stacks or on their cards, and cover no control" {
  set_time_limit(2m)
  tab = open_stall()
  play_in(tab, "{monday_well} porter")
  expect tab.count(css(".report .won")) == 3 and tab.texts(css(".height")) == ["19.8 cm", "21.6 cm"]
  expect tab.texts(css(".verdict")) == ["It holds!", "It holds!"]
  for width in [390, 641, 768, 896, 1280] {
    tab.resize(width, 1024)
    for mat in ["near", "middle"] { expect_verdict_in_place(tab, mat) }
  }
}

test "so is the verdict of a trip" {
  set_time_limit(2m)
  tab = open_night()
  play_in(tab, "152 152 near")
  expect tab.texts(css(".verdict")) == ["It holds!"]
  for width in [390, 641, 768, 896, 1280] {
    tab.resize(width, 1024)
    expect_verdict_in_place(tab, "near")
  }
}

// Widths from a small phone's to a large monitor's, and each side of those where the styles change.
fn all_widths() -> List<Int> {
  List.filled_by(17, i => 320 + 100 * i) + [640, 641, 896, 897]
}

const all_heights = [320, 430, 520, 700, 1200]

test "in any window, each of a closing's verdicts is in its place" {
  set_time_limit(3m)
  tab = open_stall()
  play_in(tab, "152 152 254 356 356 porter")
  expect tab.texts(css(".verdict")) == ["It holds!", "It holds!", "Fell apart"]
  for width in all_widths() {
    for height in all_heights {
      tab.resize(width, height)
      for mat in ["near", "middle", "far"] { expect_verdict_in_place(tab, mat) }
      expect encloses(tab.bounding_box(css(".report")), tab.bounding_box("On to Tuesday"))
    }
  }
}

test "in any window, a trip's verdict is in its place, with the reach's handle at that mat" {
  set_time_limit(3m)
  (script, mat) = each(("152 near", "near"), ("152 152 356 254 356 far", "far"))
  tab = open_night()
  play_in(tab, script)
  for width in all_widths() {
    for height in all_heights {
      tab.resize(width, height)
      expect_verdict_in_place(tab, mat)
    }
  }
}

// Slides a finger between two places in the world, in centimeters.
fn slide(tab: BrowserTab, from: (F64, F64), to: (F64, F64)) {
  tab.finger_down(css(".scene"), from.0, -from.1)
  tab.finger_move(css(".scene"), to.0, -to.1)
  tab.finger_up()
}

// It starts so many pixels from an element's top left corner, and ends at the top of the window.
fn swipe_up(tab: BrowserTab, selector: Str, x: F64, y: F64) {
  top = tab.bounding_box(css(selector)).y
  tab.finger_down(css(selector), x, y)
  tab.finger_move(css(selector), x, 10.0 - top)
  tab.finger_up()
}

test "on a phone held sideways, the picture and Toss fit, handles aim and swipes scroll" {
  set_time_limit(3m)
  (width, height) = each((844, 390), (667, 375), (932, 430))
  is_night = each(false, true)
  (tab, screen) = (open_touch_screen(width, height, is_night), window(width, height))
  for target in [css(".scene"), "Toss", "Take back (3)", "Start over"] {
    expect encloses(screen, tab.bounding_box(target))
  }

  // The finger is a little off each handle, as it would be.
  slide(tab, (262.0, 50.0), (160.0, 50.0))
  slide(tab, (100.0, 198.0), (100.0, 168.0))
  slide(tab, (62.0, 170.0), (122.0, 184.0))
  expect sliders(tab) == ["152", "160", "225"] and encloses(screen, tab.bounding_box(css("h1")))

  picture = tab.bounding_box(css(".picture"))
  swipe_up(tab, ".picture", 0.8 * picture.width, picture.height - 20.0)
  expect encloses(screen, tab.bounding_box(css(".on-near")))
  swipe_up(tab, ".stacks", 30.0, tab.bounding_box(css(".stacks")).height - 10.0)
  expect encloses(screen, tab.bounding_box(if is_night { "Night number" } else { css(".goals") }))
  expect sliders(tab) == ["152", "160", "225"]
}

test "a tap away from the handles aims on an upright phone, but sideways only a mouse does" {
  set_time_limit(2m)
  sideways = open_touch_screen(844, 390, false)
  tap_near_stool(sideways)
  expect sideways.value("Reach") == "254"

  upright = open_touch_screen(390, 800, false)
  tap_near_stool(upright)
  expect upright.value("Reach") == "152"

  with_mouse = open_tab("/", browser: "without a touch screen")
  with_mouse.resize(844, 390)
  with_mouse.point_at(css(".scene"), 152.0, -30.0)
  with_mouse.pointer_down()
  with_mouse.pointer_up()
  expect with_mouse.value("Reach") == "152"
}

test "in any window that a phone could have, or a larger one, the picture and Toss fit together" {
  set_time_limit(3m)
  tab = open_touch_screen(1280, 800, each(false, true))
  play_in(tab, "152 152 152 152")
  for width in all_widths() {
    for height in all_heights.filter(it => max(it, width) >= 480) {
      tab.resize(width, height)
      (scene, toss) = (tab.bounding_box(css(".scene")), tab.bounding_box("Toss"))
      expect max(scene.y + scene.height, toss.y + toss.height) - min(scene.y, toss.y) <= F64(height)
      expect scene.width >= 240.0 and not tab.overflows_horizontally(css("html, .controls"))
    }
  }
}
