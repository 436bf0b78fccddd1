// What the page tests share.
import test_tabs { BoundingBox, BrowserTab, becomes_true, css, open_blank_tab, open_tab }
import ./scripts { read_move }

pub const night_key = "nest-the-basins.night"

// The sound is off, since the simulated browser has none and Chromium is slower.
pub fn open_stall() -> BrowserTab {
  tab = open_tab("/")
  tab.store(:local, "nest-the-basins.sound", "false")
  tab.set_frame_rate(10)
  tab
}

pub fn open_night() -> BrowserTab {
  tab = open_stall()
  tab.click("Market night")
  tab
}

pub fn open_touch_screen(width: Int, height: Int, is_night: Bool) -> BrowserTab {
  tab = open_blank_tab()
  tab.add_touch_screen()
  tab.resize(width, height)
  tab.store(:local, "nest-the-basins.sound", "false")
  tab.visit("/")
  tab.set_frame_rate(10)
  if is_night { tab.tap("Market night") }
  tab
}

pub fn wait_for_turn(tab: BrowserTab) {
  expect becomes_true(30s, () => tab.count(css("#go[aria-disabled=true]")) == 0)
}

// Makes each move of a script (scripts.tests) with the page's controls, and waits for it to end.
pub fn play_in(tab: BrowserTab, script: Str) {
  for word in script.words() {
    match read_move(word) {
      :toss(aim) => {
        tab.type("Reach", "{aim.reach}")
        if tab.value("Arc") != "{aim.arc}" { tab.type("Arc", "{aim.arc}") }
        tab.type("Spin", "{aim.spin}")
        tab.click("Toss")
        wait_for_turn(tab)
      }
      :trip(mat) => {
        tab.click("Send porter to the {mat.name} mat")
        wait_for_turn(tab)
      }
      :pick_off(mat, width) => {
        tab.click("Pick off the loose {width} on the {mat.name} mat")
        wait_for_turn(tab)
      }
      :call_porter => {
        tab.click("Call the porter")
        expect becomes_true(60s, () => tab.count(css(".report")) == 1)
      }
    }
  }
}

// The x, the height and the clockwise degrees in a transform such as "translate(1,-2) rotate(3)".
pub fn drawn_pose(tab: BrowserTab, selector: Str) -> (F64, F64, F64) {
  transform = tab.attribute(css(selector), "transform") else panic("it has no transform")
  numbers = transform.replace("translate(", "").replace(") rotate(", ",").replace(")", "")
  [x, y, degrees] = numbers.split(',').list().filter_map(part => part.to_float()) else {
    panic("the transform has another form")
  }

  (x, -y, degrees)
}

pub fn encloses(outer: BoundingBox, inner: BoundingBox) -> Bool {
  outer.x <= inner.x
    and inner.x + inner.width <= outer.x + outer.width
    and outer.y <= inner.y
    and inner.y + inner.height <= outer.y + outer.height
}

pub fn window(width: Int, height: Int) -> BoundingBox {
  BoundingBox { x: 0.0, y: 0.0, width: F64(width), height: F64(height) }
}

// The finger goes by the picture's frame, since the scene in it may not be taking touches.
pub fn tap_near_stool(tab: BrowserTab) {
  (picture, legs) = (tab.bounding_box(css(".picture")), tab.bounding_boxes(css(".legs"))[0])
  (x, y) = (legs.x + legs.width / 2.0, legs.y + legs.height / 2.0)
  tab.finger_down(css(".picture"), x - picture.x, y - picture.y)
  tab.finger_up()
}

// All that each selector matches is within a 390 by 800 phone's screen, as it's now scrolled.
pub fn expect_in_sight(tab: BrowserTab, selectors: [Str]) {
  for selector in selectors {
    for box in tab.bounding_boxes(css(selector)) {
      expect 0.0 <= box.x and box.x + box.width <= 390.0
      expect 0.0 <= box.y and box.y + box.height <= 800.0
    }
  }
}

pub fn choose_night(tab: BrowserTab, number: Str) {
  tab.type("Night number", number)
  tab.click("Play")
}

// The height of a mat's stack, what it would earn at night, and its basins.
pub fn card(tab: BrowserTab, mat: Str) -> List<Text> {
  tab.texts(css(".on-{mat} .height, .on-{mat} .worth, .on-{mat} li"))
}

// The reach, the arc and the spin.
pub fn sliders(tab: BrowserTab) -> List<Text> {
  ["Reach", "Arc", "Spin"].map(name => tab.value(name))
}

// The score and the trips left.
pub fn standing(tab: BrowserTab) -> List<Text> { tab.texts(css(".score dd, .trips dd")) }

pub fn best_shown(tab: BrowserTab) -> List<Text> { tab.texts(css(".best dd")) }

pub fn in_hand(tab: BrowserTab) -> List<Text> { tab.texts(css(".in-hand text")) }

pub fn pick_offs_left(tab: BrowserTab) -> List<Text> { tab.texts(css(".pick-offs dd")) }

// The basins that can be picked off now.
pub fn choices(tab: BrowserTab) -> List<Text> { tab.texts(css(".pick-off:enabled")) }
