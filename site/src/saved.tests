import test_tabs { BrowserTab, becomes_true, css, wait }
import ./phase { Phase }
import ./playing {
  best_shown, card, choose_night, drawn_pose, in_hand, night_key, open_night, open_stall,
  pick_offs_left, play_in, standing, wait_for_turn,
}
import ./scripts { Playable, monday_well, night_of_88 }
import ./survey { Role }

with test_tabs

fn reload(tab: BrowserTab) {
  tab.reload()
  tab.set_frame_rate(10)
}

test "a toss or a trip that a reload interrupts ends as it would have, and waits for a Monday" {
  set_time_limit(2m)
  tab = open_night()
  play_in(tab, "152 152 152 near")
  tab.type("Reach", "254")
  tab.click("Toss")
  wait(500ms)
  reload(tab)
  wait_for_turn(tab)
  expect tab.texts(css(".on-middle li")) == ["68"] and tab.texts(css(".height")) == ["21.6 cm"]
  expect standing(tab) == ["9", "3"] and tab.is_enabled("Take back (3)") and in_hand(tab) == ["52"]

  play_in(tab, "254")
  tab.click("Send porter to the middle mat")
  wait(2s)
  reload(tab)
  expect standing(tab) == ["9", "2"]
  wait_for_turn(tab)
  expect standing(tab) == ["13", "2"]

  tab.type("Spin", "40")
  before = tab.screen()
  tab.click("Monday, 0 stars")
  play_in(tab, "{monday_well} porter")
  tab.click("Market night")
  expect tab.screen() == before.replace("Monday, 0 stars", "Monday, 3 stars")
}

test "a reload keeps the night's number, the aim and the tosses that can be taken back" {
  tab = open_night()
  choose_night(tab, "2")
  play_in(tab, "152 254 356")
  tab.click("Take back (3)")
  tab.type("Arc", "170")
  before = tab.screen()
  reload(tab)
  expect tab.screen() == before
  tab.click("Take back (2)")
  expect tab.value("Reach") == "254" and in_hand(tab) == ["64"]
}

test "a reload doesn't put a load back on its mat" {
  tab = open_night()
  play_in(tab, "152")
  tab.press("q")
  expect becomes_true(5s, () => tab.count(css(".rack li")) == 1)
  reload(tab)
  expect standing(tab) == ["1", "3"] and tab.count(css(".rack li")) == 1
}

test "a basin hangs in the air while an evening is visited, even if the page is reloaded there" {
  tab = open_night()
  tab.click("Toss")
  wait(600ms)
  pose = drawn_pose(tab, ".tossed .basin")
  tab.click("Monday, 0 stars")
  wait(5s)
  reload(tab)
  expect tab.attribute("Monday, 0 stars", "aria-pressed") == "true"
  tab.click("Market night")
  expect drawn_pose(tab, ".tossed .basin") == pose
  wait_for_turn(tab)
  expect tab.texts(css(".on-middle li")) == ["60"]
}

test "a night waits for an evening even when the browser has no room to save it" {
  tab = open_night()
  tab.set_storage_full(true)
  play_in(tab, "152 152 152 near")
  tab.click("Monday, 0 stars")
  tab.click("Market night")
  expect standing(tab) == ["9", "3"]
}

test "a night can be given up for another even when the browser has no room to save that" {
  tab = open_night()
  play_in(tab, "152")
  tab.set_storage_full(true)
  choose_night(tab, "2")
  tab.click("Yes, give it up")
  play_in(tab, "152 254")
  expect tab.texts(css(".best dt")) == ["Night 2 best"] and tab.count(css(".tossed .basin")) == 2
}

test "a kept night that can't be read starts afresh, with the stars and bests" {
  set_time_limit(2m)
  tab = open_night()
  play_in(tab, "152 152 152 near")
  good = tab.stored(:local, night_key) else panic("it has been kept")
  damaged = each(
    "nonsense",
    "\{}",
    good.first_bytes(good.size / 2),
    good.replace(`"positions":[0,1,2]`, `"positions":[0,1,7]`),
    good.replace(`"trips_left":3`, `"trips_left":30`),
    good.replace(`"pick_offs_made":0`, `"pick_offs_made":-1`),
    good.replace(`"pick_offs_made":0`, `"pick_offs_made":3`),
    good.replace(`"picked_off":[]`, `"picked_off":[0]`),
    good.replace(`{"night":1}`, `{"night":1000}`),
    good.replace(`{"night":1}`, `{"evening":"monday"}`),
  )
  expect damaged != good
  tab.store(:local, "nest-the-basins.best", `{"stars":{"monday":2}}`)
  tab.store(:local, "nest-the-basins.scores", `{"by_night":[[1,88]]}`)
  tab.store(:local, night_key, damaged)
  reload(tab)
  expect standing(tab) == ["0", "4"] and in_hand(tab) == ["60"] and tab.value("Reach") == "254"
  expect best_shown(tab) == ["88"] and tab.count(css(".week .won")) == 2
  play_in(tab, "152 near")
  expect standing(tab) == ["1", "3"]
}

test "two tabs play one night between them, and neither undoes the other's trip" {
  set_time_limit(2m)
  first = open_night()
  play_in(first, "152 152")
  second = open_stall()
  play_in(second, "152")
  wait_for_turn(first)
  first.press("q")
  wait(1s)
  second.press("q")
  second.press("z")
  for tab in [first, second] { wait_for_turn(tab) }
  play_in(second, "254")
  wait_for_turn(first)
  for tab in [first, second] {
    expect standing(tab) == ["9", "3"] and in_hand(tab) == ["52"]
  }
}

test "a tab that's hidden follows the other's moves, without waiting for a frame" {
  hidden = open_night()
  play_in(hidden, "152")
  hidden.hide()
  play_in(open_stall(), "152 near")
  expect standing(hidden) == ["4", "3"] and in_hand(hidden) == ["32"]
}

test "a pick-off that a reload interrupts is spent, and ends as it would have" {
  tab = open_night()
  play_in(tab, "152 152 152 152 152")
  tab.click("Pick off the loose 68 on the near mat")
  reload(tab)
  expect pick_offs_left(tab) == ["1"] and in_hand(tab) == ["68"]
  wait_for_turn(tab)
  expect tab.texts(css(".on-near li")) == ["60", "44 nested", "32 nested", "52 loose"]
}

test "two tabs have two pick-offs between them, and neither can take back the other's" {
  set_time_limit(2m)
  first = open_night()
  play_in(first, "152 152 152 152")
  second = open_stall()
  for (picker, other) in [(first, second), (second, first)] {
    play_in(picker, "near-68")
    other.press("z")
    wait_for_turn(other)
    play_in(other, "152")
    wait_for_turn(picker)
  }

  for tab in [first, second] {
    expect tab.texts(css(".on-near li")) == ["60", "44 nested", "32 nested", "68 loose"]
    expect pick_offs_left(tab) == ["0"] and tab.count(css(".pick-off")) == 0
  }
}

// The build before pick-offs wrote this, after 152, near, 152, 152 and 152 on night 1.
const older_night: [u8] = embed "night_before_pick_offs.json"

test "a night that was kept before there were pick-offs goes on, with two" {
  tab = open_stall()
  tab.store(:local, night_key, older_night.utf8_lossy())
  tab.click("Market night")
  expect standing(tab) == ["1", "3"] and pick_offs_left(tab) == ["2"]
  expect tab.is_enabled("Take back (3)") and in_hand(tab) == ["52"]
  play_in(tab, "near-68")
  expect tab.texts(css(".on-near li")) == ["44", "32 nested"] and in_hand(tab) == ["68"]
}

// The build before moves had a limit wrote this, 30 seconds into a lift that would never have
// ended.
const hung_night: [u8] = embed "night_that_hung.json"

test "a night that was kept while it hung comes to its report" {
  set_time_limit(3m)
  tab = open_stall()
  tab.store(:local, night_key, hung_night.utf8_lossy())
  tab.click("Market night")
  expect tab.is_visible("The porter tries the near stack.")
  expect becomes_true(21s, () => not tab.is_visible("The porter tries the near stack."))
  expect becomes_true(21s, () => tab.count(css(".report")) == 1)
  expect tab.texts(css(".report dd")).filter_map(figure => figure.to_int()).sum() == 24
  expect tab.texts(css(".best dt")) == ["Night 896 best"]
}

// The same build wrote this after 152 and 133 on night 1, when the 44 was still creeping in.
const creeping_night: [u8] = embed "night_in_mid_slide.json"

test "a night that was kept with a basin still creeping opens as it was, and goes on" {
  tab = open_stall()
  tab.store(:local, night_key, creeping_night.utf8_lossy())
  tab.click("Market night")
  expect tab.texts(css(".on-near li")) == ["60", "44 loose"] and tab.is_enabled("Take back (3)")
  play_in(tab, "356")
  expect tab.texts(css(".on-near li")) == ["60", "44 nested"]
}

// A build that numbered the basins afresh at a pick-off wrote this, with the last toss in the air.
// It's night 1, after "152 152 152 152 254 356 254 middle near-68 152 356".
const renumbered_night: [u8] = embed "night_after_pick_off.json"

test "a night that was kept in mid-toss after a pick-off goes on, with its load and take-backs" {
  set_time_limit(2m)
  tab = open_stall()
  tab.store(:local, night_key, renumbered_night.utf8_lossy())
  tab.click("Market night")
  wait_for_turn(tab)
  expect tab.is_visible("The 24 nests in the 52.") and standing(tab) == ["4", "3"]
  expect tab.texts(css(".rack text")) == ["52", "36"] and pick_offs_left(tab) == ["1"]
  expect card(tab, "near")
    == ["44.9 cm", "Would earn 12", "60", "44 nested", "32 nested", "68 loose"]
  expect tab.is_enabled("Pick off the loose 68 on the near mat")

  for left in [3, 2] { tab.click("Take back ({left})") }
  expect in_hand(tab) == ["68"] and tab.is_disabled("Take back (1)")
  expect pick_offs_left(tab) == ["1"]

  play_in(tab, "152 near-68")
  reload(tab)
  expect in_hand(tab) == ["68"] and pick_offs_left(tab) == ["0"]
  expect tab.texts(css(".rack text")) == ["52", "36"] and standing(tab) == ["4", "3"]
}

test "a loose basin and a pick-off are kept under the names that earlier builds gave them" {
  expect json.try_decode<Role>(`"perched"`) == Role.loose
  expect json.try_decode<Phase>(`"settling"`) == Phase.picking_off
}

// The night as it's kept, once the script has been played.
fn kept_after(night: Night, script: Str, best: Size?) -> Text {
  var play = Play(:night(night), 0, score_to_beat: best)
  play.play(script)
  json.encode(Kept { play })
}

test "a closing that's reloaded again and again ends as it would have, and betters the best" {
  set_time_limit(3m)
  tab = open_stall()
  tab.store(:local, "nest-the-basins.scores", `{"by_night":[[1,87]]}`)
  tab.store(:local, night_key, kept_after(1, night_of_88, 87))
  tab.click("Market night")
  tab.click("Call the porter")
  for score in ["59", "63", "79"] {
    expect becomes_true(10s, () => standing(tab)[0] == score)
    wait(2s)
    reload(tab)
    expect standing(tab) == [score, "0"] and best_shown(tab) == ["87"]
  }

  expect becomes_true(20s, () => tab.is_visible("A new best for night 1!"))
  expect standing(tab) == ["88", "0"] and best_shown(tab) == ["88"]

  tab.click("Play again")
  expect standing(tab) == ["0", "4"] and best_shown(tab) == ["88"] and in_hand(tab) == ["60"]
}

test "the last night's report offers no next one" {
  set_time_limit(3m)
  tab = open_stall()
  tab.store(:local, night_key, kept_after(999, "400 110 254 ".repeat(8), none))
  tab.click("Market night")
  play_in(tab, "porter")
  expect tab.texts(css(".report button")) == ["Play again"] and tab.is_focused("Play again")
}
