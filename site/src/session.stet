// The game that's on the screen, the player's aim, and the clock that drives them.
import widgets/dialog
import ./basin { Point }
import ./evening { Day }
import ./grips { Drag }
import ./night { Night }
import ./occasion { Occasion }
import ./play { Play, PlayId }
import ./saved
import ./solver { tick_seconds }
import ./sound
import ./stall { Mat }
import ./toss { Aim }
import ./world { Knock }

const first_aim = Aim(Mat.middle.x.to_int_clamped(), 190, 0)

pub var play = if saved.is_at_night() {
  waiting_night()
} else {
  new_play(:evening(saved.day_to_resume()))
}

pub var aim = if saved.is_at_night() { waiting_aim() } else { first_aim }
pub var drag: Drag? = none

// Only the finger that began a drag can move it.
var dragging_finger = 0

pub live game = @play.game
pub live is_night = @game.occasion is :night(_)
pub live can_aim = @game.phase == :aiming

fn new_play(occasion: Occasion) -> Play {
  best = if occasion is :night(night) { saved.best_score(night) } else { none }
  Play(occasion, Random.below(1_000_000_000), score_to_beat: best)
}

fn waiting_night() -> Play { saved.kept_night() else new_play(:night(1)) }

fn waiting_aim() -> Aim { saved.night_aim() else first_aim }

fn show(take next: Play, next_aim: Aim) {
  @play = next
  @aim = next_aim
  @drag = none
}

pub fn start(occasion: Occasion, given_up: PlayId? = none) {
  // A night that's left for an evening waits just as it is.
  if @is_night and occasion is :evening(_) {
    _ = saved.keep_night(@play)
    saved.set_bookmark(false, @aim)
  }

  show(new_play(occasion), first_aim)
  keep(given_up: given_up)
}

// A night is kept at each move. The ticks that follow always go the same way, so a reload among
// them only plays some again.
fn keep(given_up: PlayId? = none) {
  if not @is_night { return }
  if not saved.keep_night(@play, given_up: given_up) { follow_other_tab() }
  saved.set_bookmark(true, @aim)
}

task keep_aim {
  run while @is_night
  restart on @aim

  saved.set_bookmark(true, @aim)
}

// Otherwise this tab's next move would undo the other's.
pub fn follow_other_tab() {
  if @is_night and saved.kept_night() is some(night) { show(night, @aim) }
}

// Waits for the player's say if this would lose a night that has been begun and not finished.
pub fn ask_to_start(occasion: Occasion) {
  :night(night) = @game.occasion else return start(occasion)
  if not @play.is_under_way() { return start(occasion) }

  // The question closes if another tab replaces the night that it's about.
  asked_about = @play.id()
  is_sure = await race(
    () => await ask_to_give_up(night),
    () => {
      await until @play.id() != asked_about
      false
    },
  )

  if is_sure { start(occasion, given_up: asked_about) }
}

fn ask_to_give_up(night: Night) -> Bool {
  await dialog.confirm(
    "Give up night {night}?",
    detail: "It isn't finished, so its loads and its score will be lost.",
    accept: "Yes, give it up",
    decline: "No, keep playing",
    is_destructive: true,
  )
}

// Choosing the evening that's already under way doesn't throw it away.
pub fn visit(day: Day) {
  if @game.occasion != :evening(day) or @game.phase == :finished { start(:evening(day)) }
}

// Nor does choosing the night that's under way.
pub fn choose_night(night: Night) {
  if @game.occasion != :night(night) or @game.phase == :finished {
    await ask_to_start(:night(night))
  }
}

pub fn visit_night() {
  if not @is_night { show(waiting_night(), waiting_aim()) }
}

pub fn set_aim(reach: Int? = none, arc: Int? = none, spin: Int? = none) {
  if @can_aim {
    @aim = Aim(reach else @aim.reach, arc else @aim.arc, spin else @aim.spin)
  }
}

pub fn aim_at(mat: Mat) { set_aim(reach: mat.x.to_int_clamped()) }

pub fn press(pointer: Point, finger: Int) {
  if not @can_aim { return }
  @drag = grips.grab(@aim, pointer)
  @dragging_finger = finger
  move(pointer, finger)
}

pub fn move(pointer: Point, finger: Int) {
  if @drag is some(drag) and finger == @dragging_finger { @aim = drag.moved(@aim, pointer) }
}

pub fn let_go(finger: Int) {
  if finger == @dragging_finger { @drag = none }
}

// Tosses the basin in hand or, when there are none left, calls the porter.
pub fn go() {
  sound.wake()
  if @can_aim { toss_basin() } else if @game.phase == :ready { close_stall() }
}

// With nothing on the mats, he has finished as soon as he's called.
fn close_stall() {
  @play.call_porter()
  record_result()
  keep()
}

fn toss_basin() {
  @play.toss(@aim)
  @drag = none

  // The next basin comes at an angle of its own, so this one's spin is no use to it.
  @aim.spin = 0
  keep()
}

pub fn send_porter(mat: Mat) {
  if not @game.can_send(mat) { return }
  sound.wake()
  @play.send_porter(mat)
  @drag = none
  keep()
}

pub fn pick_off(position: Int) {
  if not @game.can_pick_off(position) { return }
  sound.wake()
  @play.pick_off(position)
  @drag = none

  // The spin was meant for the basin that she was holding.
  @aim.spin = 0
  keep()
}

// The aim comes back too, so that a near miss only needs a nudge.
pub fn take_back() {
  @aim = @play.take_back() else return
  @drag = none
  keep()
}

// The world moves in ticks of a fixed length, so a toss lands the same way on every screen.
task run_clock {
  run while @game.phase.is_moving()

  var last_frame = await Window.next_frame(), owed = 0.0
  loop {
    now = await Window.next_frame()

    // A hidden tab gets no frames, so a long gap counts as a short one.
    owed += min(now - last_frame, 100.0) / 1000.0
    last_frame = now
    ticks = (owed / tick_seconds).to_int_clamped()
    owed -= F64(ticks) * tick_seconds
    advance(ticks)
  }
}

fn advance(ticks: Int) {
  if not @game.phase.is_moving() { return }
  var knocks = List<Knock>()
  loads_before = @game.loads.size
  for _ in 0..ticks {
    if @play.tick() is some(knock) { knocks.push(knock) }
  }

  if knocks.max_by(knock => knock.speed) is some(hardest) { sound.clang(hardest) }
  record_result()

  // A reload shouldn't put a load back on its mat, or play again what's over.
  if @game.loads.size > loads_before or not @game.phase.is_moving() { keep() }
}

fn record_result() {
  if @game.phase != :finished { return }
  match @game.occasion {
    :evening(day) => if @game.stars() is some(stars) {
      saved.record(day, stars)
      sound.chime(stars)
    }
    :night(night) => {
      saved.record_score(night, @game.score())
      sound.chime(if @play.is_new_best() { 3 } else { 1 })
    }
  }
}
