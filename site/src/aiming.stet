// The player's aim, and the drag that's changing it.
import ./basin { Point }
import ./grips { Drag }
import ./saved
import ./session
import ./stall { Mat }
import ./toss { Aim }

pub const first_aim = Aim(Mat.middle.x.to_int_clamped(), 190, 0)

pub var aim = if saved.is_at_night() { waiting_aim() } else { first_aim }
pub var drag: Drag? = none

// Only the finger that began a drag can move it.
var dragging_finger = 0

// The aim that the waiting night was left with.
pub fn waiting_aim() -> Aim { saved.night_aim() else first_aim }

// The game has changed under the player's hand, so any drag is over.
pub fn start_from(next: Aim) {
  @aim = next
  @drag = none
}

pub fn set(reach: Int? = none, arc: Int? = none, spin: Int? = none) {
  if session.can_aim {
    @aim = Aim(reach else @aim.reach, arc else @aim.arc, spin else @aim.spin)
  }
}

pub fn aim_at(mat: Mat) { set(reach: mat.x.to_int_clamped()) }

pub fn press(pointer: Point, finger: Int) {
  if not session.can_aim { return }
  @drag = grips.grab(@aim, pointer)
  @dragging_finger = finger
  slide(pointer, finger)
}

pub fn slide(pointer: Point, finger: Int) {
  if @drag is some(drag) and finger == @dragging_finger { @aim = drag.moved(@aim, pointer) }
}

pub fn let_go(finger: Int) {
  if finger == @dragging_finger { @drag = none }
}
