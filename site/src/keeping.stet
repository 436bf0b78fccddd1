// Chooses the game that's on the screen, and keeps the night. No other file does either, so here is
// all of why an unfinished night is lost only if the player gives up that very night:
//
// - A night is saved at each move, and when it's left for an evening.
// - No save replaces another night that's under way, unless that one was given up.
// - A night is given up only by a yes to a question about it, which closes if the night goes first.
// - A tab goes over to the kept night when it hears of another tab's save, or has its own refused.
import widgets/dialog
import ./aiming { first_aim }
import ./evening { Day }
import ./night { Night }
import ./occasion { Occasion }
import ./play { Play, PlayId }
import ./saved
import ./session
import ./toss { Aim }

// The ticks that follow a move always go the same way, so a reload among them only plays some
// again.
pub fn keep_night(given_up: PlayId? = none) {
  if not session.is_night { return }
  if not save(session.play, given_up) { follow_kept_night() }
  saved.set_bookmark(true, aiming.aim)
}

// Returns false if it was refused.
fn save(night: Play, given_up: PlayId?) -> Bool {
  saved.replace_night(night, kept => {
    not kept.is_under_way() or kept.id() == night.id() or kept.id() == given_up
  })
}

task keep_aim {
  run while session.is_night
  restart on aiming.aim

  saved.set_bookmark(true, aiming.aim)
}

// Otherwise this tab's next move would undo the other's.
task follow_other_tabs {
  run while saved.nights_heard_of > 0
  restart on saved.nights_heard_of

  follow_kept_night()
}

fn follow_kept_night() {
  if session.is_night and saved.kept_night() is some(night) { show(night, aiming.aim) }
}

fn show(take next: Play, next_aim: Aim) {
  session.show(next)
  aiming.start_from(next_aim)
}

pub fn start(occasion: Occasion, given_up: PlayId? = none) {
  // A night that's left for an evening waits just as it is.
  if session.is_night and occasion is :evening(_) {
    _ = save(session.play, none)
    saved.set_bookmark(false, aiming.aim)
  }

  show(session.new_play(occasion), first_aim)
  keep_night(given_up: given_up)
}

// Waits for the player's say if this would lose a night that has been begun and not finished.
pub fn ask_to_start(occasion: Occasion) {
  :night(night) = session.game.occasion else return start(occasion)
  if not session.play.is_under_way() { return start(occasion) }
  asked_about = session.play.id()
  is_sure = await race(
    () => await ask_to_give_up(night),
    () => {
      await until session.play.id() != asked_about
      false
    },
  )

  if is_sure { start(occasion, given_up: asked_about) }
}

fn ask_to_give_up(night: Night) -> Bool {
  await dialog.confirm(
    "Give up night {night}?",
    detail: "It isn't finished, so its loads and its score will be lost.",
    accept: "Yes, give it up",
    decline: "No, keep playing",
    is_destructive: true,
  )
}

pub fn visit(day: Day) {
  if not is_playing(:evening(day)) { start(:evening(day)) }
}

pub fn visit_night() {
  if not session.is_night { show(session.waiting_night(), aiming.waiting_aim()) }
}

pub fn choose_night(night: Night) {
  if not is_playing(:night(night)) { await ask_to_start(:night(night)) }
}

// Choosing the evening or night that's being played doesn't throw it away.
fn is_playing(occasion: Occasion) -> Bool {
  session.game.occasion == occasion and session.game.phase != :finished
}
