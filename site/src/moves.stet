// The moves that the player makes on the page, and what follows from each.
import ./aiming
import ./keeping
import ./play { Play }
import ./saved
import ./session
import ./sound
import ./stall { Mat }
import ./toss { Aim }

type Move = toss | pick_off(position: Int) | trip(Mat) | call_porter | take_back

// Tosses the basin in hand or, when there are none left, calls the porter.
pub fn go() {
  match session.game.phase {
    :aiming => make(:toss)
    :ready => make(:call_porter)
    // There's no move to make, but one that a reload interrupted can now be heard.
    else => sound.wake()
  }
}

pub fn pick_off(position: Int) {
  if session.game.can_pick_off(position) { make(:pick_off(position)) }
}

pub fn send_porter(mat: Mat) {
  if session.game.can_send(mat) { make(:trip(mat)) }
}

pub fn take_back() {
  if session.play.can_take_back() { make(:take_back) }
}

fn make(move: Move) {
  if move != :take_back { sound.wake() }
  aim = aiming.aim
  aiming.start_from(session.change((edit play) => apply(move, edit play, aim)))

  // With nothing on the mats, the porter has finished as soon as he's called.
  record_result()
  keeping.keep_night()
}

// Returns the aim for the next toss.
fn apply(move: Move, edit play: Play, aim: Aim) -> Aim {
  match move {
    :toss => play.toss(aim)
    :pick_off(position) => play.pick_off(position)
    :trip(mat) => play.send_porter(mat)
    :call_porter => play.call_porter()
    // The aim comes back too, so that a near miss only needs a nudge.
    :take_back => return play.take_back() else panic("there's a toss to take back")
  }

  // Another basin comes to hand at an angle of its own, so the last one's spin is no use to it.
  if move is :toss | :pick_off(_) { Aim { ..aim, spin: 0 } } else { aim }
}

// Does nothing until the game is over.
pub fn record_result() {
  if session.game.phase != :finished { return }
  match session.game.occasion {
    :evening(day) => if session.game.stars() is some(stars) {
      saved.record(day, stars)
      sound.chime(stars)
    }
    :night(night) => {
      saved.record_score(night, session.game.score())
      sound.chime(if session.play.is_new_best() { 3 } else { 1 })
    }
  }
}
