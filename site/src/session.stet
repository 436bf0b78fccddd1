// The game that's on the screen. keeping.stet chooses it, and moves.stet and clock.stet play it.
import ./occasion { Occasion }
import ./play { Play }
import ./saved

pub var play = if saved.is_at_night() {
  waiting_night()
} else {
  new_play(:evening(saved.day_to_resume()))
}

pub live game = @play.game
pub live is_night = @game.occasion is :night(_)
pub live can_aim = @game.phase == :aiming

pub fn new_play(occasion: Occasion) -> Play {
  best = if occasion is :night(night) { saved.best_score(night) } else { none }
  Play(occasion, Random.below(1_000_000_000), score_to_beat: best)
}

pub fn waiting_night() -> Play { saved.kept_night() else new_play(:night(1)) }

pub fn show(take next: Play) { @play = next }

pub fn change<R: Owned>(make_change: fn(edit Play) -> R) -> R { make_change(edit @play) }
