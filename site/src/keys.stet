// The keyboard's shortcuts.
import widgets/shortcuts { Command, Listener }
import ./aiming
import ./moves
import ./session
import ./stall { Mat }
import ./toss { spin_step }

pub type Action = go | aim_at(Mat) | reach(Int) | arc(Int) | spin(Int) | take_back | send(Mat)

pub const commands: List<Command<Action>> = [
  Command { id: :go, label: "Toss, or call the porter", keys: "space" },
  Command { id: :take_back, label: "Take back", keys: "z" },
  Command { id: :reach(-2), label: "Shorter", keys: "left" },
  Command { id: :reach(2), label: "Longer", keys: "right" },
  Command { id: :arc(-5), label: "Lower", keys: "down" },
  Command { id: :arc(5), label: "Higher", keys: "up" },
  Command { id: :spin(-2 * spin_step), label: "Spin back", keys: "a" },
  Command { id: :spin(2 * spin_step), label: "Spin forward", keys: "d" },
  Command { id: :aim_at(:near), label: "Near mat", keys: "1" },
  Command { id: :aim_at(:middle), label: "Middle mat", keys: "2" },
  Command { id: :aim_at(:far), label: "Far mat", keys: "3" },
  Command { id: :send(:near), label: "Trip to the near mat", keys: "q" },
  Command { id: :send(:middle), label: "Trip to the middle mat", keys: "w" },
  Command { id: :send(:far), label: "Trip to the far mat", keys: "e" },
]

var listener = Listener()

pub fn press(event: KeyEvent) {
  action = @listener.press(event, commands) else return
  aim = aiming.aim
  match action {
    // Holding these keys down mustn't throw away one basin, take-back or trip after another.
    :go => if not event.repeat { moves.go() }
    :take_back => if not event.repeat { moves.take_back() }
    :send(mat) => if not event.repeat { moves.send_porter(mat) }
    :aim_at(mat) => aiming.aim_at(mat)
    :reach(change) => aiming.set(reach: aim.reach + change)
    :arc(change) => aiming.set(arc: aim.arc + change)
    :spin(change) => aiming.set(spin: aim.spin + change)
  }
}

// A button that has the focus keeps the space bar for itself. Once it's disabled, its keys go to
// the element around it, which has no use for them.
pub fn keep_space(event: KeyEvent) {
  if event.key != " " or event.target_is_self { return }
  event.stop_propagation()

  // A space bar that was already down when the button got the focus mustn't press it.
  if event.repeat { event.prevent_default() }
}

// So does a slider, with the arrow keys.
pub fn keep_arrows(event: KeyEvent) {
  if event.key.starts_with("Arrow") { event.stop_propagation() }
}

// After a click on some other button, the space bar should still toss.
pub fn focus_toss_after(event: PointerEvent) {
  if event.click_count > 0 { focus_toss() }
}

pub fn focus_toss() {
  if session.game.phase != :finished { Window.focus("go") }
}
