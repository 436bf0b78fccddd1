// Plays out the move that's under way, as the frames go by.
import ./keeping
import ./moves
import ./play { Play }
import ./session
import ./solver { tick_seconds }
import ./sound
import ./world { Knock }

// It draws nothing. The world moves in ticks of a fixed length, so a toss lands the same way on
// every screen.
pub view GameClock() {
  task run_clock {
    run while session.game.phase.is_moving()

    var last_frame = await Window.next_frame(), owed = 0.0
    loop {
      now = await Window.next_frame()

      // A hidden tab gets no frames, so a long gap counts as a short one.
      owed += min(now - last_frame, 100.0) / 1000.0
      last_frame = now
      ticks = (owed / tick_seconds).to_int_clamped()
      owed -= F64(ticks) * tick_seconds
      advance(ticks)
    }
  }
}

fn advance(ticks: Int) {
  if not session.game.phase.is_moving() { return }
  loads_before = session.game.loads.size
  knocks = session.change((edit play) => run_ticks(edit play, ticks))
  if knocks.max_by(knock => knock.speed) is some(hardest) { sound.clang(hardest) }
  moves.record_result()

  // A reload shouldn't put a load back on its mat, or play again what's over.
  if session.game.loads.size > loads_before or not session.game.phase.is_moving() {
    keeping.keep_night()
  }
}

fn run_ticks(edit play: Play, ticks: Int) -> List<Knock> {
  var knocks = List<Knock>()
  for _ in 0..ticks {
    if play.tick() is some(knock) { knocks.push(knock) }
  }

  knocks
}
