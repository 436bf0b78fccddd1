// The brief for a market night, and how the night stands.
import widgets/shortcuts { KeyCaps }
import ./loads { spill_cost }
import ./night { Night }
import ./saved
import ./session

pub view NightBrief(night: Night) {
  <section class="brief">
    <h2><small>"Market night"</small>"Night {night}"</h2>
    <p>
      "Send the porter for a stack now, or build it deeper. A load earns its basins × (nested + 1), up to {session.game.occasion.limit() / 10} cm. A spill costs {spill_cost}."
    </p>
    <p class="tip">
      <KeyCaps keys="q"/>" "<KeyCaps keys="w"/>" "<KeyCaps keys="e"/>" send him to a mat."
    </p>
  </section>
}

pub view Scoreboard(night: Night) {
  live best = saved.best_score(night).map(score => "{score}") else "none"

  <dl class="scoreboard">
    <div class="score"><dt>"Score"</dt><dd>"{session.game.score()}"</dd></div>
    <div class="trips"><dt>"Trips left"</dt><dd>"{session.game.trips_left}"</dd></div>
    <div class="best"><dt>"Night {night} best"</dt><dd>{@best}</dd></div>
  </dl>
}
