// The brief for a market night, and how the night stands.
import widgets/shortcuts { KeyCaps }
import ./keeping
import ./keys
import ./loads { spill_cost }
import ./night { Night, last_night }
import ./saved
import ./session

pub view NightBrief(night: Night) {
  <section class="brief">
    <div class="heading">
      <h2><small>"Market night"</small>"Night {night}"</h2>
      <Chooser night={night} key={night}/>
    </div>
    <p>
      "Send the porter for a stack now, or build it deeper. He takes none over {session.game.occasion.limit() / 10} cm. A load earns its basins × (nested + 1), and a spill costs {spill_cost}."
    </p>
    <p class="tip">
      <KeyCaps keys="q"/>" "<KeyCaps keys="w"/>" "<KeyCaps keys="e"/>" send him to a mat."
    </p>
  </section>
}

view Chooser(night: Night) {
  var chosen: Night? = night

  <form
    on.keydown={keys.keep_space(event)}
    on.submit={
      await keeping.choose_night(@chosen else return)
      @chosen = night
      keys.focus_toss()
      Window.scroll_into_view("picture")
    }
  >
    <input
      type="number"
      aria-label="Night number"
      min="1"
      max={last_night}
      required
      value={edit @chosen}
    />
    <button class="ghost">"Play"</button>
  </form>
}

pub view Scoreboard(night: Night) {
  live best = saved.best_score(night).map(score => "{score}") else "none"

  <dl class="scoreboard">
    <div class="score"><dt>"Score"</dt><dd>"{session.game.score()}"</dd></div>
    <div class="trips"><dt>"Trips left"</dt><dd>"{session.game.trips_left}"</dd></div>
    <div class="pick-offs"><dt>"Pick-offs left"</dt><dd>"{session.game.pick_offs_left()}"</dd></div>
    <div class="best"><dt>"Night {night} best"</dt><dd>{@best}</dd></div>
  </dl>
}
