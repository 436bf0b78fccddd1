// The choice of evening or night, and the brief for the evening that's being played.
import icons { Icon }
import widgets/shortcuts { KeyCaps }
import ./basin { Basin, Point }
import ./enamel { Enamel }
import ./evening { Day }
import ./keys
import ./report { StarRow }
import ./saved
import ./session
import ./toss { Pick }

// The helper can see this many basins beyond the one in her hands.
const basins_in_sight = 3

pub view Week() {
  <nav class="week" aria-label="Evenings">
    for day in Day.all {
      <button
        class="ghost day-{day.name}"
        aria-label="{day.label}, {saved.best_stars(day).with_noun("star", "stars")}"
        aria-pressed={session.game.occasion == :evening(day)}
        on.click={
          session.visit(day)
          keys.focus_toss_after(event)
        }
      >
        {day.label.first_bytes(3)}
        <StarRow stars={saved.best_stars(day)}/>
      </button>
    }
    <button
      class="ghost market"
      aria-pressed={session.is_night}
      on.click={
        session.visit_night()
        keys.focus_toss_after(event)
      }
    >
      <Icon name={icons.moon_star}/>
      "Market night"
    </button>
  </nav>
}

pub view Brief(day: Day) {
  <section class="brief">
    <h2><small>"{day.label} evening"</small>{day.title}</h2>
    <p>{evening.hint(day)}</p>
    <ol class="goals">
      <li><StarRow stars={1}/>"Half of them carried"</li>
      <li>
        <StarRow stars={2}/>"All {session.game.order.size}, in stacks up to {day.limit / 10} cm"
      </li>
      <li><StarRow stars={3}/>"…with {day.nests_wanted} nested"</li>
    </ol>
    <p class="tip">
      <KeyCaps keys="space"/>" tosses, and "<KeyCaps keys="a"/>" "<KeyCaps keys="d"/>" spin."
    </p>
  </section>
}

pub view ComingNext() {
  live held = if session.game.in_hand() is none { 0 } else { 1 }
  live to_come = session.game.waiting()[@held..].list()

  if session.game.phase != :finished {
    <div class="coming-next">
      if not @to_come.is_empty() { <Queue picks={@to_come}/> }
    </div>
  }
}

view Queue(picks: [Pick]) {
  <div class="queue">
    <h3>"Coming next " <small>"{picks.size} more"</small></h3>
    <ol>
      for i, pick in picks[..min(picks.size, basins_in_sight)] key i {
        <li>
          <svg viewBox="-36 -17 72 25" role="img" aria-label="{pick.width} cm">
            <Enamel basin={Basin { width: pick.width, center: Point.zero() }}/>
          </svg>
        </li>
      }
    </ol>
  </div>
}
