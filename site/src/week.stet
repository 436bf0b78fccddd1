// The choice of evening or night, and the brief for the evening that's being played.
import icons { Icon }
import widgets/shortcuts { KeyCaps }
import ./evening { Day }
import ./keeping
import ./keys
import ./report { StarRow }
import ./saved
import ./session

pub view Week() {
  <nav class="week" aria-label="Evenings">
    for day in Day.all {
      <button
        class="ghost day-{day.name}"
        aria-label="{day.label}, {saved.best_stars(day).with_noun("star", "stars")}"
        aria-pressed={session.game.occasion == :evening(day)}
        on.click={
          keeping.visit(day)
          keys.focus_toss_after(event)
        }
      >
        {day.label.first_bytes(3)}
        <StarRow stars={saved.best_stars(day)}/>
      </button>
    }
    <button
      class="ghost market"
      aria-pressed={session.is_night}
      on.click={
        keeping.visit_night()
        keys.focus_toss_after(event)
      }
    >
      <Icon name={icons.moon_star}/>
      "Market night"
    </button>
  </nav>
}

pub view Brief(day: Day) {
  <section class="brief">
    <h2><small>"{day.label} evening"</small>{day.title}</h2>
    <p>{evening.hint(day)}</p>
    <ol class="goals">
      <li><StarRow stars={1}/>"Half of them carried"</li>
      <li>
        <StarRow stars={2}/>"All {session.game.basin_count()}, in stacks up to {day.limit / 10} cm"
      </li>
      <li><StarRow stars={3}/>"…with {day.nests_wanted} nested"</li>
    </ol>
    <p class="tip">
      <KeyCaps keys="space"/>" tosses, and "<KeyCaps keys="a"/>" "<KeyCaps keys="d"/>" spin."
    </p>
  </section>
}
