// What the player is told once the porter has finished.
import icons { Icon }
import ./evening { Day }
import ./keeping
import ./keys
import ./night { Night }
import ./session
import ./verdict { Stars, Tally }
import ./words { in_points }

pub view Report(tally: Tally) {
  // On a small screen, focusing a button below scrolls the carried stacks out of sight.
  task keep_picture_in_sight { Window.scroll_into_view("picture") }

  <section class="report" aria-label="The porter's report">
    match session.game.occasion {
      :evening(day) => if session.game.stars() is some(stars) {
        <EveningReport day={day} tally={tally} stars={stars}/>
      }
      :night(night) => <NightReport night={night} tally={tally}/>
    }
  </section>
}

view EveningReport(day: Day, tally: Tally, stars: Stars) {
  <StarRow stars={stars}/>
  <h2>{headline(stars)}</h2>
  <Figures tally={tally}/>
  <p>"Carried in nests: {tally.nested}. The goal was {day.nests_wanted}."</p>
  <footer on.keydown={keys.keep_space(event)}>
    if stars > 0 and day.next() is some(next) {
      <button on.click={keeping.start(:evening(day))}>"Play again"</button>
      <button autofocus class="primary" on.click={keeping.start(:evening(next))}>
        "On to {next.label}"
      </button>
    } else {
      <button autofocus class="primary" on.click={keeping.start(:evening(day))}>
        "Play again"
      </button>
    }
  </footer>
}

view NightReport(night: Night, tally: Tally) {
  <h2>{in_points(session.game.score())}</h2>
  if session.play.is_new_best() { <p class="new-best">"A new best for night {night}!"</p> }
  <Figures tally={tally}/>
  <p class="reckoning">{words.reckoning(session.game.loads, tally.spilled)}</p>
  <footer on.keydown={keys.keep_space(event)}>
    if Night.of(night + 1) is some(next) {
      <button on.click={keeping.start(:night(night))}>"Play again"</button>
      <button autofocus class="primary" on.click={keeping.start(:night(next))}>
        "On to night {next}"
      </button>
    } else {
      <button autofocus class="primary" on.click={keeping.start(:night(night))}>
        "Play again"
      </button>
    }
  </footer>
}

view Figures(tally: Tally) {
  <dl>
    <Figure label="Carried" amount={tally.carried}/>
    <Figure label="Left" amount={tally.left}/>
    <Figure label="Spilled" amount={tally.spilled}/>
  </dl>
}

view Figure(label: Str, amount: Int) {
  <div><dt>{label}</dt><dd>"{amount}"</dd></div>
}

pub view StarRow(stars: Stars) {
  <span class="stars" role="img" aria-label={stars.with_noun("star", "stars")}>
    for place in 0..3 { <Icon name={icons.star} class.won={place < stars}/> }
  </span>
}

table headline(stars: Stars) -> Str {
  0    => "A noisy night"
  1    => "Some got home"
  2    => "All carried home"
  else => "A perfect closing"
}
