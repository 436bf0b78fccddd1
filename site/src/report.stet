// What the player is told once the porter has finished.
import icons { Icon }
import ./evening { Day }
import ./keys
import ./session
import ./verdict { Stars, Tally }

pub view Report(day: Day, tally: Tally, stars: Stars) {
  // On a small screen, focusing the button below scrolls the carried stacks out of sight.
  task keep_picture_in_sight { Window.scroll_into_view("picture") }

  <section class="report" aria-label="The porter's report">
    <StarRow stars={stars}/>
    <h2>{headline(stars)}</h2>
    <dl>
      <Figure label="Carried" amount={tally.carried}/>
      <Figure label="Left" amount={tally.left}/>
      <Figure label="Spilled" amount={tally.spilled}/>
    </dl>
    <p>"Carried in nests: {tally.nested}. The goal was {day.nests_wanted}."</p>
    <footer on.keydown={keys.keep_space(event)}>
      if stars > 0 and day.next() is some(next) {
        <button on.click={session.start(:evening(day))}>"Play again"</button>
        <button autofocus class="primary" on.click={session.start(:evening(next))}>
          "On to {next.label}"
        </button>
      } else {
        <button autofocus class="primary" on.click={session.start(:evening(day))}>
          "Play again"
        </button>
      }
    </footer>
  </section>
}

view Figure(label: Str, amount: Int) {
  <div><dt>{label}</dt><dd>"{amount}"</dd></div>
}

pub view StarRow(stars: Stars) {
  <span class="stars" role="img" aria-label={stars.with_noun("star", "stars")}>
    for place in 0..3 { <Icon name={icons.star} class.won={place < stars}/> }
  </span>
}

table headline(stars: Stars) -> Str {
  0    => "A noisy night"
  1    => "Some got home"
  2    => "All carried home"
  else => "A perfect closing"
}
