// The cards under the picture, which list what's in each stack and what's been spilled.
import ./aiming
import ./game { Game }
import ./keys
import ./loads { points }
import ./moves
import ./session
import ./stall { Mat }
import ./survey { Finding, Role }
import ./verdict { Verdict }
import ./words { centimeters }

pub view Stacks() {
  <div class="stacks" on.keydown={keys.keep_space(event)}>
    <section class="spilled">
      <h2>"Spilled"</h2>
      <Chips
        chips={session.game.survey.spilled().map(found => Chip { found })}
        when_empty="Nothing"
      />
    </section>
    for mat in Mat.all { <StackCard mat={mat}/> }
  </div>
}

view StackCard(mat: Mat) {
  live height = session.game.height(mat)
  live left = session.game.left_behind(mat)
  live is_aimed_at = session.can_aim and aiming.aim.mat() == mat
  live verdict = match session.game.last_trip {
    some(trip) if trip.mat == mat => some(trip.lift.verdict(mat))
    else => session.game.verdict(mat)
  }

  <section class="on-{mat.name}" class.aimed={@is_aimed_at}>
    <h2>
      <button
        class="plain"
        aria-pressed={@is_aimed_at}
        disabled={not session.can_aim}
        on.click={
          aiming.aim_at(mat)
          keys.focus_toss_after(event)
        }
      >
        "{mat.label} mat"
      </button>
    </h2>
    if @height > 0 {
      <p class="height" class.over={@height > session.game.occasion.limit()}>
        {centimeters(@height)}
      </p>
    }
    if session.is_night { <Offer mat={mat}/> }
    <Chips chips={chips_on(session.game, mat)} when_empty="Empty"/>
    if @verdict is some(verdict) and verdict != :empty {
      <p class="verdict" class.passed={verdict == :carried}>{verdict_words(verdict)}</p>
    }
    if not @left.is_empty() {
      <ul class="left-behind">
        for i, found in @left key i {
          <li class="size-{found.width}"><b>"{found.width}"</b><small>" left"</small></li>
        }
      </ul>
    }
  </section>
}

// What the stack is worth at night, and the button that sends the porter for it.
view Offer(mat: Mat) {
  live verb = if session.game.verdict(mat) == :carried { "Earned" } else { "Would earn" }

  <div class="offer">
    <p class="worth">"{@verb} " <b>"{points(session.game.stack(mat))}"</b></p>
    <button
      class="send small"
      aria-label="Send porter to the {mat.name} mat"
      disabled={not session.game.can_send(mat)}
      on.click={
        moves.send_porter(mat)
        keys.focus_toss_after(event)
      }
    >
      "Send porter"
    </button>
  </div>
}

// A basin on a card, and the pick-off that the card offers for it, if any.
data Chip { found: Finding, pick_off: (Mat, Int)? = none }

fn chips_on(game: Game, mat: Mat) -> List<Chip> {
  if game.is_closing or game.pick_offs_left() == 0 {
    return game.stack(mat).map(found => Chip { found })
  }

  game.survey.positions(mat).map(position => {
    found = game.survey.findings[position]
    if found.is_loose() { Chip { found, pick_off: (mat, position) } } else { Chip { found } }
  })
}

view Chips(chips: [Chip], when_empty: Str) {
  <ul>
    for i, chip in chips key i {
      <li class="size-{chip.found.width}" class.nested={chip.found.is_nested()}>
        if chip.pick_off is some((mat, position)) {
          <PickOffButton found={chip.found} mat={mat} position={position}/>
        } else {
          <ChipWords found={chip.found}/>
        }
      </li>
    }
    if chips.is_empty() { <li class="nothing">{when_empty}</li> }
  </ul>
}

view ChipWords(found: Finding) {
  <b>"{found.width}"</b>
  if found.place is :stacked(_, role) and role != :base {
    <small>" {role_word(role)}"</small>
  }
}

view PickOffButton(found: Finding, mat: Mat, position: Int) {
  <button
    class="plain pick-off"
    aria-label="Pick off the loose {found.width} on the {mat.name} mat"
    disabled={not session.game.can_pick_off(position)}
    on.click={
      // A double click's second half mustn't pick off a basin that has moved up into this place.
      if event.click_count <= 1 { moves.pick_off(position) }

      // The button goes with its basin, so it can't keep the focus even for the keyboard.
      keys.focus_toss()
    }
  >
    <span><ChipWords found={found}/></span>
  </button>
}

table verdict_words(verdict: Verdict) -> Str {
  :empty      => "Nothing to carry"
  :fell_apart => "Fell apart"
  :too_tall   => "Too tall"
  :carried    => "It holds!"
}

table role_word(role: Role) -> Str {
  :base      => "base"
  :nested(_) => "nested"
  :lid       => "lid"
  :loose     => "loose"
}
