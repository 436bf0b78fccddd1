// The sliders that aim a toss, and the button that makes it.
import icons { Icon }
import ./aiming
import ./keeping
import ./keys
import ./moves
import ./session
import ./toss

pub view Controls() {
  live aim = aiming.aim

  <section class="controls" aria-label="Your toss">
    <Slider
      label="Reach"
      amount={@aim.reach}
      low={toss.nearest_reach}
      high={toss.farthest_reach}
      reading={reach_words(@aim)}
      on.slide={aiming.set(reach: value)}
    />
    <Slider
      label="Arc"
      amount={@aim.arc}
      low={toss.lowest_arc}
      high={toss.highest_arc}
      reading="{@aim.arc} cm high"
      on.slide={aiming.set(arc: value)}
    />
    <Slider
      label="Spin"
      amount={@aim.spin}
      low={-toss.fastest_spin}
      high={toss.fastest_spin}
      step={toss.spin_step}
      reading={spin_words(@aim.spin)}
      on.slide={aiming.set(spin: value)}
    />
    <button
      id="go"
      class="primary"
      aria-disabled={session.game.phase.is_moving()}
      on.click={moves.go()}
    >
      match session.game.phase {
        :aiming | :flying | :picking_off => "Toss"
        :ready => "Call the porter"
        else => if session.game.is_closing { "Will they hold?" } else { "Will it hold?" }
      }
    </button>
    <SecondThoughts/>
  </section>
}

view SecondThoughts() {
  <div class="second-thoughts" on.keydown={keys.keep_space(event)}>
    <button
      class="ghost small"
      disabled={not session.play.can_take_back()}
      on.click={
        moves.take_back()
        keys.focus_toss_after(event)
      }
    >
      <Icon name={icons.undo_2}/>
      "Take back ({session.play.take_backs_left})"
    </button>
    <button
      class="ghost small"
      on.click={
        await keeping.ask_to_start(session.game.occasion)
        keys.focus_toss_after(event)
      }
    >
      <Icon name={icons.rotate_ccw}/>
      "Start over"
    </button>
  </div>
}

view Slider(
  label: Str,
  amount: Int,
  low: Int,
  high: Int,
  step: Int = 1,
  reading: Str,
  on.slide: Int,
) {
  <label class="slider">
    <span>{label}</span>
    <input
      type="range"
      aria-label={label}
      aria-valuetext={reading}
      min={low}
      max={high}
      step={step}
      disabled={not session.can_aim}
      value={amount}
      on.keydown={keys.keep_arrows(event)}
      on.input={on.slide(value)}
    />
    <span class="reading">{reading}</span>
  </label>
}

fn reach_words(aim: toss.Aim) -> Text {
  mat = aim.mat() else return "off the mats"
  offset = aim.reach - mat.x.to_int_clamped()
  if offset == 0 { return "{mat.name} mat" }
  "{mat.name}, {offset.abs()} cm {if offset > 0 { "long" } else { "short" }}"
}

fn spin_words(spin: Int) -> Text {
  if spin == 0 { return "none" }
  "{spin.abs()}°/s {if spin > 0 { "forward" } else { "back" }}"
}
