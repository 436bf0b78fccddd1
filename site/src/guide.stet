// Draws the toss that the player is about to make.
import ./basin { Basin }
import ./enamel { svg_point, svg_points }
import ./grips { Grip, dial_radius, grab_distance, on_dial }
import ./toss { Aim, fastest_spin }

const ticks_between_dots = 6
const ticks_between_outlines = 48

// At dusk, the outlines stop after this part of the flight.
const dusk_percent = 60

pub view Guide(flight: [Basin], is_dusk: Bool) {
  live lit = if is_dusk { flight.size * dusk_percent / 100 } else { flight.size - 16 }
  live dots = flight.chunks(ticks_between_dots).map(part => part[0].center)

  <g class="guide">
    <polyline class="arc" points={svg_points(@dots)}/>
    for tick in ticks_between_outlines..@lit by ticks_between_outlines {
      <polyline class="outline" points={svg_points(flight[tick].outline())}/>
    }
    if not is_dusk and flight.last() is some(landing) {
      <polyline class="outline landing" points={svg_points(landing.outline())}/>
    }
  </g>
}

pub view Handles(aim: Aim, held: Grip?) {
  <path class="dial" d={dial_path(-fastest_spin, fastest_spin)}/>
  <path class="dial turned" d={dial_path(min(aim.spin, 0), max(aim.spin, 0))}/>
  <path class="plumb" d="M {svg_point(Grip.reach.center(aim))} v -16"/>
  for grip in Grip.all {
    <g
      class="handle handle-{grip.name}"
      class.held={held == grip}
      transform="translate({svg_point(grip.center(aim))})"
    >
      <circle class="grasp" r={grab_distance}/>
      <circle class="knob" r="6"/>
      <path d={symbol(grip)}/>
      <text y={if grip == :reach { 12.5 } else { -8.5 }}>
        {grip.name}
      </text>
    </g>
  }
}

// The dial's rim, clockwise from one spin to another.
fn dial_path(from: Int, to: Int) -> Text {
  "M {svg_point(on_dial(from))} A {dial_radius} {dial_radius} 0 0 1 {svg_point(on_dial(to))}"
}

table symbol(grip: Grip) -> Str {
  :reach => "M -1.6 -2 l -2 2 l 2 2 M 1.6 -2 l 2 2 l -2 2"
  :arc   => "M -2 -1.6 l 2 -2 l 2 2 M -2 1.6 l 2 2 l 2 -2"
  :spin  => "M 2.8 1.2 A 3 3 0 1 1 2.6 -1.6 m 0.4 -1.9 v 2.3 h -2.3"
}
