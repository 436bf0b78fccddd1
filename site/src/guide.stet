// Draws the toss that the player is about to make.
import ./basin { Basin }
import ./enamel { svg_points }

const ticks_between_dots = 6
const ticks_between_outlines = 48

// At dusk, the outlines stop after this part of the flight.
const dusk_percent = 60

pub view Guide(flight: [Basin], is_dusk: Bool) {
  live lit = if is_dusk { flight.size * dusk_percent / 100 } else { flight.size - 16 }
  live dots = flight.chunks(ticks_between_dots).map(part => part[0].center)

  <g class="guide">
    <polyline class="arc" points={svg_points(@dots)}/>
    for tick in ticks_between_outlines..@lit by ticks_between_outlines {
      <polyline class="outline" points={svg_points(flight[tick].outline())}/>
    }
    if not is_dusk and flight.last() is some(landing) {
      <polyline class="outline landing" points={svg_points(landing.outline())}/>
    }
  </g>
}
