// The market at closing time. None of it is solid.

// The houses across the square, from left to right.
data House { key x: Int, width: Int, height: Int, roof: Int }

const houses: List<House> = [
  House { x: -20, width: 52, height: 74, roof: 14 },
  House { x: 32, width: 40, height: 52, roof: 0 },
  House { x: 72, width: 34, height: 84, roof: 16 },
  House { x: 106, width: 62, height: 44, roof: 9 },
  House { x: 168, width: 50, height: 56, roof: 0 },
  House { x: 218, width: 70, height: 42, roof: 10 },
  House { x: 288, width: 34, height: 66, roof: 15 },
  House { x: 322, width: 60, height: 46, roof: 0 },
  House { x: 382, width: 44, height: 70, roof: 12 },
]

const awning_stripe = 24
const bulbs_in_a_swag = 6
const swag_width = 144

pub view Backdrop(is_dusk: Bool) {
  <g class.dusk={is_dusk}>
    <Sky/>
    <path
      class="skyline"
      d="M -14 0 V -86 h 40 v -12 h 30 v 20 h 62 v -16 h 8 a 20 22 0 0 1 40 0 h 8 v 18 h 20 v -52 l 6 -16 l 6 16 v 56 h 44 v -14 l 22 -10 l 22 10 v 8 h 44 v -22 h 26 v 14 h 50 V 0 Z"
    />
    for house in houses { <Facade house={house}/> }
    <rect class="street" x="-14" y="-7" width="428" height="26"/>
    <rect x="-14" y="-7" width="428" height="26" fill="url(#cobbles)"/>
    <pattern id="cobbles" width="16" height="8" patternUnits="userSpaceOnUse">
      <path class="cobbles" d="M 2 2 h 9 M -6 6 h 9 M 10 6 h 9"/>
    </pattern>
    <Awning/>
  </g>
}

view Sky() {
  <linearGradient id="sky" x2="0" y2="1">
    <stop class="zenith" offset="0.05"/>
    <stop class="midway" offset="0.5"/>
    <stop class="horizon" offset="0.78"/>
  </linearGradient>
  <rect x="-14" y="-250" width="428" height="250" fill="url(#sky)"/>

  // Stepping by numbers that share no factor with the sky's size scatters the stars.
  for i in 0..34 {
    <circle
      class="star"
      cx={i * 131 % 419 - 10}
      cy={i * i * 17 % 83 - 218}
      r={0.3 + 0.15 * F64(i % 3)}
    />
  }

  // The moon is over the helper, where no board hangs.
  <path class="moon" d="M 5 -208 a 10 10 0 1 0 11 14 a 9 9 0 0 1 -11 -14 Z"/>
}

view Facade(house: House) {
  <g transform="translate({house.x} {-house.height})">
    <path
      class="house"
      d="M 0 {house.height} V 0 l {house.width / 2} {-house.roof} L {house.width + 1} 0 V {house.height} Z"
    />
    for x in 8..house.width - 8 by 14 {
      <rect
        class="window"
        class.lit={(x + house.x) % 3 == 0}
        x={x}
        y="8"
        width="5"
        height="8"
        rx="1"
      />
    }
  </g>
}

view Awning() {
  <radialGradient id="glow">
    <stop offset="0" stop-color="#ffd98a" stop-opacity="0.6"/>
    <stop offset="1" stop-color="#ffb347" stop-opacity="0"/>
  </radialGradient>
  for swag in 0..3 {
    <g transform="translate({swag * swag_width - 16} -231)"><Lights/></g>
  }
  for i in 0..18 {
    <path
      class="stripe"
      class.pale={i % 2 == 1}
      d="M {i * awning_stripe - 16} -251 h {awning_stripe} v 14 a 12 7 0 0 1 {-awning_stripe} 0 Z"
    />
  }
  <rect class="awning-shade" x="-14" y="-250" width="428" height="7"/>
}

view Lights() {
  <path class="wire" d="M 0 0 Q {swag_width / 2} 22 {swag_width} 0"/>
  for bulb in 0..bulbs_in_a_swag {
    part = (F64(bulb) + 0.5) / F64(bulbs_in_a_swag)
    <g transform="translate({part * F64(swag_width)} {44.0 * part * (1.0 - part) + 2.2})">
      <circle r="11" fill="url(#glow)"/>
      <circle class="bulb" r="1.9"/>
    </g>
  }
}
