stop { transition: stop-color 0.8s }
.zenith { stop-color: #232a68 }
.midway { stop-color: #6a4488 }
.horizon { stop-color: #d06f6c }
.dusk .zenith { stop-color: #0d1130 }
.dusk .midway { stop-color: #22265c }
.dusk .horizon { stop-color: #5d3d78 }

.star { fill: #fff; opacity: 0.35 }
.dusk .star { opacity: 0.85 }
.moon { fill: #fdf0cb }

.skyline { fill: #553873 }
.house { fill: #33285a }
.window { fill: #28204b }
.window.lit { fill: #d99a52; opacity: 0.75 }
.dusk .skyline { fill: #262556 }
.dusk .house { fill: #1c1c45 }
.dusk .window:not(.lit) { fill: #151538 }

.street { fill: #262347 }
.cobbles { stroke: #2e2b53; stroke-width: 2.6; stroke-linecap: round }

.stripe { fill: #cf4436 }
.stripe.pale { fill: #f6e7c6 }
.awning-shade { fill: #3a1230; opacity: 0.22 }
.wire { fill: none; stroke: #11132e; stroke-width: 0.6 }
.bulb { fill: #fff1bf }
