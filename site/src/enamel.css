.glaze { fill: var(--glaze) }
.wall { fill: none; stroke: var(--enamel); stroke-width: 1.6; stroke-linejoin: round; stroke-linecap: round }
.band { stroke: var(--enamel); stroke-width: 0.9; opacity: 0.75 }
.far-rim { stroke: #1d2a6b; stroke-width: 0.8 }
.bead { fill: #1d2a6b; stroke: #fffaf0; stroke-width: 0.25 }
.chip-mark { fill: #23233a; opacity: 0.7 }
.flower { fill: var(--enamel) }
.heart { fill: #fffaf0 }
text { fill: #1d2a6b; font-weight: 800; text-anchor: middle; dominant-baseline: central }
