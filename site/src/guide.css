polyline { fill: none; stroke: #fff8e6; stroke-linecap: round; stroke-linejoin: round }
.arc { stroke-width: 1.1; stroke-dasharray: 0 3.6; opacity: 0.9 }
.outline { stroke-width: 1; opacity: 0.33 }
.landing { stroke: var(--lamp); stroke-width: 1.5; fill: rgb(255 200 87 / 0.16); opacity: 1 }

path { fill: none; stroke-linecap: round; stroke-linejoin: round }
.dial { stroke: #fff8e6; stroke-width: 0.8; opacity: 0.22 }
.dial.turned { stroke: var(--lamp); stroke-width: 1.8; opacity: 1 }
.plumb { stroke: var(--lamp); stroke-width: 0.9 }

.handle { cursor: grab }
.handle.held { cursor: grabbing }
.grasp { display: none; fill: none }
.knob { fill: var(--lamp); stroke: var(--night); stroke-width: 0.8 }
.handle:hover .knob, .handle.held .knob { fill: #fff8e6 }
.handle path { stroke: var(--night); stroke-width: 1.1 }
.handle text { fill: var(--lamp); stroke: var(--night); stroke-width: 1.2; paint-order: stroke; font-size: 5.5px; font-weight: 700; text-anchor: middle }

@media /* small picture */ (max-width: 40rem), (max-height: 32rem) {
  .handle > :not(.grasp) { scale: 1.6 }
}

/* Where the scene takes no touches (scene.css), each handle has a ring that does. */
@media /* not desk */ not all and (min-width: 56.002rem) and (min-height: 32.002rem) {
  @media /* sideways */ (min-width: 30rem) and (min-aspect-ratio: 1/1) {
    @media (pointer: coarse) { .grasp { display: inline; pointer-events: all } }
  }
}
