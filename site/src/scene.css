.scene { display: block; width: 100%; border-radius: 0.9rem; background: #2b2f63; user-select: none }

.scene.aiming { cursor: crosshair; touch-action: none }

/* The picture is most of the screen, so a finger scrolls it unless it's on a handle. */
@media /* not desk */ not all and (min-width: 56.002rem) and (min-height: 32.002rem) {
  @media /* sideways */ (min-width: 30rem) and (min-aspect-ratio: 1/1) {
    @media (pointer: coarse) { .scene { pointer-events: none } }
  }
}

.stool rect { fill: #9a5b34 }
.stool ellipse { fill: #0c0c20; opacity: 0.4 }
.stool path { fill: none; stroke-linecap: round }
.legs { stroke: #7c4526; stroke-width: 3.6 }
.far-legs { stroke: #4d2b20; stroke-width: 3 }

.mat rect { fill: #ecc873 }
.mat path { stroke: #b5562f; stroke-width: 1.4; stroke-dasharray: 2.5 2 }

.gauge { color: var(--cream); filter: drop-shadow(0 0 0.7px var(--night)) }
.gauge.over { color: var(--bad) }
.gauge path { fill: none; stroke: currentColor }
.gauge text { fill: currentColor; font-size: 5.5px; font-weight: 600; text-anchor: end }
.limit { stroke-width: 0.5; stroke-dasharray: 2.5 2; opacity: 0.7 }
.rod { stroke-width: 0.9 }

@media /* not desk */ not all and (min-width: 56.002rem) and (min-height: 32.002rem) {
  .gauge text { font-size: 8px }
}

@media /* small picture */ (max-width: 40rem), (max-height: 32rem) {
  .gauge text { font-size: 14px }
}

.in-hand { animation: arrive 0.25s ease-out }
@keyframes arrive { from { opacity: 0; translate: -10px 22px } }
@media (prefers-reduced-motion: reduce) { .in-hand { animation: none } }
