.rack { flex: 100 1 23rem; min-width: 0; display: grid; height: 4.4rem; padding: 0.3rem 0.4rem; border-radius: 0.7rem; background: var(--panel) }
p, ol { grid-area: 1 / 1; margin: 0; padding: 0 }
p { place-self: center; color: var(--dim); font-size: 0.85rem }

/* Four trips and the closing make seven loads at most. */
ol { display: grid; grid-template: minmax(0, 1fr) / repeat(7, minmax(0, 1fr)); gap: 0.25rem; min-height: 0; list-style: none }
li { display: grid; grid-template: minmax(0, 1fr) auto auto / minmax(0, 1fr); margin: 0; font-size: 0.75rem; line-height: 1.1; text-align: center; white-space: nowrap; animation: arrive-on-rack 1s ease-in }
svg { width: 100%; height: 100% }
rect { fill: #b9764a }
span { color: var(--dim) }
b { color: var(--lamp) }

@keyframes arrive-on-rack { from { opacity: 0 } }
@media (prefers-reduced-motion: reduce) { li { animation: none } }

@media /* not desk */ not all and (min-width: 56.002rem) and (min-height: 32.002rem) {
  @media /* sideways */ (min-width: 30rem) and (min-aspect-ratio: 1/1) {
    .rack { height: 3.5rem; padding: 0.2rem }
  }
}

@media /* narrow */ (max-width: 40rem) {
  .rack { height: 3.5rem; padding: 0.2rem }
  li { font-size: 0.7rem }
}
