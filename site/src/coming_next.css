.coming-next { grid-area: queue; padding: 0 0.2rem }
h3, ol, li { margin: 0; padding: 0 }
h3 { display: flex; justify-content: space-between; font: 600 0.9rem var(--font-sans) }
h3 small { color: var(--dim); font: inherit; font-weight: 400 }
.queue ol { display: grid; grid-template-columns: repeat(3, 1fr); gap: 0.3rem; margin-top: 0.4rem; list-style: none }
.queue svg { display: block; width: 100%; max-height: 3rem; overflow: visible }

@media /* not desk */ not all and (min-width: 56.002rem) and (min-height: 32.002rem) {
  /* It's one line, which keeps its room when it's empty so that the Toss button doesn't move. */
  .coming-next, .queue { height: 2.25rem }
  .queue { display: grid; grid-template-columns: auto minmax(0, 1fr); align-items: center; gap: 0.5rem }
  h3 { flex-direction: column; font-size: 0.8rem; line-height: 1.2 }
  .queue ol { margin: 0 }
  .queue svg { height: 2.25rem }
}
