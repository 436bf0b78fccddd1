.week { display: flex; gap: 0.2rem }
.week button { flex: 1; flex-direction: column; gap: 0.1rem; height: auto; min-width: 0; padding: 0.25rem 0.6rem; color: var(--dim) }
.week button[aria-pressed="true"] { background: var(--panel); color: var(--cream); box-shadow: inset 0 -2px var(--lamp) }
.week :global(.stars) { font-size: 0.65rem }
.week .market { flex: none; flex-direction: row; gap: 0.3rem; color: var(--lamp) }

ol, li { margin: 0; padding: 0 }
ol { list-style: none }
.goals li { display: flex; align-items: center; gap: 0.6rem }

@media /* not desk */ not all and (min-width: 56.002rem) and (min-height: 32.002rem) {
  .week button { padding-inline: 0 }
  .week .market { width: 3.3rem; line-height: 1.1; white-space: normal }
  .market :global(svg) { display: none }

  @media /* upright */ not all and (min-width: 30rem) and (min-aspect-ratio: 1/1) {
    .week { order: 1; width: 100% }
  }

  @media /* sideways */ (min-width: 30rem) and (min-aspect-ratio: 1/1) {
    .week { flex: 1 1 18rem }
  }
}
