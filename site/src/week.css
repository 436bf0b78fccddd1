.week { display: flex; gap: 0.2rem }
.week button { flex: 1; flex-direction: column; gap: 0.1rem; height: auto; min-width: 0; padding: 0.25rem 0.6rem; color: var(--dim) }
.week button[aria-pressed="true"] { background: var(--panel); color: var(--cream); box-shadow: inset 0 -2px var(--lamp) }
.week :global(.stars) { font-size: 0.65rem }
.week .market { flex: none; flex-direction: row; gap: 0.3rem; color: var(--lamp) }

ol, li { margin: 0; padding: 0 }
ol { list-style: none }
.goals li { display: flex; align-items: center; gap: 0.6rem }

@container style(--layout: upright) { .week { order: 1; width: 100% } }
@container style(--layout: sideways) { .week { flex: 1 1 18rem } }

@container not style(--layout: desk) {
  .week button { padding-inline: 0 }
  .week .market { width: 3.3rem; line-height: 1.1; white-space: normal }
  .market :global(svg) { display: none }
}
