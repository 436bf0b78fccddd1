.heading { display: flex; justify-content: space-between; align-items: end; gap: 0.5rem }
form { display: flex; flex-direction: row; gap: 0.3rem; margin: 0 }
input { width: 4.8rem; background: var(--panel) }
form button { border: 1px solid var(--line) }

.scoreboard { flex: auto; display: flex; justify-content: space-around; align-items: center; gap: 1rem; margin: 0; padding: 0 0.4rem }
.scoreboard div { display: flex; flex-direction: column-reverse; text-align: center }
dt { color: var(--dim); font-size: 0.8rem; white-space: nowrap }
dd { margin: 0; font-size: 1.6rem; font-weight: 700; line-height: 1.15; font-variant-numeric: tabular-nums }
.score dd { color: var(--lamp) }

/* Where the rack needs all the width, the figures go above it, on one line. */
@container (max-width: 43rem) {
  .scoreboard { width: 100% }
  .scoreboard div { flex-direction: row; align-items: baseline; gap: 0.4rem }
  dd { font-size: 1.15rem }
}

/* They only just fit across a phone. On the narrowest, the best score takes a line of its own. */
@container (max-width: 28rem) {
  .scoreboard { flex-wrap: wrap; gap: 0 0.3rem; padding: 0 }
  .scoreboard div { gap: 0.2rem }
  dt { font-size: 0.72rem }
  dd { font-size: 1rem }
}
