/* The columns line up with the helper and the three stools above them. */
.stacks { display: grid; grid-template-columns: 1.12fr 1fr 1fr 1.07fr; gap: 0.5rem }

@media /* not desk */ not all and (min-width: 56.002rem) and (min-height: 32.002rem) {
  .stacks { grid-area: cards }
}

section {
  position: relative;
  display: grid;
  grid-template-columns: 1fr auto;
  align-content: start;
  align-items: baseline;
  gap: 0.35rem;
  min-width: 0;
  min-height: 6.1rem;
  padding: 0.5rem 0.65rem;
  border: 2px solid transparent;
  border-radius: 0.7rem;
  background: var(--panel);
}

section:has(button:enabled:hover) { border-color: var(--line) }
section.aimed:has(button) { border-color: var(--lamp) }
.spilled { background: none; border: 2px dashed var(--panel) }
h2, h2 button { margin: 0; font: 600 0.95rem var(--font-sans); color: inherit; opacity: 1; background: none }

/* A press anywhere on the card counts as a press of its button. */
h2 button { position: static }
h2 button::after { content: ""; position: absolute; inset: 0 }

.height { margin: 0; color: var(--dim); font-variant-numeric: tabular-nums }
.height.over { color: var(--bad); font-weight: 700 }

section:has(.offer) { min-height: 9.1rem }
.offer { grid-column: 1 / -1; display: flex; flex-wrap: wrap; justify-content: space-between; align-items: center; gap: 0.15rem 0.4rem }
.worth { margin: 0; color: var(--dim); font-size: 0.85rem }
.worth b { color: var(--lamp) }
.send { position: relative; padding-inline: 0.5rem; border: 1px solid var(--lamp); background: none; color: var(--lamp) }
.send:enabled:hover { background: var(--line) }
.send:disabled { border-color: var(--line); color: var(--dim) }

.verdict {
  grid-area: 2 / 1 / auto / -1;
  justify-self: start;
  margin: 0;
  padding: 0.1em 0.6em;
  border-radius: 0.3em;
  background: var(--bad);
  color: var(--night);
  font-size: clamp(0.7rem, min(1.5vw, 2.3vh), 1.15rem);
  font-weight: 800;
  white-space: nowrap;
  pointer-events: none;
}

.verdict.passed { background: var(--good) }

/* Only where the cards are right under the picture, the porter's word is stamped on the stool's legs. */
@media /* desk */ (min-width: 56.002rem) and (min-height: 32.002rem) {
  .verdict { position: absolute; grid-area: auto; bottom: calc(100% + min(5vw, 3.9rem)); left: 50%; translate: -50%; rotate: -4deg }

  /* After a trip, it has to stay clear of the reach's handle. */
  .offer ~ .verdict { bottom: calc(100% + 2.2rem) }
}

ul { grid-column: 1 / -1; display: flex; flex-wrap: wrap; align-items: center; gap: 0.25rem; margin: 0; padding: 0; list-style: none }
li { margin: 0; padding: 0 0.4rem; border: 1.5px solid var(--enamel); border-radius: 0.2rem 0.2rem 0.6rem 0.6rem; font-size: 0.8rem }
li small { color: inherit; font-size: 0.72rem }
li.nested { background: var(--nested); color: #1d2a6b }

/* A basin that can be picked off is a lit button, which lies above the card's own. */
li:has(.pick-off) { display: flex; padding: 0 }
.pick-off { position: relative; flex: auto; display: flex; flex-wrap: wrap; align-items: center; justify-content: center; gap: 0 0.4rem; min-height: 1.6rem; padding: 0.1rem 0.4rem; border-radius: 0.1rem 0.1rem 0.5rem 0.5rem; font: inherit; opacity: 1 }
.pick-off::after { content: "Pick off"; font-weight: 700; white-space: nowrap }
.pick-off:disabled::after { opacity: 0.4 }
.pick-off:enabled { background: var(--lamp); color: var(--night); cursor: pointer }
.pick-off:enabled:hover { background: var(--cream) }

.left-behind { padding-top: 0.35rem; border-top: 1px solid var(--line); color: var(--dim) }
.left-behind li { border-style: dashed }
li.nothing { padding: 0; border: 0; color: var(--dim) }

@media /* narrow */ (max-width: 40rem) {
  .stacks { grid-template-columns: repeat(3, 1fr); gap: 0.35rem }
  section { grid-template-columns: 1fr; gap: 0.15rem; padding: 0.35rem 0.45rem }
  .send { width: 100% }
  .verdict { grid-row: auto }
  .spilled { order: 1; grid-column: 1 / -1; display: flex; gap: 0.6rem; align-items: center; min-height: 2.3rem }
}
