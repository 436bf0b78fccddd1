.controls { display: grid; gap: 0.55rem; padding: 0.9rem; border-radius: 0.9rem; background: var(--panel) }
.slider { grid-template-columns: auto 1fr; gap: 0.1rem; font-weight: 600 }
.slider input { grid-area: 2 / 1 / auto / -1; width: 100%; accent-color: var(--lamp) }
.reading { justify-self: end; color: var(--dim); font-weight: 400; font-variant-numeric: tabular-nums }
#go { height: 2.9rem; font-size: 1.1rem; font-weight: 700 }
