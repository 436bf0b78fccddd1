/* One line for each slider keeps the picture and the Toss button on a small screen together. */
.controls { display: grid; gap: 0.4rem; padding: 0.6rem 0.75rem; border-radius: 0.9rem; background: var(--panel) }
.slider { grid-template-columns: 2.9rem minmax(0, 1fr) 6.6rem; align-items: center; gap: 0.3rem; font-weight: 600 }
.slider input { grid-area: auto; width: 100%; accent-color: var(--lamp) }
.reading { justify-self: end; color: var(--dim); font-size: 0.72rem; font-weight: 400; font-variant-numeric: tabular-nums; white-space: nowrap }
#go { height: 2.9rem; font-size: 1.1rem; font-weight: 700 }
.second-thoughts { display: flex; flex-wrap: wrap; justify-content: space-between; margin-bottom: -0.3rem }

/* A desk that's tall enough has room for each slider's words above it. */
@media /* desk */ (min-width: 56.002rem) and (min-height: 32.002rem) {
  @media not all and (max-height: 39rem) {
    .controls { gap: 0.55rem; padding: 0.9rem }
    .slider { grid-template-columns: auto 1fr; align-items: normal; gap: 0.1rem }
    .slider input { grid-area: 2 / 1 / auto / -1 }
    .reading { font-size: inherit; white-space: normal }
  }
}
