.report { display: grid; gap: 0.5rem; padding: 0.9rem; border-radius: 0.9rem; background: var(--panel); text-align: center }
h2, p, dl, dd { margin: 0 }
h2 { font: 700 1.5rem var(--font-heading); letter-spacing: 0 }
p, dt { color: var(--dim) }
.new-best { color: var(--lamp); font-weight: 700 }
dl { display: grid; grid-template-columns: repeat(3, 1fr); gap: 0 }
dl div { display: flex; flex-direction: column-reverse }
dd { font-size: 1.5rem; font-weight: 700; line-height: 1.15 }
footer { display: flex; flex-wrap: wrap; gap: 0.5rem }
footer button { flex: 1; height: 2.9rem; font-weight: 700 }

.stars { display: inline-flex; justify-content: center; gap: 0.1em; color: #69719f }
.stars :global(svg) { width: 1em; height: 1em }
.stars :global(.won) { color: var(--lamp); fill: currentColor }
.report > .stars { font-size: 2.1rem; animation: pop 0.5s cubic-bezier(0.3, 1.8, 0.5, 1) }

@keyframes pop { from { scale: 0.2 } }
@media (prefers-reduced-motion: reduce) { .report > .stars { animation: none } }
