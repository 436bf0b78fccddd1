.help { width: min(36rem, 100vw - 1.5rem); max-width: none; background: var(--panel); color: var(--cream) }
h2 { font: 700 1.6rem var(--font-heading); letter-spacing: 0; outline: none }
h3 { font: 700 1.2rem var(--font-heading); letter-spacing: 0 }
b { color: var(--lamp) }
ul { padding: 0; list-style: none }
li + li { margin-top: 0.35rem }
.help :global(dl.shortcuts) { display: grid; grid-template-columns: repeat(auto-fit, minmax(13rem, 1fr)); gap: 0 2rem }
