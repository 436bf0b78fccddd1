@import "stet/look";

@palette { color: #f2b134 }

:root {
  --font-heading: "Iowan Old Style", "Palatino Linotype", Palatino, Georgia, serif;
  --night: #161a33;
  --panel: #20264a;
  --line: #39406e;
  --cream: #fbf3df;
  --dim: #b4b7d6;
  --lamp: #ffc857;
  --good: #7fdca4;
  --bad: #ff8f7d;
}

/* The look's grays lean toward the lamps' yellow, which is muddy against the night sky. */
.game { --accent: var(--line); --muted: var(--line); --border: var(--line); --muted-foreground: var(--dim) }

dialog.confirm { background: var(--panel); color: var(--cream) }

:root:has(.game), body { background: var(--night); color: var(--cream) }

/* The scene's width is limited by the window's height, so that all of the game shows at once. */
.game {
  --side: 19.5rem;
  --around-scene: 13rem;
  display: grid;
  grid-template:
    "header header" auto
    "stage brief" 1fr
    "stage queue" auto
    "stage controls" auto
    / minmax(0, max(32rem, calc((100dvh - var(--around-scene)) * 1.597))) var(--side);
  gap: 0.75rem 1rem;
  justify-content: center;
  padding: 0.75rem 1rem;
  background: none;
  color: inherit;
}


/* A night's cards grow tall, and mustn't take the controls down with them. */
@media (width > 56rem) and (height > 32rem) {
  .game.at-night {
    --around-scene: 19.5rem;
    grid-template-areas: "header header" "stage brief" "stage queue" "stage controls" "stage .";
    grid-template-rows: auto auto minmax(4.25rem, auto) auto 1fr;
  }
}

.game > header { grid-area: header; display: flex; flex-wrap: wrap; align-items: center; gap: 0.5rem 1rem }
.game h1 { margin: 0 auto 0 0; font-size: 1.6rem; color: var(--lamp); letter-spacing: 0 }
.tools { display: flex; gap: 0.2rem }
.tools button[aria-pressed="true"]:not(:hover) { background: none }
.stage { grid-area: stage; display: grid; gap: 0.5rem; align-content: start }
.picture { position: relative }
.takings { display: flex; flex-wrap: wrap; gap: 0.2rem 0.5rem; margin-bottom: 0.4rem; container-type: inline-size }
.commentary { position: absolute; inset: auto 0 0.8%; margin: 0; text-align: center; font-weight: 600; pointer-events: none }
.panel { grid-area: controls }

.brief { grid-area: brief; display: flex; flex-direction: column; gap: 0.55rem; padding: 0 0.2rem }
.brief h2 { margin: 0; font: 700 1.6rem/1.15 var(--font-heading); letter-spacing: 0 }
.brief h2 small { display: block; color: var(--lamp); font: 600 0.75rem/1.6 var(--font-sans); letter-spacing: 0.08em; text-transform: uppercase }
.brief p { margin: 0; color: var(--dim) }
@media (max-width: 56rem), (max-height: 44rem), (hover: none) and (pointer: coarse) { .tip { display: none } }

/* Each size has its own glaze. */
.size-24 { --enamel: #e8589a }
.size-28 { --enamel: #f0a01e }
.size-32 { --enamel: #18a999 }
.size-36 { --enamel: #8f63d9 }
.size-40 { --enamel: #e4492f }
.size-44 { --enamel: #e9bb12 }
.size-48 { --enamel: #2f8be6 }
.size-52 { --enamel: #4aa83c }
.size-56 { --enamel: #ee7325 }
.size-60 { --enamel: #16a5cc }
.size-64 { --enamel: #d6334f }
.size-68 { --enamel: #5570ec }

/* The cards come below the controls, so that no stack is tall enough to push Toss off the screen. */
@media (max-width: 56rem), (max-height: 32rem) {
  .game { grid-template: "header" "picture" "queue" "controls" "cards" "brief" / minmax(0, 1fr); gap: 0.4rem; padding: 0.5rem }
  .stage { display: contents }
  .picture { grid-area: picture }
  .stacks { grid-area: cards }
  .commentary { position: static; display: grid; align-items: center; min-height: 2.1rem; padding-top: 0.2rem; font-size: 0.85rem; line-height: 1.1 }
}

/* A phone that's held sideways has the controls beside the picture, which is sized by the height. */
@media (min-width: 30rem) and (min-aspect-ratio: 1) and ((max-width: 56rem) or (max-height: 32rem)) {
  .game {
    --around-scene: 4.5rem;
    grid-template:
      "header header" auto
      "picture queue" auto
      "picture controls" 1fr
      "cards cards" auto
      "brief brief" auto
      / minmax(0, max(21rem, calc((100dvh - var(--around-scene)) * 1.597))) minmax(min(17rem, 48%), 1fr);
  }

  .game.at-night { --around-scene: 10rem }
  .game h1 { font-size: 1.15rem }
  .game .week { order: 0; flex: 1 1 18rem; width: auto }
  .game .rack { height: 3.5rem; padding: 0.2rem }
  .picture { align-self: start }
  .commentary { position: absolute; min-height: 0; font-size: 0.75rem }

  /* The picture is most of the screen, so a finger scrolls it unless it's on a handle. */
  @media (pointer: coarse) {
    .game .scene { pointer-events: none }
    .game .grasp { display: inline; pointer-events: all }
  }
}
