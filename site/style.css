@import "stet/look";

@palette { color: #f2b134 }

:root {
  --font-heading: "Iowan Old Style", "Palatino Linotype", Palatino, Georgia, serif;
  --night: #161a33;
  --panel: #20264a;
  --line: #39406e;
  --cream: #fbf3df;
  --dim: #b4b7d6;
  --lamp: #ffc857;
  --good: #7fdca4;
  --bad: #ff8f7d;
}

/* The look's grays lean toward the lamps' yellow, which is muddy against the night sky. */
.game { --accent: var(--line); --muted: var(--line); --border: var(--line); --muted-foreground: var(--dim) }

dialog.confirm { background: var(--panel); color: var(--cream) }

:root:has(.game), body { background: var(--night); color: var(--cream) }

/*
 * The page has three layouts.
 *
 *   desk      The controls are beside the picture, and the cards are right under it.
 *   upright   Everything is in one column, as on a phone.
 *   sideways  The controls are beside the picture, and the cards are below them both.
 *
 * Two more things cut across the layouts: whether the window is narrow, and whether the picture is
 * so small that what's in it has to be drawn larger.
 *
 * The oldest browsers that the page is meant for can't give a query a name. So a sheet writes the
 * name in a comment after `@media`, and then that name's query from this table. Sideways and upright
 * go inside a "not desk" block. styles.tests holds every sheet to all of that.
 *
 *   desk           (min-width: 56.002rem) and (min-height: 32.002rem)
 *   not desk       not all and (min-width: 56.002rem) and (min-height: 32.002rem)
 *   sideways       (min-width: 30rem) and (min-aspect-ratio: 1/1)
 *   upright        not all and (min-width: 30rem) and (min-aspect-ratio: 1/1)
 *   narrow         (max-width: 40rem)
 *   small picture  (max-width: 40rem), (max-height: 32rem)
 *
 * A desk is over 56rem by 32rem. The .002 stands in for `>`, which an older iPhone can't read.
 */

/*
 * Beside the controls, the scene is only as wide as the window's height allows, so that all of the
 * game shows at once. `--around-scene` is the height that a layout keeps for what's above and below
 * it. `--scene-shape` is the width of scene.stet's view over its height, 428 / 268.
 */
.game {
  --scene-shape: 1.597;
  --scene-width: calc((100dvh - var(--around-scene)) * var(--scene-shape));
  display: grid;
  justify-content: center;
  background: none;
  color: inherit;
}

.game > header { grid-area: header; display: flex; flex-wrap: wrap; align-items: center; gap: 0.5rem 1rem }
.game h1 { margin: 0 auto 0 0; font-size: 1.6rem; color: var(--lamp); letter-spacing: 0 }
.tools { display: flex; gap: 0.2rem }
.tools button[aria-pressed="true"]:not(:hover) { background: none }
.stage { grid-area: stage; display: grid; gap: 0.5rem; align-content: start }
.picture { position: relative }
.takings { display: flex; flex-wrap: wrap; gap: 0.2rem 0.5rem; margin-bottom: 0.4rem; container-type: inline-size }
.commentary { position: absolute; inset: auto 0 0.8%; margin: 0; text-align: center; font-weight: 600; pointer-events: none }
.panel { grid-area: controls }

.brief { grid-area: brief; display: flex; flex-direction: column; gap: 0.55rem; padding: 0 0.2rem }
.brief h2 { margin: 0; font: 700 1.6rem/1.15 var(--font-heading); letter-spacing: 0 }
.brief h2 small { display: block; color: var(--lamp); font: 600 0.75rem/1.6 var(--font-sans); letter-spacing: 0.08em; text-transform: uppercase }
.brief p { margin: 0; color: var(--dim) }

/* The tip about keys needs room, and a keyboard. */
@media /* not desk */ not all and (min-width: 56.002rem) and (min-height: 32.002rem) {
  .tip { display: none }
}

@media (max-height: 44rem), (hover: none) and (pointer: coarse) { .tip { display: none } }

/*
 * Each size has its own enamel. A basin's glaze is 32% of that in #fffaf0, mixed in Oklab, and its
 * chip is 40% once it's nested. They're written out, since Chrome 109 can't mix colors.
 */
.size-24 { --enamel: #e8589a; --glaze: #fdc9d4; --nested: #fcbccd }
.size-28 { --enamel: #f0a01e; --glaze: #fcdeb8; --nested: #fbd7a9 }
.size-32 { --enamel: #18a999; --glaze: #c2e0d3; --nested: #b3dacc }
.size-36 { --enamel: #8f63d9; --glaze: #d9cbec; --nested: #cfbfeb }
.size-40 { --enamel: #e4492f; --glaze: #fdc5b3; --nested: #fcb8a4 }
.size-44 { --enamel: #e9bb12; --glaze: #f8e7b9; --nested: #f6e2ab }
.size-48 { --enamel: #2f8be6; --glaze: #c0d8f0; --nested: #b1cff0 }
.size-52 { --enamel: #4aa83c; --glaze: #c8e0b8; --nested: #badaaa }
.size-56 { --enamel: #ee7325; --glaze: #fed0b5; --nested: #fdc6a6 }
.size-60 { --enamel: #16a5cc; --glaze: #c2dfe6; --nested: #b2d9e3 }
.size-64 { --enamel: #d6334f; --glaze: #f9bfba; --nested: #f7b1ad }
.size-68 { --enamel: #5570ec; --glaze: #c5d0f3; --nested: #b6c5f3 }

@media /* desk */ (min-width: 56.002rem) and (min-height: 32.002rem) {
  .game {
    /* The header is about 2.6rem, the cards 6.1 and the gaps 2.75, which leaves room for a card to grow. */
    --around-scene: 13rem;
    grid-template:
      "header header" auto
      "stage brief" 1fr
      "stage queue" auto
      "stage controls" auto
      / minmax(0, max(32rem, var(--scene-width))) 19.5rem;
    gap: 0.75rem 1rem;
    padding: 0.75rem 1rem;
  }

  /* A night's cards grow tall, and mustn't take the controls down with them. */
  .game.at-night {
    /* The rack adds 4.8rem, and the porter's buttons make the cards 3 taller, which uses up that room. */
    --around-scene: 19.5rem;
    grid-template-areas: "header header" "stage brief" "stage queue" "stage controls" "stage .";
    grid-template-rows: auto auto minmax(4.25rem, auto) auto 1fr;
  }
}

/* The cards come below the controls, so that no stack is tall enough to push Toss off the screen. */
@media /* not desk */ not all and (min-width: 56.002rem) and (min-height: 32.002rem) {
  .game { gap: 0.4rem; padding: 0.5rem }
  .stage { display: contents }
  .picture { grid-area: picture }
  .commentary { display: grid; align-items: center; padding-top: 0.2rem; line-height: 1.1 }

  @media /* upright */ not all and (min-width: 30rem) and (min-aspect-ratio: 1/1) {
    .game { grid-template: "header" "picture" "queue" "controls" "cards" "brief" / minmax(0, 1fr) }
    .commentary { position: static; min-height: 2.1rem; font-size: 0.85rem }
  }

  @media /* sideways */ (min-width: 30rem) and (min-aspect-ratio: 1/1) {
    .game {
      /* The header and the gaps are about 4rem. The cards don't count, since they're scrolled to. */
      --around-scene: 4.5rem;
      grid-template:
        "header header" auto
        "picture queue" auto
        "picture controls" 1fr
        "cards cards" auto
        "brief brief" auto
        / minmax(0, max(21rem, var(--scene-width))) minmax(min(17rem, 48%), 1fr);
    }

    /* The score's line and the rack add about 5.5rem. */
    .game.at-night { --around-scene: 10rem }
    .game h1 { font-size: 1.15rem }
    .picture { align-self: start }
    .commentary { min-height: 0; font-size: 0.75rem }
  }
}
