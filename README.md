# Nest the Basins

It's closing time at a market stall. Toss enamel basins onto three mats so that they rattle down
into one another, and then see whether the porter can carry the stacks. There are seven evenings,
and Sunday's order is new each time.

Drag the three handles in the picture, or the sliders, to set a toss's reach, arc and spin. Then
press Toss or the space bar. You can take back three tosses an evening. The **?** button lists the
keys. Your best stars are kept in the browser.

It's a page of HTML and SVG, written in Stet. Stet's pages are experimental, and this one has been
tried only in Chromium. It needs Node 22.15 or later to run or test.

    stet run --watch    # serves it at http://127.0.0.1:8080
    stet test           # checks the code and runs its tests
    stet prove          # proves the claims
    stet release        # writes the site to site/dist

## The rules

- A basin is **nested** only when it rests inside a wider one, the same way up.
- Every basin that has landed is in exactly one **stack**, or is **spilled**.
- A stack's **height** is that of its highest point as the shapes settled, to the millimeter.
- The porter lifts and rocks each stack. He **carries** it if it holds and is within the evening's
  limit. It holds if no basin leaves the mat, or slides down to become a bottom basin.
- Half the basins carried earns one star, all of them two, and all with enough nested three.

The brief left these open, and they were decided so:

- "Inside" means that the basin's whole foot is in the other's hollow. "The same way up" means
  within 45 degrees.
- A basin that sits on a narrower one isn't nested, even if a wider one surrounds them both. It sits
  on what holds it up from outside, so one that's wedged inside it does no harm.
- A wide basin upside down over a narrower one in the same stack is a lid. "Upside down" means
  within 45 degrees, and such a basin is never nested and nests nothing.
- A bottom basin is one that lies on its stack's mat, and is neither nested nor a lid.
- A stack is all that one mat holds up, even basins side by side. A basin that bridges two mats, or
  two stacks, belongs to the one whose mat is nearer its center. If it lies on a mat and on another
  mat's stack, it belongs to the mat. One whose center is below the mats is spilled, and so is one
  that rests only on spilled basins.
- The height that counts is measured after the porter has set the stack down.
- One lift can knock basins onto another mat, or off it. So a stack has to keep both the basins that
  it had when the porter came, and those that it had when he picked it up.
- A verdict is final. If a basin falls into a stack after its lift, that basin is left. One that's
  knocked off a passed stack, or up above the limit, isn't carried either.

## What's proved

These hold for every arrangement of basins (`survey.stet`, `verdict.stet` and `game.stet`).

- A basin that's counted as nested has a wider host in the same stack, and has passed the checks for
  resting on it, being inside it and being the same way up. One that passes them is counted, unless
  it also sits on a narrower basin. The geometry within those three checks is only tested.
- Each basin that has landed is listed once, in one stack or as spilled. One below the mats is
  spilled, and any other that rests on a mat is in that mat's stack. Finding the stack of a basin
  that rests only on other basins is only tested.
- A stack's height is the highest of its basins' tops, or zero if none is above the mat. Working out
  a basin's top from its shape is only tested.
- The porter carries a stack exactly when it held, isn't empty and is within the limit.
- No basin is lost, added or tossed out of turn, and the final carried, left and spilled add up to
  the evening's basins.
- Whenever it's the player's turn, and at the end, the game's figures come from where the basins are
  at that moment, and the physics has reported them still.

## What's only tested

- The physics: basins follow the arc that was drawn, slide in off a rim, don't end up overlapping,
  and come to rest. Nothing proves that they always settle, so Take back works on a basin that's
  still moving, and Start over works at any time.
- Each fixed evening, and one of Sunday's deals, can be won with three stars. Generated Sunday deals
  all fit in three nests.
- The stars, and all that the page shows and does: the cards, the picture, the report, dragging,
  touch, keys, taking back and saving.

An evening is played with the sound on, but no test hears it.

## The code

It's all in `site/src`.

| Part | Files |
|-|-|
| Shapes and physics | `basin`, `stall`, `gaps`, `solver`, `world`, `toss`, `porter` |
| Rules | `support`, `piles`, `survey`, `verdict`, `evening`, `game` |
| State and input | `session`, `saved`, `grips`, `keys`, `sound` |
| The picture | `scene`, `scenery`, `enamel`, `people`, `guide` |
| Around the picture | `app`, `controls`, `stacks`, `week`, `report`, `words`, `help` |

It uses Stet's look, icons, dialog and shortcuts. It leaves out tabs, whose arrow keys would select
another evening and so throw away the game in hand, and toasts, since one status line under the
picture says how each toss landed without covering anything. Nothing here is a table or needs a
tooltip.
