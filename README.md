# Nest the Basins

It's closing time at a market stall. Toss enamel basins onto three mats so that they rattle down
into one another, and then see whether the porter can carry the stacks. There are seven evenings,
and Sunday's order is new each time.

Drag the three handles in the picture, or the sliders, to set a toss's reach, arc and spin. Then
press Toss or the space bar. You can take back three tosses an evening. The **?** button lists the
keys. Your best stars are kept in the browser.

It's a page of HTML and SVG, written in Stet. Stet's pages are experimental, and this one has been
tried only in Chromium. It needs Node 22.15 or later to run or test.

    stet run --watch    # serves it at http://127.0.0.1:8080
    stet test           # checks the code and runs its tests
    stet prove          # proves the claims
    stet release        # writes the site to site/dist

## Open questions

The brief doesn't settle these. The rates are from 10,000 deliberately rough random games.

1. **Should the porter take a stack away once he has passed it?** He leaves it on its mat, where the
   next lift can disturb it. So "It holds!" can stand beside a height that's now over the limit (3%
   of games), and a passed stack can lose a basin, and the stars for it (0.5%).
2. **Should a basin keep its nest when a narrower one is hooked over its rim?** It loses it now,
   though it may lie flat in its host (up to 6%). The alternative is to count only props that are
   lower.
3. **May a lift leave a basin hanging with a mat's end through its wall?** During a lift the mats
   only push up, so it can (3%), and such a stack is sometimes passed (0.4%). With solid mats, he
   crushes basins into each other.
4. **Should an unfinished evening be kept?** A reload, Start over or another evening's button ends
   it without asking, and Sunday's deal can't be had again. Only the stars are saved.

## The rules

- A basin is **nested** only when it rests inside a wider one, the same way up.
- Every basin that has landed is in exactly one **stack**, or is **spilled**.
- A stack's **height** is that of its highest point as the shapes settled, to the millimeter.
- The porter lifts and rocks each stack. He **carries** it if it holds and is within the evening's
  limit. It holds if no basin leaves the mat, or slides down to become a bottom basin.
- Half the basins carried earns one star, all of them two, and all with enough nested three.

The brief left these open, and they were decided so:

- "Inside" means that the basin's whole foot is in the other's hollow. "The same way up" means
  within 45 degrees.
- A basin that sits on a narrower one isn't nested, even if a wider one surrounds them both. It sits
  on what holds it up from outside, so one that's wedged inside it does no harm. One that's hooked
  over its rim, and presses up on the outside, does count.
- A wide basin upside down over a narrower one in the same stack is a lid. "Upside down" means
  within 45 degrees, and such a basin is never nested and nests nothing.
- A bottom basin is one that lies on its stack's mat, and is neither nested nor a lid.
- A stack is all that one mat holds up, even basins side by side. A basin that bridges two mats, or
  two stacks, belongs to the one whose mat is nearer its center. If it lies on a mat and on another
  mat's stack, it belongs to the mat. One whose center is below the mats is spilled, and so is one
  that rests only on spilled basins.
- The height that counts is measured after the porter has set the stack down.
- One lift can knock basins onto another mat, or off it. So a stack has to keep both the basins that
  it had when the porter came, and those that it had when he picked it up.
- A verdict is final. If a basin falls into a stack during its lift or after it, that basin is left.
  One that's knocked off a passed stack, or up above the limit, isn't carried either.

## What's proved

These hold for every arrangement of basins and every game. A proof says nothing about a call that
panics or never ends, and it stops at the geometry, which is listed under "only tested".

**Stacks** (`support.stet`, `piles.stet` and `survey.stet`)

- Each basin that has landed is listed once, in one stack or as spilled.
- One whose center is below the mats is spilled. Any other that lies on a mat is in that mat's
  stack, or the nearer's if it lies on two.
- Every other basin in a stack is held up from its mat by a chain of basins in the same stack. One
  that rests on a stack is never spilled, however high it is, unless its center is below the mats.
- A basin that lies on two stacks, and on no mat, is in the nearer. The proof leaves out basins that
  are wedged in a ring, each holding up the next, and those that lie on such a ring. They're proved
  to be in a stack that holds them up. That it's the nearer is only tested, for rings between two
  neighboring stacks. A ring that joins all three can put a basin in a farther one.
- A stack's height is the highest of its basins' tops, or zero if none is above the mat. No corner
  of a basin stands above its top. Turning that into millimeters above the mats is only tested.

**Nests, lids and bottom basins** (`survey.stet`)

- A basin is nested exactly when it rests inside a wider one in the same stack, the same way up,
  with neither upside down, and it doesn't sit on a narrower one.
- A basin is a lid exactly when it covers another in its own stack, and nothing is nested in a lid.
- A basin is a bottom basin exactly when it lies on its stack's mat and is neither nested nor a lid.

**The porter** (`verdict.stet` and `game.stet`)

- He passes a stack exactly when it held, isn't empty and is within the evening's limit. It's
  compared with the stall as it was when he came, and as it was when he picked that stack up.
- He lifts no stack twice, and doesn't finish while one is untried. A stack is passed or found too
  tall only after the physics has run through every tick of its lift, and has settled again.
- A verdict never changes once it's given, and nothing changes once he has finished.
- A basin is counted as carried exactly when he picked it up in a stack that passed, and it's still
  in that stack and within the limit. The nests that count are those of the carried basins.

**The evening** (`game.stet`, `verdict.stet` and `world.stet`)

- No basin is lost, added or tossed out of turn, and the final carried, left and spilled add up to
  the evening's basins.
- Whenever it's the player's turn, and at the end, the stacks and heights come from where the basins
  are at that moment, and every basin is slower than the speed that counts as still.
- The stars follow the rule above, with that evening's goal. None is won unless a stack was passed,
  two are never won with a basin spilled, and carrying or nesting more never costs one.

## What's only tested

- The geometry that those rules take as given: where a basin's corners are, and whether it rests on,
  sits on, is inside, covers or is the same way up as another, or is upside down.
- The physics: basins follow the arc that was drawn, slide in off a rim, don't end up overlapping,
  and come to rest. No toss leaves a mat through a stacked basin. The porter's rocking shakes off a
  perched basin, and not a lid, or a basin or nest that stands wholly on its mat. Nothing proves
  that basins always settle, so Take back works on a basin that's still moving, and Start over works
  at any time.
- Each fixed evening, and one of Sunday's deals, can be won with three stars. Generated Sunday deals
  all fit in three nests.
- All that the page shows and does: the cards, the picture, the report, dragging, touch, keys and
  saving the stars. Taking back puts an earlier game in place of this one, so it's only tested that
  there are three take-backs, and none once the porter has come.

An evening is played with the sound on, but no test hears it. No rule relies on a check at run time.

## The code

It's all in `site/src`.

| Part | Files |
|-|-|
| Shapes and physics | `basin`, `stall`, `gaps`, `solver`, `world`, `toss`, `porter` |
| Rules | `support`, `piles`, `survey`, `verdict`, `evening`, `game` |
| State and input | `session`, `saved`, `grips`, `keys`, `sound` |
| The picture | `scene`, `scenery`, `enamel`, `people`, `guide` |
| Around the picture | `app`, `controls`, `stacks`, `week`, `report`, `words`, `help` |

It uses Stet's look, icons, dialog and shortcuts. It leaves out tabs, whose arrow keys would select
another evening and so throw away the game in hand, and toasts, since one status line under the
picture says how each toss landed without covering anything. Nothing here is a table or needs a
tooltip.
