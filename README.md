# Nest the Basins

It's closing time at a market stall. Toss enamel basins onto three mats so that they rattle down
into one another, and then see whether the porter can carry the stacks. There are seven evenings,
and Sunday's order is new each time. Beside them is Market night, which is played for a score.

Drag the three handles in the picture, or the sliders, to set a toss's reach, arc and spin. Then
press Toss or the space bar. You can take back three tosses an evening. The **?** button lists the
keys. Your best stars and scores, and the night that you're playing, are kept in the browser.

It's a page of HTML and SVG, written in Stet. Stet's pages are experimental, and this one has been
tried only in Chromium. It needs Node 22.15 or later to run or test.

    stet run --watch    # serves it at http://127.0.0.1:8080
    stet test           # checks the code and runs its tests
    stet prove          # proves the claims
    stet release        # writes the site to site/dist

## The rules

- A basin is **nested** only when it rests inside a wider one, the same way up.
- Every basin that has landed is in exactly one **stack**, on a mat or carried away, or is
  **spilled**. No stack is measured or passed with a mat through one of its basins.
- A **move** is a toss, a pick-off, a lift or a carry. It lasts until the basins have **stopped**:
  no part of any has moved as fast as a fifth of a millimeter a second, for a quarter of a second.
  An ordinary toss takes about two seconds.
- No move lasts more than **20 seconds** of play. Basins that haven't come to rest by then stop
  where they are, and are measured and judged there by the usual rules.
- A stack's **height** is that of its highest point as the shapes settled, to the millimeter.
- The porter lifts and rocks each stack. He **passes** it if it holds and is within the evening's
  limit. It holds if no basin leaves the mat, or slides down to become a bottom basin. Any other
  stack stays on its mat.
- He **carries** a passed stack away, and on an evening hangs it on a board from the awning.
  Whatever leaned on it settles before his next lift, or his report. From then on nothing changes
  its basins, nests or height, or what it adds to the report.
- Half the basins carried earns one star, all of them two, and all with enough nested three.

The brief left these open, and they were decided so:

- "Inside" means that the basin's whole foot is in the other's hollow. "The same way up" means
  within 45 degrees.
- A basin that sits on a narrower one isn't nested, even if a wider one surrounds them both. It sits
  on what holds it up from outside, so one that's wedged inside it does no harm. A narrower one
  that's hooked over its rim, and presses up on the outside, does cost it its nest.
- A wide basin upside down over a narrower one in the same stack is a lid. "Upside down" means
  within 45 degrees, and such a basin is never nested and nests nothing.
- A bottom basin is one that lies on its stack's mat, and is neither nested nor a lid.
- A stack is all that one mat holds up, even basins side by side. A basin that bridges two mats, or
  two stacks, belongs to the one whose mat is nearer its center. If it lies on a mat and on another
  mat's stack, it belongs to the mat. One whose center is below the mats is spilled, and so is one
  that rests only on spilled basins.
- The mats are solid, in a lift too, so a basin can rest on one or hang hooked over its end. A mat
  gives way sooner than crush a basin. The basin that it goes through slips off in front of the
  mats, and is spilled. It's spilled even in the rare case that it stays caught on another basin.
- The height that counts is measured after the porter has set the stack down.
- A lift can knock basins onto another mat or off it, and so can taking away a stack that they
  leaned on. So a stack has to keep both the basins that it had when the porter came, and those that
  it had when he picked it up.
- He takes only the basins that he picked up. One that fell onto the stack during its lift counts
  against the limit, but stays behind, and isn't in the height that the card keeps.
- Once he has been called, a verdict is final, and he lifts no mat twice. A basin that ends up on a
  mat whose stack has gone is **left**, and its card lists it apart.
- On a phone held sideways, or in any window that's small and wider than it's tall, the controls are
  beside the picture and the cards are below. There a finger on the picture scrolls the page and
  leaves the aim alone, unless it's on a handle. Elsewhere a press anywhere in the picture aims.
- Each lift and each carry has its own 20 seconds, on a trip as at the closing. A basin that the
  limit stopped isn't fixed there, and can go on moving in the next move.
- A verdict is stamped under its stack where the cards are right below the picture, and is on its
  card anywhere else. It never covers a control.
- An unfinished evening isn't kept. A reload, Start over, another evening's button or Market night
  ends it without asking. Only its stars are saved.

## Market night

Choose a night from 1 to 999. A number always deals the same 24 basins, with each width twice. The
limit is 26 cm, and the guide fades as on Sunday.

- The porter makes up to four **trips**. Whenever things are still, send him to a mat that has a
  stack, by the button on its card or by Q, W or E. He tries only that stack, by the rules above,
  judged from when he came on this trip. The trip is spent whatever his verdict.
- A passed stack is carried away as a **load**, which never changes, and its mat is free again. A
  basin that stays behind starts the mat's next stack. A failed stack stays, and can be tossed onto
  and tried again.
- Twice a night, on your turn, the helper can **pick off** a basin that a card marks "loose". Press
  it on its card, or tab to it and press Enter or the space bar. It comes to her hand upright, and
  the one that she held goes to the front of Coming next, at the angle that it had. It costs no
  trip, take-back or points. The night still has just its 24 basins.
- A basin can be picked off after the last toss too, until the porter is called. He can't be called
  while it's in hand, but he can be sent on a trip. Evenings have no pick-offs.
- There are three take-backs a night. None undoes a trip or a pick-off, or a toss made before one.
- After the last toss, Call the porter **closes** the night as it does an evening. That costs no
  trip, and he tries every stack that's still there.
- A load's **points** are its basins times one more than its nested basins. The **score** is all the
  loads' points, less 2 for each basin that's lying spilled, or zero if that's negative.
- Each night's best finished score is kept. Nights win no stars.
- The night is kept through a reload, and waits while you visit an evening. A toss, pick-off, trip
  or closing that was under way ends as it would have. Start over, or choosing another night, asks
  first if an unfinished night would be lost. If a kept night can't be read, it starts afresh, and
  the stars and bests stay.

The tickets left these open, and they were decided so:

- The loads stand on a rack above the picture. On a phone the cards come below the controls, in
  evenings too, so that a tall card can't push Toss off the screen.
- What a card says that its stack would earn assumes that it passes just as it lies, even if it's
  too tall. A load's points count the nests that it has once it's been set down.
- Trips that are left can still be made after the last toss, until the porter is called.
- Only the chosen basin is picked off, even from the middle of a stack. Whatever it held or propped
  up falls, and settles before the next move. One that falls off is spilled, and costs 2 as usual.
- A pick-off sets the spin back to none, as a toss does, since another basin has come to hand.
- A card lists its basins in the order that they were last tossed, which is all that tells two loose
  ones of one width apart.
- A night that was kept before there were pick-offs goes on with two. One that was kept before moves
  had a limit opens with its stacks as they were measured, and a move that was under way gets 20
  seconds more.
- A night's first finished score is a new best, even if it's zero. A tie isn't.
- A night with no basin tossed has nothing to lose, so it's left without asking. Choosing the night
  that's under way changes nothing.
- A reload opens on the night only if it was on the screen. During an evening it opens on an evening
  as before, and the night goes on waiting. A finished night comes back with its report.
- A reload shows a toss or a lift again from its beginning, but never puts a load back.
- A kept night that can't be read gives way to a fresh night 1.
- A browser keeps one night. Two tabs that show it follow each other's moves.
- An unfinished night is lost only if you agree to give up that very night. If another tab replaces
  it, even with the same number begun again, the question closes and changes nothing. It stays open
  if the other tab only plays on. A tab that missed the start of a night that's now under way goes
  over to that night at its next move, in place of making the move.

## Known limits

- Fallen basins can come to rest lying through one another.
- With two tabs, a reload can open on the other tab's game. Nothing that's kept is lost.
- A basin that's almost exactly balanced can count as stopped, and tip in the next move. That was
  so after one in 16,000 generated moves.

## What's proved

These hold for every arrangement of basins and every game. They all share three gaps:

- They take the shapes and the physics as given, such as whether one basin rests on another.
- They don't say that the code never panics.
- They cover the moves of one game, and not the page. That a reload or a second tab gets the same
  night back, with its loads and the trips, take-backs and pick-offs that were left, is only tested.

**Stacks** (`support.stet`, `piles.stet` and `survey.stet`)

- Each basin that has landed is listed once: in one mat's stack, as spilled, or as carried away. The
  rest of this list is about those that haven't been carried away.
- One whose center is below the mats, or that has a mat through its wall, is spilled. Any other that
  lies on a mat is in that mat's stack, or the nearer's if it lies on two.
- Every other basin in a stack is held up from its mat by a chain of basins in the same stack. One
  that rests on a stack is never spilled, however high it is, unless its center is below the mats or
  a mat is through it.
- A basin that lies on two stacks, and on no mat, is in the nearer. The proof leaves out basins that
  are wedged in a ring, each holding up the next, and those that lie on them. For those it's only
  tested, and a ring that joins all three stacks can put a basin in a farther one.
- A stack's height is the highest of its basins' tops, or zero if none is above the mat. No corner
  of a basin stands above its top. Turning that into millimeters above the mats is only tested.

**Nests, lids and bottom basins** (`survey.stet`)

- A basin is nested exactly when it rests inside a wider one in the same stack, the same way up,
  with neither upside down, and it doesn't sit on a narrower one.
- A basin is a lid exactly when it covers another in its own stack, and nothing is nested in a lid.
  "Covers" means upside down over a narrower one, however far above, and whatever lies between.
- A basin is a bottom basin exactly when it lies on its stack's mat and is neither nested nor a lid.
- Any other basin in a stack is loose.

**The porter** (`verdict.stet`, `game.stet` and `world.stet`)

- He passes a stack exactly when it held, isn't empty and is within the game's limit. To hold, it
  has to keep the basins that it had when he came, and those that it had when he picked it up.
- Once he's called, he never lifts a stack that has had its verdict, and doesn't finish while one is
  untried.
- A stack is passed, or found too tall at the closing, only after its whole lift, and once
  everything has settled again.
- A verdict at the closing never changes once it's given, and nothing changes once he has finished.
- A basin is carried away exactly when he picked it up in a stack that passed, and it's in only one
  such stack. None of those is above the limit or had a mat through it, and the physics never moves
  them again.
- A passed stack's basins, nests and height never change. The report's carried basins and nests are
  just those of the passed stacks.
- Everything has settled, and been measured again, before each lift begins.

**Any evening or night** (`game.stet`, `verdict.stet` and `world.stet`)

- Every move ends within 20 seconds of play. After a toss, a pick-off, a trip or the call for the
  porter, the player's turn or the report always comes, and on that turn there's always a basin to
  toss or the porter to call. That the page's clock drives those ticks is only tested.
- A move ends only when the basins have settled by themselves, or its 20 seconds are up. Stopping
  them then moves none. Either way, none is moving as fast as a fifth of a millimeter a second.
- No basin is lost, added or tossed out of turn, and the final carried, left and spilled add up to
  the game's basins.
- Whenever it's the player's turn, and at the end, every basin is still, and the stacks and heights
  come from where the basins are at that moment.
- The stars follow the rule above, with that evening's goal. None is won unless a stack was passed,
  two are never won with a basin spilled, and carrying or nesting more never costs one. A night wins
  none.

**Trips, the score and take-backs** (`loads.stet`, `game.stet` and `play.stet`)

- The score is always the loads' points, less 2 for each basin that lay spilled when things were
  last still, or zero if that's negative.
- Every basin that has landed is in exactly one stack or load, or is spilled.
- A load is added exactly when a lift passes. No move or take-back changes or removes one.
- Each time that he comes, other than to close, spends one trip, and he lifts just one stack. The
  closing spends none, and no trip is ever given back. That a night starts with four, and that he
  can be sent to any stack on the player's turn, is only tested.
- A game has three take-backs. None changes the loads or the trips left, so none reaches back past a
  trip. None can be made while the porter is there, or once he has finished.

**Pick-offs** (`game.stet`, `play.stet` and `world.stet`)

- A basin can be picked off exactly when it's a night, it's the player's turn, fewer than two have
  been picked off, and the basin is loose. None is ever taken out of a load.
- Just that basin leaves the stall. It's the next to be tossed, upright, and those that were waiting
  follow it in their order and at their angles. The porter can't be called until all are tossed.
- A night starts with 24 basins, and no move or take-back changes how many it has of each width.
- A night starts with two pick-offs, and an evening has none. Each spends one, and nothing else
  changes the count, so no take-back gives one back. Nothing can be taken back straight after one.
- A pick-off itself changes no load, and not the score, the trips or the take-backs left. What then
  falls can still be spilled.

## What's only tested

- The geometry that those rules take as given: where a basin's corners are, and whether it rests on,
  sits on, is inside, covers or is the same way up as another, is upside down, or has a mat through
  its wall.
- The physics: basins follow the arc that was drawn, slide in off a rim, and nearly always come to
  rest without overlapping. A basin rests against a mat's end or slips off it, and the mats don't
  crush one through another. The porter's rocking shakes off a perched basin, and not a well-placed
  lid, or a basin or nest that stands wholly on its mat.
- That basins which have stopped stay so. In drawn games, five more seconds of physics after each
  move change no basin's place or role, and no height by over a millimeter.
- Each fixed evening, and one of Sunday's deals, can be won with three stars. Generated Sunday deals
  all fit in three nests.
- All that the page shows and does: the cards, the picture with its carried stacks, the report,
  the rack, dragging, touch, keys, and saving the stars and bests. So is that a take-back brings
  back the game as it was before the last toss, and that the basin that's picked off is the one that
  was pressed on its card.
- That the picture and Toss fit on the screen together, and that the verdicts are in their places.
  About a hundred shapes of window are tried. Phones and their touch are emulated.
- That no unfinished night is lost unasked. Two tabs take drawn steps beside a model, and a tab that
  missed the other's save presses each kind of control.
- The deals. All 999 are tried, and each has every width twice, at Sunday's angles.
- That leaving a night and coming back doesn't change how it goes. Rough nights that are saved and
  read back after every move, mostly in motion, are compared with twins that never were. Nights that
  earlier builds kept are read too: before pick-offs, in a hung lift, and with a basin creeping.

An evening is played with the sound on, but no test hears it. One thing relies on a check at run
time: a kept night is dropped if it breaks a claim of `Game`, `World` or `Play` as it's read. That
doesn't catch one that's been edited to get its pick-offs back, or to have other basins.

## The code

It's all in `site/src`.

| Part | Files |
|-|-|
| Shapes and physics | `basin`, `stall`, `gaps`, `solver`, `world`, `toss`, `porter` |
| Rules | `support`, `piles`, `survey`, `verdict`, `loads`, `evening`, `night`, `occasion`, `game`, `play` |
| State and input | `session`, `saved`, `grips`, `keys`, `sound` |
| The picture | `scene`, `scenery`, `enamel`, `people`, `shelves`, `guide` |
| Around the picture | `app`, `controls`, `stacks`, `week`, `market`, `rack`, `report`, `words`, `help` |

It uses Stet's look, icons, dialog and shortcuts. It leaves out tabs, whose arrow keys would select
another evening and so throw away the game in hand, and toasts, since one status line under the
picture says how each toss landed without covering anything. Nothing here is a table or needs a
tooltip: the loads are a row of pictures, and a night is chosen in the browser's own number field.
