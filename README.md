# Nest the Basins

It's closing time at a market stall. Toss enamel basins onto three mats so that they rattle down
into one another, and then see whether the porter can carry the stacks. Seven evenings are played
for stars, and Market night is played for a score.

## How to play

The game is a page of HTML and SVG, written in Stet. It needs Node 22.15 or later to run or test.

    stet run --watch    # serves it at http://127.0.0.1:8080
    stet test           # checks the code and runs its tests
    stet prove          # proves the claims
    stet release        # writes the site to site/dist

The page is meant for Safari 16.4, Chrome 109, Firefox 121 and anything newer, and a window gets the
same layout in each.

Drag the three handles in the picture, or the sliders, to set a toss's reach, arc and spin. Then
press Toss or the space bar. After the last toss, that button calls the porter. The keys 1, 2 and 3
aim at the near, middle and far mats, and the **?** button lists the rest.

A first visit opens on Monday, and these keys win it with three stars. Let each basin settle before
you go on. Beside each line is what the page then says.

    1 Space    The 60 sits on the near mat.
    1 Space    The 44 nests in the 60.
    2 Space    The 68 sits on the middle mat.
    1 Space    The 32 nests in the 44.
    2 Space    The 52 nests in the 68.
    Space      A perfect closing

## The rules

### What must always hold

1. A basin is **nested** only when it rests inside a wider one, the same way up.
2. Every basin that has landed is in exactly one **stack**, on a mat or carried away, or is
   **spilled**. No stack is measured or passed with a mat through one of its basins.
3. A stack's **height** is that of its highest point as the shapes settled, to the millimeter.
4. No move lasts more than 20 seconds of play.
5. Once a stack is carried away, nothing changes its basins, nests or height, or what it adds to
   the report.
6. An unfinished night is lost only if you agree to give up that very night.

### Stacks, nests and lids

- A stack is all that one mat holds up, even basins side by side. A basin that bridges two mats, or
  two stacks, belongs to the mat that's nearer its center. If it lies on a mat and on another mat's
  stack, it belongs to the mat.
- A basin is spilled if its center is below the mats, or it rests only on spilled basins.
- The mats are solid, in a lift too, so a basin can hang hooked over one's end. A mat gives way
  sooner than crush a basin. The basin that it goes through slips off in front of the mats, and is
  spilled even if it stays caught on another.
- "Inside" means that a basin's whole foot is in the other's hollow. "The same way up" and "upside
  down" mean within 45 degrees.
- A basin that sits on a narrower one isn't nested, even if a wider one surrounds them both. It sits
  on whatever presses up on its outside, so a basin that's hooked over its rim can cost it its nest,
  and one that's wedged inside it can't.
- An upside-down basin is never nested, and nests nothing. It's a **lid** if it's over a narrower
  one in the same stack, however far above and whatever lies between.
- A basin in a stack that's neither nested nor a lid is a **bottom basin** if it lies on that
  stack's mat, and otherwise is **loose**.

### Moves

- A **move** is a toss, a pick-off, a lift or a carry. It lasts until no part of any basin has moved
  as fast as a fifth of a millimeter a second, for a quarter of a second. An ordinary toss takes
  about two seconds.
- Each move has its own 20 seconds. Basins that are still moving then stop where they are, and are
  measured and judged there as usual. They can go on moving in the next move.
- A toss or a pick-off sets the spin back to none, since another basin comes to hand.
- You can **take back** three tosses in a game. No take-back undoes a trip, a pick-off or the call
  for the porter, or a toss that was made before one.

### The porter

- He lifts and rocks a stack, and sets it down. He **passes** it if it held and is now within the
  game's limit. Any other stack stays on its mat.
- A stack **holds** if no basin leaves the mat, or slides down to become a bottom basin. Lifting or
  taking another stack can knock basins off it or onto it, so it has to keep both those that it had
  when he came and those that it had when he picked it up.
- He **carries** a passed stack away as a **load**. Whatever leaned on it settles before his next
  lift, or his report.
- He takes only the basins that he picked up. One that fell onto the stack during its lift counts
  against the limit, but stays behind, and isn't in the load's height.
- Calling him after the last toss **closes** the game, and he tries every stack that's there. Each
  of those verdicts is final, and he lifts no mat twice. A basin that ends up on a mat whose stack
  has gone is **left**, and its card lists it apart.

### Evenings

- Each evening has its own basins, limit and goal for nests. Sunday's order is new each time.
- Half the basins carried earns one star, all of them two, and all with enough nested three.
- There are no trips or pick-offs. The loads hang on boards from the awning.

### Market night

- Choose a night from 1 to 999. A number always deals the same 24 basins, with each width twice. The
  limit is 26 cm, and the guide fades as on Sunday.
- On your turn, even after the last toss, you can send the porter to a mat that has a stack, by the
  button on its card or by Q, W or E. He makes up to four such **trips**, and each is spent whatever
  his verdict. The closing costs none.
- On a trip he tries only that stack, judged from when he came this time. If it passes, it goes to
  the rack above the picture, and a basin that stays behind starts the mat's next stack. If it
  fails, it can be tossed onto and tried again.
- A load's **points** are its basins times one more than those that were nested once it was set
  down. What a card says that its stack would earn assumes that it passes just as it lies, even if
  it's too tall.
- The **score** is all the loads' points, less 2 for each basin that's lying spilled, or zero if
  that's negative. Nights win no stars.

### Pick-offs

- Twice a night, on your turn, the helper can **pick off** a loose basin. Press it on its card, or
  tab to it and press Enter or the space bar. It costs no trip, take-back or points.
- It comes to her hand upright, and the one that she held goes to the front of Coming next, at the
  angle that it had. The night still has just its 24 basins.
- Only that basin is taken, even from the middle of a stack. Whatever it held or propped up falls,
  and settles before the next move. One that falls off is spilled, and costs 2 as usual.
- A basin can be picked off after the last toss too. While it's in hand, the porter can be sent on a
  trip, but can't be called.

### What the browser keeps

- It keeps each evening's best stars, and each night's best finished score. A night's first score
  is a new best even if it's zero, and a tie isn't.
- It doesn't keep an unfinished evening. A reload, Start over, another evening's button or Market
  night ends that without asking.
- It keeps one night, which waits while you visit an evening. A reload opens on the night only if
  that was on the screen, and a finished night comes back with its report.
- A move or a closing that a reload interrupts ends as it would have. A toss or a lift is shown
  again from its beginning, but a load is never put back.
- Start over, or choosing another night, asks first if the night is unfinished and a basin has been
  tossed. Choosing the night that's under way changes nothing.
- Two tabs that show the night follow each other's moves. If one replaces it, even with the same
  number begun again, the other's question closes and changes nothing. The question stays open if
  that tab only plays on. A tab that missed the start of a night that's now under way goes over to
  that night at its next move, in place of making the move.
- A kept night that can't be read gives way to a fresh night 1, and the stars and bests stay.
- A night that was kept before there were pick-offs goes on with two. One that was kept before moves
  had a limit opens with its stacks as they were measured, and a move that was under way gets 20
  seconds more.

### The screen

- On a **desk**, the cards are right under the picture, and a verdict is stamped under its stack.
  Elsewhere the cards come below the controls, so that a tall one can't push Toss off the screen,
  and a verdict is on its card. It never covers a control.
- An **upright** phone has everything in one column. On a phone held **sideways**, or in any window
  that's small and wider than it's tall, the controls are beside the picture.
- A press anywhere in the picture aims. Sideways, though, a finger scrolls the page and leaves the
  aim alone, unless it's on a handle.
- A card lists its basins in the order that they were last tossed, which is all that tells two loose
  ones of one width apart.

## Known limits

- Stet's pages are experimental, and this one has been tried only in Chromium, where phones and
  touch were emulated.
- Fallen basins can come to rest lying through one another.
- A basin that's almost exactly balanced can count as stopped, and tip in the next move. That was
  so after one in 16,000 generated moves.
- With two tabs, a reload can open on the other tab's game. Nothing that's kept is lost.
- A double click on Take back spends two take-backs.

## What's proved

These hold for every arrangement of basins and every game. They take the shapes and the physics as
given, they cover one game's moves and not the page, and they don't say that the code never panics.

**Stacks.** Each basin that has landed is in exactly one stack or load, or is spilled, until it's
picked off. Which stack it's in, whether it's spilled, and whether it's nested, a lid, a bottom
basin or loose all follow the rules above. Each basin in a stack is held up from its mat by a chain
of basins in that stack, and none has a mat through it. A stack's height is the highest of its
basins' tops, and no corner stands above its basin's top. The proof that a basin on two stacks is
in the nearer leaves out those that are wedged in a ring, each holding up the next, and all that
lies on them. A ring that joins all three stacks can put a basin in a farther one.

**Moves.** A move ends only when the basins have settled or its 20 seconds are up, and stopping them
moves none. The player's turn or the report always comes, and on that turn there's a basin to toss
or the porter to call. At those times, and as each lift begins, every basin is still, and the stacks
come from where the basins are. No basin is lost, added or tossed out of turn. A night has 24, and
no move or take-back changes how many it has of each width.

**The porter.** He passes a stack exactly when it held, isn't empty and is within the limit, and
only after its whole lift, once everything has settled. Once called, he lifts no mat twice, and
doesn't finish while a stack is untried. Those verdicts never change, and nothing does once he has
finished. Each time that he comes, other than to close, spends one trip, and he lifts just one
stack. No trip is given back.

**Loads and results.** A load is added exactly when a lift passes, and has just the basins that he
picked up. None of those is above the limit, and the physics never moves them again. No move or
take-back changes or removes a load. The report counts the loads' basins and nests, and its carried,
left and spilled add up to the game's basins. The score and the stars follow the rules above. No
star is won unless a stack was passed, two are never won with a basin spilled, and carrying or
nesting more never costs one.

**Pick-offs.** A basin can be picked off exactly when it's loose, on the player's turn, on a night
that has had fewer than two. Just that basin leaves the stall, and it's tossed next, upright, ahead
of the rest in their order. The porter can't be called until all are tossed. A pick-off itself
changes no load, and not the score, the trips or the take-backs.

**Take-backs.** A game has three. None changes the loads, or gives back a trip or a pick-off. None
can be made straight after a trip or a pick-off, while the porter is there, or once he has finished.

## What's only tested

- The geometry is only tested: where a basin's corners are, its height in millimeters, and whether
  it rests on, sits on, is inside or covers another, which way up it is, and whether a mat is
  through it. So is the choice of stack for basins in a ring.
- So is the physics. Basins follow the arc that was drawn, slide in off a rim, and nearly always
  come to rest apart. The porter's rocking shakes off a big basin that's on a small one, and not a
  well-placed lid, or a basin or nest that stands wholly on its mat. In generated games, five more
  seconds after each move change no basin's place or role, and no height by over a millimeter.
- Each fixed evening, and one Sunday, is won with three stars, and generated Sundays all fit in
  three nests. All 999 nights deal every width twice, at Sunday's angles.
- A night starts with four trips, the porter can be sent to any stack on the player's turn, and a
  take-back brings back the game as it was before the toss.
- All that the page shows and does is only tested, including that its clock drives the moves and
  that the basin that's pressed is the one that's picked off. About a hundred shapes of window are
  tried. An evening is played with the sound on, but no test hears it.
- So is all that the browser keeps. Two tabs take random steps beside a model, to see that no night
  is lost unasked. Nights that are saved and read back after every move are compared with twins that
  never were, and four nights that earlier builds kept are opened.
- No test runs in an old browser. Each word in the page's own style sheets has to be on a list,
  written by hand, of what the oldest ones know. `stet test --scripts` also plays in each layout
  with container style queries made unknown.

One thing is checked at run time: a kept night is dropped if it breaks a claim of `Game`, `World` or
`Play` as it's read. That doesn't catch every edit, such as one that gives it other basins.

## The code

It's all in `site/src`, apart from `site/style.css`, which names the three layouts and gives each
one's media query. A sheet repeats the name with the query, as in `@media /* desk */ …`, so a search
for the name finds all of a layout's rules.

| Part | Files |
|-|-|
| Shapes and physics | `basin`, `stall`, `gaps`, `solver`, `world`, `toss`, `porter` |
| Stacks and verdicts | `support`, `piles`, `survey`, `verdict`, `loads` |
| A game | `evening`, `night`, `occasion`, `phase`, `game` and its parts in `game/`, `play` |
| The page's state | `session`, `aiming`, `moves`, `clock`, `keeping`, `saved` |
| Input and sound | `grips`, `keys`, `sound` |
| The picture | `scene`, `scenery`, `enamel`, `people`, `shelves`, `guide` |
| Around the picture | `app`, `controls`, `coming_next`, `stacks`, `week`, `market`, `rack`, `report`, `words`, `help` |

A test plays a game from a script such as `"152 152 near"`, as `scripts.tests` explains.

The page uses Stet's look, icons, dialog and shortcuts. It leaves out tabs, whose arrow keys would
select another evening and so throw away the game in hand, and toasts, since one status line says
how each toss landed without covering anything. Nothing here is a table or needs a tooltip.
