# Reviews

## 2027-01-09, at 711b124

A number is a toss at that reach, with arc 190 and no spin, and "110 × 13" is thirteen of them.
Other tosses are reach/arc/spin. A mat's name is a trip. Each case starts in a fresh browser, and
was seen on the built page in Chromium.

### Bugs, worst first

1. **A night can hang for good, even at its closing.**
   - Input: on night 896, 110 × 13, near, 110 × 11, and call the porter.
   - Right answer: the lift ends in seconds, and the report comes. README.md says that basins come
     to rest, and that Call the porter closes the night.
   - What it did: "The porter tries the near stack." still showed after five minutes, with a spilled
     64 sunk through the ground. Take back is disabled, and neither a reload nor a visit to Monday
     helps, so the only way on is to give the night up. Run without the page, the lift hadn't ended
     after an hour of game time.
   - A toss can hang too. On night 469, 110 × 23 was still at "Here it comes…" after five minutes,
     and after an hour without the page. Take back does get out of that one.
   - On night 716, toss 111 × 14, pick off the near card's fifth basin (a 36), toss 111 × 5, pick
     off its sixth (a 40), and toss 111 × 5. The last toss took four minutes to settle.
   - These are the only three in about 7,400 generated games, and all aim at the shortest reaches.
2. **Basins come to rest through one another.**
   - Input: on night 1, 148 × 14.
   - Right answer: no two walls cross. README.md says that basins "don't end up overlapping".
   - What it did: the 48 and the second 68 lie on the ground with their walls through each other.
   - So do two basins after night 1's 152 × 6, near, 152 × 8, and after Saturday's 117/205 with the
     spins 80, 0, -120, -160, 40, -80, 120, -40, 0 and -160.
   - It came up in 4 of 1,500 mixed games, and in about one in ten of a batch that was mostly piled
     on or short of the near mat.
3. **With two tabs, "Give up night 1?" can give up another night.**
   - Input: in tab A, toss 152 on night 1, press Start over, and leave the question open. In tab B,
     choose night 5, say yes, and toss 152 and 254. In A, press "Yes, give it up".
   - Right answer: night 5 is kept, or is asked about by name. README.md says that Start over asks
     first if an unfinished night would be lost.
   - What it did: A's question still named night 1. Night 5 was lost, and both tabs began night 1.
4. **With two tabs, a reload opens on the other tab's game.** Nothing that's kept is lost.
   - Input: in tab A, toss 152 on night 1. Open tab B, and press Monday there. Reload A. Then press
     Market night in A, and reload B.
   - Right answer: A opens on the night, and B on an evening. README.md says "A reload opens on the
     night only if it was on the screen. During an evening it opens on an evening."
   - What it did: A opened on Monday, and B on the night.

### For the owner to decide

- **Should a "lid" that covers nothing be loose?** On night 944, toss 129 × 3. The 44 lies upside
  down in an empty 56, which sits on a 24. It's called a lid, since the 24 is somewhere below it, so
  it can't be picked off. In ticket case 6, a basin that lies that way in a bottom basin is loose.
- **Should two loose basins of one width be told apart?** On night 1, toss 400, 254, 152, 400, 152
  and 152. The near card has two buttons with the same words, and nothing in the picture says which
  is which. A pick-off can't be taken back.
- **Should a wait that goes on too long be cut short?** README.md says that nothing proves that
  basins settle, and offers Take back. That's no help in a lift, after a pick-off, or once all three
  are spent. Bug 1 is such a case.

### What else was tried, and held

- 17 random nights on the page, with 34 pick-offs, trips, take-backs, and reloads and visits to an
  evening in mid-move. After every move the widths, the score, the loads and the counts were right.
- The 7,400 games above, played on the rules without the page. None panicked, every save read back
  the same, and no load counted a nest in a basin that stayed behind. In the 2,400 that were checked
  for it, no basin was put in the farther of two stacks, which is the gap in the proof about rings.
- Ticket case 6 on a phone's screen, a double tap and a held Enter on Pick off, keys in the dialogs
  and in the night's field, odd night numbers, a frozen tab, and the browser's Back button after
  another tab had played on.

## 2027-01-09, a second look, at 646f5ff

The code is as it was above, so those four bugs stand. This review looked at whether a move is really
over when it's measured, at games played to win, and at screens of other shapes. The notation is the
same, and each case was seen on the built page in Chromium, in a fresh browser. Phones and tablets
were emulated, with touch.

### Bugs, worst first

1. **A night can hang for good with every toss aimed at a mat.** The hangs above were all at the
   shortest reaches, and in the first a basin had sunk through the ground. This one has neither.
   - Input: on night 538, 155/187/-35, 251/190/-85, 254/159/0, 255/190/-40, middle, 251/190/-125,
     354/164/-145, 255/190/-165, 357/148/-115, 255/167/145, 354/160/50, pick off the far 36, 356,
     middle, 357, 355/190/-125, 252/190/45, 354/173/140, pick off the middle 68, 154/194/0, far,
     256/190/40, 255/194/80, middle, 152/190/85, 357/190/-160, 355/190/40, 354, 250/190/-40,
     152/190/-125, 252/190/85, 150/190/40, and call the porter.
   - Right answer: the third lift ends, and the report comes. README.md says that basins come to rest.
   - What it did: "The porter tries the far stack." still showed after five minutes, and a minute
     after a reload. Take back is disabled, so the night has to be given up. Run without the page,
     the far pile was still swaying by up to a centimeter after half an hour of game time.
   - It was the only hang in 1,755 generated games.
2. **A stack is measured while a basin is still sliding, so its card is wrong.**
   - Input: on night 1, 152 and 133.
   - Right answer: the 44 slides in, and the near card shows it nested, at 19.8 cm, earning 4.
     SPEC.md says that heights are measured "from the shapes as they actually settled".
   - What it did: the 44 froze partway in. The page said "The 44 is loose, not nested. That stack is
     too tall to carry.", showed 37.3 cm, and offered a pick-off. Then toss 356: nothing touches the
     near stack, but the 44 goes on sliding, and is nested at 19.8 cm. A player who believes the card
     wastes a pick-off or a take-back.
   - It can hide a spill too. On night 1, after 254 and 220/190/-10, "The 44 sits on the middle
     mat." Toss 356, and that 44 falls to the ground untouched.
   - In 114 of the 1,755 games, about one in 15, some basin's place or role would have changed if
     the physics had run three seconds more after a move.
3. **On a phone held sideways, a swipe can't get past the picture to Toss.**
   - Input: open the page at 844 × 390, and swipe up to reach the controls.
   - Right answer: the page scrolls to Toss, or fits, as it does at 932 × 430.
   - What it did: the picture is 518 px tall, so the first screen shows no mat and no Toss. A swipe
     from the header scrolled 91 px. Five more, on the picture, scrolled nothing, and moved the reach
     from 254 to 200. Tapping Market night does jump to the controls, but with all of the picture
     off the screen. With Toss in sight, the most that shows is the mats and their stools, and not
     the flight. A swipe on the picture doesn't scroll at 667 × 375 either.
4. **On an upright tablet, the porter's verdicts are stamped on the buttons.**
   - Input: at 768 × 1024, on Monday, toss 152, 152, 254, 152 and 254, and call the porter.
   - Right answer: each "It holds!" is by its stack or on its card, as on a desktop and a phone.
   - What it did: one lay on Play again, and the other on On to Tuesday. After a night's trip, the
     verdict lies in the controls, just under Toss. That was so at 641, 700, 768 and 896 px wide.

### For the owner to decide

- **Should the pick-offs left be in sight when one is chosen?** The ticket says to always show them,
  on a phone too. At 390 × 664, on night 1, toss 152 × 4 and 254. Scrolling just far enough to press
  Pick off puts the count 140 px above the screen, and it stays there afterward.
- **Should a double click on Take back spend two?** On Monday, toss 152, 152 and 254, and double-click
  it. Two tosses are undone, and one take-back is left. Pick off ignores the second click.

### What else was tried, and held

- The 1,755 games were nights and the six fixed evenings, played on the rules without the page. They
  aimed for the snuggest stack, with errors, and made trips and pick-offs. None panicked. On a trip,
  no upright nest that stood wholly on its mat fell apart or lost a nested basin, and no stack was
  said to have fallen apart without moving.
- Sunday can force the 68, 64 and 60 into one nest. That's 23.0 cm, so it's within the limit.
- A closing that ends while the help or "Give up night 1?" is open, a browser that refuses storage,
  a drag let go outside the picture, Caps Lock and Ctrl with the keys, and double clicks on Call the
  porter and On to Tuesday.
