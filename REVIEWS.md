# Reviews

## 2027-01-09, at 711b124

A number is a toss at that reach, with arc 190 and no spin, and "110 × 13" is thirteen of them.
Other tosses are reach/arc/spin. A mat's name is a trip. Each case starts in a fresh browser, and
was seen on the built page in Chromium.

### Bugs, worst first

1. **A night can hang for good, even at its closing.**
   - Input: on night 896, 110 × 13, near, 110 × 11, and call the porter.
   - Right answer: the lift ends in seconds, and the report comes. README.md says that basins come
     to rest, and that Call the porter closes the night.
   - What it did: "The porter tries the near stack." still showed after five minutes, with a spilled
     64 sunk through the ground. Take back is disabled, and neither a reload nor a visit to Monday
     helps, so the only way on is to give the night up. Run without the page, the lift hadn't ended
     after an hour of game time.
   - A toss can hang too. On night 469, 110 × 23 was still at "Here it comes…" after five minutes,
     and after an hour without the page. Take back does get out of that one.
   - On night 716, toss 111 × 14, pick off the near card's fifth basin (a 36), toss 111 × 5, pick
     off its sixth (a 40), and toss 111 × 5. The last toss took four minutes to settle.
   - These are the only three in about 7,400 generated games, and all aim at the shortest reaches.
2. **Basins come to rest through one another.**
   - Input: on night 1, 148 × 14.
   - Right answer: no two walls cross. README.md says that basins "don't end up overlapping".
   - What it did: the 48 and the second 68 lie on the ground with their walls through each other.
   - So do two basins after night 1's 152 × 6, near, 152 × 8, and after Saturday's 117/205 with the
     spins 80, 0, -120, -160, 40, -80, 120, -40, 0 and -160.
   - It came up in 4 of 1,500 mixed games, and in about one in ten of a batch that was mostly piled
     on or short of the near mat.
3. **With two tabs, "Give up night 1?" can give up another night.**
   - Input: in tab A, toss 152 on night 1, press Start over, and leave the question open. In tab B,
     choose night 5, say yes, and toss 152 and 254. In A, press "Yes, give it up".
   - Right answer: night 5 is kept, or is asked about by name. README.md says that Start over asks
     first if an unfinished night would be lost.
   - What it did: A's question still named night 1. Night 5 was lost, and both tabs began night 1.
4. **With two tabs, a reload opens on the other tab's game.** Nothing that's kept is lost.
   - Input: in tab A, toss 152 on night 1. Open tab B, and press Monday there. Reload A. Then press
     Market night in A, and reload B.
   - Right answer: A opens on the night, and B on an evening. README.md says "A reload opens on the
     night only if it was on the screen. During an evening it opens on an evening."
   - What it did: A opened on Monday, and B on the night.

### For the owner to decide

- **Should a "lid" that covers nothing be loose?** On night 944, toss 129 × 3. The 44 lies upside
  down in an empty 56, which sits on a 24. It's called a lid, since the 24 is somewhere below it, so
  it can't be picked off. In ticket case 6, a basin that lies that way in a bottom basin is loose.
- **Should two loose basins of one width be told apart?** On night 1, toss 400, 254, 152, 400, 152
  and 152. The near card has two buttons with the same words, and nothing in the picture says which
  is which. A pick-off can't be taken back.
- **Should a wait that goes on too long be cut short?** README.md says that nothing proves that
  basins settle, and offers Take back. That's no help in a lift, after a pick-off, or once all three
  are spent. Bug 1 is such a case.

### What else was tried, and held

- 17 random nights on the page, with 34 pick-offs, trips, take-backs, and reloads and visits to an
  evening in mid-move. After every move the widths, the score, the loads and the counts were right.
- The 7,400 games above, played on the rules without the page. None panicked, every save read back
  the same, and no load counted a nest in a basin that stayed behind. In the 2,400 that were checked
  for it, no basin was put in the farther of two stacks, which is the gap in the proof about rings.
- Ticket case 6 on a phone's screen, a double tap and a held Enter on Pick off, keys in the dialogs
  and in the night's field, odd night numbers, a frozen tab, and the browser's Back button after
  another tab had played on.
