# Reviews

## 2027-01-06, at 3cbfa83
**No bug found.**

What I tried:
- In the built program, on a terminal: the ticket's eight cases; `u` twice, across pages and around
  mushrooms; windows from 1 by 1 to 500 by 200, and resizing while it runs or asks about leaving;
  rapid keys while the clock runs; a paste, non-ASCII digits, and Ctrl-Z then `fg`; bad seeds, no
  terminal, and a whole game at the last seed followed by `n`.
- In a test that isn't committed: 150 whole games with random keys on both pages, in which 595 trees
  died and upkeep went unpaid 1,934 times. Nothing panicked, the text fitted 80 columns, and the line
  of news told every death, unpaid upkeep and cut-off thread. In 12,048 weeks with no new mushroom,
  pressing `u` to the end restored the start of the week. `u` never reached a past week.
- 10,000 moves in one week took 11 s and 135 MB. There's no limit, but no real week comes near that.

### For the owner to decide
Each of these follows NOTES.md, but could hurt a player. All use seed 28 at 80 by 24, and start with
Enter `w` `a` Enter `d` `d` Enter.

1. **`u` after a stray `f` silently takes back something else.** `f` lies next to `d`. Press `.` 24
   times, `w` 4 times, Enter, `.`, `s` 3 times, `7`, `f` and `u`. The 30 sugar stays spent, and the
   price at Oak 4 goes from 7 back to 4, with no word of either. Should `u` take back a mushroom, or
   say that it has passed over one?
2. **A mushroom can make a costly slip final.** Press `.` 24 times, `w` 4 times, Enter, `.`, `s` 4
   times, `a` 16 times and Enter, which costs 68. Press `f` twice and `u`. It refuses, since the
   second mushroom needs one of the new threads, and any earlier moves of that week stand too.
   This is the open question in NOTES.md.
3. **A `u` that works says nothing, even if its change is easy to miss.** Press `c` `7` `c` `w` `w`
   `u`. The lines above and below the picture stay the same, and only a root's digit shows the price.
   So a player may press it again, and lose a move that they wanted, with no redo. Should it name
   what it took back?
4. **While the clock runs, there's little time to take back a slip.** A week lasts 1.8 s, or 0.5 s
   when fast. Press `>` Space `a` `x`, and half a second later Space and `u`. The cut stands, as the
   ticket asks. Should a cut pause the game?

## 2027-01-06, at b346bdc
**No bug found.** This review looked where the one above didn't, and so mostly left `u` alone.

What I tried:
- In the built program, on a terminal: the ledger after a mend and after a death; prices that no tree
  pays; the clock's speed in two window sizes, and whether it catches up after a wait on each page;
  keys after the end; Escape run together with another key; 256, 16 and no colors; four signals,
  each of which restored the terminal; and closing the terminal while the clock runs.
- In a caller that isn't committed:
  - All 100,000 seeds that the game picks for itself. Stones wall in no cell.
  - 2,000 whole games, half with an idle player and half with one who plays like a rival. Nothing
    panicked, and no rival stalled or raised fewer than 35 mushrooms. In 300 of the busy games, the top
    line, the news, each root's lines, the ledger and the market page fitted 80 columns every week.
  - 1,500 more games, with threads left to the voles. Those cut off withered at 6% a week.

### For the owner to decide
None of these breaks a written rule, but each could mislead a player. All are at 80 by 24, with seed
28 unless it says otherwise, and the keys follow Enter `w` `a` Enter `d` `d` Enter.

1. **A partnership that paid can turn into a loss after its tree has died.** With seed 1260, press `d`
   9 times, Enter, `.` 37 times and `l`. Hazel 3 has just fallen, with a profit of +6. Press `l`, `.`
   23 times and `l`. It's now -11, since it still takes a share of new upkeep. Should a tree's account
   close when it dies?
2. **`m` then Enter can charge one tree for a mend that serves several.** Press `a` `x` `.` `m` Enter
   `l`. That rejoins both oaks, but `m` went to Oak 3's root, so Oak 3 pays all 4 sugar. Should
   mending be overhead?
3. **The figure beside my sugar is neither last week's change nor next week's.** Press `d` 9 times,
   Enter, and `.` 10 times. In the last of those weeks a vole bites, and sugar goes from 286 to 301,
   but the top line says +17. The next week brings 1. The figure mixes last week's sales with today's
   upkeep, so cutting off every customer raises it. Should it show the real change?
4. **"ran out" can point at the wrong cause.** The wood says "You 4 ran out" before any week has
   passed. Press `9` `.`, and it says "You 9 ran out", which suggests digging, though no tree of any
   species pays 9. Should it say that the price is too high?
5. **A bite at a root can go untold.** If that's the end of a thread, nothing is cut off, so it's lesser
   news and `m` can't find it. In the 300 busy games, a death or unpaid upkeep covered 6 of 235 such
   bites in their week. Should losing a root rank with threads that are cut off?
6. **In 16 colors, rich veins all look alike.** With `TERM=xterm` and no `COLORTERM`, their grains are
   cyan on cyan, so they show as plain blocks, and only the cursor tells how rich one is.
