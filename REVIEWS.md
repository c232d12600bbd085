# Reviews

## 2027-01-06, at 3cbfa83
**No bug found.**

What I tried:
- In the built program, on a terminal: the ticket's eight cases; `u` twice, across pages and around
  mushrooms; windows from 1 by 1 to 500 by 200, and resizing while it runs or asks about leaving;
  rapid keys while the clock runs; a paste, non-ASCII digits, and Ctrl-Z then `fg`; bad seeds, no
  terminal, and a whole game at the last seed followed by `n`.
- In a test that isn't committed: 150 whole games with random keys on both pages, in which 595 trees
  died and upkeep went unpaid 1,934 times. Nothing panicked, the text fitted 80 columns, and the line
  of news told every death, unpaid upkeep and cut-off thread. In 12,048 weeks with no new mushroom,
  pressing `u` to the end restored the start of the week. `u` never reached a past week.
- 10,000 moves in one week took 11 s and 135 MB. There's no limit, but no real week comes near that.

### For the owner to decide
Each of these follows NOTES.md, but could hurt a player. All use seed 28 at 80 by 24, and start with
Enter `w` `a` Enter `d` `d` Enter.

1. **`u` after a stray `f` silently takes back something else.** `f` lies next to `d`. Press `.` 24
   times, `w` 4 times, Enter, `.`, `s` 3 times, `7`, `f` and `u`. The 30 sugar stays spent, and the
   price at Oak 4 goes from 7 back to 4, with no word of either. Should `u` take back a mushroom, or
   say that it has passed over one?
2. **A mushroom can make a costly slip final.** Press `.` 24 times, `w` 4 times, Enter, `.`, `s` 4
   times, `a` 16 times and Enter, which costs 68. Press `f` twice and `u`. It refuses, since the
   second mushroom needs one of the new threads, and any earlier moves of that week stand too.
   This is the open question in NOTES.md.
3. **A `u` that works says nothing, even if its change is easy to miss.** Press `c` `7` `c` `w` `w`
   `u`. The lines above and below the picture stay the same, and only a root's digit shows the price.
   So a player may press it again, and lose a move that they wanted, with no redo. Should it name
   what it took back?
4. **While the clock runs, there's little time to take back a slip.** A week lasts 1.8 s, or 0.5 s
   when fast. Press `>` Space `a` `x`, and half a second later Space and `u`. The cut stands, as the
   ticket asks. Should a cut pause the game?
