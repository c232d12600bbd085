# The Market Under the Wood

This is a game for the terminal, in which you are a fungus under a growing wood. Your threads mine
phosphorus from the soil and carry it to the roots of seven trees, which pay for it in sugar. Two
rival fungi bid against you, and each tree buys from whoever is cheapest. You spend your sugar on more
threads and, each autumn, on mushrooms. Whoever raises the most mushrooms in six years wins.

A game takes about ten minutes, and you can pause it or play a week at a time. Games aren't saved.

## Building it
The game is written in Stet. These commands build it and start it:

    stet build
    tmp/main

Each game has a new wood, unless you give it a seed from 0 to 4294967295, as in `tmp/main --seed 3`.
The window has to be at least 80 by 24, and the picture grows with a larger one. In a terminal with
only 16 colors, rich veins all look alike, so move the cursor onto one to read how much it holds.

## Your first sale
Start the game with this seed:

    tmp/main --seed 28

1. The first page explains the symbols. Press Enter to leave it.
2. Press `w` and then `a`. The cursor is now on a root of Oak 3, and the screen says "Grow for 9".
3. Press Enter to grow threads to that root. Your sugar falls from 80 to 71.
4. Press `.` to pass a week.

The top line now says "Sugar 80 +9", and these lines are under the picture:

    Oak 3, 8 m  100% light  sugar 30 +18  wants 4 a week, pays up to 8
    ♥You 4 sold 2
    Oak 3 now favors you: you win its ties, and its roots take more.

You sold the oak 2 units at a price of 4, and foraged 1 more sugar. The third line is the line of
news.

## Playing on
Grow into a blue vein to mine more phosphorus, and to more roots to sell it. A low price wins a
tree's favor, but veins run out, and a tree that you feed well will shade your other customers. Voles
bite through shallow threads, so a loop is good insurance. The ledger shows which trees have paid.

| Key in the wood | What it does |
|-|-|
| Arrows or `wasd` | Move the cursor |
| Tab, Shift-Tab | Go to the next or the previous root |
| Enter | Grow the dotted threads to the cursor, or mend the way to it |
| `1` to `9`, `+` or `=`, `-` | Set your price at a root. `0` stops selling there |
| `f` | Raise a mushroom, in autumn, from a thread in the top row of soil. The bottom line shows its price |
| `x`, `m` | Cut your own thread, or go to one that's cut off |
| `u` | Take back your last move of this week |
| Space, `.`, `>` | Run or pause, pass one week, or change speed |
| `c`, `l`, `?`, `q` | Open the market page, the ledger or the help, or quit |

The market page shows all seven trees, with everyone's prices and what each tree has paid you. There
you can price a whole tree. You can also pledge it some units a week, which are set aside so that
other trees can't buy them first. The wood flags a pledged tree with ⚑.

| Key on the market page | What it does |
|-|-|
| Up, down or `w`, `s` | Choose a tree |
| `1` to `9`, `0` | Set your price at all its roots, even those you haven't joined or it has yet to grow, or close them all |
| Right, left or `d`, `a` | Raise or lower its pledge, from 0 to 9 |
| `u` | Take back your last move of this week |
| `.` | Pass one week |
| `c` or Escape, `m` | Return to the wood, or go to a thread there that's cut off |

A move is growing, mending or cutting a thread, or changing a price or a pledge. `u` takes back your
last one, gives back what it cost, and says so on the line of news. Press it again to go further, as
far as the start of the week. It never takes back a mushroom, or a thread that a mushroom needs.

[NOTES.md](NOTES.md) has the finer rules, with their numbers.

## What's proved
`stet prove` proves these rules for every input.

- **The cheapest offer sells first.** At each sale, the tree had no cheaper offer at its roots, and
  none as cheap from a partner that it favors more. It keeps within what it wants, what its species
  will pay and what each root can pass. It stops only when it has enough, or can't or won't pay for
  what's left. Only pines buy in winter.
- **Trade is fair.** Each sale is one whole unit at the price asked at that root, and what one side
  loses the other gains. In a week, a tree's sugar changes only by what it makes and pays, and a
  fungus's only by its sales, its foraging and its upkeep.
- **A better bargain wins favor.** Of two partners that stood level, one that gave a tree as many
  units for less sugar comes out ahead. Old favor fades when a tree trades, but not while it sleeps.
- **Pledges are kept.** Each tree is set aside the number of units that NOTES.md gives, and these never
  come to more than your store holds. No other tree can buy them before their own tree's turn, and
  nothing else is held back. A pledge lasts until a seedling takes its tree's place.
- **Nothing crosses a severed thread.** A fungus mines, sells, fruits and pays upkeep only where an
  unbroken chain of threads leads to its heart. Only threads that are cut off wither, and a bite cuts
  every thread in its cell but a heart.
- **The books balance.** Passing a week, growing, pricing and fruiting never make or lose phosphorus,
  and change a fungus's sugar only by what its ledger shows. Each sale goes in the account with its
  tree's number. A closed account keeps the share of overhead that it closed with, and the shares add
  up to all the overhead whenever an open account has a sale in it.
- **Nobody cheats.** A rival's moves change only its own fungus, and passing a week leaves your prices
  alone. A fungus can raise a mushroom exactly when it's autumn, it has a free, joined thread in the
  top row, and it can pay. No week or move lowers a score, or raises one for less than 30 sugar a point.
- **A move can be taken back.** Taking back a move that the game has just remembered leaves the whole
  wood as it was. If one mushroom came after the move, the wood is left as that mushroom alone would
  have left it, and the move stands only if the mushroom needed it. Once a week passes, no move is
  left to take back.

The proofs describe the calls that return, and don't rule out a crash. Where it isn't proved that a
purse stays at zero or above, or that an index or a sum is in range, the game checks as it runs.

## What's only tested
`stet test --scripts` runs the tests, which cover the rest.

- **The course of a week.** src/week.tests compares each week of whole games with a plain version of
  the rules. That covers the order of a week's steps, the turns to mine and to buy, growth, dying
  back, autumn leaves and deaths. It also shows that mining and bites do happen, that nothing but
  trade changes favor, and that no two living trees have the same number.
- **The wood's nature.** Other tests cover light and shade, how much sugar a tree makes and how much
  phosphorus it wants, seedlings, withering, and where voles go.
- **The details of the ledger.** These are what new threads cost and which account pays, the size of
  each share of overhead, and that an account closes just when its tree dies and gets no entry afterward.
- **The rivals.** How they play, that they pay full price for threads and mushrooms, and who wins are
  tested in whole games and small scenes.
- **Longer uses of `u`.** After each `u` among random keys, a test compares the wood with that week's
  keys played again without the move. That's what shows that the game remembers every move and mushroom.
- **All of the keys and the screen.** Tests press keys in windows of many sizes, and read what's
  shown, such as the news, "ran out", the market page's sums and a mushroom's price. They also check
  that `q` asks before it ends a game, and that six recorded games still end as they did.
