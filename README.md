# The Market Under the Wood

A terminal game. You are a fungus under a growing wood. Mine phosphorus, sell it to the trees for
sugar, and outbid two rivals at the roots. Whoever raises the most mushrooms in six years wins. A
game takes about ten minutes, and you can pause it or play a week at a time.

    stet build
    tmp/main
    tmp/main --seed 3    # the same wood every time

It needs a window of at least 80 by 24, and the picture grows with a larger one. The first page
explains the symbols. Games aren't saved, so `q` asks before it ends one that's under way.

| Key | What it does |
|-|-|
| Arrows or `wasd` | Move the cursor |
| Tab, Shift-Tab | Go to the next or the previous root |
| Enter | Grow the dotted threads to the cursor, or mend the way to it |
| `1` to `9`, `+`, `-` | Set your price at a root. `0` stops selling there |
| `f` | Raise a mushroom, in autumn, from a thread in the top row of soil. The bottom line shows its price |
| `x`, `m` | Cut your own thread, or go to one that's cut off |
| `u` | Take back your last move of this week |
| Space, `.`, `>` | Run or pause, pass one week, or change speed |
| `c`, `l`, `?`, `q` | Market page, ledger, help, quit |

To begin, grow into a blue vein, Tab to a root and grow to that, and press Space. A low price wins a
tree's favor, but veins run out, and a tree that you feed well will shade your other customers.
Voles bite through shallow threads, so a loop is good insurance.

The market page shows all seven trees, with everyone's prices and what each tree has paid you. There
you can price a whole tree, and pledge it some units a week, which are set aside before any tree
buys. If your store is short, the highest price is served first. A pledged tree still buys the
cheapest first, and what it leaves is free for the trees after it. The wood flags it with ⚑.

| Key on the market page | What it does |
|-|-|
| Up, down or `w`, `s` | Choose a tree |
| `1` to `9`, `0` | Set your price at all its roots, even those it has yet to grow, or close them |
| Right, left or `d`, `a` | Raise or lower its pledge, from 0 to 9 |
| `u` | Take back your last move of this week |
| `.` | Pass one week |
| `c` or Escape, `m` | Return to the wood, or go to a thread there that's cut off |

`u` takes back a thread that you grew, mended or cut, or a price or a pledge that you changed, and
gives back what it cost. The line of news says what it took back. Press it again to go further, as
far as the start of the week. It never takes back a mushroom, or a thread that a mushroom can't do
without.

## What's proved
The proofs cover the rules. That the keys make the right moves, and that the screen shows what
happened, are only tested.

- **Cheapest first.** At the moment of each sale, nothing better is on offer to that tree at its
  roots: nothing cheaper, and nothing as cheap from a partner with more favor. Units that you've set
  aside for another tree aren't on offer. A tree buys no more than it wants in that season, pays no
  more than its species' limit, and takes at most 2 units from a fungus at each root, or 3 from its
  favorite. It stops only when it has all that it wants, or can't or won't pay for what's left. Only
  pines buy in winter.
  How many units a tree wants, and that each tree gets one turn a week, are only tested.
- **Pledges.** No more is set aside than your store holds. A tree's units are kept until its turn to
  buy, and no other tree can buy them before then. Nothing else is held back. The amount set aside is
  the least of your pledge, what the tree wants, what your roots there can pass, and what it can pay
  for at your lowest price. If your store is short, the highest price is served first, and equal ones
  from the left. A pledge lasts from week to week until its tree dies, and a seedling has none.
  That units are set aside after mining and sunlight, and the market page's sums for the last 12
  weeks, are only tested.
- **Fair trade.** Each sale is one whole unit at the price asked at that root. The tree loses exactly
  the sugar that the seller gains, and gains exactly the phosphorus that the seller loses. As a week
  passes, a tree's sugar changes only by what it makes, up to the most that it can save, and what it
  pays. A fungus's changes only by its sales, its foraging and the upkeep that it can pay.
  How much light a tree gets, and how much sugar that makes, are only tested.
- **Favor.** When a tree trades, its old favor fades by an eighth, and each unit that it buys earns
  the seller from 10 at a price of 9 to 90 at a price of 1. Of two partners that stood level, one
  that gave as many units for less sugar comes out ahead. A sleeping tree forgets nothing. The
  favorite is the one partner with the most favor.
  That nothing else in a week changes favor is only tested.
- **Nothing crosses a severed thread.** A cell counts as joined exactly when an unbroken chain of
  threads leads from it to the heart. A fungus mines, sells, fruits and pays upkeep only at joined
  cells. When it mines, each joined thread takes a unit if there is one, until the store is full.
  Withering takes only threads that are cut off, and a vole's bite cuts every fungus's thread in its
  cell, unless that's a heart.
  That mining, withering and bites do happen as the weeks pass is only tested.
- **The books balance.** Passing a week, growing, pricing and raising a mushroom never make or lose
  phosphorus, and change a fungus's sugar only by what its ledger shows. Each sale goes in the
  seller's account for the tree's number, such as the 3 of Oak 3. A closed account shows the share of
  overhead that it closed with, and closing others leaves it alone. Once a tree whose account is open
  has bought anything, all the shares add up to the whole overhead. Until then, they add up to what
  the closed accounts took.
  That no two trees have the same number, which account pays for new threads, the size of each
  share, and shade are only tested. So is that an account closes just when its tree dies, and that
  nothing is entered in it afterward.
- **Fair play.** A rival's moves change nothing but its own fungus. Passing a week leaves your prices
  alone, and spends none of your sugar except on upkeep. A fungus can raise a mushroom exactly when
  it's autumn, it has a joined thread in the top row with no mushroom on it, and it can pay. That
  scores one point, and puts at least 30 sugar in its ledger as spent on mushrooms. Weeks and moves
  never lower a score, or raise one without that spending.
  That `f` does nothing more than raise one such mushroom, and that rivals pay the full price of
  their threads and mushrooms, are only tested.
- **Taking a move back.** A move that the game has remembered can be taken back at once. That leaves
  the whole wood exactly as it was, with the move before it next in line. If you raised one mushroom
  after the move, the wood is left as if you had raised only the mushroom, and `u` refuses only if
  the mushroom needed that move. Either way, it reports that very move, the sugar that came back, and
  whether a mushroom stayed. Taking back changes only your fungus and your pledges, and changes
  nothing if it's refused. Once a week passes, no move is left to take back. Your books still balance
  and your score stays the same, provided that the game has remembered all your moves and mushrooms.
  That it does remember every thread, price, pledge and mushroom is only tested. So are the words of
  the report, and taking back longer mixes of moves and mushrooms as if the move had never been made.

## What's checked at run time
A purse's type can't hold less than zero, so an overdraft is impossible: wherever that isn't proved,
it's checked as the game runs. So are indexes and arithmetic. A check that failed would be a panic,
and the proofs don't rule those out. They describe the calls that return.

## What's only tested
src/week.tests compares every week of whole games with a plain version of the rules. That covers the
turns to mine and to buy, pledges, growth, dying back, autumn leaves, the deaths of trees, each
tree's share of overhead, and where the screen says "ran out". Other tests cover light and shade,
seedlings, the cost of new threads, voles, withering, how the rivals play, who wins, the keys and the
screen.

src/view.tests tries drawn mixes of news, keys and window sizes. It checks that other news hides no
death, unpaid upkeep, cut-off thread or bite at a root, that the price shown for a mushroom is what
`f` takes, and that `q` needs a `y` to end a game that's under way. It also checks that three whole
games without `c` end as they did before there was a market page, and that two without `u` end as
they did before there was a `u`. After each `u` among random keys, it compares the wood with that
week's keys played again without the move, and the line of news with that move.
After drawn keys, it checks that the figure beside your sugar is last week's change in it, and that
a dead tree's line of the ledger stands.
