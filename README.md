# The Market Under the Wood

A terminal game. You are a fungus under a growing wood. Mine phosphorus, sell it to the trees for
sugar, and outbid two rivals at the roots. Whoever raises the most mushrooms in six years wins. A
game takes about ten minutes, and you can pause it or play a week at a time.

    stet build
    tmp/main
    tmp/main --seed 3    # the same wood every time

It needs a window of at least 80 by 24, and the picture grows with a larger one. The first page
explains the symbols. Games aren't saved.

| Key | What it does |
|-|-|
| Arrows or `wasd` | Move the cursor |
| Tab, Shift-Tab | Go to the next or the previous root |
| Enter | Grow the dotted threads to the cursor, or mend the way to it |
| `1` to `9`, `+`, `-` | Set your price at a root. `0` stops selling there |
| `f` | Raise a mushroom, in autumn, from a thread in the top row of soil |
| `x`, `m` | Cut your own thread, or go to one that's cut off |
| Space, `.`, `>` | Run or pause, pass one week, or change speed |
| `l`, `?`, `q` | Ledger, help, quit |

To begin, grow into a blue vein, Tab to a root and grow to that, and press Space. A low price wins a
tree's favor, but veins run out, and a tree that you feed well will shade your other customers.
Voles bite through shallow threads, so a loop is good insurance.

## What's proved
- **Cheapest first.** A tree buys from no offer while a cheaper one has more to sell, or one as
  cheap from a partner with more favor. It stops only when it's full, or can't or won't pay for
  what's left. Its offers are just those of the fungi that are joined to its roots and selling there.
- **Fair trade.** Each sale is one whole unit at the price asked at that root. The tree loses exactly
  the sugar that the seller gains, and gains exactly the phosphorus that the seller loses.
- **Nothing crosses a severed thread.** A cell counts as joined exactly when an unbroken chain of
  threads leads from it to the heart. A fungus mines, sells and fruits only at joined cells, and
  mining gives it exactly what the soil loses.

A purse's type can't hold less than zero, so an overdraft is impossible: wherever that isn't proved,
it's checked at run time.

## What's only tested
- How favor is earned and fades, and how much a root can pass.
- That phosphorus is conserved over whole games, and that each ledger matches its fungus's sugar.
- Light, growth, upkeep, the cost of new threads, voles, the rivals, the keys and the screen.

Indexes and arithmetic that aren't proved safe are checked at run time.
