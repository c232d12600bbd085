# Notes

## Open questions
None.

## Rules that must always hold
1. A tree never buys dearer phosphorus while cheaper is still on offer to it at its roots. At the same
   price, it buys first from the partner that has lately paid it best.
2. A unit that's set aside for one tree isn't on offer to another, and no more is set aside than my
   store holds.
3. Every trade moves whole units, and what the buyer loses is what the seller gains. Nobody spends
   sugar that they don't have, or sells phosphorus that they don't have.
4. Nothing crosses a severed thread: what's cut off from my heart neither mines nor trades, and
   what's still joined to it by any route carries on.
5. Phosphorus is never made or lost. It only moves among soil, fungi and trees.
6. My ledger accounts for every unit of my sugar, and a dead tree's figures in it never change.
7. A point is scored only by paying for a mushroom, at the price that's shown, and is never lost.
8. After `u`, the game goes on exactly as if that move had never been made. It never reaches into a
   week that has passed.
9. What the screen says of last week, and of a move taken back, is what really happened.
10. No death, unpaid upkeep, cut-off thread or fresh bite at a root is hidden by other news, and
    nothing runs off the edge of the window.

## Other rules
Trading
- Each root passes 2 units a week from each fungus, or 3 from the tree's favorite, which is the one
  with the most favor. If two fungi tie for the most, the tree has no favorite.
- Each unit sold earns more favor the lower its price, from 10 at a price of 9 to 90 at a price of 1.
  Favor fades by an eighth each week that the tree is in leaf.
- Offers that are equal in price and favor sell in this order: the player, Agaric, Amethyst.
- A birch pays up to 5, a hazel or a pine up to 6, and an oak up to 8. Only pines trade in winter.
- A thread that reaches a root, even in passing, sells there at 4 until its price is changed. A price
  stays with its cell, through a cut or a new tree.
- A fungus has one store for all its roots, and trees take turns to buy first. So what isn't set
  aside goes to the trees in turn, and not to the best price.

Pledges
- Each week, after mining and sunlight and before any tree buys, units of my store are set aside for
  each pledged tree. It gets the least of its pledge, what it wants this season, what my usable roots
  there can pass, and what its sugar would buy at my lowest usable price there. A root is usable if
  it's joined, open, and priced within the tree's limit. With no usable root, it gets nothing.
- A short store serves the trees in order of that lowest price, highest first, and equal prices from
  left to right. Each gets its full amount, or what's left.
- A tree is offered its own units and any that aren't set aside. A pledge doesn't bind it, and earns
  no favor. What it doesn't buy is free for the trees after it that week, or else stays in my store.
- A pledge lasts through winter, cuts and closed roots, until its tree dies. Rivals make none.

Threads and mushrooms
- Threads of one fungus join where their cells share a side. Different fungi can share a cell, and
  take turns to mine first.
- Growth is instant, goes around stones, costs more in deep or dark soil, and is all or nothing.
- Each joined thread mines 1 unit a week from its cell, until the store holds 40.
- Upkeep is 1 sugar a week for every 6 joined threads, and nothing for fewer than 12. While it can't
  be paid, the farthest thread dies each week, and what's unpaid isn't owed later. A heart forages 1
  sugar a week, and never dies.
- Threads that are cut off cost nothing, and wither at random. Mending reuses those that are left.
- A vole bites every fungus's thread in its cell, stays in the top five rows, and leaves after two
  bites or 14 weeks.
- An autumn's first mushroom costs 30, and each one after it 10 more. Each needs its own column.

Trees and seasons
- A season is 12 weeks, and the game ends with the sixth autumn. Equal scores tie.
- A tree grows only on phosphorus that it has bought, and adds a root at 6 m and at 14 m.
- A tree saves at most 30 sugar, and 3 more for each meter.
- A tree dies after 30 weeks in leaf with too little light, and each week with enough takes one off
  that count. A winter gale may fell a full-grown tree. A seedling that suits the light takes a dead
  tree's place, or a hazel if none does.
- A seedling inherits only the prices at its roots. It has no pledge, a new account, and no part in
  what the old tree bought, paid, was set aside or went without.
- Autumn leaves and dead trees return their phosphorus to the top two rows of soil. Leaves take a
  twentieth of the tree's each week.

Taking a move back
- A move is one press of a key, in the wood or on the market page. `u` on either takes back a move
  made on either. A key that was refused, or left things as they were, isn't a move, and `u` doesn't
  try it again. There's no redo.
- A mushroom that was raised after the move stays paid for, and stands where `f` would have put it
  without that move. If `f` would have had no thread for it, the move stands, and so do those before it.
- `u` reports threads and their cost, a cut, or a price or a change of pledge and its tree. It adds
  "Mushrooms stay." if I raised any after that move. The report isn't in the color of a refusal. When
  `u` can't take a move back, it changes nothing, and says why.
- `u` leaves the page, the cursor, the chosen tree, the pause, the speed and the week's clock alone.

The ledger
- Threads grown with the cursor on a root are charged to that tree. Other threads and upkeep are
  overhead.
- A tree's account closes when it dies, with its share of overhead as it stood after that week's
  upkeep. Trees that die in one week take their shares from the same sharing.
- The rest of the overhead is shared among the living trees by the units sold. While none of them has
  bought from me, it's on no tree's line, but still counts in "Out".
- Shade counts the sugar that a customer was kept from making, whether or not it had room to save it.
  It's shown, but isn't taken from the profit.

The market page
- It opens on the tree whose root is under the cursor, or else on the first. `c` or Escape leaves the
  cursor where it was. The choice of tree and the pledge stop at their ends.
- It shows the wood's top line and line of news, and each tree's name, height, sugar, wants, limit,
  favorite and prices, my pledge, my units set aside for it and sold to it last week, and what it paid
  me in the last 12 weeks. Those count weeks asleep too.
- My prices show at all of a tree's roots, with × for closed and parentheses for not joined. A
  rival's show where it's selling.
- `.` stays on the page, unless it ends the game. `m` always returns to the wood, and says there if
  there's no break.

The line of news
- It shows all of these together: that upkeep went unpaid in the week just ended and cost a thread,
  how many threads are cut off and the keys that mend them, that a vole bit my joined thread at a root
  in that week, and each tree that died in it, by name and cause. Its words get shorter to fit more
  names, and any dead that still don't fit are counted. It's fitted to the picture's width in the
  wood, and to 80 columns on the market page.
- News stays up for three weeks. An earlier week's death is shown if there's room beside those, and
  lesser news and hints only if there's none of this. A hint on the market page names only keys that
  work there, or says to go back to the wood first.
- A bite at a root names its tree. On a shared line, the bitten trees are named if there's room for
  them all after the names of the dead, an earlier week's too. For its other two weeks it's lesser
  news. A thread counts as joined if it was before that week's bites, and voles bite after trees
  die, so the tree may be a seedling.
- The question about leaving and the end of the game cover all news. So do the reason that a key did
  nothing and the report of `u`, until the next key or week.

The rest of the screen
- At a root, a fungus "ran out" if it sold that tree nothing last week, its store is empty, and the
  tree would have bought a unit from it at its turn, had there been one on offer. Otherwise it "sold
  0". No move of this week changes that.
- The figure beside my sugar is what the passing of the last week did to it: sales and foraging, less
  the upkeep that I paid. It starts at +0, and moves, mushrooms and `u` leave it alone.
- All through autumn, the wood shows the next mushroom's price beside `f` on the line of keys, except
  while it asks about leaving. There's none in other seasons, or once the game is over.
- The wood's line of keys names `c`, and closes up its gaps if it wouldn't otherwise fit.
- Time stands still on the ledger, the market page and the help, and while the window is too small.

Leaving and the end
- In a window of any size, `q` asks first once a week has passed, unless the game is over. Then `y`
  quits, even if there's no room to show the question, and any other key only keeps the game. The
  question stays open through a change of size, and through keys with Ctrl. Ctrl-C quits at once.
- In a full window, `q` leaves any other page for the wood. In a small one, the page stays.
- Once the game is over, I can open any page, move the cursor and choose a tree, but change nothing,
  even by `u`. `m` then works only on the market page, as a way back to the wood.
- After the end, `n` starts the wood with the next seed, which is 0 after the largest.
