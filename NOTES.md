# Notes

## Open questions
- SPEC.md says both that a tree favors the partner that has lately paid it best, and that it buys
  the cheapest phosphorus first. Which wins? Here price always does. Favor settles equal prices, and
  lets the favorite offer more at each root.
- SPEC.md gives no goal and no end. Here the fungus that raises the most mushrooms in six years wins.

## Rules that must always hold
1. A tree never buys dearer phosphorus while cheaper is still on offer at its roots.
2. At the same price, a tree buys first from the partner that has lately paid it best.
3. Nobody spends sugar that they don't have, or sells phosphorus that they don't have.
4. Every trade moves whole units, and what the buyer loses is what the seller gains.
5. Nothing crosses a severed thread: what's cut off from my heart neither mines nor trades, and
   what's still joined to it by any route carries on.
6. Phosphorus is never made or lost. It only moves among soil, fungi and trees.
7. My ledger accounts for every unit of my sugar.

## Other rules
Trading
- Each root passes 2 units a week from each fungus, or 3 from the tree's favorite.
- Each unit sold earns more favor the lower its price, from 10 at a price of 9 to 90 at a price of 1.
  Favor fades by an eighth each week that the tree is in leaf. If two fungi tie for the most, the
  tree has no favorite.
- Offers that are equal in price and favor sell in this order: the player, Agaric, Amethyst.
- A birch pays up to 5, a hazel or a pine up to 6, and an oak up to 8. Only pines trade in winter.
- A thread that reaches a root, even in passing, sells there at 4 until its price is changed. A price
  stays with its cell, through a cut or a new tree.
- A fungus has one store for all its roots. Trees take turns to buy first, so a short store doesn't
  go to the best price.

Threads
- Threads of one fungus join where their cells share a side. Different fungi can share a cell, and
  take turns to mine first.
- Growth is instant, goes around stones, costs more in deep or dark soil, and is all or nothing.
- Each joined thread mines 1 unit a week from its cell, until the store holds 40.
- Upkeep is 1 sugar a week for every 6 joined threads, and nothing for fewer than 12. While it can't
  be paid, the farthest thread dies each week. A heart forages 1 sugar a week, and never dies.
- Threads that are cut off cost nothing, and wither at random. Mending reuses those that are left.
- A vole bites any fungus's thread, stays in the top five rows, and leaves after two bites or 14 weeks.
- An autumn's first mushroom costs 30, and each one after it 10 more. Each needs its own column.

Trees
- A season is 12 weeks, and the game ends with the sixth autumn. Equal scores tie.
- A tree grows only on phosphorus that it has bought, and adds a root at 6 m and at 14 m.
- A tree saves at most 30 sugar, and 3 more for each meter.
- A tree dies after 30 weeks with too little light, and a winter gale may fell a full-grown one. A
  seedling that suits the light takes its place, or a hazel if none does.
- Autumn leaves and dead trees return their phosphorus to the top two rows of soil. Leaves take a
  twentieth of the tree's each week.

The ledger and the screen
- Each tree has its own account, so a seedling doesn't inherit the old tree's.
- Threads grown with the cursor on a root are charged to that tree. Other threads and upkeep are
  overhead, which is shared by the units sold. Shade is shown, but isn't taken from the profit.
- Time stands still on the ledger and the help, and while the window is too small.
- `q` asks first once a week has passed, unless the game is over or the window is too small. After
  the end, `n` starts the wood with the next seed.
