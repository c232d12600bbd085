# Notes

## Open questions
- SPEC.md says both that a tree favors the partner that has lately paid it best, and that it buys
  the cheapest phosphorus first. Which wins? Here price always does. Favor settles equal prices, and
  lets the favorite offer more at each root.
- SPEC.md gives no goal and no end. Here the fungus that raises the most mushrooms in six years wins.

## Rules that must always hold
1. A tree never buys dearer phosphorus while cheaper is still on offer at its roots.
2. At the same price, a tree buys first from the partner that has lately paid it best.
3. Nobody spends sugar that they don't have, or sells phosphorus that they don't have.
4. Every trade moves whole units, and what the buyer loses is what the seller gains.
5. Nothing crosses a severed thread: what's cut off from my heart neither mines nor trades, and
   what's still joined to it by any route carries on.
6. Phosphorus is never made or lost. It only moves among soil, fungi and trees.
7. My ledger accounts for every unit of my sugar.
