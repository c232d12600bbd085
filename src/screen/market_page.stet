// The market page, which shows every tree at once.
import extra/tui { Run }
import /src/grid { Cell }
import /src/tree { Partner, Plot, Tree, partners }
import /src/world { World, names, player, recent_weeks }
import ./palette { faint, plain, white }
import ./runs { run }

// Each column's heading takes two lines.
const headings: List<(Text, Text)> = [
  ("", "Height"),
  ("", "Sugar"),
  ("", "Wants"),
  ("Pays", "up to"),
  ("", "Pledge"),
  ("Set", "aside"),
  ("", "Sold"),
  ("Paid in", "{recent_weeks} wks"),
]

const name_width = 11
const figure_width = 8
const bids_width = 22

// Each tree has a line of figures, and then a line of prices.
pub fn lines(world: World, chosen: Plot) -> List<List<Run>> {
  var page: List<List<Run>> = [
    [run(row("", headings.map(heading => heading.0)), faint)],
    [run(row("  Tree", headings.map(heading => heading.1)), faint)],
  ]
  for tree in world.trees {
    page.push([figures(world, tree, tree.plot == chosen)])
    page.push([run("    ")] + partners.map(who => bids(world, tree, who)))
  }

  page + [
    [],
    [run("Prices are root by root. × closed  (4) not joined  ♥ its favorite", faint)],
    [run("Set aside and sold count your units last week. Paid is sugar paid to you.", faint)],
  ]
}

fn row(name: Str, cells: [Text]) -> Text {
  name.pad_end(name_width) + cells.map(cell => cell.pad_start(figure_width)).join("")
}

fn figures(world: World, tree: Tree, is_chosen: Bool) -> Run {
  demand = tree.demand(world.season())
  amounts = [
    tree.purse.sugar,
    demand.units,
    demand.limit,
    world.pledges[tree.plot],
    world.last_week.set_aside_for(tree),
    world.last_week.sales_between(player, tree).size,
    world.paid_recently(tree),
  ]
  cells = ["{tree.height} m"] + amounts.map(amount => "{amount}")
  text = row("{if is_chosen { ">" } else { " " }} {tree.name()}", cells)
  if is_chosen { Run { text, style: palette.ink(palette.black, plain) } } else { run(text, white) }
}

// The player's prices show at every root, and a rival's only where it's selling.
fn bids(world: World, tree: Tree, who: Partner) -> Run {
  prices = if who == player {
    tree.roots().map(root => own_price(world, root))
  } else {
    tree.roots().filter_map(root => "{try world.fungi[who].price_at(root)}")
  }

  heart = if tree.favorite() == who { "♥" } else { " " }
  text = "{heart}{names[who]} {if prices.is_empty() { "-" } else { prices.join("/") }}"
  run(text.pad_end(bids_width), palette.fungi[who])
}

fn own_price(world: World, root: Cell) -> Text {
  me = world.fungi[player]
  ask = if me.asks[root] is some(price) { "{price}" } else { "×" }
  if me.network.is_joined(root) { ask } else { "({ask})" }
}
