// How a rival fungus plays. It sees only what the player could see, and makes the same kinds of
// move.
import ./calendar
import ./exchange
import ./grid { Cell }
import ./market { Price, paid_to }
import ./soil { Survey }
import ./tree { Partner, Tree, root_flow }
import ./world { World, is_conserved, is_own_move, player, trees_have_paid }

// A rival doesn't like to ask less than `floor`, and considers a new thread once in `patience`
// weeks.
pub data Temper { floor: Price, patience: Size }

pub const undercutter = Temper { floor: 2, patience: 3 }
pub const haggler = Temper { floor: 4, patience: 2 }

// A rival reviews each price this often, which leaves the player time to answer.
const weeks_between_bids = 3

// Below this much phosphorus in store, a rival counts itself short.
const low_stock = 12

// With less sugar than this, it will go one below its floor.
const hard_times = 20

// Lets both rivals move, and then passes the week.
pub fn play_week(edit world: World) {
  claim is_conserved(world, old world)
  claim trees_have_paid(world, old world)

  // Nobody sets the player's prices or spends the player's sugar, apart from upkeep.
  spec before = (old world).fungi[player]
  claim world.fungi[player].asks == before.asks
  claim world.fungi[player].purse.sugar
    == max(before.purse.sugar + paid_to(world.last_week.sales, player) + 1 - before.upkeep(), 0)

  play(edit world, 1, undercutter)
  play(edit world, 2, haggler)
  world.pass_week()
}

pub fn play(edit world: World, who: Partner, temper: Temper) {
  claim is_conserved(world, old world)
  claim is_own_move(world, old world, who)

  for tree in copy world.trees {
    if (world.week + tree.plot + who) % weeks_between_bids != 0 { continue }
    for root in tree.roots() { world.ask(who, root, bid(world, who, temper, tree, root)) }
  }

  if (world.week + who) % temper.patience == 0 { expand(edit world, who) }
  if world.season() == :autumn {
    for _ in 0..2 { fruit(edit world, who) }
  }
}

// A root that sold its fill asks more, and one that sold too little asks less.
fn bid(world: World, who: Partner, temper: Temper, tree: Tree, root: Cell) -> Price {
  me = world.fungi[who]
  limit = tree.species.limit
  asked = me.price_at(root) else return limit - 1
  sold = world.last_week.sales_between(who, tree).count(sale => sale.root == root)
  is_short = me.purse.phosphorus < low_stock
  is_contested =
    exchange.offers_to(tree, world.fungi).any(offer => offer.seller != who and offer.price <= asked)
  change = if tree.demand(world.season()).units == 0 {
    0
  } else if is_short or (sold >= tree.flow_from(who) and not is_contested) {
    1
  } else if sold < root_flow and (is_contested or sold == 0) {
    -1
  } else {
    0
  }

  floor = if me.purse.sugar < hard_times { temper.floor - 1 } else { temper.floor }
  (asked + change).clamp(min(max(floor, 1), limit), limit)
}

// Mending comes first. Then it digs if it's short of phosphorus, and otherwise looks for customers.
fn expand(edit world: World, who: Partner) {
  claim is_conserved(world, old world)
  claim is_own_move(world, old world, who)

  me = world.fungi[who]
  survey = world.soil.survey(me.network)
  can_afford =
    grid.all.filter(cell => survey.cost(cell) is some(cost) and 0 < cost <= me.purse.sugar)
  is_short = me.purse.phosphorus < low_stock and world.week > 3
  worth = List.filled_by(grid.cell_count, cell => {
    mending = if me.network.is_cut_off(cell) { 10 } else { 1 }
    mending * if is_short { world.soil.deposits[cell] } else { custom_at(world, who, cell) }
  })

  target = can_afford.max_by(cell => worth[cell] * 100 / (price(survey, cell) + 4)) else return
  if worth[target] < price(survey, target) { return }
  world.grow(who, target) catch _ { panic("the target is affordable, and not yet joined") }
}

fn price(survey: Survey, cell: Cell) -> Size { survey.cost(cell) else panic("it isn't a stone") }

// A rough guess at the sugar that a root would bring in, which is less if others share its tree.
fn custom_at(world: World, who: Partner, cell: Cell) -> Int {
  tree = world.trees[world.root_owner(cell) else return 0]
  sharers =
    exchange.offers_to(tree, world.fungi).sum(offer => if offer.seller == who { 2 } else { 1 })
  8 * tree.sugar_made(tree.light(world.trees, :summer), :summer) / (1 + sharers)
}

// Raises a mushroom, if it can from what it won't need for the winter.
fn fruit(edit world: World, who: Partner) {
  claim is_conserved(world, old world)
  claim is_own_move(world, old world, who)

  me = world.fungi[who]
  is_last_year = calendar.year(world.week) == calendar.years
  reserve = if is_last_year { 0 } else { 30 + me.upkeep() * 8 }
  if me.purse.sugar < reserve + me.mushroom_cost() { return }

  if me.fruiting_sites().is_empty() {
    survey = world.soil.survey(me.network)
    surface = grid.all[..grid.columns].filter(
      cell => price(survey, cell) > 0 and not me.mushrooms.has(grid.column(cell))
    )
    site = surface.min_by(cell => price(survey, cell)) else return
    world.grow(who, site) catch _ { return }
  }

  // Reaching the surface may have left it too poor, and then it tries again next week.
  world.fruit(who, world.fungi[who].network.heart) catch _ {}
}
