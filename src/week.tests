// Plays whole games, and compares each week with a plain version of the rules in NOTES.md.
//
// The plain week shares none of the game's rules for mining, pledges, trading, favor, upkeep,
// overhead or growth. It does ask the game which cells are joined, where the roots are, and how
// much sugar a tree makes and phosphorus it wants.
import random
import ./app { App }
import ./calendar { Season }
import ./grid { Cell }
import ./ledger { Account, Ledger }
import ./market { Price, Purse }
import ./pledge { Pledge }
import ./rival { Temper }
import ./screen/status
import ./tree { Partner, Plot, Tree, kill_this_week, partners }
import ./world { World, names, player }

// `buyer` is the tree's number.
data Deal { buyer: Size, seller: Partner, root: Cell, price: Size }

// A tree reached for a unit, and the seller had none for it.
data Miss { seller: Partner, buyer: Size }

fn mine(edit world: World, who: Partner) {
  edit miner = world.fungi[who]
  for cell in grid.all {
    if miner.network.is_joined(cell)
        and world.soil.deposits[cell] > 0
        and miner.purse.phosphorus < 40 {
      world.soil.deposits[cell] -= 1
      miner.purse.phosphorus += 1
    }
  }
}

// Every unit that the fungi could pass to a tree this week, in the order that it would take them.
fn units_on_offer(world: World, plot: Plot) -> List<Deal> {
  tree = world.trees[plot]
  var units = List<Deal>()
  for seller in partners {
    is_favorite = partners.all(other => other == seller or tree.favor[other] < tree.favor[seller])
    for root in tree.roots() {
      if world.fungi[seller].network.is_joined(root)
          and world.fungi[seller].asks[root] is some(price) {
        units.grow_by(if is_favorite { 3 } else { 2 }, Deal {
          buyer: tree.number,
          seller,
          root,
          price,
        })
      }
    }
  }

  units.sorted_by(unit => (unit.price, -tree.favor[unit.seller], unit.seller))
}

// Returns a tag for each unit that's set aside, with the plot that it's for.
fn tag_units(world: World, season: Season) -> List<Plot> {
  var tags = List<Plot>()
  for price in reverse 1..=9 {
    for plot, tree in world.trees {
      usable = units_on_offer(world, plot)
        .filter(unit => unit.seller == player and unit.price <= tree.species.limit)
      if usable.first()?.price != price { continue }
      for n in 1..=world.pledges[plot] {
        is_due =
          n <= tree.demand(season).units and n <= usable.size and n * price <= tree.purse.sugar
        if is_due and tags.size < world.fungi[player].purse.phosphorus { tags.push(tree.plot) }
      }
    }
  }

  tags
}

// `tagged` is how many of the player's units are for other trees.
fn trade(
  edit world: World,
  plot: Plot,
  season: Season,
  tagged: Size,
  edit misses: List<Miss>,
) -> List<Deal> {
  units = units_on_offer(world, plot)
  edit tree = world.trees[plot]
  if season == :winter and tree.species != :pine { return [] }

  wanted = tree.demand(season).units
  for edit favor in tree.favor { favor -= favor.ceil_div(8) }

  var deals = List<Deal>()
  for unit in units {
    edit seller = world.fungi[unit.seller]
    can_pay = unit.price <= min(tree.species.limit, tree.purse.sugar)
    is_sold_out = seller.purse.phosphorus == if unit.seller == player { tagged } else { 0 }
    if deals.size == wanted or not can_pay { continue }
    if is_sold_out {
      misses.push(Miss { seller: unit.seller, buyer: tree.number })
      continue
    }

    tree.purse.sugar -= unit.price
    seller.purse.sugar += unit.price
    seller.purse.phosphorus -= 1
    tree.purse.phosphorus += 1
    tree.favor[unit.seller] += 100 - 10 * unit.price
    edit account = seller.ledger.accounts.get_or_insert(tree.number, Account { name: tree.name() })
    account.units += 1
    account.earned += unit.price
    deals.push(unit)
  }

  growth = tree.growth + deals.size
  tree.height = min(tree.height + growth / tree.species.units_per_meter, tree.species.max_height)
  tree.growth = growth % tree.species.units_per_meter
  deals
}

// Returns the fungi that couldn't pay in full.
fn pay_upkeep(edit world: World) -> List<Partner> {
  var debtors = List<Partner>()
  for who in partners {
    edit payer = world.fungi[who]
    threads = grid.all.count(cell => payer.network.is_joined(cell))
    due = if threads < 12 { 0 } else { threads / 6 }
    paid = min(due, payer.purse.sugar + 1)
    payer.purse.sugar += 1 - paid
    payer.ledger.foraged += 1
    payer.ledger.overhead += paid
    if paid < due { debtors.push(who) }
  }

  debtors
}

// Passes a week both ways. Chance decides withering, voles and gales, so for those it checks only
// that what happened was allowed.
fn check_week(edit world: World) {
  before = copy world
  (week, season) = (before.week, before.season())
  world.pass_week()

  var plain = copy before, deals = List<Deal>(), misses = List<Miss>()
  for turn in week..week + 3 { mine(edit plain, turn % 3) }
  for edit tree in plain.trees {
    made = tree.sugar_made(tree.light(before.trees, season), season)
    tree.purse.sugar = min(tree.purse.sugar + made, 30 + 3 * tree.height)
  }

  var tags = tag_units(plain, season)
  set_aside = List.filled_by(7, plot => tags.count(tag => tag == plot))
  for turn in week..week + 7 {
    tags.retain(tag => tag != turn % 7)
    deals += trade(edit plain, turn % 7, season, tags.size, edit misses)
  }

  debtors = pay_upkeep(edit plain)

  expect world.last_week.sales.map(sale => Deal {
    buyer: sale.buyer,
    seller: sale.seller,
    root: sale.root,
    price: sale.price,
  }) == deals

  check_books(world, plain)
  check_trees(world, plain, set_aside)
  for who in partners {
    check_threads(world, before, who, debtors.has(who))
    check_shares(world, before, who)
  }

  check_bids(world, deals, misses)
}

// What the screen says that each fungus sold to each tree.
fn check_bids(world: World, deals: [Deal], misses: [Miss]) {
  var app = App { seed: 0, world, cursor: 0 }
  for tree in world.trees {
    app.cursor = tree.roots()[0]
    for bid in status.inspection(app, none)[1] {
      seller = partners.first_where(who => bid.text.contains(names[who])) else continue
      sold = deals.count(deal => deal.seller == seller and deal.buyer == tree.number)
      has_run_out = sold == 0
        and world.fungi[seller].purse.phosphorus == 0
        and misses.has(Miss { seller, buyer: tree.number })
      expect bid.text.trim().ends_with(if has_run_out { "ran out" } else { "sold {sold}" })
    }
  }
}

fn check_books(world: World, plain: World) {
  for who in partners {
    // The plain week doesn't work out shade, and check_shares covers the shares of the dead.
    var ledger = copy world.fungi[who].ledger, expected = copy plain.fungi[who].ledger
    for _, edit account in ledger.accounts { (account.shade, account.final_share) = (0, none) }
    for _, edit account in expected.accounts { (account.shade, account.final_share) = (0, none) }
    expect ledger == expected and world.fungi[who].purse == plain.fungi[who].purse
    expect world.fungi[who].asks == plain.fungi[who].asks
  }
}

// Shares out overhead by the units sold to these trees. Each takes what it adds to the running
// total, in the order that their accounts were opened.
fn shares_among(trees: [Tree], ledger: Ledger, overhead: Int) -> Map<Size, Int> {
  numbers = ledger.accounts.keys().filter(number => trees.any(tree => tree.number == number))
  units = numbers.map(number => ledger.accounts.get(number)?.units else 0)
  var shares = Map<Size, Int>()
  for i, number in numbers {
    shares[number] = if units[i] == 0 {
      0
    } else {
      overhead * units[..i + 1].sum() / units.sum() - overhead * units[..i].sum() / units.sum()
    }
  }

  shares
}

// A tree that was already dead keeps its line. Those that began the week alive share the rest of
// the overhead, and then the survivors share what the newly dead didn't take.
fn check_shares(world: World, before: World, who: Partner) {
  ledger = world.fungi[who].ledger
  lines = ledger.lines()
  var rest: Int = ledger.overhead
  for line in before.fungi[who].ledger.lines() {
    if before.trees.any(tree => tree.number == line.number) { continue }
    expect lines.has(line)
    rest -= line.overhead
  }

  for number, share in shares_among(before.trees, ledger, rest) {
    if world.trees.any(tree => tree.number == number) { continue }
    expect lines.first_where(line => line.number == number)?.overhead == share
    rest -= share
  }

  for number, share in shares_among(world.trees, ledger, rest) {
    expect lines.first_where(line => line.number == number)?.overhead == share
  }
}

// `set_aside` has the units that were tagged for each plot.
fn check_trees(world: World, plain: World, set_aside: [Int]) {
  season = plain.season()
  var fallen = 0
  for plot, expected in plain.trees {
    tree = world.trees[plot]
    if tree.number == expected.number {
      leaves = if season == :autumn { expected.purse.phosphorus / 20 } else { 0 }
      fallen += leaves
      expect tree.purse.phosphorus == expected.purse.phosphorus - leaves
      expect tree.purse.sugar == expected.purse.sugar and tree.favor == expected.favor
      expect (tree.species, tree.height, tree.growth)
        == (expected.species, expected.height, expected.growth)
      expect tree.hungry_weeks < 30
      expect world.pledges[plot] == plain.pledges[plot]
      expect world.last_week.set_aside_for(tree) == set_aside[plot]
    } else {
      fallen += expected.purse.phosphorus
      may_blow_down = season == :winter and expected.height == expected.species.max_height
      expect expected.hungry_weeks == 29 or may_blow_down
      expect tree == Tree { number: tree.number, species: tree.species, plot }
      expect tree.number > plain.trees_planted
      expect world.pledges[plot] == 0 and world.last_week.set_aside_for(tree) == 0
    }
  }

  expect Set.of(world.trees.map(tree => tree.number)).size == 7

  // What fell lies in the top two rows.
  (soil, expected, top) = (world.soil.deposits, plain.soil.deposits, 2 * grid.columns)
  expect soil[top..] == expected[top..] and soil[..top].sum() == expected[..top].sum() + fallen
}

// A thread is lost only to a vole, to withering once it's cut off, or for want of upkeep.
fn check_threads(world: World, before: World, who: Partner, is_debtor: Bool) {
  (now, was) = (world.fungi[who].network, before.fungi[who].network)
  expect grid.all.all(cell => was.has(cell) or not now.has(cell))

  // A vole that has just arrived still has all of its 14 weeks.
  gnawed = world.voles.filter(vole => vole.weeks_left < 14).map(vole => vole.cell)
  expect gnawed.all(cell => cell == was.heart or not now.has(cell))

  lost = grid.all.filter(cell => was.is_joined(cell) and not now.has(cell))
  if is_debtor {
    farthest = grid.all.filter_map(cell => was.route(cell)?.steps).max()
    expect lost.any(cell => was.route(cell)?.steps == farthest)
  }

  expect lost.count(cell => not gnawed.has(cell)) <= if is_debtor { 1 } else { 0 }
}

test "each week of a game among three bidders goes by the plain rules" {
  var world = World.new(each(0..4))
  while not world.is_over() {
    rival.play(edit world, player, Temper { floor: 1, patience: 1 })
    rival.play(edit world, 1, rival.undercutter)
    rival.play(edit world, 2, rival.haggler)
    check_week(edit world)
  }

  // The games weren't idle ones, and a seedling has traded.
  expect world.fungi.any(
    one => one.ledger.accounts.any((number, account) => number > 7 and account.units > 0)
  )
}

test "so does each week of a game in which the player's pledges keep changing" {
  var world = World.new(each(0..4)), rng = random.new(1), contested_weeks = 0
  while not world.is_over() {
    rival.play(edit world, player, Temper { floor: 1, patience: 1 })
    rival.play(edit world, 1, rival.undercutter)
    rival.play(edit world, 2, rival.haggler)
    world.pledges[rng.below(7)] = rng.below(10)
    check_week(edit world)
    served = world.trees.count(tree => world.last_week.set_aside_for(tree) > 0)
    if served > 1 and world.fungi[player].purse.phosphorus == 0 { contested_weeks += 1 }
  }

  // Pledged trees have often had to share a store that ran out.
  expect contested_weeks >= 10
}

// Every fungus has a thread in every cell, down as far as the deepest root.
fn crowded_wood(seed: Int) -> World {
  var world = World.new(seed)
  for edit one in world.fungi {
    one.network.add(grid.all.filter(cell => grid.row(cell) <= 6))
  }

  world
}

// A fungus's store, and the same price at every root.
data Stall { sugar: u8, phosphorus: u8, price: Price? }

test "so does a crowded wood, where every fungus starts at every root and soon can't pay" (
  seed: Int,
  week: u8,
  stalls: [Stall; 3],
  heights: [u8; 7],
  cuts: List<(Partner, Cell)>,
) {
  var world = World { ..crowded_wood(seed), week }
  for plot, edit tree in world.trees { tree.height = 1 + heights[plot] % tree.species.max_height }
  for who, stall in stalls {
    edit one = world.fungi[who]
    one.purse = Purse { sugar: stall.sugar, phosphorus: stall.phosphorus }
    one.asks = [stall.price; grid.cell_count]
  }

  for (who, cell) in cuts { _ = world.fungi[who].network.sever(cell) }
  for _ in 0..8 { check_week(edit world) }
}

// The player's store is short, and each fungus has its own price at each root, or has closed it.
test "so does a crowded wood with pledges, and the trees before a pledged one leave it its units" (
  seed: Int,
  week: u8,
  pledges: [Pledge; 7],
) {
  var world = World { ..crowded_wood(seed), week, pledges }, rng = random.new(seed)
  for edit tree in world.trees { tree.height = 1 + rng.below(tree.species.max_height) }

  for _ in 0..8 {
    world.soil.deposits = [0; grid.cell_count]
    for edit tree in world.trees { tree.purse.sugar = rng.below(20) }
    for edit one in world.fungi {
      one.purse = Purse { sugar: 100, phosphorus: rng.below(20) }
      for edit ask in one.asks { ask = Price.of(rng.below(10)) }
    }

    before = copy world
    check_week(edit world)

    var store: Int = before.fungi[player].purse.phosphorus
    expect world.last_week.set_aside.sum(allotment => allotment.units) <= store
    for turn in before.week..before.week + 7 {
      buyer = before.trees[turn % 7]
      expect store >= world.last_week.set_aside_for(buyer)
      store -= world.last_week.sales_between(player, buyer).size
    }
  }
}

test "overhead is shared by the plain rule, whether trees die together or one after another" (
  seed: Int,
  weeks_to_live: [u8; 7],
  prices: [Price?; 3],
) {
  var world = crowded_wood(seed)
  for who, edit one in world.fungi {
    (one.purse.sugar, one.asks) = (1000, [prices[who]; grid.cell_count])
  }

  for week in 0..6 {
    for plot, edit tree in world.trees {
      if weeks_to_live[plot] % 5 == week { kill_this_week(edit tree) }
    }

    before = copy world
    world.pass_week()
    for who in partners { check_shares(world, before, who) }
  }
}
