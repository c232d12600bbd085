// The player is rich, and sells at the first root of each of these trees.
fn selling_to(plots: [Plot]) -> World {
  var world = World.new(1)
  world.fungi[player].purse = Purse { sugar: 5000, phosphorus: 5000 }
  for plot in plots { world.grow(player, root_sites(plot)[0]) }
  world
}

// The top two rows of soil, around that plot's trunk.
const under_plot_3 = grid.all.filter(cell => grid.row(cell) < 2 and 18 <= grid.column(cell) <= 22)

fn World.pass_weeks(edit self, count: Size) {
  for _ in 0..count { @pass_week() }
}

fn World.has_reported(self, event: Event) -> Bool { @news.any(news => news.event == event) }

pub fn total_phosphorus(world: World) -> Int {
  held = world.trees.map(tree => tree.purse) + world.fungi.map(one => one.purse)
  world.soil.deposits.sum() + held.sum(purse => purse.phosphorus)
}

test "a seed repeats its wood" {
  expect World.new(7).soil == World.new(7).soil and World.new(7).soil != World.new(8).soil
}

test "a tree that's fed grows and returns the favor, and the others stand still" {
  var world = selling_to([3])
  before = copy world.trees
  world.pass_weeks(30)
  expect world.trees[3].height > before[3].height and world.trees[4].height == before[4].height
  expect world.has_reported(:won_favor(before[3].name()))

  account = world.fungi[player].ledger.account(before[3])
  expect account.reaching > 0 and account.units > 0 and account.earned == 4 * account.units
}

test "the ledger shows what one customer's shade takes from another" {
  var world = selling_to([3, 4])
  world.trees[3] = Tree { number: 4, species: :oak, plot: 3, height: 20 }
  world.trees[4] = Tree { number: 5, species: :birch, plot: 4, height: 5 }
  world.pass_week()

  // In spring the birch would make 12, and it makes 6 in 55% of the light.
  expect world.fungi[player].ledger.accounts.values().map(account => account.shade) == [6, 0]
  world.pass_week()
  expect world.fungi[player].ledger.accounts.values().map(account => account.shade) == [12, 0]
}

test "a tree that starves in the shade gives way to a seedling" {
  var world = World.new(1)
  world.trees[3] = Tree { number: 4, species: :oak, plot: 3, height: 25 }
  world.trees[5] = Tree { number: 6, species: :oak, plot: 5, height: 25 }
  world.trees[4] = Tree { number: 5, species: :birch, plot: 4, height: 5 }
  world.pass_weeks(weeks_to_starve)
  expect world.has_reported(:starving("Birch 5")) and world.has_reported(:starved("Birch 5"))
  expect not world.trees[4].is_starving(world.trees[4].light(world.trees, :summer))
  expect world.trees[4].height == 1 and world.trees[4].number > plot_count
}

test "any species may come up in full light, and in shade only those that can live there" {
  var world = World.new(1), sunny = Set<Species>(), shady = Set<Species>()
  world.trees[3] = Tree { number: 4, species: :oak, plot: 3, height: 25 }
  world.trees[5] = Tree { number: 6, species: :oak, plot: 5, height: 25 }
  for plot in [1, 2, 6] { world.plant(plot) }
  for _ in 0..40 {
    for plot in [0, 4] { world.plant(plot) }
    sunny.add(world.trees[0].species)
    shady.add(world.trees[4].species)
  }

  // The two oaks leave 30% of the light, which is just enough for a third.
  expect sunny == Set.of(Species.all) and shady == Set.of([Species.hazel, :oak])
}

test "a hazel comes up where nothing could live" {
  var world = World.new(1)
  for plot in 0..plot_count {
    world.trees[plot] = Tree { number: plot + 1, species: :oak, plot, height: 30 }
  }

  world.plant(3)
  expect world.trees[3].species == :hazel and world.trees[3].light(world.trees, :summer) < 15
}

test "a dead tree's phosphorus lands under it" {
  var world = World.new(1)
  world.soil.deposits = [0; grid.cell_count]
  world.trees[3].purse.phosphorus = 50
  world.trees[3].hungry_weeks = 30
  world.age(3)
  expect under_plot_3.sum(cell => world.soil.deposits[cell]) == 50
}

test "threads grown to a root are charged to its tree, and those that only pass one are overhead" {
  var world = selling_to([])
  world.soil = Soil {}
  root = root_sites(3)[0]
  world.fungi[player].network.add([grid.at(17, 3), grid.at(17, 2), grid.at(17, 1)])
  expect root == grid.at(22, 1)

  var direct = copy world
  direct.grow(player, root)
  expect direct.fungi[player].ledger.account(world.trees[3]).reaching == 5
  expect direct.fungi[player].ledger.overhead == 0

  world.grow(player, grid.at(24, 1))
  expect world.fungi[player].price_at(root) == 4
  expect world.fungi[player].ledger == Ledger { overhead: 7 }
}

test "a seedling has an account of its own, and the old tree's price" {
  var world = selling_to([3])
  first = copy world.trees[3]
  world.ask(player, root_sites(3)[0], 2)
  world.pass_week()
  world.plant(3)
  world.trees[3].purse.sugar = 20
  world.pass_week()

  accounts = world.fungi[player].ledger.accounts.entry_list()
  expect accounts.map(entry => (entry.key, entry.value.units, entry.value.earned))
    == [(4, 2, 4), (8, 2, 4)]
  expect accounts.map(entry => entry.value.name) == [first.name(), world.trees[3].name()]
}

test "a sleeping tree forgets nothing, and a pine goes on forgetting" {
  var world = World.new(1)
  world.trees[0] = Tree { number: 1, species: :oak, plot: 0, favor: [80, 0, 0] }
  world.trees[1] = Tree { number: 2, species: :pine, plot: 1, favor: [80, 0, 0] }
  world.week = 36
  world.pass_week()
  expect world.trees[0].favor == [80, 0, 0] and world.trees[1].favor == [70, 0, 0]
}

test "a gale fells a full-grown tree, and its phosphorus goes back to the soil" {
  var world = World.new(1)
  world.trees[0] = Tree {
    number: 1,
    species: :oak,
    plot: 0,
    height: 30,
    purse: Purse { phosphorus: 90 },
  }

  total = total_phosphorus(world)
  world.pass_weeks(calendar.total_weeks)
  expect world.has_reported(:blown_down("Oak 1")) and total_phosphorus(world) == total
}

test "mushrooms are gone by spring, but still count" {
  var world = selling_to([])
  who: Partner = each(0..partner_count)
  expect world.leaders() == [0, 1, 2]
  world.pass_weeks(24)
  world.grow(who, grid.at(grid.column(hearts[who]), 0))
  world.fruit(who, 0)
  world.pass_weeks(11)
  expect world.fungi[who].mushroom_cost() == 40
  world.pass_weeks(13)
  expect world.fungi[who].mushrooms.is_empty() and world.leaders() == [who]
}

test "a bite stops the trade beyond it, until it's mended" {
  var world = selling_to([2])
  root = root_sites(2)[0]
  link = world.fungi[player].network.route(root)?.next else panic("the root is joined")
  expect world.bite(link, world.fungi[player].network) and world.has_reported(:bitten)
  expect world.fungi[player].network.cut_off_cells() == [root]
  world.pass_week()
  expect world.last_week.sales.is_empty()
  world.grow(player, root)
  world.pass_week()
  expect world.last_week.sales.size == 2
}

test "a bite at a root names its tree if the thread was joined before that week's bites" {
  var world = selling_to([2])
  (root, joined) = (root_sites(2)[0], copy world.fungi[player].network)
  link = joined.route(root)?.next else panic("the root is joined")
  expect world.bite(link, joined)

  var next_week = copy world
  expect world.bite(root, joined) and world.has_reported(:bitten_at_root(world.trees[2].name()))
  expect next_week.bite(root, next_week.fungi[player].network)
  expect next_week.news.map(news => news.event) == [:bitten, :bitten]
}

test "a bite where a root has yet to grow is like any other" {
  var world = selling_to([])
  world.fungi[player].network.add(grid.all)
  expect world.bite(root_sites(2)[2], world.fungi[player].network)
  expect world.news.map(news => news.event) == [:bitten]
}

test "a vole leaves after two bites" {
  var world = selling_to([])
  world.fungi[player].network.add(grid.all)
  world.voles = [Vole { cell: grid.at(9, 1), heading: 1, weeks_left: 99 }]
  world.week = 36  // No other vole comes in winter.
  world.pass_weeks(12)
  expect world.voles.is_empty()
  expect world.fungi[player].network.joined_cells().size == grid.cell_count - 2
}

test "a vole bites through every fungus's thread in its cell, and only the player's is news" {
  var world = World.new(1)
  victims: List<Partner> = each([0], [1], [2], [1, 2], [0, 1, 2])
  for who in victims { world.fungi[who].network.add(grid.all) }
  world.voles = [Vole { cell: grid.at(9, 1), heading: 1 }]
  world.pass_week()

  vole = world.voles[0]
  for who in victims { expect not world.fungi[who].network.has(vole.cell) }

  expect vole.bites_left == 1 and world.has_reported(:bitten) == victims.has(player)
}

test "a vole that finds nothing leaves after 14 weeks" {
  var world = World.new(1)
  world.week = 36  // No other vole comes in winter.
  world.voles = [Vole { cell: grid.at(9, 1), heading: 1 }]
  world.pass_weeks(12)
  expect world.voles.size == 1
  world.pass_week()
  expect not world.voles[0].has_left()
  world.pass_week()
  expect world.voles[0].has_left()
}

test "voles come by themselves, but not in winter" {
  var world = World.new(each(0..3)), arrivals = List<Season>()
  while not world.is_over() {
    season = world.season()
    world.pass_week()
    if world.voles.any(vole => vole.weeks_left == 14) { arrivals.push(season) }
  }

  expect 10 <= arrivals.size <= 35 and not arrivals.has(:winter)
}

test "threads that are cut off mine nothing, cost nothing and wither away as the weeks pass" {
  var world = World.new(1)
  who: Partner = each(0..partner_count)
  stranded = grid.all.filter(cell => grid.row(cell) >= 8)  // too deep for a vole
  world.fungi[who].network.add(stranded)
  soil = copy world.soil

  // About half of the 120 last for 12 weeks.
  world.pass_weeks(12)
  expect 40 <= world.fungi[who].network.cut_off_cells().size <= 75
  world.pass_weeks(200)
  expect world.fungi[who].network == Fungus.new(hearts[who]).network
  expect world.fungi[who].ledger.overhead == 0
  expect stranded.all(cell => world.soil.deposits[cell] == soil.deposits[cell])
}

test "trees take turns to buy first, so with no pledges a short store doesn't go to the best price" {
  var world = selling_to([]), buyers = List<Plot?>()
  world.fungi[player].network.add(grid.all)
  world.soil.deposits = [0; grid.cell_count]
  for root in root_sites(3) { world.ask(player, root, 5) }
  for _ in 0..plot_count {
    world.fungi[player].purse.phosphorus = 1
    world.pass_week()
    buyers += world.last_week.sales.map(sale => world.root_owner(sale.root))
  }

  expect buyers == [0, 1, 2, 3, 4, 5, 6]
}

test "fungi that share a cell take turns to mine its last unit" {
  var world = World.new(1), miners = List<Partner>()
  shared = grid.at(17, 4)
  for edit one in world.fungi {
    one.network.add(List.filled_by(30, column => grid.at(column, 4)))
  }

  for _ in 0..2 * partner_count {
    world.voles.clear()
    world.soil.deposits = [0; grid.cell_count]
    world.soil.deposits[shared] = 1
    world.pass_week()
    miners += tree.partners.filter(who => world.last_week.mined[who] == [shared])
  }

  expect miners == [0, 1, 2, 0, 1, 2]
}

test "leaves return a twentieth of a tree's phosphorus to the soil under it, each week of autumn" {
  var world = World.new(1)
  world.week = each(0, 23, 24, 35, 36)
  shed = if 24 <= world.week < 36 { 10 } else { 0 }
  world.soil.deposits = [0; grid.cell_count]
  world.trees[3].purse.phosphorus = 200
  world.pass_week()

  expect world.trees[3].purse.phosphorus == 200 - shed
  expect under_plot_3.sum(cell => world.soil.deposits[cell]) == shed
}

type Move =
  | grow(Partner, Cell)
  | reach(Partner, Plot)
  | ask(Partner, Plot, Price?)
  | cut(Partner, u8)
  | fruit(Partner, Cell)
  | wait(u8)

test "whatever the fungi do, no phosphorus is lost and each ledger balances" (
  seed: Int,
  moves: List<Move>,
) {
  var world = World.new(seed)
  total = total_phosphorus(world)
  for move in moves {
    match move {
      :grow(who, cell) => world.grow(who, cell) catch _ {}
      :reach(who, plot) => world.grow(who, root_sites(plot)[0]) catch _ {}
      :ask(who, plot, price) => world.ask(who, root_sites(plot)[0], price)
      :cut(who, choice) => {
        cells = world.fungi[who].network.joined_cells()
        _ = world.fungi[who].network.sever(cells[choice % cells.size])
      }
      :fruit(who, near) => world.fruit(who, near) catch _ {}
      :wait(weeks) => world.pass_weeks(min(weeks % 30, calendar.total_weeks - world.week))
    }

    expect total_phosphorus(world) == total
    expect world.fungi.all(one => one.purse.sugar == fungus.starting_sugar + one.ledger.balance())
  }
}
