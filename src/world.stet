// The whole wood, and what happens in it each week. It uses no ports, so a seed and the same moves
// always give the same game.
part world/moves, world/markets, world/aging, world/voles

import random { Rng }
import ./calendar { Season }
import ./exchange { Fungi, Kept }
import ./fungus { Fungus, Refusal }
import ./grid { Cell }
import ./last_week { Allotment, LastWeek, Miss }
import ./ledger { Ledger }
import ./market { Price, Purse, Sale, paid_to, sold_by }
import ./network { Network }
import ./news { Event, News }
import ./pledge { Due, Pledge }
import ./soil { Soil }
import ./tree {
  Partner, Percent, Plot, Species, Tree, next_favor, partner_count, partners, plot_count,
  root_sites, weeks_to_starve,
}
import ./vole { Vole }

pub const player: Partner = 0
pub const names: [Str; partner_count] = ["You", "Agaric", "Amethyst"]

const hearts = [grid.at(17, 4), grid.at(6, 4), grid.at(28, 4)]
const first_species: [Species; plot_count] = [:birch, :birch, :hazel, :pine, :pine, :oak, :oak]

// How far back the wood remembers the player's sales.
pub const recent_weeks = 12

pub data World {
  rng: Rng,
  soil: Soil,
  trees: List<Tree>,  // one for each plot
  fungi: Fungi,
  pledges: [Pledge; plot_count] = [0; plot_count],  // the player's, since rivals make none
  week: Size = 0,
  trees_planted: Size = plot_count,
  voles: List<Vole> = [],
  news: List<News> = [],
  recent_sales: List<List<Sale>> = [],  // the player's, a week at a time, the latest last
  last_week: LastWeek = LastWeek {},
}

pub spec fn all_phosphorus(world: World) -> Int {
  world.soil.deposits.sum()
    + world.trees.sum(tree => tree.purse.phosphorus)
    + world.fungi.sum(one => one.purse.phosphorus)
}

// **The books balance.** Since `before`, no phosphorus has been made or lost, each fungus's sugar
// has changed by just what its ledger shows, and its score only by mushrooms that it paid for.
pub spec fn is_conserved(world: World, before: World) -> Bool {
  all_phosphorus(world) == all_phosphorus(before) and every who: Partner {
    world.fungi[who].unexplained() == before.fungi[who].unexplained()
      and has_earned_score(world.fungi[who], before.fungi[who])
  }
}

// No point is ever lost, and each new one cost at least as much as the cheapest mushroom.
spec fn has_earned_score(now: Fungus, before: Fungus) -> Bool {
  0 <= 30 * (now.score - before.score) <= now.ledger.fruiting - before.ledger.fruiting
}

// Whether each plot has its own tree, at its own position in the list.
spec fn fills_plots(trees: [Tree]) -> Bool {
  trees.size == plot_count and every plot: Plot { trees[plot].plot == plot }
}

pub fn World.new(seed: Int) -> World {
  claim fills_plots(result.trees)
  claim every who: Partner { result.fungi[who].unexplained() == 0 }

  var rng = random.new(seed), species = first_species
  rng.shuffle(edit species)
  trees = List.filled_by(plot_count, plot => Tree {
    number: plot + 1,
    species: species[plot],
    plot,
    height: rng.between(4, 8),
    purse: Purse { sugar: 20 },
  })

  clear = trees.flat_map(tree => copy root_sites(tree.plot)[..]) + hearts
  soil = Soil.generate(edit rng, clear)
  fungi = [Fungus.new(hearts[0]), Fungus.new(hearts[1]), Fungus.new(hearts[2])]
  World { rng, soil, trees, fungi }
}

pub fn World.season(self) -> Season { calendar.season(@week) }
pub fn World.is_over(self) -> Bool { @week >= calendar.total_weeks }

// Returns the plot of the tree that has a root in this cell.
pub fn World.root_owner(self, cell: Cell) -> Plot? {
  try @trees.find_where(tree => tree.roots().has(cell))
}

// Whether a fungus's store is empty, and that's why it sold this tree nothing in the week that has
// just ended.
pub fn World.has_run_out(self, seller: Partner, tree: Tree) -> Bool {
  @last_week.has_missed(seller, tree) and @fungi[seller].purse.phosphorus == 0
}

// The sugar that this tree has paid the player in recent weeks.
pub fn World.paid_recently(self, tree: Tree) -> Int {
  @recent_sales.sum(sales => sales.sum(sale => if sale.buyer == tree.number {
    sale.price
  } else {
    0
  }))
}

// The fungi that have raised the most mushrooms.
pub fn World.leaders(self) -> List<Partner> {
  partners.filter(who => @fungi.all(other => other.score <= @fungi[who].score))
}

// Whether every fungus has the same threads and prices as before.
spec fn stand_still(fungi: Fungi, before: Fungi) -> Bool {
  every who: Partner {
    fungi[who].network == before[who].network and fungi[who].asks == before[who].asks
  }
}

// The sugar that a tree has to spend, after a week in this light.
spec fn savings(tree: Tree, light: Percent, season: Season) -> Int {
  min(tree.purse.sugar + tree.sugar_made(light, season), 30 + 3 * tree.height)
}

// A week after `before`, each tree is left with its savings, less what was paid at its roots. If it
// died, its seedling has nothing.
pub spec fn trees_have_paid(world: World, before: World) -> Bool {
  season = before.season()
  if fills_plots(before.trees) {
    fills_plots(world.trees) and every plot, tree in before.trees {
      now = world.trees[plot]
      left = savings(tree, tree.light(before.trees, season), season)
        - paid_at(world.last_week.sales, plot)
      (now.number == tree.number and now.purse.sugar == left)
        or (now.number > before.trees_planted and now.purse.sugar == 0)
    }
  } else {
    true
  }
}

pub fn World.pass_week(edit self) {
  require not @is_over()
  claim is_conserved(self, old self)

  // **Nothing crosses a severed thread.**
  claim are_genuine(@last_week.sales, old @fungi)

  // **Fair trade.** A fungus gains what was paid to it and what it forages, less its upkeep.
  claim every who: Partner {
    @fungi[who].purse.sugar == max(
      (old @fungi)[who].purse.sugar
        + paid_to(@last_week.sales, who)
        + 1
        - (old @fungi)[who].upkeep(),
      0,
    )
  }

  claim @last_week.sugar_gained == @fungi[player].purse.sugar - (old @fungi)[player].purse.sugar
  claim trees_have_paid(self, old self)
  claim if fills_plots(old @trees) {
    every plot: Plot { pledge_has_lasted(self, old self, plot) }
  }

  claim every who: Partner { @fungi[who].asks == (old @fungi)[who].asks }

  sugar = @fungi[player].purse.sugar
  @last_week = LastWeek {}
  @mine()
  @bask()
  @hold_markets()
  @remember_sales()
  @tend_fungi()
  @age_trees()
  @close_accounts()
  @move_voles()
  @last_week.sugar_gained = @fungi[player].purse.sugar - sugar
  @week += 1
}

fn World.report(edit self, take event: Event) { @news.push(News { week: @week, event }) }

// Who mines first rotates, since there may not be enough for all.
fn World.mine(edit self) {
  claim is_conserved(self, old self)
  claim stand_still(@fungi, old @fungi)
  claim every who: Partner { @fungi[who].purse.sugar == (old @fungi)[who].purse.sugar }

  for turn in 0..partner_count {
    who = (@week + turn) % partner_count
    @last_week.mined[who] = @fungi[who].mine(edit @soil)
  }
}

fn World.bask(edit self) {
  claim is_conserved(self, old self)
  claim if fills_plots(old @trees) {
    fills_plots(@trees) and every plot, tree in old @trees {
      @trees[plot].number == tree.number
        and @trees[plot].purse.sugar == savings(tree, tree.light(old @trees, @season()), @season())
    }
  }

  season = @season()
  light = @trees.map(tree => tree.light(@trees, season))
  for plot in 0..plot_count {
    was_fed = @trees[plot].hungry_weeks == 0
    @trees[plot].bask(light[plot], season)
    if was_fed and @trees[plot].hungry_weeks > 0 { @report(:starving(@trees[plot].name())) }
  }
}

fn World.tend_fungi(edit self) {
  claim is_conserved(self, old self)
  claim every who: Partner {
    @fungi[who].purse.sugar
      == max((old @fungi)[who].purse.sugar + 1 - (old @fungi)[who].upkeep(), 0)
  }

  for who in 0..partner_count {
    @record_shade(who)
    if not @fungi[who].feed() and who == player { @report(:died_back) }
    @fungi[who].wither(edit @rng)
    if @season() == :winter { @fungi[who].mushrooms.clear() }
  }
}

// Notes in each partner's account the sugar that its shade took from the fungus's other customers.
fn World.record_shade(edit self, who: Partner) {
  claim is_conserved(self, old self)
  claim stand_still(@fungi, old @fungi)
  claim every other: Partner { @fungi[other].purse == (old @fungi)[other].purse }

  season = @season()
  edit seller = @fungi[who]
  customers = @trees.filter(tree => tree.roots().any(root => seller.price_at(root) is not none))
  for caster in @trees {
    edit account = seller.ledger.accounts.get(caster.number) else continue
    others = @trees.filter(tree => tree.number != caster.number)
    account.shade += customers.sum(tree => {
      unshaded = tree.sugar_made(tree.light(others, season), season)
      unshaded - tree.sugar_made(tree.light(@trees, season), season)
    })
  }
}
