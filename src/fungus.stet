// A fungus, and all that it can do. The player's and its rivals live by the same rules.
import random { Rng }
import ./calendar { Season }
import ./grid { Cell, Column, cell_count }
import ./ledger { Ledger }
import ./market { Price, Purse }
import ./network { Network }
import ./soil { Plan, Soil }
import ./tree { Tree }

pub const starting_sugar = 80
pub const opening_price = 4
pub const max_phosphorus = 40

// The sugar that a heart finds in dead leaves each week.
pub const forage = 1

// A week's upkeep is one sugar for this many threads.
pub const threads_per_sugar = 6

// The weekly chance that a thread that's cut off dies.
const withering_chance = 0.06

pub data Fungus {
  network: Network,
  purse: Purse = Purse { sugar: starting_sugar },
  // The asking price at each cell, which matters only at a root. None means that it won't sell
  // there.
  asks: [Price?; cell_count] = [some(opening_price); cell_count],
  ledger: Ledger = Ledger {},
  mushrooms: List<Column> = [],  // those that are standing
  score: Size = 0,               // all the mushrooms that it has raised
}

pub type Refusal = stone | already_joined | costs(Size) | no_thread | not_autumn | no_surface

pub fn Fungus.new(heart: Cell) -> Fungus {
  claim result.unexplained() == 0

  Fungus { network: Network.new(heart) }
}

// The sugar that its ledger doesn't explain. Nothing ever changes this from 0.
pub spec fn Fungus.unexplained(self) -> Int { @purse.sugar - starting_sugar - @ledger.net() }

// The price at which it's selling at a root. It's none if no thread joins that root to its heart.
pub fn Fungus.price_at(self, root: Cell) -> Price? {
  if @network.is_joined(root) { @asks[root] } else { none }
}

// Grows all of a plan or none of it. If it was made to reach a tree, that tree's account pays.
pub fn Fungus.grow(edit self, plan: Plan, customer: read Tree?) {
  claim fails == (plan.cells.is_empty() or plan.cost > old @purse.sugar)
  claim if fails { identical(self, old self) } else { @purse.sugar == old @purse.sugar - plan.cost }
  claim @unexplained() == (old self).unexplained() and @purse.phosphorus == old @purse.phosphorus

  claim if succeeds {
    every cell: Cell {
      @network.has(cell) == ((old @network).has(cell) or plan.cells.has(cell))
    }
  }

  if plan.cells.is_empty() { fail Refusal.already_joined }
  if plan.cost > @purse.sugar { fail Refusal.costs(plan.cost) }
  @purse.sugar -= plan.cost
  @network.add(plan.cells)
  if customer is some(tree) {
    @ledger.account(tree).reaching += plan.cost
  } else {
    @ledger.overhead += plan.cost
  }
}

// Each joined thread takes a unit from its cell, while the heart has room. Returns those cells.
pub fn Fungus.mine(edit self, edit soil: Soil) -> List<Cell> {
  // **Nothing crosses a severed thread,** and what the soil loses the fungus gains.
  claim every cell: Cell {
    if not @network.is_joined(cell) { soil.deposits[cell] == (old soil).deposits[cell] }
  }

  claim @purse.phosphorus + soil.deposits.sum() == old @purse.phosphorus + (old soil).deposits.sum()

  // Every joined thread mines one unit if there is one, unless the store is full.
  claim every cell: Cell {
    soil.deposits[cell] == (old soil).deposits[cell] - if result.has(cell) { 1 } else { 0 }
  }

  claim every cell: Cell {
    if @network.is_joined(cell) and (old soil).deposits[cell] > 0 {
      result.has(cell) or @purse.phosphorus >= 40
    }
  }

  claim @purse.phosphorus == old @purse.phosphorus + result.size
  claim result.is_empty() or @purse.phosphorus <= 40

  joined = @network.joined_cells()
  var mined = List<Cell>()
  for i, cell in joined {
    invariant every other in mined { joined[..i].has(other) }
    invariant every other in joined[..i] {
      mined.has(other) or soil.deposits[other] == 0 or @purse.phosphorus >= 40
    }

    if @purse.phosphorus < max_phosphorus and soil.deposits[cell] > 0 {
      soil.deposits[cell] -= 1
      @purse.phosphorus += 1
      mined.push(cell)
    }
  }

  mined
}

// Threads that are cut off cost nothing, since no sugar can reach them. Nor does a network so small
// that its upkeep would just cancel its foraging, which would hold a ruined fungus at zero forever.
pub fn Fungus.upkeep(self) -> Size {
  spec joined = grid.all.count(cell => @network.is_joined(cell))
  claim result == if joined < 12 { 0 } else { joined / 6 }

  due = @network.joined_cells().size / threads_per_sugar
  if due > forage { due } else { 0 }
}

// Forages, and pays upkeep. If that can't be paid in full, the farthest thread dies, and this
// returns false.
pub fn Fungus.feed(edit self) -> Bool {
  claim result == (old @purse.sugar + 1 >= (old self).upkeep())
  claim @purse.sugar == max(old @purse.sugar + 1 - (old self).upkeep(), 0)
  claim if result { @network == old @network }
  claim @unexplained() == (old self).unexplained() and @purse.phosphorus == old @purse.phosphorus

  @purse.sugar += forage
  @ledger.foraged += forage

  due = @upkeep()
  paid = min(due, @purse.sugar)
  @purse.sugar -= paid
  @ledger.overhead += paid
  if paid == due { return true }

  farthest =
    grid.all.max_by(cell => @network.route(cell)?.steps else 0) else panic("there are cells")
  _ = @network.sever(farthest)
  false
}

pub fn Fungus.wither(edit self, edit rng: Rng) {
  // Only threads that are cut off wither.
  claim every cell: Cell {
    (old @network).is_cut_off(cell) or @network.has(cell) == (old @network).has(cell)
  }

  for cell in @network.cut_off_cells() {
    if rng.chance(withering_chance) { _ = @network.sever(cell) }
  }
}

// Each mushroom in an autumn costs more than the last, so hoarding for the final one doesn't pay.
pub fn Fungus.mushroom_cost(self) -> Size { 30 + 10 * @mushrooms.size }

// The joined threads just below the surface that have no mushroom yet.
pub fn Fungus.fruiting_sites(self) -> List<Cell> {
  claim every cell: Cell {
    result.has(cell)
      == (@network.is_joined(cell)
        and grid.row(cell) == 0
        and not @mushrooms.has(grid.column(cell)))
  }

  @network.joined_cells()
    .filter(cell => grid.row(cell) == 0 and not @mushrooms.has(grid.column(cell)))
}

// Raises a mushroom, as close to `near` as it can.
pub fn Fungus.fruit(edit self, season: Season, near: Cell) {
  claim succeeds
    == (season == :autumn
      and not (old self).fruiting_sites().is_empty()
      and old @purse.sugar >= 30 + 10 * (old @mushrooms).size)
  claim if fails { identical(self, old self) }
  claim if succeeds {
    @purse.sugar == old @purse.sugar - (old self).mushroom_cost()
      and @score == old @score + 1
      and @ledger.fruiting == old @ledger.fruiting + (old self).mushroom_cost()
      and @mushrooms.last() is some(column)
      and not (old @mushrooms).has(column)
      and @network.is_joined(grid.at(column, 0))
  }

  claim @unexplained() == (old self).unexplained() and @purse.phosphorus == old @purse.phosphorus

  if season != :autumn { fail Refusal.not_autumn }
  sites = @fruiting_sites()
  site = sites.min_by(cell => grid.distance(cell, near)) else fail Refusal.no_surface
  cost = @mushroom_cost()
  if cost > @purse.sugar { fail Refusal.costs(cost) }

  @purse.sugar -= cost
  @ledger.fruiting += cost
  @mushrooms.push(grid.column(site))
  @score += 1
}
