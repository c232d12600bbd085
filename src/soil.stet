// The ground: its phosphorus, its stones, and what it costs to grow through.
import random { Rng }
import ./grid { Cell, cell_count }
import ./network { Network }

pub data Soil {
  deposits: [Size; cell_count] = [0; cell_count],
  stones: [Bool; cell_count] = [false; cell_count],
  hardness: [Size; cell_count] = [1; cell_count],  // the sugar that a new thread costs
}

const vein_count = 15
const vein_steps = 9
const stone_count = 12

// No stone lies on a cell in `clear`.
pub fn Soil.generate(edit rng: Rng, clear: [Cell]) -> Soil {
  var soil = Soil {}
  for cell in grid.all {
    soil.hardness[cell] = 2 + grid.row(cell) / 2 + rng.below(3)
    soil.deposits[cell] = rng.below(4)
  }

  // The veins are spread evenly from side to side, so that no fungus starts far from one.
  for vein in 0..vein_count {
    column = vein * grid.columns / vein_count + rng.below(2)
    soil.lay_vein(edit rng, grid.at(column, 3 + vein % 3 * 3 + rng.below(2)))
  }

  for _ in 0..stone_count {
    soil.lay_stone(grid.at(rng.below(grid.columns - 1), rng.between(2, grid.rows - 1)), clear)
  }

  soil
}

// A vein wanders from its start, mostly sideways. Deeper ones are richer.
fn Soil.lay_vein(edit self, edit rng: Rng, start: Cell) {
  var cell = start
  for _ in 0..vein_steps {
    @deposits[cell] += 2 * grid.row(cell) + rng.below(4)
    step = if rng.chance(0.5) { 1 } else { -1 }
    next = if rng.chance(0.7) { grid.shifted(cell, step, 0) } else { grid.shifted(cell, 0, step) }
    cell = next else cell
  }
}

// A stone is two cells wide. It keeps its distance from the others, so stones never wall anything
// in.
fn Soil.lay_stone(edit self, left: Cell, clear: [Cell]) {
  cells = [left, Cell(left + 1)]
  is_crowded = grid.all.any(other => @stones[other] and grid.distance(other, left) <= 3)
  if is_crowded or cells.any(cell => clear.has(cell)) { return }
  for cell in cells { (@stones[cell], @deposits[cell]) = (true, 0) }
}

// Returns phosphorus to the top two rows around a column.
pub fn Soil.scatter(edit self, column: grid.Column, units: Size) {
  claim @deposits.sum() == (old @deposits).sum() + units

  cells = grid.all.filter(cell => grid.row(cell) < 2 and (grid.column(cell) - column).abs() <= 2)
  for unit in 0..units { @deposits[cells[unit % cells.size]] += 1 }
}

// The new threads that would join a cell to a heart, from that cell backward, and their price.
pub data Plan { cells: List<Cell>, cost: Size }

// The cheapest way to each cell from one network.
pub type Survey { costs: [Size?; cell_count], previous: [Cell?; cell_count], network: Network }

// This is Dijkstra's search. Threads that are already there are free, even if they're cut off.
pub fn Soil.survey(self, network: Network) -> Survey {
  var survey = Survey { costs: [none; cell_count], previous: [none; cell_count], network }
  var frontier = Heap<(Size, Cell)>()
  for cell in network.joined_cells() {
    survey.costs[cell] = 0
    frontier.push((0, cell), (a, b) => a < b)
  }

  while frontier.pop((a, b) => a < b) is some((cost, cell)) {
    for next in grid.neighbors(cell) {
      // A cell's price doesn't depend on the side that it's entered from, so the first way is best.
      if @stones[next] or survey.costs[next] is not none { continue }
      total: Size = cost + (if network.has(next) { 0 } else { @hardness[next] })
      (survey.costs[next], survey.previous[next]) = (total, cell)
      frontier.push((total, next), (a, b) => a < b)
    }
  }

  survey
}

// These are none for a stone.
pub fn Survey.cost(self, target: Cell) -> Size? { @costs[target] }

pub fn Survey.plan(self, target: Cell) -> Plan? {
  var plan = Plan { cells: [], cost: try @costs[target] }, cell = target
  while @previous[cell] is some(previous) {
    if not @network.has(cell) { plan.cells.push(cell) }
    cell = previous
  }

  plan
}
