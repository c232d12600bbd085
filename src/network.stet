// One fungus's threads, and which of them are joined to its heart. Threads in cells that share a
// side are joined.
import ./grid { Cell, cell_count, touches }

// The way home from a cell: the next cell to go to, and how many steps are left in all.
pub data Route { next: Cell, steps: Size }

pub type Network {
  pub readonly heart: Cell,
  threads: [Bool; cell_count],
  routes: [Route?; cell_count],
}
  // The routes are never out of date, whatever has grown or been cut.
  claim leads_home(@heart, @threads, @routes) and leaves_none_out(@threads, @routes)

// Every route steps from thread to touching thread, and gets nearer until it's at the heart.
spec fn leads_home(heart: Cell, threads: [Bool; cell_count], routes: [Route?; cell_count]) -> Bool {
  routes[heart] is not none and every cell in 0..cell_count {
    if routes[cell] is some(route) {
      threads[cell]
        and (cell == heart
          or (touches(cell, route.next)
            and routes[route.next] is some(onward)
            and onward.steps < route.steps))
    }
  }
}

spec fn spreads_from(cell: Int, threads: [Bool; cell_count], routes: [Route?; cell_count]) -> Bool {
  every other in 0..cell_count {
    if touches(cell, other) and threads[other] { routes[other] is not none }
  }
}

spec fn leaves_none_out(threads: [Bool; cell_count], routes: [Route?; cell_count]) -> Bool {
  every cell in 0..cell_count {
    if routes[cell] is not none { spreads_from(cell, threads, routes) }
  }
}

// Searches outward from the heart, nearest cells first.
fn find_routes(heart: Cell, threads: [Bool; cell_count]) -> [Route?; cell_count] {
  require threads[heart]
  claim leads_home(heart, threads, result) and leaves_none_out(threads, result)

  var routes: [Route?; cell_count] = [none; cell_count]
  routes[heart] = Route { next: heart, steps: 0 }
  var queue: List<Cell> = [heart], done = 0
  while done < queue.size {
    // The queue holds every cell found so far, and all that touches its first `done` has been
    // found.
    invariant every cell in 0..cell_count { (routes[cell] is not none) == queue.has(cell) }
    invariant every i in 0..done { spreads_from(queue[i], threads, routes) }

    cell = queue[done]
    route = routes[cell] else panic("a queued cell has a route")
    for other in grid.neighbors(cell) {
      if threads[other] and routes[other] is none {
        routes[other] = Route { next: cell, steps: route.steps + 1 }
        queue.push(other)
      }
    }

    done += 1
  }

  routes
}

pub fn Network.new(heart: Cell) -> Network {
  var threads = [false; cell_count]
  threads[heart] = true
  Network { heart, threads, routes: find_routes(heart, threads) }
}

pub fn Network.has(self, cell: Cell) -> Bool { @threads[cell] }
pub fn Network.is_joined(self, cell: Cell) -> Bool { @routes[cell] is not none }
pub fn Network.is_cut_off(self, cell: Cell) -> Bool { @has(cell) and not @is_joined(cell) }
pub fn Network.route(self, cell: Cell) -> Route? { @routes[cell] }

pub fn Network.joined_cells(self) -> List<Cell> {
  claim every cell: Cell { result.has(cell) == @is_joined(cell) }
  claim every i in 0..result.size {
    every j in 0..i { result[j] < result[i] }
  }

  claim result.size == grid.all.count(cell => @is_joined(cell))

  prove every i in 0..cell_count { grid.all[i] == i }
  proof filter_keeps_order(grid.all, cell => @is_joined(cell))
  grid.all.filter(cell => @is_joined(cell))
}

proof fn filter_keeps_order(cells: [Cell], keep: fn(Cell) -> Bool) {
  require every i in 0..cells.size {
    every j in 0..i { cells[j] < cells[i] }
  }

  spec kept = cells.filter(keep)
  claim every i in 0..kept.size {
    every j in 0..i { kept[j] < kept[i] }
  }

  if cells.size > 0 { filter_keeps_order(cells[..cells.size - 1], keep) }
}

pub fn Network.cut_off_cells(self) -> List<Cell> { grid.all.filter(cell => @is_cut_off(cell)) }

pub fn Network.add(edit self, cells: [Cell]) {
  claim every cell: Cell { @has(cell) == ((old self).has(cell) or cells.has(cell)) }

  for cell in cells { @threads[cell] = true }
  @routes = find_routes(@heart, @threads)
}

// Returns false if there's no thread to cut. The heart can't be cut.
pub fn Network.sever(edit self, cell: Cell) -> Bool {
  claim result == ((old self).has(cell) and cell != @heart)
  claim every other: Cell {
    @has(other) == ((old self).has(other) and not (result and other == cell))
  }

  if cell == @heart or not @threads[cell] { return false }
  @threads[cell] = false
  @routes = find_routes(@heart, @threads)
  true
}

// Whether no thread inside `region` touches a thread outside it.
pub spec fn is_sealed(network: Network, region: [Cell]) -> Bool {
  every inside in region {
    every other: Cell {
      if touches(inside, other) and network.has(inside) and network.has(other) { region.has(other) }
    }
  }
}

// **Nothing crosses a gap.** Draw any border that no thread crosses, with the heart outside it.
// Then nothing inside it is joined.
pub proof fn nothing_crosses_a_gap(network: Network, region: [Cell], cell: Cell) {
  require is_sealed(network, region), not region.has(network.heart), region.has(cell)
  decreases network.routes[cell]?.steps else 0
  claim not network.is_joined(cell)

  if network.routes[cell] is some(route) { nothing_crosses_a_gap(network, region, route.next) }
}

// And any unbroken chain of threads from the heart is joined, all the way to its end.
pub proof fn a_whole_chain_is_joined(network: Network, chain: [Cell], end: Size) {
  require end < chain.size, chain[0] == network.heart
  require every i in 1..chain.size { touches(chain[i - 1], chain[i]) and network.has(chain[i]) }
  claim network.is_joined(chain[end])

  if end > 0 { a_whole_chain_is_joined(network, chain, end - 1) }
}
