// The player's moves of this week, and how they're taken back.
import ./fungus { Fungus, Refusal }
import ./grid { Cell }
import ./market { Price }
import ./pledge { Pledge }
import ./tree { Plot, plot_count, root_sites }
import ./world { World, player }

pub type Move =
  | grow(Cell)
  | cut(Cell)
  | price_root(Cell, Price?)
  | price_tree(Plot, Price?)  // including the roots that it has yet to grow
  | pledge(Plot, Pledge)

// All that a move can change.
data Position { fungus: Fungus, pledges: [Pledge; plot_count] }

// The interface copies this at every key and tick, so the positions are shared.
pub type History {
  positions: List<Frozen<Position>> = [],  // the one before each move, the latest last
}

// Why a move can't be taken back.
pub type Obstacle = no_move

pub fn History.new() -> History { History {} }

fn position_in(world: World) -> Position {
  Position { fungus: world.fungi[player], pledges: world.pledges }
}

fn apply(edit world: World, move: Move) {
  match move {
    :grow(target) => world.grow(player, target)
    :cut(cell) => if not world.fungi[player].network.sever(cell) { fail Refusal.no_thread }
    :price_root(root, price) => world.ask(player, root, price)
    :price_tree(plot, price) => for root in root_sites(plot) { world.ask(player, root, price) }
    :pledge(plot, units) => world.pledges[plot] = units
  }
}

// Makes a move, and remembers it unless it's refused or leaves things as they were.
pub fn History.make(edit self, edit world: World, move: Move) {
  before = position_in(world)
  apply(edit world, move)
  if position_in(world) != before { @positions.push(Frozen.of(before)) }
}

// A point is never lost, so the moves before a mushroom stand.
pub fn History.fruit(edit self, edit world: World, near: Cell) {
  world.fruit(player, near)
  @positions.clear()
}

pub fn History.take_back(edit self, edit world: World) {
  before = @positions.pop() else fail Obstacle.no_move
  (world.fungi[player], world.pledges) = (before.fungus, before.pledges)
}
