// The player's moves of this week, and how they're taken back.
import ./fungus { Fungus, Refusal }
import ./grid { Cell }
import ./market { Price }
import ./pledge { Pledge }
import ./tree { Plot, plot_count, root_sites }
import ./world { World, player }

pub type Move =
  | grow(Cell)
  | cut(Cell)
  | price_root(Cell, Price?)
  | price_tree(Plot, Price?)  // including the roots that it has yet to grow
  | pledge(Plot, Pledge)

// All that a move can change.
data Position { fungus: Fungus, pledges: [Pledge; plot_count] }

// How things stood before a move, and how many of this week's mushrooms were up by then. The
// interface copies its state at every key and tick, so the position is shared.
data Checkpoint { position: Frozen<Position>, mushrooms: Size }

// Both lists have the latest last.
pub type History {
  checkpoints: List<Checkpoint> = [],
  mushrooms: List<Cell> = [],  // the cell that each was asked for near
}

// Why a move can't be taken back.
pub type Obstacle = no_move | mushroom

pub fn History.new() -> History { History {} }

fn position_in(world: World) -> Position {
  Position { fungus: world.fungi[player], pledges: world.pledges }
}

fn apply(edit world: World, move: Move) {
  match move {
    :grow(target) => world.grow(player, target)
    :cut(cell) => if not world.fungi[player].network.sever(cell) { fail Refusal.no_thread }
    :price_root(root, price) => world.ask(player, root, price)
    :price_tree(plot, price) => for root in root_sites(plot) { world.ask(player, root, price) }
    :pledge(plot, units) => world.pledges[plot] = units
  }
}

// Makes a move, and remembers it unless it's refused or leaves things as they were.
pub fn History.make(edit self, edit world: World, move: Move) {
  before = position_in(world)
  apply(edit world, move)
  if position_in(world) != before {
    @checkpoints.push(Checkpoint { position: Frozen.of(before), mushrooms: @mushrooms.size })
  }
}

// This isn't a move, since a point is never lost.
pub fn History.fruit(edit self, edit world: World, near: Cell) {
  world.fruit(player, near)
  @mushrooms.push(near)
}

// Goes back to before the last move, and raises again any mushrooms that came after it. If one of
// those can't do without the move, nothing changes.
pub fn History.take_back(edit self, edit world: World) {
  last = @checkpoints.last() else fail Obstacle.no_move
  var me = last.position.fungus
  for near in @mushrooms[last.mushrooms..] {
    me.fruit(world.season(), near) catch _ { fail Obstacle.mushroom }
  }

  (world.fungi[player], world.pledges) = (me, last.position.pledges)
  _ = @checkpoints.pop()
}
