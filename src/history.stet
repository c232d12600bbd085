// The player's moves of this week, and how they're taken back.
import ./calendar { Season }
import ./fungus { Fungus, Refusal }
import ./grid { Cell }
import ./market { Price }
import ./pledge { Pledge }
import ./tree { Plot, plot_count, root_sites }
import ./world { World, is_conserved, is_own_move, player }

pub type Move =
  | grow(Cell)
  | cut(Cell)
  | price_root(Cell, Price?)
  | price_tree(Plot, Price?)  // including the roots that it has yet to grow
  | pledge(Plot, Pledge)

// All that a move can change.
data Position { fungus: Fungus, pledges: [Pledge; plot_count] }

// A move, how things stood before it, and how many of this week's mushrooms were up by then. The
// interface copies its state at every key and tick, so the position is shared.
data Checkpoint { move: Move, position: Frozen<Position>, mushrooms: Size }

// Both lists have the latest last.
pub type History {
  checkpoints: List<Checkpoint> = [],
  mushrooms: List<Cell> = [],  // the cell that each was asked for near
}

// A move that has been taken back, the sugar that came back with it, and whether any mushroom was
// raised after it.
pub data TakenBack { move: Move, refund: Int, has_kept_mushrooms: Bool }

// Why a move can't be taken back.
pub type Obstacle = no_move | mushroom

pub fn History.new() -> History {
  claim result.moves() == 0

  History {}
}

pub spec fn History.moves(self) -> Int { @checkpoints.size }

// Whether `now` has the books of `before`, apart from moves and `raised` more mushrooms.
spec fn follows(now: Fungus, before: Fungus, raised: Int) -> Bool {
  raised >= 0
    and now.score == before.score + raised
    and now.mushrooms.size == before.mushrooms.size + raised
    and now.ledger.fruiting - price_of(now.mushrooms.size)
      == before.ledger.fruiting - price_of(before.mushrooms.size)
    and now.unexplained() == before.unexplained()
    and now.purse.phosphorus == before.purse.phosphorus
}

// What this many mushrooms cost in one autumn: 30 for the first, and 10 more for each after it.
spec fn price_of(mushrooms: Int) -> Int { 30 * mushrooms + 5 * mushrooms * (mushrooms - 1) }

// Whether this history could have led to the world. An empty one fits any, and each method keeps it
// true.
pub spec fn History.fits(self, world: World) -> Bool {
  every point in @checkpoints {
    follows(world.fungi[player], point.position.fungus, @mushrooms.size - point.mushrooms)
  }
}

// Whether nothing has changed but the player's fungus and pledges. So the week is the same, and so
// are the trees, the soil, the rivals and the luck to come.
pub spec fn is_players_move(world: World, before: World) -> Bool {
  is_own_move(world, World { ..before, pledges: world.pledges }, player)
}

fn position_in(world: World) -> Position {
  Position { fungus: world.fungi[player], pledges: world.pledges }
}

fn apply(edit world: World, move: Move) {
  claim is_players_move(world, old world)
  claim follows(world.fungi[player], (old world).fungi[player], 0)
  claim if fails { identical(world, old world) }

  match move {
    :grow(target) => world.grow(player, target)
    :cut(cell) => if not world.fungi[player].network.sever(cell) { fail Refusal.no_thread }
    :price_root(root, price) => world.ask(player, root, price)
    :price_tree(plot, price) => for root in root_sites(plot) { world.ask(player, root, price) }
    :pledge(plot, units) => world.pledges[plot] = units
  }
}

// Makes a move, and remembers it unless it's refused or leaves things as they were.
pub fn History.make(edit self, edit world: World, move: Move) {
  claim is_conserved(world, old world) and is_players_move(world, old world)
  claim if (old self).fits(old world) { @fits(world) }
  claim if fails { identical(world, old world) }
  claim if position_in(world) == position_in(old world) {
    identical(self, old self)
  } else {
    @moves() == (old self).moves() + 1
  }

  before = position_in(world)
  apply(edit world, move)
  if position_in(world) != before {
    @checkpoints.push(Checkpoint { move, position: Frozen.of(before), mushrooms: @mushrooms.size })
  }
}

// This isn't a move, since a point is never lost.
pub fn History.fruit(edit self, edit world: World, near: Cell) {
  claim if (old self).fits(old world) { @fits(world) }

  world.fruit(player, near)
  @mushrooms.push(near)
}

// Returns none if it can't raise one.
fn with_mushroom(take fungus: Fungus, season: Season, near: Cell) -> Fungus? {
  fungus.fruit(season, near) catch _ { return none }
  fungus
}

// The fungus after it has raised a mushroom near each of these cells, if it can.
spec fn with_mushrooms(fungus: Fungus, season: Season, cells: [Cell]) -> Fungus? {
  near = cells.last() else return fungus
  with_mushroom(try with_mushrooms(fungus, season, cells[..cells.size - 1]), season, near)
}

// Goes back to before the last move, and raises again any mushrooms that came after it. If one of
// those can't do without the move, nothing changes.
pub fn History.take_back(edit self, edit world: World) -> TakenBack {
  claim is_players_move(world, old world)
  claim if (old self).moves() == 0 { fails }
  claim if fails {
    identical(world, old world) and identical(self, old self)
  } else {
    @moves() == (old self).moves() - 1
  }

  claim if succeeds and (old @checkpoints).last() is some(point) {
    identical(
      some(world.fungi[player]),
      with_mushrooms(point.position.fungus, world.season(), @mushrooms[point.mushrooms..]),
    )
  }

  claim if succeeds {
    result.refund == world.fungi[player].purse.sugar - (old world).fungi[player].purse.sugar
  }

  // **The books balance,** and no point is lost or gained.
  claim if (old self).fits(old world) {
    @fits(world)
      and is_conserved(world, old world)
      and world.fungi[player].score == (old world).fungi[player].score
  }

  last = @checkpoints.last() else fail Obstacle.no_move
  var me = last.position.fungus
  for raised, near in @mushrooms[last.mushrooms..] {
    invariant follows(me, last.position.fungus, raised)
    invariant identical(
      some(me),
      with_mushrooms(last.position.fungus, world.season(), @mushrooms[last.mushrooms..][..raised]),
    )

    me = with_mushroom(me, world.season(), near) else fail Obstacle.mushroom
  }

  taken = TakenBack {
    move: last.move,
    refund: me.purse.sugar - world.fungi[player].purse.sugar,
    has_kept_mushrooms: @mushrooms.size > last.mushrooms,
  }

  (world.fungi[player], world.pledges) = (me, last.position.pledges)
  _ = @checkpoints.pop()
  taken
}

// **As if it had never been made.** Any move can be taken back at once. That restores the whole
// world, and the history too, so the move before it is next. It's that move that is reported.
pub fn leaves_no_trace(history: History, world: World, move: Move) -> ProofOnly<Bool> {
  claim result

  var past = copy history, wood = copy world
  past.make(edit wood, move) catch _ {}
  if past.checkpoints.size == history.checkpoints.size { return proof_only(true) }
  taken = past.take_back(edit wood) catch _ { return proof_only(false) }
  is_reported = taken.move == move and not taken.has_kept_mushrooms
  proof_only(identical(wood, world) and identical(past, history) and is_reported)
}

// If a mushroom came after the move, the world is left as that mushroom alone would have left it.
// The move stands only if there would have been no mushroom without it.
pub fn keeps_the_mushroom(
  history: History,
  world: World,
  move: Move,
  near: Cell,
) -> ProofOnly<Bool> {
  claim result

  var past = copy history, wood = copy world, without = copy world
  past.make(edit wood, move) catch _ {}
  if past.checkpoints.size == history.checkpoints.size { return proof_only(true) }
  past.fruit(edit wood, near) catch _ { return proof_only(true) }

  var is_needed = false
  without.fruit(player, near) catch _ { is_needed = true }
  taken = past.take_back(edit wood) catch _ { return proof_only(is_needed) }
  is_reported = taken.move == move and taken.has_kept_mushrooms
  proof_only(not is_needed and identical(wood, without) and is_reported)
}
