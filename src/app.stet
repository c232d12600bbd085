// The state of the interface, and what the player can do. It knows nothing of keys or the screen.
import ./fungus { Fungus, Refusal }
import ./grid { Cell }
import ./history { History, Move, Obstacle, TakenBack }
import ./market { Price }
import ./pledge { Pledge }
import ./rival
import ./soil { Plan }
import ./tree { Plot }
import ./world { World, player }

// A tick is one frame of animation.
pub const tick_time = 100ms

pub table Pace | title: Str | ticks_per_week: Size {
  slow         | "▶"        | 18
  fast         | "▶▶"       | 5
}

pub type Page = wood | market | ledger | help

// Why a key did nothing, or what it took back.
pub type Reply =
  | refused(Refusal)
  | not_at_root  // so there's no price to set
  | no_break     // to go to
  | cannot_take_back(Obstacle)
  | took_back(TakenBack)

pub data App {
  seed: u32,
  world: World,
  history: History = History.new(),
  cursor: Cell,
  page: Page = :help,
  is_leaving: Bool = false,  // whether it's asking about leaving
  ledger_scroll: Size = 0,
  chosen: Plot = 0,  // the tree that the market page's keys act on
  is_paused: Bool = true,
  pace: Pace = :slow,
  ticks: Size = 0,
  ticks_this_week: Size = 0,
  reply: Reply? = none,  // to the last key
}

pub fn App.new(seed: u32) -> App {
  world = World.new(seed)
  App { seed, cursor: world.fungi[player].network.heart, world }
}

pub fn App.me(self) -> read Fungus { @world.fungi[player] }

pub fn App.tick(edit self) {
  claim @world.week == old @world.week or @history.moves() == 0

  @ticks += 1
  @ticks_this_week += 1
  if @ticks_this_week >= @pace.ticks_per_week { @next_week() }
}

pub fn App.next_week(edit self) {
  // **Once a week passes, its moves stand.**
  claim @world.week == old @world.week or @history.moves() == 0

  if @world.is_over() { return }
  @ticks_this_week = 0
  @reply = none
  @history = History.new()
  rival.play_week(edit @world)
  if @world.is_over() { @open(:ledger) }
}

// Time stands still on every page but the wood, and while it asks about leaving.
pub fn App.is_running(self) -> Bool {
  @page == :wood and not (@is_leaving or @is_paused or @world.is_over())
}

pub fn App.open(edit self, page: Page) { (@page, @ledger_scroll) = (page, 0) }

pub fn App.open_market(edit self) {
  @open(:market)
  @chosen = @world.root_owner(@cursor) else 0
}

// Stops at the first tree and the last.
pub fn App.choose_tree(edit self, step: Int) { @chosen = Plot.of(@chosen + step) else @chosen }

// Stops where the last partnership is on the last of the `visible` rows.
pub fn App.scroll_ledger(edit self, step: Int, visible: Size) {
  @ledger_scroll = (@ledger_scroll + step).clamp(0, max(@me().ledger.accounts.size - visible, 0))
}

// Nothing is saved, so quitting a game that's under way needs a second key.
pub fn App.has_game_to_lose(self) -> Bool { @world.week > 0 and not @world.is_over() }

pub fn App.start_next_game(edit self) { self = App { ..App.new(@seed +% 1), page: :wood } }

pub fn App.move_cursor(edit self, right: Int, down: Int) {
  if grid.shifted(@cursor, right, down) is some(cell) { @cursor = cell }
}

// Goes to the next root to the right, or to the left, and around at the edge.
pub fn App.visit_root(edit self, is_forward: Bool) {
  roots = @world.trees.flat_map(tree => tree.roots())
  next = roots.min_by(root => {
    ahead = reading_order(root) - reading_order(@cursor)
    ((if is_forward { ahead } else { -ahead }) - 1).floor_mod(grid.cell_count)
  })

  @cursor = next else panic("every tree has a root")
}

fn reading_order(cell: Cell) -> Int { grid.column(cell) * grid.rows + grid.row(cell) }

// Goes to the thread that's cheapest to join again.
pub fn App.visit_break(edit self) {
  survey = @world.soil.survey(@me().network)
  nearest = @me().network
    .cut_off_cells()
    .min_by(cell => survey.cost(cell) else panic("no thread is in a stone"))
  if nearest is some(cell) { @cursor = cell } else { @reply = :no_break }
}

// The threads that would reach the cursor. It's none on a stone.
pub fn App.plan(self) -> Plan? { @world.soil.survey(@me().network).plan(@cursor) }

fn App.make(edit self, move: Move) {
  @history.make(edit @world, move) catch refusal { @reply = :refused(refusal) }
}

pub fn App.take_back(edit self) {
  claim identical(self, App { ..old self, world: @world, history: @history, reply: @reply })

  taken = @history.take_back(edit @world) catch obstacle {
    @reply = :cannot_take_back(obstacle)
    return
  }

  @reply = :took_back(taken)
}

pub fn App.grow(edit self) { @make(:grow(@cursor)) }

pub fn App.fruit(edit self) {
  @history.fruit(edit @world, @cursor) catch refusal { @reply = :refused(refusal) }
}

pub fn App.cut(edit self) { @make(:cut(@cursor)) }

pub fn App.ask(edit self, price: Price?) {
  if @world.root_owner(@cursor) is none {
    @reply = :not_at_root
  } else {
    @make(:price_root(@cursor, price))
  }
}

pub fn App.price_tree(edit self, price: Price?) { @make(:price_tree(@chosen, price)) }

// Moves the chosen tree's pledge by a step, as far as the ends of its range.
pub fn App.nudge_pledge(edit self, step: Int) {
  if Pledge.of(@world.pledges[@chosen] + step) is some(units) { @make(:pledge(@chosen, units)) }
}

// Moves the price by a step, as far as the ends of its range. A closed root opens again.
pub fn App.nudge_price(edit self, step: Int) {
  price = @me().asks[@cursor] else return @ask(fungus.opening_price)
  @ask(Price.of(price + step) else price)
}
