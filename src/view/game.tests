// What the tests of the keys and the screen share. Each other file in this folder tests one topic.
import extra/term_ui as ui
import /src/app { App, tick_time }
import /src/calendar
import /src/grid
import /src/market { Price }
import /src/tree
import /src/view
import /src/world

// A Session runs the view with no terminal.
pub data Game {
  app: App = App { ..App.new(1), page: :wood },
  session: ui.Session = ui.Session.new((80, 24)),
}

// A game that has just left its first page.
pub fn Game.new(seed: u32) -> Game {
  var game = Game { app: App.new(seed) }
  _ = game.type_keys("\r")
  game
}

// Joins a root of the third tree and one of the fourth, and leaves the cursor on the second.
pub fn Game.at_roots(seed: u32) -> Game {
  var game = Game.new(seed)
  _ = game.type_keys("wa\rdd\r")
  game
}

// The root of Oak 3 costs 9 sugar, and that of Oak 4 costs 5.
pub fn Game.at_oaks() -> Game { Game.at_roots(28) }

// The market page is open on the fourth tree.
pub fn Game.at_market(seed: u32) -> Game {
  var game = Game.at_roots(seed)
  _ = game.type_keys("c")
  game
}

// Returns the text on the screen after these keys.
pub fn Game.type_keys(edit self, keys: Str) -> Text {
  @session.send_keys(keys, uses_alt: false)
  @session.render((edit provider) => with ui.View = edit provider { view.show(edit @app) }).text()
}

pub fn Game.wait(edit self, ticks: Int) {
  for _ in 0..ticks {
    @session.advance(tick_time)
    _ = @type_keys("")
  }
}

// The names of the sellers and their prices, for each unit that a tree bought last week.
pub fn Game.bought(self, plot: tree.Plot) -> List<Text> {
  wood = @app.world
  wood.last_week.sales
    .filter(sale => sale.buyer == wood.trees[plot].number)
    .map(sale => "{world.names[sale.seller]} {sale.price}")
}

// The screen after the last week, which the rivals begin with 100 mushrooms each.
pub fn Game.finish(edit self, score: Size) -> Text {
  @app.world.week = calendar.total_weeks - 1
  for who, points in [score, 100, 100] { @app.world.fungi[who].score = points }
  for who in 1..3 { @app.world.fungi[who].purse.sugar = 0 }
  @type_keys(".")
}

// The screen's lines in a window this wide, without their margins.
pub fn Game.lines_in(edit self, columns: Size) -> List<Text> {
  @session.resize((columns, 24))
  @type_keys("").lines().map(line => Text(line.trim()))
}

pub fn screen_after(keys: Str) -> Text {
  var game = Game {}
  game.type_keys(keys)
}

pub fn words_of_line(screen: Str, start: Str) -> Text {
  line = screen.lines().first_where(line => line.trim().starts_with(start)) else return ""
  line.words().list().join(" ")
}

// The line of news is just above the line of keys, in the wood and on the market page.
pub fn news_line(screen: Str) -> Text {
  lines = screen.lines()
  keys = lines.find_where(line => line.contains("Tab root") or line.contains("↑↓ tree"))
    else panic("this page has no news")
  lines[keys - 1].trim()
}

// A window of 80 by 24 or larger.
pub data Window { extra_columns: u8, extra_rows: u8 }

pub fn Window.size(self) -> (Int, Int) { (80 + Int(@extra_columns), 24 + @extra_rows % 32) }

// The wood in any week, with every fungus at every root.
pub data Crowd {
  seed: u32,
  week: u8,
  heights: [u8; tree.plot_count],
  is_dying: [Bool; tree.plot_count],
  prices: [Price; tree.partner_count],
  stores: [u8; tree.partner_count],
}

pub fn Crowd.game(self) -> Game {
  var game = Game { app: App { ..App.new(@seed), page: :wood } }
  edit world = game.app.world
  world.week = @week
  for plot, edit one in world.trees {
    one.height = 1 + @heights[plot] % one.species.max_height
    if @is_dying[plot] { tree.kill_this_week(edit one) }
  }

  for who, edit one in world.fungi {
    one.network.add(grid.all.filter(cell => grid.row(cell) <= 6 and not world.soil.stones[cell]))
    one.asks = [some(@prices[who]); grid.cell_count]
    one.purse.phosphorus = @stores[who] % 41
  }

  game
}
