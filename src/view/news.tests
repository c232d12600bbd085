// The line of news, and its hints. What it says of `u` is in take_back.tests.
import /src/calendar
import /src/grid
import /src/news { Event, News }
import /src/tree { Tree }
import /src/vole { Vole }
import /src/world { player }
import ./game { Crowd, Game, Window, news_line, screen_after }

test "the line of news has the same place in the wood and on the market page" {
  var game = Game.at_oaks()
  screen = game.type_keys(each("ax", "axc"))
  expect news_line(screen).starts_with("2 threads are cut off")
  expect screen.lines()[22].trim_end() == " {news_line(screen)}"
}

test "a key that can't work says why" {
  expect screen_after("5").contains("Prices are set at roots")
  expect screen_after("f").contains("only come up in autumn")
  expect screen_after("x").contains("no thread to cut")
  expect screen_after("\r").contains("here already")
  expect screen_after("d".repeat(50) + "s".repeat(50) + "\r").contains("and you have 80")
}

test "f says so if there's no thread to fruit from, and takes no sugar" {
  var game = Game.at_oaks()
  expect game.type_keys(".".repeat(24)).contains("Sugar 166 ")

  screen = game.type_keys("f")
  expect news_line(screen)
    == "Each mushroom needs a joined thread of its own in the top row of soil."
  expect screen.contains("Sugar 166 ")
}

test "winning a tree's favor is news, and so is losing it" {
  var won = Game.at_oaks(), lost = Game.at_roots(3)
  expect news_line(won.type_keys("."))
    == "Oak 3 now favors you: you win its ties, and its roots take more."
  expect news_line(lost.type_keys(".".repeat(28))) == "Oak 3 no longer favors you."
}

test "a death is told while a thread is cut off" {
  var game = Game.new(11)
  screen = game.type_keys(".".repeat(42) + "ss\rwx.")
  expect screen.contains("Winter 8, year 1")
  expect screen.contains("Gale felled Hazel 2.") and screen.contains("1 thread cut off")
}

test "every tree that a gale fells in one week is named" {
  var game = Game.new(133)
  screen = game.type_keys(".".repeat(189))
  expect screen.contains("Winter 10, year 4")
  expect screen.contains("Gale felled Hazel 1, Birch 5, Birch 7.")
}

test "unpaid upkeep is told while a thread is cut off" {
  var game = Game.new(3)
  expect game.type_keys("wwww\rd\r" + "d".repeat(20) + "\rax").contains("for 24 threads")
  screen = game.type_keys(".")
  expect screen.contains("Sugar 0 ") and screen.contains("for 23 threads")
  expect screen.contains("Unpaid upkeep cost a thread.") and screen.contains("1 thread cut off")
}

test "a death stays up for three weeks, whatever lesser news follows it" {
  var game = Game.new(133)
  _ = game.type_keys(".".repeat(189))
  for _ in 0..2 {
    game.app.world.news.push(News { week: game.app.world.week, event: :bitten })
    expect game.type_keys(".").contains("Hazel 1, Birch 5, Birch 7")
  }

  screen = game.type_keys(".")
  expect screen.contains("A vole bit") and not screen.contains("Hazel 1")
}

test "a bite at a root names the tree" {
  var game = Game.at_roots(42)
  expect news_line(game.type_keys(".".repeat(9))) == "A vole bit your thread at a root of Oak 3."
}

test "a bite at a root is told while a thread is cut off" {
  var game = Game.at_roots(243)
  line = news_line(game.type_keys(".....dd\rax."))
  expect line.contains("A vole bit your thread at a root of Oak 3.")
  expect line.contains("1 thread cut off: m, Enter mends.")
}

test "a bite at a root is told, though another vole has just cut that root off" {
  var game = Game.at_roots(3533)
  expect news_line(game.type_keys("d".repeat(9) + "\r" + ".".repeat(14)))
    == "9 threads cut off: m, Enter mends. A vole bit your thread at a root of Birch 5."
}

test "a bite at a root is lesser news for its other two weeks" {
  var game = Game.at_roots(42)
  _ = game.type_keys(".".repeat(9))
  game.app.world.voles.clear()
  for _ in 0..2 {
    expect news_line(game.type_keys(".")) == "A vole bit your thread at a root of Oak 3."

    var troubled = Game { app: game.app }
    expect news_line(troubled.type_keys("ss\rwx"))
      .ends_with("cut off and withering. Press m, then Enter, to mend.")
  }

  expect not news_line(game.type_keys(".")).contains("vole")
}

fn number_before(line: Str, phrase: Str) -> Int? {
  (before, some(_)) = line.cut_text(phrase) else return none
  before.words().list().last_items(3).filter_map(word => word.to_int()).last()
}

type Cause = gale | shade

// How the line says that a tree died, if it does.
fn cause_told(line: Str, name: Str) -> Cause? {
  sentence = try line.split('.').first_where(part => "{part.replace(",", "")} ".contains("{name} "))
  if sentence.contains("felled") { return :gale }
  if sentence.contains("died in the shade") or sentence.contains("Shade killed") { return :shade }
  none
}

// Checks that a line names or counts each of a week's deaths, and gives both warnings if they
// apply.
fn check_bad_news(line: Str, dead: [Text], is_unpaid: Bool, cut_off: Size) {
  named = dead.count(name => cause_told(line, name) is not none)
  counted = number_before(line, " more died") else number_before(line, " dead") else 0
  expect named + counted == dead.size
  expect named > 0 or dead.is_empty()

  if is_unpaid {
    expect line.split('.')
      .any(part => part.lower_ascii().contains("upkeep") and part.contains("thread"))
  }

  expect (number_before(line, " cut") else 0) == cut_off
  if cut_off > 0 { expect line.contains(" m, ") and line.contains("Enter") }
}

// Checks that a line tells of a week's bites at roots, and names each tree once if there's room.
fn check_bites(line: Str, bitten: [Text], width: Size) {
  if bitten.is_empty() { return }
  told = line.split('.').first_where(part => part.contains("oot") and part.contains(" bit")) else ""
  expect not told.is_empty() and line.size <= width

  named = bitten.map(name => "{told.replace(",", "")} ".count("{name} "))
  has_room = "{line} at {bitten.join(", ")}".size <= width
  expect named.all(times => times == 1) or (named.sum() == 0 and not has_room)
}

// A death that's 0 weeks old was in the week just ended.
data Death { species: tree.Species, cause: Cause, weeks_old: u8 }

// Any mix of bad and lesser news.
data Trouble {
  deaths: [Death?; tree.plot_count],
  first_number: u8,
  is_unpaid: Bool,
  cut_off: u16,
  lesser: [u8; tree.plot_count],
  bitten_plots: List<tree.Plot> = [],  // at a root, in the week just ended
}

fn living_name(plot: tree.Plot) -> Text { "Birch {93 + plot}" }

fn Trouble.dead(self) -> List<(Text, Death)> {
  var dead = List<(Text, Death)>()
  for plot, entry in @deaths {
    some(death) = entry else continue
    name = Tree { number: 1 + @first_number % 90 + plot, species: death.species, plot }.name()
    dead.push((name, Death { ..death, weeks_old: death.weeks_old % 4 }))
  }

  dead
}

fn Trouble.game(self) -> Game {
  var game = Game {}
  edit wood = game.app.world
  wood.week = 30
  for (name, death) in @dead() {
    event: Event = if death.cause == :gale { :blown_down(name) } else { :starved(name) }
    wood.news.push(News { week: 29 - death.weeks_old, event })
  }

  if @is_unpaid { wood.news.push(News { week: 29, event: :died_back }) }
  for plot in @bitten_plots {
    wood.news.push(News { week: 29, event: :bitten_at_root(living_name(plot)) })
  }

  lesser: List<Event> = [:won_favor("Oak 99"), :lost_favor("Oak 99"), :starving("Oak 99"), :bitten]
  for choice in @lesser {
    wood.news.push(News { week: 29 - choice / 4 % 4, event: lesser[choice % 4] })
  }

  wood.news.sort_by(news => news.week)

  // The heart is in row 4, so none of these touches it.
  loose = grid.all.filter(cell => grid.row(cell) is not 3..=5 and not wood.soil.stones[cell])
  wood.fungi[player].network.add(loose.first_items(@cut_off))
  game
}

test "no mix of news hides a death, unpaid upkeep, a thread that's cut off or a bite at a root" (
  trouble: Trouble,
  window: Window,
) {
  // Drawn values seldom fill the line, so every death is also tried in one week.
  var at_once = trouble.deaths
  for edit entry in at_once { entry = entry.map(death => Death { ..death, weeks_old: 0 }) }
  tried = Trouble {
    ..trouble,
    deaths: each(trouble.deaths, at_once),
    bitten_plots: each(trouble.bitten_plots, []),
  }

  var game = tried.game()
  expect game.lines_in(80) == game.lines_in(119)

  size = each((80, 24), window.size())
  game.session.resize(size)
  line = news_line(game.type_keys(""))
  latest = tried.dead().filter(((_, death)) => death.weeks_old == 0).map(((name, _)) => name)
  check_bad_news(line, latest, tried.is_unpaid, game.app.me().network.cut_off_cells().size)
  check_bites(
    line,
    Set.of(tried.bitten_plots).keys().map(living_name),
    min(size.0 / 40, 5) * 40 - 1,
  )
  if not tried.is_unpaid { expect not line.lower_ascii().contains("upkeep") }

  for (name, death) in tried.dead() {
    if cause_told(line, name) is some(cause) {
      expect cause == death.cause and death.weeks_old < 3
      expect death.weeks_old == 0 or latest.all(other => cause_told(line, other) is not none)
    } else if death.weeks_old < 3 {
      // A name is left out only for want of room.
      expect "{line} Shade killed Hazel 99.".size >= min(size.0 / 40, 5) * 40
    }
  }
}

test "the fullest line still names a tree, and a wider picture names more" {
  shaded = Death { species: :hazel, cause: :shade, weeks_old: 0 }
  trouble = Trouble {
    deaths: [some(shaded); 7],
    first_number: 10,
    is_unpaid: true,
    cut_off: 123,
    lesser: [0; 7],
  }

  var game = trouble.game()
  expect news_line(game.type_keys(""))
    == "Unpaid upkeep: -1 thread. 123 cut off: m, Enter. Shade killed Hazel 11. +6 dead"

  game.session.resize((160, 24))
  expect news_line(game.type_keys(""))
    == "Unpaid upkeep cost a thread. 123 threads cut off: m, Enter mends. Shade killed "
      + "Hazel 11, Hazel 12, Hazel 13, Hazel 14, Hazel 15, Hazel 16, Hazel 17."
}

test "a bite at a root gives up its tree's name before any of the dead does" {
  shaded = Death { species: :hazel, cause: :shade, weeks_old: 0 }
  (dead, is_unpaid, cut_off, line) = each(
    (1, false, 3, "3 cut off: m, Enter mends. Root bitten at Birch 93. Shade killed Hazel 11."),
    (3, false, 3, "3 cut off: m, Enter. Root bit. Shade killed Hazel 11, Hazel 12, Hazel 13."),
    (1, true, 3, "Unpaid upkeep: -1 thread. 3 cut off: m, Enter. Root bit. Shade killed Hazel 11."),
    (
      7,
      true,
      123,
      "Upkeep: -1 thread. 123 cut: m, Enter. Root bit. Shade killed Hazel 11. +6 dead",
    ),
  )

  var deaths: [Death?; tree.plot_count] = [none; 7]
  for plot in 0..dead { deaths[plot] = shaded }
  trouble = Trouble {
    deaths,
    first_number: 10,
    is_unpaid,
    cut_off: u16(cut_off),
    lesser: [0; 7],
    bitten_plots: [0],
  }

  var game = trouble.game()
  expect news_line(game.type_keys("")) == line
}

// The trees at whose roots a vole took a thread that began the week joined. A vole that has just
// arrived still has all of its 14 weeks.
fn trees_bitten(before: world.World, now: world.World) -> List<Text> {
  gnawed = now.voles.filter(one => one.weeks_left < 14).map(one => one.cell)
  lost = gnawed.filter(cell => before.fungi[player].network.is_joined(cell))
  now.trees.filter(one => one.roots().any(root => lost.has(root))).map(one => one.name())
}

// This goes by what became of the trees and the threads, and not by the wood's own list of news.
// Returns how many trees died, and whether upkeep went unpaid.
fn check_weeks_news(line: Str, before: world.World, now: world.World) -> (Size, Bool) {
  me = before.fungi[player]
  dead = before.trees.filter(one => now.trees[one.plot].number != one.number)
  income = now.last_week.sales.sum(sale => if sale.seller == player { sale.price } else { 0 })
  is_unpaid = me.purse.sugar + income + 1 < me.upkeep()
  cut_off = now.fungi[player].network.cut_off_cells().size
  check_bad_news(line, dead.map(one => one.name()), is_unpaid, cut_off)
  check_bites(line, trees_bitten(before, now), 79)
  (dead.size, is_unpaid)
}

test "every week of a careless player's game tells its bad news" {
  set_time_limit(120s)

  var game = Game.new(each(3, 11, 133))
  var deaths = 0, unpaid_weeks = 0
  for week in 0..calendar.total_weeks - 1 {
    // It spends all that it can on threads to the right, and cuts one.
    if week % 4 == 0 {
      game.app.cursor = game.app.me().network.joined_cells().max_by(grid.column) else panic("none")
      _ = game.type_keys(if week % 24 == 20 { "d\rd\rax" } else { "d\rd\rw\rs\rd\rd\r" })
    }

    before = copy game.app.world
    line = news_line(game.type_keys("."))
    (dead, is_unpaid) = check_weeks_news(line, before, game.app.world)
    deaths += dead
    if is_unpaid { unpaid_weeks += 1 }
  }

  expect deaths > 0 and unpaid_weeks > 0
}

// Half of the voles that start beside a root step onto it. A crowd's upkeep often can't be paid.
test "whatever else a week brings, it tells of each bite at a root, and of no other as one" (
  crowd: Crowd,
  voles: [u8; tree.plot_count],
  sugar: u8,
  is_cut: Bool,
) {
  set_time_limit(120s)

  var game = crowd.game()
  edit wood = game.app.world
  wood.fungi[player].purse.sugar = sugar
  if is_cut {
    wood.fungi[player].network.add(
      grid.all.filter(cell => grid.row(cell) >= 8 and not wood.soil.stones[cell])
    )
  }

  for plot, count in voles {
    for root in tree.root_sites(plot)[..count % 3] {
      wood.voles.push(Vole { cell: root - 1, heading: 1 })
    }
  }

  before = copy wood
  line = news_line(game.type_keys("."))
  _ = check_weeks_news(line, before, game.app.world)
  if trees_bitten(before, game.app.world).is_empty() {
    expect not line.contains("Root") and not line.contains("at a root of")
  }

  // The market page has its own hints, but the same news.
  if line.contains(" bit") { expect news_line(game.type_keys("c")) == line }
}

test "the market page's hint doesn't say to press Space, and the wood's still does" {
  var game = Game.at_oaks()
  expect game.type_keys("c").contains("Paused. Press . to pass one week, or c to go back")
  expect news_line(game.type_keys("c"))
    == "Paused. Space lets the weeks run, and . passes just one."
}

// The hint in the wood, and then on the market page.
fn hints(edit game: Game) -> (Text, Text) {
  in_wood = news_line(game.type_keys(""))
  (in_wood, news_line(game.type_keys("c")))
}

test "a hint on the market page names only keys that work there, and fits" {
  var seen = Set<Text>()
  for (keys, week, store) in [
    ("", 0, 0),
    ("wa\r", 0, 0),
    ("wa\r", 24, 40),
    ("wa\r", 0, 40),
    ("wa\r ", 36, 40),
    ("wa\rdd\r ", 0, 0),
    ("wa\r ", 0, 40),
  ] {
    var game = Game.new(28)
    _ = game.type_keys(keys)
    edit wood = game.app.world
    (wood.week, wood.fungi[player].purse.phosphorus) = (week, store)
    wood.fungi[player].mushrooms = List.filled_by(grid.columns - 1, column => column)
    if keys == "wa\r" { wood.soil.deposits = [0; grid.cell_count] }

    (in_wood, on_page) = hints(edit game)
    words = on_page.split_in(ascii_set(" ,.:")).list()
    expect not ["Space", "Tab", "Enter", "f", "x", ">"].any(key => words.has(key))
    expect on_page.words().first() == in_wood.words().first() and on_page.ends_with(".")
    expect game.lines_in(80) == game.lines_in(119)
    if week == 24 { expect on_page.contains("for 420 sugar") }
    seen.add(in_wood)
  }

  // That was every hint.
  expect seen.size == 7
}
