import random
import ./calendar
import ./rival
import ./tree { Tree }
import ./view/game { Crowd, Game, Window, news_line, screen_after, words_of_line }
import ./view/market_page as market_tests { chosen_name, listing }
import ./world { player }

test "a first sale: go to a root, grow to it, set a price and pass a week" {
  var game = Game {}
  game.app.world.fungi[player].purse.phosphorus = 5
  expect game.type_keys("").contains("Find a customer")
  cost =
    game.type_keys("\t").cut_text("Grow for ").1?.words().first()?.to_int() else panic("no cost")
  expect game.type_keys("\r").contains("Sugar {80 - cost} ")
  expect game.type_keys("3.").contains("♥You 3 sold 2")
}

test "+ and - stop at the ends of the range, and 0 closes a root" {
  expect screen_after("\t\r+").contains("You 5 ")
  expect screen_after("\t\r9+").contains("You 9 ")
  expect screen_after("\t\r1-").contains("You 1 ")
  expect screen_after("\t\r0").contains("No offers")
  expect screen_after("\t\r0+").contains("You 4 ")
}

test "Tab visits every root, and Shift-Tab goes back" {
  var game = Game {}, visited = Set<Int>()
  roots = game.app.world.trees.flat_map(tree => tree.roots())
  for _ in roots {
    _ = game.type_keys("\t")
    visited.add(game.app.cursor)
  }

  expect visited.size == roots.size and roots.all(root => visited.has(root))
  expect screen_after("\t\t\x1b[Z") == screen_after("\t")
}

test "a thread can be cut, found and mended" {
  var game = Game {}
  expect game.type_keys("w\rw\rsx").contains("1 thread is cut off")
  expect game.type_keys("m").contains("Mend for")
  expect game.type_keys("\rm").contains("Nothing is cut off")
}

test "a price stays with its root through a cut" {
  var game = Game {}
  expect game.type_keys("\t\r7x").contains("No offers")
  expect game.type_keys("\r").contains("You 7 ")
}

test "a key that passes a week does just that, with both rivals playing" {
  var game = Game {}
  _ = game.type_keys("\t\r")
  var expected = copy game.app.world
  for _ in 0..10 { rival.play_week(edit expected) }
  _ = game.type_keys(".".repeat(10))

  world = game.app.world
  expect world.trees == expected.trees and world.fungi == expected.fungi
  expect world.soil == expected.soil
}

test "the header shows a week's income, with foraging and less upkeep" {
  var game = Game {}
  edit me = game.app.world.fungi[player]
  me.network.add(List.filled_by(24, column => grid.at(column, 4)))
  expect game.type_keys(".").contains("Sugar 77 -3 ")

  // This joins a root, which passes two units at 4.
  game.app.world.fungi[player].network.add([1, 2, 3].map(row => grid.at(22, row)))
  game.app.world.fungi[player].purse.phosphorus = 40
  expect game.type_keys(".").contains("Sugar 82 +5 ")
}

test "weeks pass only while the game runs, and fits its window" {
  var game = Game {}
  game.wait(20)
  expect game.app.world.week == 0
  _ = game.type_keys(" ")
  game.wait(18)
  expect game.app.world.week == 1
  _ = game.type_keys(">")
  game.wait(10)
  expect game.app.world.week == 3

  game.session.resize(each((79, 24), (80, 23)))
  game.wait(20)
  expect game.app.world.week == 3 and game.type_keys("").contains("needs a window")
}

test "time stands still on the help and the market page, and while it asks about leaving" {
  var game = Game {}
  _ = game.type_keys(". " + each("?", "c", "q"))
  game.wait(40)
  expect game.app.world.week == 1
}

test "the game ends on the ledger, which names the winners" {
  var won = Game {}, lost = Game {}
  expect won.finish(101).contains("you win")
  expect lost.finish(99).contains("a tie between Agaric and Amethyst")
  lost.app.world.fungi[2].score += 1
  expect lost.type_keys("").contains("and Amethyst wins")
}

test "a finished wood can't be changed, and only then does n start another" {
  var game = Game {}
  _ = game.type_keys("n")
  expect game.app.seed == 1

  _ = game.finish(0)
  before = copy game.app.world.fungi
  expect game.type_keys("l\t\r7. ").contains("The game is over")
  game.wait(40)
  expect game.app.world.fungi == before
  expect game.type_keys("n").contains("Spring 1, year 1") and game.app.seed == 2
}

test "the game opens on its help, which any key leaves" {
  var game = Game { app: App.new(5) }
  expect game.type_keys("").contains("seed 5")
  expect game.type_keys("\r").contains("Sugar 80 ")
  expect game.type_keys("?").contains("You are the golden fungus")
}

test "q asks before it ends a game that's under way" {
  var game = Game {}
  expect game.type_keys(".q").contains("Leave this wood?")
  expect not game.type_keys("n").contains("Leave this wood?") and not game.session.has_quit()
  _ = game.type_keys("qy")
  expect game.session.has_quit()
}

test "q doesn't ask before a week has passed, or once the game is over, in any window" {
  var game = Game.new(3)
  if each(false, true) { _ = game.finish(0) }
  game.session.resize(each((80, 24), (1, 1)))
  _ = game.type_keys("q")
  expect game.session.has_quit()
}

test "q asks in a window that's too small, and the question outlasts a change of size" {
  var game = Game.new(3)
  _ = game.type_keys(".")
  game.session.resize((60, 20))
  expect game.type_keys("q").contains("Leave this wood?") and not game.session.has_quit()
  _ = game.type_keys(".")
  game.session.resize((80, 24))
  screen = game.type_keys("")
  expect screen.contains("Spring 2,") and not screen.contains("Leave this wood?")

  game.session.resize((60, 20))
  _ = game.type_keys("q")
  game.session.resize((80, 24))
  expect game.type_keys("").contains("Leave this wood?") and not game.session.has_quit()
  _ = game.type_keys("y")
  expect game.session.has_quit()
}

test "y is needed even where the question can't be shown" {
  var game = Game.new(3)
  _ = game.type_keys(".")
  game.session.resize(each((1, 1), (0, 0)))
  _ = game.type_keys("q")
  expect not game.session.has_quit()
  _ = game.type_keys("y")
  expect game.session.has_quit()
}

test "keeping the game in a small window leaves the screen as it was" {
  var game = Game.new(3)
  before = game.type_keys(". " + each("f", "l", "c", "?"))
  game.session.resize((60, 20))
  _ = game.type_keys("q" + each("n", "q", "l", " ", "\x1b"))
  game.session.resize((80, 24))
  expect game.type_keys("") == before and not game.session.has_quit()
}

test "a full window asks about leaving in the wood, whichever page was open" {
  var game = Game.new(3)
  wood = game.type_keys(".")
  _ = game.type_keys(each("l", "c", "?"))
  game.session.resize(each((80, 24), (60, 20)))
  _ = game.type_keys("q")
  game.session.resize((80, 24))
  expect game.type_keys("").contains("Leave this wood?")
  expect game.type_keys("").contains("y quit  n keep playing")

  // If it was asked there, the wood is where the game goes on.
  expect game.type_keys("nqn") == wood
}

type Move = key(u8) | window(u8) | last_week

test "in any window, a game under way ends only at q and then y" (moves: List<Move>) {
  set_time_limit(120s)

  keys = "qqqyy..nlc?w \r".char_list()
  windows = [(60, 20), (80, 24), (1, 1), (79, 24), (80, 23), (130, 45)]
  var game = Game {}, size = each((60, 20), (80, 24)), is_asking = false
  _ = game.type_keys(each(".", ""))
  game.session.resize(size)
  for move in moves.first_items(30) {
    var should_quit = false
    match move {
      :window(choice) => {
        size = windows[choice % windows.size]
        game.session.resize(size)
      }
      :last_week => if not is_asking and not game.app.world.is_over() {
        game.app.world.week = calendar.total_weeks - 1
      }
      :key(choice) => {
        (key, before) = (keys[choice % keys.size], copy game.app)
        _ = game.type_keys("{key}")

        // Neither an answer nor a key in a small window is also a move.
        if is_asking or size.0 < 80 or size.1 < 24 {
          now = game.app
          expect now.world.week == before.world.week and now.world.fungi == before.world.fungi
          expect now.cursor == before.cursor and now.is_paused == before.is_paused
        }

        is_under_way = 0 < before.world.week < calendar.total_weeks
        should_quit = if is_asking { key == 'y' } else { key == 'q' and not is_under_way }
        is_asking = not is_asking and key == 'q'
      }
    }

    screen = game.type_keys("")
    expect game.session.has_quit() == should_quit
    if should_quit { return }
    if size != (1, 1) { expect screen.contains("Leave this wood?") == is_asking }
  }
}

type Step = key(u8) | weeks(u8) | resize(columns: u8, rows: u8)

test "no keys or window size break the screen, or the player's ledger" (
  seed: u32,
  steps: List<Step>,
) {
  keys = "wasdd\t\t\r\r\r019+-xmflcc.?n> \x1buu".char_list()
  var game = Game { app: App.new(seed) }
  for step in steps.first_items(20) {
    match step {
      :key(choice) => _ = game.type_keys("{keys[choice % keys.size]}")
      :weeks(count) => for _ in 0..count % 16 { game.app.next_week() }
      :resize(columns, rows) => game.session.resize((columns, rows % 64))
    }

    _ = game.type_keys("")
    expect game.app.me().purse.sugar == 80 + game.app.me().ledger.balance()
  }
}

test "a seller with nothing in store is marked, so that its low price doesn't seem passed over" {
  var game = Game {}
  game.app.world.soil.deposits = [0; grid.cell_count]
  expect game.type_keys("\t\r1.").contains("You 1 ran out")
}

test "a seedling isn't shown to have bought what the tree before it did" {
  var game = Game {}
  game.app.world.fungi[player].purse.phosphorus = 5
  _ = game.type_keys("\t\t\r")
  plot = game.app.world.root_owner(game.app.cursor) else panic("Tab goes to a root")
  game.app.world.trees[plot].hungry_weeks = 99

  screen = game.type_keys(".")
  expect screen.contains("has died in the shade") and screen.contains(" +9  Phosphorus")
  expect not screen.contains("+8")
  expect screen.contains("You 4 sold 0")
}

// The number after a + that's in the sky just right of a trunk, at 80 by 24.
fn paid_over(screen: Str, trunk: grid.Column) -> Int {
  for line in screen.lines()[1..9] {
    label = line.pad_end(80).char_list()[2 * trunk + 1..].map(char => "{char}").join("")
    rest = label.strip_prefix("+") else continue
    return rest[..rest.skip(0, ascii_set("0123456789"))].to_int() else panic("a + has a number")
  }

  0
}

// The units that each fungus is said to have sold to the tree under the cursor, at 80 by 24.
fn sold_by_name(screen: Str) -> List<(Text, Int)> {
  screen.lines()[21].split_text("  ").filter_map(part => {
    [name, _, outcome, units] = part.trim().trim_prefix("♥").words().list() else return none
    if not world.names.has(name) { return none }
    (Text(name), if outcome == "sold" { units.to_int() else panic("sold has a number") } else { 0 })
  })
}

test "what each tree is shown to have bought and paid is what the ledgers say" (crowd: Crowd) {
  var game = crowd.game()
  _ = game.type_keys(".")

  // The ledgers began this week empty.
  for buyer in copy game.app.world.trees {
    accounts = game.app.world.fungi.map(one => copy one.ledger.accounts.get(buyer.number))
    game.app.cursor = buyer.roots()[0]
    screen = game.type_keys("")
    expect paid_over(screen, buyer.trunk()) == (accounts[player]?.earned else 0)

    sellers = tree.partners.filter(who => {
      buyer.roots().any(root => game.app.world.fungi[who].network.is_joined(root))
    })

    expect sold_by_name(screen)
      == sellers.map(who => (Text(world.names[who]), Int(accounts[who]?.units else 0)))
  }
}

test "the last bid at a busy tree isn't cut off by the edge of the smallest window" {
  crowd = Crowd {
    seed: 1,
    week: 0,
    heights: [15; 7],
    is_dying: [false; 7],
    prices: [5, 5, 5],
    stores: [0, 0, 0],
  }

  var game = crowd.game()
  tall = game.app.world.trees.first_where(one => one.roots().size == 3) else panic("one is tall")
  game.app.cursor = tall.roots()[0]
  game.app.world.soil.deposits = [0; grid.cell_count]
  expect game.type_keys(".x").contains("Amethyst 5/5/5 ran out")
}

// The picture is the same size up to 119 columns, so a window that wide only adds margins.
test "the smallest window shows all that a wider one does" (crowd: Crowd, choices: List<u8>) {
  set_time_limit(120s)

  // The longest lines are about the tree with the most roots, and sellers that have run out.
  var game = Crowd { ..crowd, stores: each(crowd.stores, [0, 0, 0]) }.game()
  edit busiest = game.app.world.trees.max_by(one => one.species.max_height) else panic("no trees")
  busiest.height = busiest.species.max_height
  game.app.cursor = busiest.roots()[0]
  game.app.world.missed[busiest.plot] = tree.partners
  _ = game.type_keys("x")
  expect game.lines_in(80) == game.lines_in(119)

  keys = "\t\r.xmf5lcc?q".char_list()
  for choice in choices.first_items(12) {
    _ = game.type_keys("{keys[choice % keys.size]}")
    expect game.lines_in(80) == game.lines_in(119)
  }
}

// The price of a mushroom on the line of keys, if it has one.
fn price_shown(screen: Str) -> Int? {
  (_, some(rest)) = screen.cut_text("f fruit for ") else return none
  rest.words().first()?.to_int()
}

test "the next mushroom's price is shown, and stays through bad news" {
  var game = Game.new(3)
  autumn = game.type_keys(".".repeat(24))
  expect autumn.contains("Autumn 1,") and price_shown(autumn) == 30
  expect game.type_keys("wwww\r").contains("Sugar 91 ")

  fruited = game.type_keys("f")
  expect fruited.contains("Sugar 61 ") and price_shown(fruited) == 40
  cut = game.type_keys("ssx")
  expect cut.contains("2 threads are cut off") and price_shown(cut) == 40
}

test "a mushroom's price is shown until autumn ends" {
  var game = Game.new(3)
  autumn = game.type_keys(".".repeat(35))
  expect autumn.contains("Autumn 12,") and price_shown(autumn) == 30
  winter = game.type_keys(".")
  expect winter.contains("Winter 1,") and price_shown(winter) is none
}

// The sugar that f takes from a player who can pay, and has threads to fruit from. It's none if f
// raises nothing even then.
fn sugar_taken_by_f(take app: App) -> Int? {
  var game = Game { app }
  edit wood = game.app.world
  wood.fungi[player].network.add(grid.all.filter(cell => not wood.soil.stones[cell]))
  wood.fungi[player].purse.sugar = 1000
  _ = game.type_keys("f")
  left = game.app.me().purse.sugar
  if left < 1000 { 1000 - left } else { none }
}

test "the wood shows a price just when f can raise a mushroom, and it's what f takes" (
  crowd: Crowd,
  standing: u8,
  window: Window,
  choices: List<u8>,
) {
  set_time_limit(120s)

  // Any week, and the weeks just before an autumn begins, an autumn ends and the game ends.
  var game = crowd.game()
  game.app.world.week = each(Int(crowd.week), 23, 35, calendar.total_weeks - 1)
  edit me = game.app.world.fungi[player]
  (me.purse.sugar, me.mushrooms) = (500, List.filled_by(standing % 25, column => column))

  // These are cut off, so there's always bad news.
  me.network.add(
    grid.all.filter(cell => grid.row(cell) == 10 and not game.app.world.soil.stones[cell])
  )

  // The first key always passes a week.
  keys = "..ffwasd\t\rxm5lq".char_list()
  for choice in [0] + choices.first_items(10) {
    _ = game.type_keys("{keys[choice % keys.size]}")
    taken = sugar_taken_by_f(game.app)
    for size in [window.size(), (80, 24)] {
      game.session.resize(size)
      expect price_shown(game.type_keys("")) == taken
    }

    if game.session.has_quit() { return }
  }
}

test "the dearest mushroom's price leaves room for all the keys" {
  var game = Game {}
  game.app.world.week = 24
  game.app.world.fungi[player].mushrooms = List.filled_by(grid.columns - 1, column => column)
  expect game.lines_in(80).last()
    == "Tab root Enter grow 1-9 price f fruit for 420 Space go c market l ledger ? help"
}

test "the help explains the market page, down to its last line" {
  help = screen_after("?")
  expect help.contains("the market page") and help.contains("pledge ⚑")
  expect help.contains("so that others can't buy first") and help.contains("Enter go to the wood")
}

fn Game.threads(self) -> Size { grid.all.count(cell => @app.me().network.has(cell)) }

test "u takes back a costly slip, and leaves no trace of it in the ledger" {
  var game = Game.new(28)
  expect game.type_keys("w" + "a".repeat(12) + "\r").contains("Sugar 24 ")

  screen = game.type_keys("u")
  expect screen.contains("Sugar 80 ") and game.threads() == 1
  expect screen.contains("Hazel 1,") and screen.contains("Grow for 56")

  ledger = game.type_keys("l")
  expect ledger.contains("no partnerships yet") and ledger.contains("Out: 0 on threads")
}

test "u passes over a refused key, and goes back as far as the start of the week" {
  var game = Game.at_oaks()
  second = game.app.cursor
  expect game.type_keys("\r").contains("here already")
  expect game.type_keys("u").contains("Sugar 71 ")
  expect game.app.me().network.is_joined(second - 2) and not game.app.me().network.has(second)
  expect game.type_keys("u").contains("Sugar 80 ")

  screen = game.type_keys("u")
  expect screen.contains("Sugar 80 ") and news_line(screen).contains("nothing to take back")
}

test "u takes back a cut" {
  var game = Game.at_oaks(), left_cut = Game.at_oaks()
  expect game.type_keys("ax").contains("2 threads are cut off")

  screen = game.type_keys("u")
  expect screen.contains("Sugar 66 ") and not screen.contains("cut off")
  expect game.type_keys(".").contains("Sugar 75 ")
  expect left_cut.type_keys("ax.").contains("Sugar 67 ")
}

test "u takes back a mend, but not last week's cut" {
  var game = Game.at_oaks()
  broken = game.type_keys("ax.m")
  cut_off = game.app.me().network.cut_off_cells()
  expect broken.contains("Spring 2,") and broken.contains("Sugar 67 ") and cut_off.size == 2
  expect game.type_keys("\r").contains("Sugar 63 ")
  expect news_line(game.type_keys("u")) == "Took back threads that cost 4."
  expect game.type_keys("z") == broken  // z only clears the reply.

  screen = game.type_keys("u")
  expect screen.contains("Sugar 67 ") and screen.contains("nothing to take back")
  expect game.app.me().network.cut_off_cells() == cut_off
}

test "u on the market page takes back a tree's price, and then one that was set in the wood" {
  var game = Game.at_oaks()
  expect listing(game.type_keys("6c2"), 3).prices.starts_with("You (2)/2 ")

  screen = game.type_keys("u")
  expect chosen_name(screen) == "Oak 4" and listing(screen, 3).prices.starts_with("You (4)/6 ")
  expect listing(game.type_keys("u"), 3).prices.starts_with("You (4)/4 ")
}

test "u in the wood takes back a pledge, past a price that changed nothing" {
  var game = Game.at_oaks(), kept = Game.at_oaks()
  screen = game.type_keys("c7dd7cu")
  expect screen.contains("⚑1") and screen.contains("You 7 ")
  expect game.type_keys(".").contains("Sugar 78 ")
  expect kept.type_keys("c7dd7c.").contains("Sugar 81 ")
}

test "the moves of a week that the clock has passed stand" {
  var game = Game.at_oaks()
  _ = game.type_keys(" ")
  game.wait(18)
  screen = game.type_keys(" u")
  expect screen.contains("Spring 2,") and screen.contains("Sugar 75 ") and game.threads() == 4
  expect news_line(screen).contains("nothing to take back")
}

test "u leaves the clock running at its speed, and doesn't put off the week's end" {
  var game = Game.at_oaks()
  _ = game.type_keys(" >")
  game.wait(4)
  expect game.type_keys("u").contains("Sugar 71 ")
  game.wait(1)
  expect game.app.world.week == 1
}

test "u takes nothing back on the ledger or the help, as an answer, or in a small window" {
  var game = Game.at_oaks()
  _ = game.type_keys(".7")
  (keys, size) = each(("l", (80, 24)), ("?", (80, 24)), ("q", (80, 24)), ("", (60, 20)))
  _ = game.type_keys(keys)
  game.session.resize(size)
  _ = game.type_keys("u")
  expect game.app.me().asks[game.app.cursor] == 7

  game.session.resize((80, 24))
  expect game.type_keys("\x1bu").contains("You 4 ")
}

test "u does nothing once the game is over, and doesn't reach it from the next" {
  var game = Game.at_oaks()
  _ = game.finish(0)
  ended = game.type_keys(each("l", "lc"))
  expect game.type_keys("u") == ended
  expect game.type_keys("nu").contains("nothing to take back") and game.threads() == 1
}

// It's autumn, with 91 sugar, and the last move grew the only thread in the top row.
fn Game.in_autumn() -> Game {
  var game = Game.new(3)
  _ = game.type_keys(".".repeat(24) + "wwww\r")
  game
}

test "u doesn't take back a mushroom, or the thread that it needs" {
  var game = Game.in_autumn()
  screen = game.type_keys("fu")
  expect screen.contains("Sugar 61 ") and news_line(screen).contains("a mushroom needs its threads")
  expect game.app.me().score == 1 and game.threads() == 5
  expect game.type_keys("u") == screen
}

test "u takes back the moves on both sides of a mushroom that doesn't need them" {
  var game = Game.in_autumn(), plain = Game.in_autumn()
  _ = game.type_keys(".c7dcd\rafx")
  expect news_line(game.type_keys("u")) == "Took back a cut."
  expect news_line(game.type_keys("u")).ends_with(" Mushrooms stay.")
  expect game.type_keys("uuz") == plain.type_keys(".f")
  expect game.app.me() == plain.app.me() and game.app.me().score == 1
  expect game.app.world.pledges.sum() == 0
  expect game.type_keys("u").contains("nothing to take back")
}

test "a mushroom on a thread that's taken back stands where f would have put it" {
  var game = Game.in_autumn(), plain = Game.in_autumn()
  _ = game.type_keys("d\rf")
  expect game.app.me().mushrooms == [18]
  expect game.type_keys("uz") == plain.type_keys("df")
  expect game.app.me().mushrooms == [17] and game.app.me() == plain.app.me()
}

test "a thread stands if only the second of two mushrooms needs it" {
  var game = Game.in_autumn()
  _ = game.type_keys("d\rff")
  before = copy game.app.me()
  expect game.type_keys("u").contains("a mushroom needs its threads")
  expect game.app.me() == before and before.score == 2
}

test "u doesn't raise a mushroom that was refused for want of the sugar that it gives back" {
  var game = Game.in_autumn()
  expect game.type_keys("d".repeat(22) + "\rf").contains("That costs 30 sugar")
  expect game.type_keys("u").contains("Sugar 91 ") and game.app.me().score == 0
}

// A key, and all that decides what it acts on.
data Stroke { page: Page, cursor: grid.Cell, chosen: tree.Plot, key: Key }

// The wood after these keys, none of which is u.
fn replayed(start: world.World, strokes: [Stroke]) -> world.World {
  var app = App { seed: 0, world: start, cursor: 0 }
  for stroke in strokes {
    (app.page, app.cursor, app.chosen) = (stroke.page, stroke.cursor, stroke.chosen)
    _ = press(edit app, stroke.key, :plain, true)
  }

  app.world
}

fn is_same_wood(a: world.World, b: world.World) -> Bool {
  (a.week, a.pledges) == (b.week, b.pledges)
    and a.fungi == b.fungi
    and a.fungi[player].ledger.accounts.keys() == b.fungi[player].ledger.accounts.keys()
    and a.trees == b.trees
    and a.soil == b.soil
    and a.news == b.news
    and a.rng.stand_in() == b.rng.stand_in()
}

type Outcome = taken_back | past_mushroom | needed | nothing

// Presses random keys from the middle of an autumn. Each u has to leave the wood that the week's
// keys would have made without the last move, and say what that was. Returns what came of each.
fn check_against_replay(seed: u32, key_count: Size) -> List<Outcome> {
  var app = App { ..App.new(seed), page: :wood }, rng = random.new(seed), outcomes = List<Outcome>()
  (app.world.week, app.world.fungi[player].purse.sugar) = (30, 2000)
  for column in [17, 22] {
    app.world.grow(player, grid.at(column, 0)) catch _ { panic("it can pay") }
  }

  var start = copy app.world, strokes = List<Stroke>()

  keys = "asd\t\r\r\r\r\rxxmffff074+- >uuuuuu".char_list()
  for _ in 0..key_count {
    // Keeping to a few cells by the surface makes moves and mushrooms depend on each other.
    if rng.chance(0.5) { app.cursor = grid.at(rng.between(15, 19), rng.below(2)) }
    app.page = if rng.chance(0.2) { :market } else { :wood }
    char = if rng.chance(0.04) { '.' } else { keys[rng.below(keys.size)] }
    key: Key = match char {
      '\t' => :tab
      '\r' => :enter
      else => :char(char)
    }

    before = copy app
    _ = press(edit app, key, :plain, true)
    if char == '.' {
      (start, strokes) = (app.world, [])
    } else if char != 'u' {
      if not is_same_wood(app.world, before.world) {
        strokes.push(Stroke {
          page: before.page,
          cursor: before.cursor,
          chosen: before.chosen,
          key,
        })
      }
    } else {
      last_move = copy strokes.last_where(stroke => stroke.key != :char('f'))
      outcome = drop_last_move(start, edit strokes, before.me().score)
      expect is_same_wood(app.world, replayed(start, strokes))
      said = status.message(app, 79)
      is_refusal = said.style == palette.ink(palette.bad)
      expect is_refusal == (outcome is :needed | :nothing)
      if last_move is some(stroke) and not is_refusal {
        refund = app.me().purse.sugar - before.me().purse.sugar
        expect said.text
          == "Took back {describe(stroke, app.world, refund)}."
            + if outcome == :past_mushroom { " Mushrooms stay." } else { "" }
      }

      expect (app.page, app.cursor, app.chosen) == (before.page, before.cursor, before.chosen)
      expect (app.is_paused, app.pace) == (before.is_paused, before.pace)
      outcomes.push(outcome)
    }

    expect app.me().score >= before.me().score
    if char != 'u' {
      expect not status.message(app, 79).text.contains("Took back")
    }
  }

  outcomes
}

// What a move was, going by its key and by the sugar that came back with it.
fn describe(stroke: Stroke, wood: world.World, refund: Int) -> Text {
  match (stroke.page, stroke.key) {
    (:market, :char('a' | 'd')) => "a change of pledge at {wood.trees[stroke.chosen].name()}"
    (:market, _) => "a price at {wood.trees[stroke.chosen].name()}"
    (_, :enter) => "threads that cost {refund}"
    (_, :char('x')) => "a cut"
    else => {
      owner = wood.trees.first_where(one => one.roots().has(stroke.cursor)) else panic("no root")
      "a price at {owner.name()}"
    }
  }
}

// Leaves the strokes alone if there's no move among them, or if it would cost a point.
fn drop_last_move(start: world.World, edit strokes: List<Stroke>, score: Size) -> Outcome {
  last = strokes.find_last_where(stroke => stroke.key != :char('f')) else return :nothing
  without = strokes[..last] + strokes[last + 1..]
  if replayed(start, without).fungi[player].score < score { return :needed }
  strokes = without
  if last < strokes.size { :past_mushroom } else { :taken_back }
}

test "after u, the wood is as if that move had never been made" (seed: u32) {
  set_time_limit(120s)

  _ = check_against_replay(seed, 120)
}

test "the random keys reach every outcome of u" {
  set_time_limit(120s)

  outcomes = [1, 2, 3, 4, 5, 6].flat_map(seed => check_against_replay(u32(seed), 120))
  expect Outcome.all.all(outcome => outcomes.has(outcome))
}

test "the help names u, and still has the keys that share a line to make room" {
  help = screen_after("?")
  expect words_of_line(help, "1-9, + -").ends_with(" u take back a move")
  expect words_of_line(help, "f ").ends_with(" l, ? ledger, this page")
}

test "nobody has run out before a week has passed, or at a price that the tree won't pay" {
  var game = Game.at_oaks()
  expect game.type_keys("").contains("You 4 sold 0")
  expect game.type_keys("9.").contains("You 9 sold 0")
  expect game.type_keys("4").contains("You 4 sold 0")
}

test "I ran out at a tree that would have bought, whatever I do this week" {
  var game = Game.at_oaks()
  expect game.type_keys(".").contains("You 4 ran out")
  expect game.type_keys("9").contains("You 9 ran out")
  expect game.type_keys("x\r").contains("You 9 ran out")
  expect game.type_keys("uuu").contains("You 4 ran out")
}

test "I haven't run out where a rival beat me" {
  var game = Game.at_roots(18)
  screen = game.type_keys("d".repeat(9) + "\r" + ".".repeat(16))
  expect screen.contains("Phosphorus 0/40") and game.bought(4) == List.filled(4, Text("Amethyst 4"))
  expect screen.contains("Birch 5,") and screen.contains("You 4 sold 0")
}

test "I haven't run out at a seedling, though I did at the tree before it" {
  var game = Game.at_oaks()
  game.app.cursor = tree.root_sites(3)[0]
  (hungry_weeks, bid) = each((0, "You 4/4 ran out"), (99, "You 4 sold 0"))
  game.app.world.trees[3].hungry_weeks = hungry_weeks
  game.app.world.soil.deposits = [0; grid.cell_count]
  expect game.type_keys("\r.").contains(bid)
}

test "the figure beside my sugar is +0 before any week has passed" {
  var game = Game.at_oaks()
  expect game.type_keys("").contains("Sugar 66 +0 ")
}

test "the figure beside my sugar is what last week did to it, through a bite, a mend and u" {
  var game = Game.at_oaks()
  expect game.type_keys("d".repeat(9) + "\r" + ".".repeat(9)).contains("Sugar 286 +23 ")
  expect game.type_keys(".").contains("Sugar 301 +15 ")
  expect game.type_keys("m\r").contains("Sugar 297 +15 ")
  expect game.type_keys("u").contains("Sugar 301 +15 ")
}

// A crowd has so many threads that its upkeep often can't be paid in full.
test "whatever I press, the figure beside my sugar is its change as the last week passed" (
  crowd: Crowd,
  sugar: u8,
  choices: List<u8>,
) {
  set_time_limit(120s)

  var game = Crowd { ..crowd, week: each(crowd.week, 24) }.game(), gained = 0
  game.app.world.fungi[player].purse.sugar = sugar
  keys = "...w\t\rxxmf0uc".char_list()
  for choice in choices.first_items(12) {
    (key, before) = (keys[choice % keys.size], game.app.me().purse.sugar)
    top_line = game.type_keys("{key}").cut_text("Sugar ").1 else panic("the sugar is shown")
    if key == '.' { gained = game.app.me().purse.sugar - before }
    expect top_line.words().get(1)?.to_int() == gained
  }
}

test "u says that it took back a cut" {
  var game = Game.at_oaks()
  expect news_line(game.type_keys("axu")) == "Took back a cut."
}

test "u on the market page names each move that it takes back, until the next key" {
  var game = Game.at_oaks()
  expect news_line(game.type_keys("c7du")) == "Took back a change of pledge at Oak 4."
  expect news_line(game.type_keys("u")) == "Took back a price at Oak 4."
  expect news_line(game.type_keys("u")) == "Took back threads that cost 5."
  expect news_line(game.type_keys("u")) == "Took back threads that cost 9."
  expect news_line(game.type_keys("c")).starts_with("Find a customer: Tab goes to a root")
}

test "u after a stray f says that it took back a price, and that the mushroom stays" {
  var game = Game.at_oaks()
  screen = game.type_keys(".".repeat(24) + "wwww\r.sss7fu")
  expect screen.contains("Sugar 129 ") and screen.contains("You 4 ") and game.app.me().score == 1
  expect news_line(screen) == "Took back a price at Oak 4. Mushrooms stay."
}

test "what u took back covers bad news until the clock passes a week" {
  var game = Game.at_oaks()
  expect news_line(game.type_keys("7ax.d8 u")) == "Took back a price at Oak 4."
  game.wait(17)
  expect news_line(game.type_keys("")) == "Took back a price at Oak 4."
  game.wait(1)
  expect news_line(game.type_keys("")).contains("cut off")
}
