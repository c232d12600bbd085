// The wood's keys, the clock, the help, the end of the game and the window's size. Each other topic
// has a file in src/view/.
import ./last_week { Miss }
import ./rival
import ./tree { Tree }
import ./view/game { Crowd, Game, Window, news_line, screen_after, words_of_line }
import ./world { player }

test "a first sale: go to a root, grow to it, set a price and pass a week" {
  var game = Game {}
  game.app.world.fungi[player].purse.phosphorus = 5
  expect game.type_keys("").contains("Find a customer")
  cost =
    game.type_keys("\t").cut_text("Grow for ").1?.words().first()?.to_int() else panic("no cost")
  expect game.type_keys("\r").contains("Sugar {80 - cost} ")
  expect game.type_keys("3.").contains("♥You 3 sold 2")
}

// The first of the two lines about what's under the cursor, at 80 by 24.
fn line_under_picture(screen: Str) -> Text { screen.lines()[20].trim() }

test "the README's first sale runs as shown" {
  var game = Game.new(28)
  expect game.type_keys("wa").contains("Grow for 9 ")
  expect game.type_keys("\r").contains("Sugar 71 ")

  screen = game.type_keys(".")
  expect screen.contains("Sugar 80 +9 ") and screen.contains("♥You 4 sold 2")
  expect line_under_picture(screen)
    == "Oak 3, 8 m  100% light  sugar 30 +18  wants 4 a week, pays up to 8"
  expect news_line(screen) == "Oak 3 now favors you: you win its ties, and its roots take more."
}

test "the cursor tells my heart from a stone, and nothing grows through that" {
  var game = Game.new(28)
  expect line_under_picture(game.type_keys("")) == "Your heart  37 phosphorus"

  screen = game.type_keys("d\r")
  expect line_under_picture(screen) == "Stone  0 phosphorus"
  expect news_line(screen) == "Nothing grows through stone." and screen.contains("Sugar 80 ")
}

test "a sleeping tree shows what it will pay in spring" {
  var game = Game.at_oaks()
  expect line_under_picture(game.type_keys(".".repeat(24) + "f" + ".".repeat(12)))
    == "Oak 4, 7 m  asleep until spring, when it pays up to 8"
}

test "= works as + does" {
  var game = Game.at_oaks(), shifted = Game.at_oaks()
  screen = game.type_keys("=")
  expect screen.contains("You 5 sold 0") and screen == shifted.type_keys("+")
}

test "+ and - stop at the ends of the range, and 0 closes a root" {
  expect screen_after("\t\r+").contains("You 5 ")
  expect screen_after("\t\r9+").contains("You 9 ")
  expect screen_after("\t\r1-").contains("You 1 ")
  expect screen_after("\t\r0").contains("No offers")
  expect screen_after("\t\r0+").contains("You 4 ")
}

test "Tab visits every root, and Shift-Tab goes back" {
  var game = Game {}, visited = Set<Int>()
  roots = game.app.world.trees.flat_map(tree => tree.roots())
  for _ in roots {
    _ = game.type_keys("\t")
    visited.add(game.app.cursor)
  }

  expect visited.size == roots.size and roots.all(root => visited.has(root))
  expect screen_after("\t\t\x1b[Z") == screen_after("\t")
}

test "a thread can be cut, found and mended" {
  var game = Game {}
  expect game.type_keys("w\rw\rsx").contains("1 thread is cut off")
  expect game.type_keys("m").contains("Mend for")
  expect game.type_keys("\rm").contains("Nothing is cut off")
}

test "a price stays with its root through a cut" {
  var game = Game {}
  expect game.type_keys("\t\r7x").contains("No offers")
  expect game.type_keys("\r").contains("You 7 ")
}

test "a key that passes a week does just that, with both rivals playing" {
  var game = Game {}
  _ = game.type_keys("\t\r")
  var expected = copy game.app.world
  for _ in 0..10 { rival.play_week(edit expected) }
  _ = game.type_keys(".".repeat(10))

  world = game.app.world
  expect world.trees == expected.trees and world.fungi == expected.fungi
  expect world.soil == expected.soil
}

test "weeks pass only while the game runs, and fits its window" {
  var game = Game {}
  game.wait(20)
  expect game.app.world.week == 0
  _ = game.type_keys(" ")
  game.wait(18)
  expect game.app.world.week == 1
  _ = game.type_keys(">")
  game.wait(10)
  expect game.app.world.week == 3

  game.session.resize(each((79, 24), (80, 23)))
  game.wait(20)
  expect game.app.world.week == 3 and game.type_keys("").contains("needs a window")
}

test "time stands still on the help and the market page, and while it asks about leaving" {
  var game = Game {}
  _ = game.type_keys(". " + each("?", "c", "q"))
  game.wait(40)
  expect game.app.world.week == 1
}

test "the game opens on its help, which any key leaves" {
  var game = Game { app: App.new(5) }
  expect game.type_keys("").contains("seed 5")
  expect game.type_keys("\r").contains("Sugar 80 ")
  expect game.type_keys("?").contains("You are the golden fungus")
}

test "the help explains the market page, down to its last line" {
  help = screen_after("?")
  expect help.contains("the market page") and help.contains("pledge ⚑")
  expect help.contains("so that others can't buy first") and help.contains("Enter go to the wood")
}

test "the help names u, and still has the keys that share a line to make room" {
  help = screen_after("?")
  expect words_of_line(help, "1-9, + -").ends_with(" u take back a move")
  expect words_of_line(help, "f ").ends_with(" l, ? ledger, this page")
}

test "the game ends on the ledger, which names the winners" {
  var won = Game {}, lost = Game {}
  expect won.finish(101).contains("you win")
  expect lost.finish(99).contains("a tie between Agaric and Amethyst")
  lost.app.world.fungi[2].score += 1
  expect lost.type_keys("").contains("and Amethyst wins")
}

test "a finished wood can't be changed, and only then does n start another" {
  var game = Game {}
  _ = game.type_keys("n")
  expect game.app.seed == 1

  _ = game.finish(0)
  before = copy game.app.world.fungi
  expect game.type_keys("l\t\r7. ").contains("The game is over")
  game.wait(40)
  expect game.app.world.fungi == before
  expect game.type_keys("n").contains("Spring 1, year 1") and game.app.seed == 2
}

test "after the end, m leaves the market page for the wood" {
  var game = Game.at_oaks()
  expect game.type_keys(".".repeat(276) + "lc").contains("Pledge")
  expect news_line(game.type_keys("m")) == "The game is over." and game.app.page == :wood
}

test "after the end, m goes to a break from the market page, but does nothing in the wood" {
  var game = Game.at_oaks()
  _ = game.type_keys("axs")
  _ = game.finish(0)
  (wood, cursor) = (game.type_keys("l"), game.app.cursor)
  expect game.type_keys("m") == wood and game.app.cursor == cursor
  _ = game.type_keys("cm")
  expect game.app.cursor != cursor and game.app.me().network.is_cut_off(game.app.cursor)
}

type Step = key(u8) | weeks(u8) | resize(columns: u8, rows: u8)

test "no keys or window size break the screen, or the player's ledger" (
  seed: u32,
  steps: List<Step>,
) {
  keys = "wasdd\t\t\r\r\r019+-xmflcc.?n> \x1buu".char_list()
  var game = Game { app: App.new(seed) }
  for step in steps.first_items(20) {
    match step {
      :key(choice) => _ = game.type_keys("{keys[choice % keys.size]}")
      :weeks(count) => for _ in 0..count % 16 { game.app.next_week() }
      :resize(columns, rows) => game.session.resize((columns, rows % 64))
    }

    _ = game.type_keys("")
    expect game.app.me().purse.sugar == 80 + game.app.me().ledger.balance()
  }
}

test "the last bid at a busy tree isn't cut off by the edge of the smallest window" {
  crowd = Crowd {
    seed: 1,
    week: 0,
    heights: [15; 7],
    is_dying: [false; 7],
    prices: [5, 5, 5],
    stores: [0, 0, 0],
  }

  var game = crowd.game()
  tall = game.app.world.trees.first_where(one => one.roots().size == 3) else panic("one is tall")
  game.app.cursor = tall.roots()[0]
  game.app.world.soil.deposits = [0; grid.cell_count]
  expect game.type_keys(".x").contains("Amethyst 5/5/5 ran out")
}

// The picture is the same size up to 119 columns, so a window that wide only adds margins.
test "the smallest window shows all that a wider one does" (crowd: Crowd, choices: List<u8>) {
  set_time_limit(120s)

  // The longest lines are about the tree with the most roots, and sellers that have run out.
  var game = Crowd { ..crowd, stores: each(crowd.stores, [0, 0, 0]) }.game()
  edit busiest = game.app.world.trees.max_by(one => one.species.max_height) else panic("no trees")
  busiest.height = busiest.species.max_height
  game.app.cursor = busiest.roots()[0]
  game.app.world.last_week.missed =
    tree.partners.map(seller => Miss { buyer: busiest.number, seller })
  _ = game.type_keys("x")
  expect game.lines_in(80) == game.lines_in(119)

  keys = "\t\r.xmf5lcc?q".char_list()
  for choice in choices.first_items(12) {
    _ = game.type_keys("{keys[choice % keys.size]}")
    expect game.lines_in(80) == game.lines_in(119)
  }
}
