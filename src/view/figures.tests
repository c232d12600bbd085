// The figures around the wood: the change in my sugar, what was sold at a root, and the price of a
// mushroom.
import /src/app { App }
import /src/calendar
import /src/grid
import /src/tree
import /src/world { player }
import ./game { Crowd, Game, Window }

test "the header shows a week's income, with foraging and less upkeep" {
  var game = Game {}
  edit me = game.app.world.fungi[player]
  me.network.add(List.filled_by(24, column => grid.at(column, 4)))
  expect game.type_keys(".").contains("Sugar 77 -3 ")

  // This joins a root, which passes two units at 4.
  game.app.world.fungi[player].network.add([1, 2, 3].map(row => grid.at(22, row)))
  game.app.world.fungi[player].purse.phosphorus = 40
  expect game.type_keys(".").contains("Sugar 82 +5 ")
}

test "the figure beside my sugar is +0 before any week has passed" {
  var game = Game.at_oaks()
  expect game.type_keys("").contains("Sugar 66 +0 ")
}

test "the figure beside my sugar is what last week did to it, through a bite, a mend and u" {
  var game = Game.at_oaks()
  expect game.type_keys("d".repeat(9) + "\r" + ".".repeat(9)).contains("Sugar 286 +23 ")
  expect game.type_keys(".").contains("Sugar 301 +15 ")
  expect game.type_keys("m\r").contains("Sugar 297 +15 ")
  expect game.type_keys("u").contains("Sugar 301 +15 ")
}

// A crowd has so many threads that its upkeep often can't be paid in full.
test "whatever I press, the figure beside my sugar is its change as the last week passed" (
  crowd: Crowd,
  sugar: u8,
  choices: List<u8>,
) {
  set_time_limit(120s)

  var game = Crowd { ..crowd, week: each(crowd.week, 24) }.game(), gained = 0
  game.app.world.fungi[player].purse.sugar = sugar
  keys = "...w\t\rxxmf0uc".char_list()
  for choice in choices.first_items(12) {
    (key, before) = (keys[choice % keys.size], game.app.me().purse.sugar)
    top_line = game.type_keys("{key}").cut_text("Sugar ").1 else panic("the sugar is shown")
    if key == '.' { gained = game.app.me().purse.sugar - before }
    expect top_line.words().get(1)?.to_int() == gained
  }
}

test "a seller with nothing in store is marked, so that its low price doesn't seem passed over" {
  var game = Game {}
  game.app.world.soil.deposits = [0; grid.cell_count]
  expect game.type_keys("\t\r1.").contains("You 1 ran out")
}

test "nobody has run out before a week has passed, or at a price that the tree won't pay" {
  var game = Game.at_oaks()
  expect game.type_keys("").contains("You 4 sold 0")
  expect game.type_keys("9.").contains("You 9 sold 0")
  expect game.type_keys("4").contains("You 4 sold 0")
}

test "I ran out at a tree that would have bought, whatever I do this week" {
  var game = Game.at_oaks()
  expect game.type_keys(".").contains("You 4 ran out")
  expect game.type_keys("9").contains("You 9 ran out")
  expect game.type_keys("x\r").contains("You 9 ran out")
  expect game.type_keys("uuu").contains("You 4 ran out")
}

test "I haven't run out where a rival beat me" {
  var game = Game.at_roots(18)
  screen = game.type_keys("d".repeat(9) + "\r" + ".".repeat(16))
  expect screen.contains("Phosphorus 0/40") and game.bought(4) == List.filled(4, Text("Amethyst 4"))
  expect screen.contains("Birch 5,") and screen.contains("You 4 sold 0")
}

test "I haven't run out at a seedling, though I did at the tree before it" {
  var game = Game.at_oaks()
  game.app.cursor = tree.root_sites(3)[0]
  (is_dying, bid) = each((false, "You 4/4 ran out"), (true, "You 4 sold 0"))
  if is_dying { tree.kill_this_week(edit game.app.world.trees[3]) }
  game.app.world.soil.deposits = [0; grid.cell_count]
  expect game.type_keys("\r.").contains(bid)
}

test "a seedling isn't shown to have bought what the tree before it did" {
  var game = Game {}
  game.app.world.fungi[player].purse.phosphorus = 5
  _ = game.type_keys("\t\t\r")
  plot = game.app.world.root_owner(game.app.cursor) else panic("Tab goes to a root")
  tree.kill_this_week(edit game.app.world.trees[plot])

  screen = game.type_keys(".")
  expect screen.contains("has died in the shade") and screen.contains(" +9  Phosphorus")
  expect not screen.contains("+8")
  expect screen.contains("You 4 sold 0")
}

// The number after a + that's in the sky just right of a trunk, at 80 by 24.
fn paid_over(screen: Str, trunk: grid.Column) -> Int {
  for line in screen.lines()[1..9] {
    label = line.pad_end(80).char_list()[2 * trunk + 1..].map(char => "{char}").join("")
    rest = label.strip_prefix("+") else continue
    return rest[..rest.skip(0, ascii_set("0123456789"))].to_int() else panic("a + has a number")
  }

  0
}

// The units that each fungus is said to have sold to the tree under the cursor, at 80 by 24.
fn sold_by_name(screen: Str) -> List<(Text, Int)> {
  screen.lines()[21].split_text("  ").filter_map(part => {
    [name, _, outcome, units] = part.trim().trim_prefix("♥").words().list() else return none
    if not world.names.has(name) { return none }
    (Text(name), if outcome == "sold" { units.to_int() else panic("sold has a number") } else { 0 })
  })
}

test "what each tree is shown to have bought and paid is what the ledgers say" (crowd: Crowd) {
  var game = crowd.game()
  _ = game.type_keys(".")

  // The ledgers began this week empty.
  for buyer in copy game.app.world.trees {
    accounts = game.app.world.fungi.map(one => copy one.ledger.accounts.get(buyer.number))
    game.app.cursor = buyer.roots()[0]
    screen = game.type_keys("")
    expect paid_over(screen, buyer.trunk()) == (accounts[player]?.earned else 0)

    sellers = tree.partners.filter(who => {
      buyer.roots().any(root => game.app.world.fungi[who].network.is_joined(root))
    })

    expect sold_by_name(screen)
      == sellers.map(who => (Text(world.names[who]), Int(accounts[who]?.units else 0)))
  }
}

// The price of a mushroom on the line of keys, if it has one.
fn price_shown(screen: Str) -> Int? {
  (_, some(rest)) = screen.cut_text("f fruit for ") else return none
  rest.words().first()?.to_int()
}

test "the next mushroom's price is shown, and stays through bad news" {
  var game = Game.new(3)
  autumn = game.type_keys(".".repeat(24))
  expect autumn.contains("Autumn 1,") and price_shown(autumn) == 30
  expect game.type_keys("wwww\r").contains("Sugar 91 ")

  fruited = game.type_keys("f")
  expect fruited.contains("Sugar 61 ") and price_shown(fruited) == 40
  cut = game.type_keys("ssx")
  expect cut.contains("2 threads are cut off") and price_shown(cut) == 40
}

test "a mushroom's price is shown until autumn ends" {
  var game = Game.new(3)
  autumn = game.type_keys(".".repeat(35))
  expect autumn.contains("Autumn 12,") and price_shown(autumn) == 30
  winter = game.type_keys(".")
  expect winter.contains("Winter 1,") and price_shown(winter) is none
}

// The sugar that f takes from a player who can pay, and has threads to fruit from. It's none if f
// raises nothing even then.
fn sugar_taken_by_f(take app: App) -> Int? {
  var game = Game { app }
  edit wood = game.app.world
  wood.fungi[player].network.add(grid.all.filter(cell => not wood.soil.stones[cell]))
  wood.fungi[player].purse.sugar = 1000
  _ = game.type_keys("f")
  left = game.app.me().purse.sugar
  if left < 1000 { 1000 - left } else { none }
}

test "the wood shows a price just when f can raise a mushroom, and it's what f takes" (
  crowd: Crowd,
  standing: u8,
  window: Window,
  choices: List<u8>,
) {
  set_time_limit(120s)

  // Any week, and the weeks just before an autumn begins, an autumn ends and the game ends.
  var game = crowd.game()
  game.app.world.week = each(Int(crowd.week), 23, 35, calendar.total_weeks - 1)
  edit me = game.app.world.fungi[player]
  (me.purse.sugar, me.mushrooms) = (500, List.filled_by(standing % 25, column => column))

  // These are cut off, so there's always bad news.
  me.network.add(
    grid.all.filter(cell => grid.row(cell) == 10 and not game.app.world.soil.stones[cell])
  )

  // The first key always passes a week.
  keys = "..ffwasd\t\rxm5lq".char_list()
  for choice in [0] + choices.first_items(10) {
    _ = game.type_keys("{keys[choice % keys.size]}")
    taken = sugar_taken_by_f(game.app)
    for size in [window.size(), (80, 24)] {
      game.session.resize(size)
      expect price_shown(game.type_keys("")) == taken
    }

    if game.session.has_quit() { return }
  }
}

test "the dearest mushroom's price leaves room for all the keys" {
  var game = Game {}
  game.app.world.week = 24
  game.app.world.fungi[player].mushrooms = List.filled_by(grid.columns - 1, column => column)
  expect game.lines_in(80).last()
    == "Tab root Enter grow 1-9 price f fruit for 420 Space go c market l ledger ? help"
}
