// The market page, and the pledges that are made there.
import /src/calendar
import /src/grid
import /src/market { Price }
import /src/pledge
import /src/tree { Tree }
import /src/world { player }
import ./game { Crowd, Game, Window, news_line }

// What the market page says of one tree, at 80 by 24.
pub data Listing { is_chosen: Bool, name: Text, figures: List<Int>, prices: Text }

pub fn listing(screen: Str, plot: tree.Plot) -> Listing {
  lines = screen.lines()
  first = lines[4 + 2 * plot].trim()
  words = first.trim_prefix(">").words().list()
  Listing {
    is_chosen: first.starts_with(">"),
    name: words[..2].join(" "),
    figures: words[2..].filter_map(word => word.to_int()),
    prices: lines[5 + 2 * plot].words().list().join(" "),
  }
}

fn listings(screen: Str) -> List<Listing> {
  List.filled_by(tree.plot_count, plot => listing(screen, plot))
}

pub fn chosen_name(screen: Str) -> Text {
  [chosen] = listings(screen).filter(one => one.is_chosen) else panic("one tree is chosen")
  chosen.name
}

test "c opens the market page on the tree under the cursor, or else on the first" {
  var game = Game.at_market(28)
  expect chosen_name(game.type_keys("")) == "Oak 4" and game.app.me().purse.sugar == 66
  expect listing(game.type_keys("csc"), 0).is_chosen
}

test "c or Escape returns to the wood, with the cursor where it was" {
  var game = Game.new(28)
  wood = game.type_keys("wa\rdd\r")
  expect wood.contains("c market")
  expect game.type_keys("css" + each("c", "\x1b")) == wood
}

test "up and down choose a tree, and stop at the ends" {
  (up, down) = each(("w", "s"), ("\x1b[A", "\x1b[B"))
  var game = Game.at_market(28)
  expect chosen_name(game.type_keys(up)) == "Oak 3"
  expect listing(game.type_keys(up.repeat(9)), 0).is_chosen
  expect listing(game.type_keys(down), 1).is_chosen
  expect listing(game.type_keys(down.repeat(9)), 6).is_chosen
}

test "the market page has the wood's top line and news, and every tree's figures" (crowd: Crowd) {
  var game = crowd.game()
  wood = game.type_keys(".")
  screen = game.type_keys("c")
  expect screen.lines()[0] == wood.lines()[0]

  // Only a hint may differ, and it shows only when there's no news.
  has_news = game.app.world.news.any(news => news.age(game.app.world.week) < 3)
  if has_news or not game.app.me().network.cut_off_cells().is_empty() {
    expect news_line(screen) == news_line(wood)
  }

  for one in game.app.world.trees {
    shown = listing(screen, one.plot)
    wanted = one.demand(game.app.world.season()).units
    expect shown.name == one.name()
    expect shown.figures[..4] == [one.height, one.purse.sugar, wanted, one.species.limit]
  }
}

test "the market page tells my closed roots from those not joined, and shows rivals that sell" {
  var game = Game {}
  edit wood = game.app.world
  wood.trees[3] = Tree { number: 4, species: :oak, plot: 3, height: 14, favor: [0, 9, 0] }
  [first, second, third] = tree.root_sites(3)
  wood.fungi[1].network.add(grid.all)
  wood.grow(player, first)
  for (root, mine, rivals) in [(first, 7, 5), (second, 0, 0), (third, 2, 6)] {
    wood.ask(player, root, Price.of(mine))
    wood.ask(1, root, Price.of(rivals))
  }

  expect listing(game.type_keys("c"), 3).prices == "You 7/(×)/(2) ♥Agaric 5/6 Amethyst -"
  game.app.world.ask(player, first, none)
  game.app.world.trees[3].favor = [9, 0, 0]
  expect listing(game.type_keys(""), 3).prices == "♥You ×/(×)/(2) Agaric 5/6 Amethyst -"
}

test "a week passes on the market page as in the wood, and the last one ends on the ledger" {
  var game = Game.at_market(28), in_wood = Game.at_market(28)
  expect chosen_name(game.type_keys("...")) == "Oak 4"
  expect game.type_keys("c") == in_wood.type_keys("c...")
  _ = game.type_keys("c")
  expect game.finish(101).contains("you win")
}

test "m leaves the market page for a break, or says that there's none" {
  var game = Game {}
  expect game.type_keys("cm").contains("Nothing is cut off") and game.app.page == :wood
  expect game.type_keys("w\rw\rsxddc").contains("1 thread is cut off")
  expect game.type_keys("m").contains("Mend for")
}

test "after the end the market page can be looked at, and only then does n start another game" {
  var game = Game.at_market(28)
  expect chosen_name(game.type_keys("dn")) == "Oak 4" and game.app.seed == 28

  _ = game.finish(0)
  expect game.type_keys("l").contains("c market")
  ended = game.type_keys("c")
  expect ended.contains("The game is over")
    and game.type_keys("7d0.") == ended
    and game.type_keys("a") == ended
  expect chosen_name(game.type_keys("w")) == "Oak 3"
  expect game.type_keys("n").contains("Spring 1, year 1") and game.app.seed == 29
  expect game.app.world.pledges.sum() == 0
}

test "a digit prices all three roots of the chosen tree and nothing else, and 0 closes them" {
  var game = Game.at_market(28), expected = copy game.app.world.fungi
  (key, price) = each(("1", Price.of(1)), ("9", Price.of(9)), ("0", none))
  for root in tree.root_sites(2) { expected[player].asks[root] = price }
  _ = game.type_keys("w" + key)
  expect game.app.world.fungi == expected
}

test "a root that grows later has the price that its tree was given" {
  var game = Game.new(19)
  expect listing(game.type_keys("wd\rwwdddd\rc3......"), 3).prices.starts_with("♥You 3 ")

  screen = game.type_keys(".")
  birch = listing(screen, 3)
  expect birch.name == "Birch 4" and birch.figures[0] == 6 and birch.prices.contains("You 3/3 ")
  expect screen.contains("Sugar 124 ") and game.type_keys("c").contains("You 3/3 ")
}

// This goes by the ledger, which a seedling starts afresh.
test "all game long, the market page shows what each tree paid in the last 12 weeks" {
  set_time_limit(120s)

  var game = Game.at_market(11), ledgers = List.filled(12, copy game.app.me().ledger)
  var has_seedling_paid = false
  game.app.world.fungi[player].network.add(grid.all.filter(cell => grid.row(cell) <= 2))
  for _ in 0..calendar.total_weeks - 1 {
    game.app.world.fungi[player].purse = market.Purse { sugar: 100, phosphorus: 40 }
    screen = game.type_keys(".")
    now = game.app.me().ledger
    for one in game.app.world.trees {
      earned = now.accounts.get(one.number)?.earned else 0
      earlier = ledgers[ledgers.size - 12].accounts.get(one.number)?.earned else 0
      expect listing(screen, one.plot).figures.last() == earned - earlier
      if one.number > 7 and earned > 0 { has_seedling_paid = true }
    }

    ledgers.push(now)
  }

  expect has_seedling_paid
}

// A tree's pledge, and the units that were set aside for it and sold to it last week.
fn pledged(screen: Str, name: Str) -> (Int, Int, Int) {
  shown = listings(screen).first_where(one => one.name == name) else panic("{name} isn't listed")
  (shown.figures[4], shown.figures[5], shown.figures[6])
}

test "right and left move the chosen tree's pledge, and stop at 9 and 0" {
  (right, left) = each(("d", "a"), ("\x1b[C", "\x1b[D"))
  var game = Game.at_market(28)
  expect pledged(game.type_keys(right), "Oak 4").0 == 1
  expect pledged(game.type_keys(right.repeat(12)), "Oak 4").0 == 9
  expect pledged(game.type_keys(left), "Oak 4").0 == 8
  expect game.app.world.pledges == [0, 0, 0, 8, 0, 0, 0]
  expect pledged(game.type_keys(left.repeat(12)), "Oak 4").0 == 0
}

test "a pledge keeps a unit for the tree that pays more" {
  var game = Game.at_market(28), unpledged = Game.at_market(28)
  screen = game.type_keys("7d.")
  expect pledged(screen, "Oak 4") == (1, 1, 1) and pledged(screen, "Oak 3") == (0, 0, 1)
  expect game.bought(3) == ["You 7"] and game.bought(2) == ["You 4"]
  expect screen.contains("Sugar 78 ")

  without = unpledged.type_keys("7.")
  expect pledged(without, "Oak 3") == (0, 0, 2) and without.contains("Sugar 75 ")
}

test "a pledge outlasts a cut, and a week's sugar is forgotten after 12" {
  var game = Game.at_market(28)
  summer = game.type_keys("7d" + ".".repeat(12))
  expect summer.contains("Summer 1,") and summer.contains("2 threads are cut off")
  expect listing(summer, 2).figures.last() == 32 and listing(summer, 3).figures.last() == 77

  later = game.type_keys(".")
  expect listing(later, 2).figures.last() == 28 and listing(later, 3).figures.last() == 70
  expect pledged(later, "Oak 4") == (1, 0, 0)
}

test "a short store goes to the left of two equal prices, and otherwise to the higher" {
  var game = Game.at_market(28)
  level = game.type_keys("dddwddd.")
  expect pledged(level, "Oak 3") == (3, 2, 2) and pledged(level, "Oak 4") == (3, 0, 0)
  expect level.contains("Sugar 75 ")

  raised = game.type_keys("s5.")
  expect pledged(raised, "Oak 3") == (3, 0, 0) and pledged(raised, "Oak 4") == (3, 2, 2)
  expect raised.contains("Sugar 86 ")
}

test "nothing is set aside at a price that the tree won't pay" {
  var game = Game.at_market(28)
  screen = game.type_keys("9ddd.")
  expect pledged(screen, "Oak 4") == (3, 0, 0) and pledged(screen, "Oak 3") == (0, 0, 2)
  expect screen.contains("Sugar 75 ")
}

test "no more is set aside than the tree's sugar would buy, and its neighbor pays a rival more" {
  var game = Game.at_market(99)
  screen = game.type_keys("8ddd.......")
  expect screen.contains("Spring 8,") and screen.contains("/40 +3 ")
  expect pledged(screen, "Oak 4") == (3, 2, 2) and screen.contains("Sugar 229 ")
  expect game.bought(2) == ["You 4", "Agaric 7", "Agaric 7"]
}

test "a pledged tree buys the cheapest first, and what it leaves is free for the next" {
  var game = Game.at_market(99)
  screen = game.type_keys("w8ddd......")
  expect screen.contains("Spring 7,") and screen.contains("Sugar 208 ")
  expect pledged(screen, "Oak 3") == (3, 3, 1) and pledged(screen, "Oak 4") == (0, 0, 2)
  expect game.bought(2) == ["Agaric 7", "Agaric 7", "You 8"]
  expect game.bought(3).filter(unit => unit.starts_with("You")) == ["You 4", "You 4"]
}

test "a pledge lasts into winter, and ends when its tree dies" {
  var game = Game.new(11)
  expect pledged(game.type_keys("csdd" + ".".repeat(43)), "Hazel 2") == (2, 0, 0)

  screen = game.type_keys(".")
  expect screen.contains("Winter 9,") and screen.contains("A gale has felled Hazel 2")
  expect chosen_name(screen) == "Hazel 8" and pledged(screen, "Hazel 8") == (0, 0, 0)
  expect not game.type_keys("c").contains("⚑")
}

test "a seedling isn't shown what was set aside for the old tree, or what that bought and paid" {
  var game = Game.at_market(28)
  tree.kill_this_week(edit game.app.world.trees[3])
  screen = game.type_keys("7d.")
  expect screen.contains("Sugar 78 ") and listing(screen, 3).figures[4..] == [0, 0, 0, 0]
}

test "the wood marks just the pledged trees, at any height and in any season" (
  crowd: Crowd,
  pledges: [pledge.Pledge; tree.plot_count],
  window: Window,
) {
  var game = crowd.game()
  game.app.world.pledges = pledges
  sky = game.type_keys(".").lines()[1..9].map(line => line.pad_end(80).char_list())
  wood = copy game.app.world
  for one in wood.trees {
    x = 2 * one.trunk()
    flagged = sky.first_where(line => line[x - 2] == '⚑')
    expect (flagged.map(line => "{line[x - 1]}") else "0") == "{wood.pledges[one.plot]}"
  }

  game.session.resize(window.size())
  expect game.type_keys("").count("⚑") == wood.pledges.count(units => units > 0)
}
