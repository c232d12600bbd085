// Whole games, whose endings were recorded from earlier versions of the program.
import /src/calendar
import /src/exchange { Fungi }
import /src/grid
import ./game { Game }

// Plays a whole game in turns, and returns the fungi as they end it. A turn's keys pass six weeks.
fn play(seed: u32, keys_for_turn: fn(Int) -> Text) -> Fungi {
  var game = Game.at_roots(seed)
  _ = game.type_keys("www\r")
  for turn in 0..calendar.total_weeks / 6 { _ = game.type_keys(keys_for_turn(turn)) }
  game.app.world.fungi
}

fn sugar_and_scores(fungi: Fungi) -> List<(Int, Int)> {
  fungi.map(one => (Int(one.purse.sugar), Int(one.score)))
}

// These grow, price, mend and fruit.
fn keys_in_wood(turn: Int) -> Text { "\t\r{3 + turn % 4}sss\rm\rf......" }

test "without c, a seed and its keys give the game that they always have" {
  set_time_limit(120s)

  expect sugar_and_scores(play(11, keys_in_wood)) == [(367, 4), (136, 62), (9, 73)]
  expect sugar_and_scores(play(28, keys_in_wood)) == [(1034, 11), (104, 63), (0, 59)]
  expect sugar_and_scores(play(99, keys_in_wood)) == [(1047, 3), (153, 64), (46, 82)]
}

// These also cut, and price and pledge on the market page.
fn keys_with_market(turn: Int) -> Text { "\t\r+c{3 + turn % 4}ddaw{turn % 7}...csss\rxm\rf..." }

test "without u, a seed and its keys give the game that they always have" {
  set_time_limit(120s)

  expect sugar_and_scores(play(11, keys_with_market)) == [(110, 1), (184, 65), (12, 91)]
  expect sugar_and_scores(play(28, keys_with_market)) == [(238, 3), (67, 75), (117, 65)]
}

// These also take moves back.
fn keys_with_u(turn: Int) -> Text { "\t\rxuc{3 + turn % 4}ddu...cm\r9fu..." }

test "with u too, a seed and its keys give the game that they always have" {
  set_time_limit(120s)

  ending = play(42, keys_with_u).map(one => {
    sold = one.ledger.accounts.values().sum(account => account.units)
    threads = grid.all.count(cell => one.network.has(cell))
    (sold, threads, one.purse.sugar, one.score)
  })

  expect ending == [(657, 24, 1250, 5), (2416, 118, 132, 73), (2813, 137, 0, 90)]
}
