// The ledger's page.
import /src/tree { Tree }
import /src/world { player }
import ./game { Crowd, Game, words_of_line }

test "the ledger shows which partnerships paid" {
  var game = Game {}
  expect game.type_keys("l").contains("no partnerships yet")

  edit me = game.app.world.fungi[player]
  me.ledger.overhead = 6
  me.ledger.account(Tree { number: 99, species: :oak, plot: 0 }).reaching = 10
  me.ledger.close_dead(game.app.world.trees)
  edit account = me.ledger.account(Tree { number: 1, species: :pine, plot: 0 })
  (account.units, account.earned, account.reaching, account.shade) = (9, 40, 4, 7)

  screen = game.type_keys("")
  expect words_of_line(screen, "Pine 1") == "Pine 1 9 40 -4 -6 7 +30 ████████████"
  expect words_of_line(screen, "Oak 99") == "Oak 99 † 0 0 -10 0 0 -10 ░░░░"
  expect screen.contains("40 from trees") and screen.contains("20 on threads and upkeep")
  expect game.type_keys("l").contains("Phosphorus")
}

test "the ledger's last lines account for all of the player's sugar" {
  var game = Game {}
  edit me = game.app.world.fungi[player]
  (me.ledger.foraged, me.ledger.overhead, me.ledger.fruiting, me.purse.sugar) = (13, 6, 30, 62)
  me.ledger.account(Tree { number: 1, species: :pine, plot: 0 }).reaching = 4
  me.ledger.record_sale(Tree { number: 2, species: :oak, plot: 1 }, 9)

  screen = game.type_keys("l")
  expect words_of_line(screen, "In:") == "In: 80 to start, 9 from trees, 13 foraged"
  expect words_of_line(screen, "Out:") == "Out: 10 on threads and upkeep, 30 on mushrooms. 62 left"
}

test "a long ledger scrolls to its end, while time stands still" {
  var game = Game {}
  for number in 20..35 {
    game.app.world.fungi[player].ledger.record_sale(Tree { number, species: :oak, plot: 0 }, 1)
  }

  expect not game.type_keys(" l").contains("Oak 34")
  expect game.type_keys("sssss").contains("Oak 34") and game.app.ledger_scroll == 3
  game.wait(40)
  expect game.app.world.week == 0
}

fn numbers_in(text: Str) -> List<Int> { text.words().filter_map(word => word.to_int()) }

// A tree's overhead and profit, as the ledger shows them.
fn overhead_and_profit(screen: Str, name: Str) -> (Int, Int) {
  figures = numbers_in(words_of_line(screen, name).trim_prefix(name))
  (figures[3], figures[5])
}

test "a dead tree runs up no more costs, and the living share the rest" {
  var game = Game.at_roots(1260)
  at_death = game.type_keys("d".repeat(9) + "\r" + ".".repeat(37) + "l")
  expect at_death.contains("Hazel 3 †") and overhead_and_profit(at_death, "Hazel 3") == (-39, 6)

  later = game.type_keys("l" + ".".repeat(23) + "l")
  expect overhead_and_profit(later, "Hazel 3") == (-39, 6)
  expect overhead_and_profit(later, "Pine 4") == (-60, -12)
  expect overhead_and_profit(later, "Birch 5") == (-70, -54)
  expect words_of_line(later, "Out:") == "Out: 216 on threads and upkeep, 0 on mushrooms. 80 left"
}

test "once my only customer has died, new threads count in Out but on no tree's line" {
  var game = Game.new(0)
  at_death = game.type_keys("wa\r" + ".".repeat(41) + "l")
  expect words_of_line(at_death, "Hazel 3") == "Hazel 3 † 39 156 -9 0 0 +147 ████████████"
  expect words_of_line(at_death, "Out:") == "Out: 9 on threads and upkeep, 0 on mushrooms. 268 left"

  later = game.type_keys("lsss\rl")
  expect words_of_line(later, "Hazel 3") == words_of_line(at_death, "Hazel 3")
  expect words_of_line(later, "Out:") == "Out: 27 on threads and upkeep, 0 on mushrooms. 250 left"
}

// Opens the ledger, scrolls through it and leaves it. Returns the name and the figures on each line
// that's marked as dead.
fn Game.dead_lines(edit self) -> List<(Text, List<Int>)> {
  lines = (@type_keys("l") + @type_keys("s".repeat(12))).lines()
  _ = @type_keys("l")
  lines.filter_map(line => {
    (name, rest) = line.cut_text(" †  ")
    (Text(name.trim()), numbers_in(try rest))
  })
}

test "whatever I press, a dead tree's figures stand, and the ledger accounts for all my sugar" (
  crowd: Crowd,
  choices: List<u8>,
) {
  set_time_limit(120s)

  var game = crowd.game()
  edit me = game.app.world.fungi[player]
  (me.purse.sugar, me.ledger.foraged) = (2080, 2000)
  _ = game.type_keys(".")
  at_death = game.dead_lines()

  keys = [".", ".", "\t\r", "\tx", "ssss\r", "m\r", "2", "f", "u"]
  for choice in choices.first_items(6) {
    ledger = game.type_keys(keys[choice % keys.size] + "l")
    expect numbers_in(words_of_line(ledger, "In:")).sum()
      == numbers_in(words_of_line(ledger, "Out:")).sum()

    _ = game.type_keys("l")
    now = game.dead_lines()
    for line in at_death { expect now.has(line) }
  }
}
