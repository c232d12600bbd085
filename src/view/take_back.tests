// Taking a move back with `u`.
import random
import extra/tui { Key }
import /src/app { App, Page }
import /src/grid
import /src/screen/news_line as wording
import /src/screen/palette
import /src/tree
import /src/view { press }
import /src/world { player }
import ./game { Game, news_line }
import ./market_page { chosen_name, listing }

fn Game.threads(self) -> Size { grid.all.count(cell => @app.me().network.has(cell)) }

test "u takes back a costly slip, and leaves no trace of it in the ledger" {
  var game = Game.new(28)
  expect game.type_keys("w" + "a".repeat(12) + "\r").contains("Sugar 24 ")

  screen = game.type_keys("u")
  expect screen.contains("Sugar 80 ") and game.threads() == 1
  expect screen.contains("Hazel 1,") and screen.contains("Grow for 56")

  ledger = game.type_keys("l")
  expect ledger.contains("no partnerships yet") and ledger.contains("Out: 0 on threads")
}

test "u passes over a refused key, and goes back as far as the start of the week" {
  var game = Game.at_oaks()
  second = game.app.cursor
  expect game.type_keys("\r").contains("here already")
  expect game.type_keys("u").contains("Sugar 71 ")
  expect game.app.me().network.is_joined(second - 2) and not game.app.me().network.has(second)
  expect game.type_keys("u").contains("Sugar 80 ")

  screen = game.type_keys("u")
  expect screen.contains("Sugar 80 ") and news_line(screen).contains("nothing to take back")
}

test "u takes back a cut" {
  var game = Game.at_oaks(), left_cut = Game.at_oaks()
  expect game.type_keys("ax").contains("2 threads are cut off")

  screen = game.type_keys("u")
  expect screen.contains("Sugar 66 ") and not screen.contains("cut off")
  expect game.type_keys(".").contains("Sugar 75 ")
  expect left_cut.type_keys("ax.").contains("Sugar 67 ")
}

test "u takes back a mend, but not last week's cut" {
  var game = Game.at_oaks()
  broken = game.type_keys("ax.m")
  cut_off = game.app.me().network.cut_off_cells()
  expect broken.contains("Spring 2,") and broken.contains("Sugar 67 ") and cut_off.size == 2
  expect game.type_keys("\r").contains("Sugar 63 ")
  expect news_line(game.type_keys("u")) == "Took back threads that cost 4."
  expect game.type_keys("z") == broken  // z only clears the reply.

  screen = game.type_keys("u")
  expect screen.contains("Sugar 67 ") and screen.contains("nothing to take back")
  expect game.app.me().network.cut_off_cells() == cut_off
}

test "u on the market page takes back a tree's price, and then one that was set in the wood" {
  var game = Game.at_oaks()
  expect listing(game.type_keys("6c2"), 3).prices.starts_with("You (2)/2 ")

  screen = game.type_keys("u")
  expect chosen_name(screen) == "Oak 4" and listing(screen, 3).prices.starts_with("You (4)/6 ")
  expect listing(game.type_keys("u"), 3).prices.starts_with("You (4)/4 ")
}

test "u in the wood takes back a pledge, past a price that changed nothing" {
  var game = Game.at_oaks(), kept = Game.at_oaks()
  screen = game.type_keys("c7dd7cu")
  expect screen.contains("⚑1") and screen.contains("You 7 ")
  expect game.type_keys(".").contains("Sugar 78 ")
  expect kept.type_keys("c7dd7c.").contains("Sugar 81 ")
}

test "u says that it took back a cut" {
  var game = Game.at_oaks()
  expect news_line(game.type_keys("axu")) == "Took back a cut."
}

test "u on the market page names each move that it takes back, until the next key" {
  var game = Game.at_oaks()
  expect news_line(game.type_keys("c7du")) == "Took back a change of pledge at Oak 4."
  expect news_line(game.type_keys("u")) == "Took back a price at Oak 4."
  expect news_line(game.type_keys("u")) == "Took back threads that cost 5."
  expect news_line(game.type_keys("u")) == "Took back threads that cost 9."
  expect news_line(game.type_keys("c")).starts_with("Find a customer: Tab goes to a root")
}

test "what u took back covers bad news until the clock passes a week" {
  var game = Game.at_oaks()
  expect news_line(game.type_keys("7ax.d8 u")) == "Took back a price at Oak 4."
  game.wait(17)
  expect news_line(game.type_keys("")) == "Took back a price at Oak 4."
  game.wait(1)
  expect news_line(game.type_keys("")).contains("cut off")
}

test "the moves of a week that the clock has passed stand" {
  var game = Game.at_oaks()
  _ = game.type_keys(" ")
  game.wait(18)
  screen = game.type_keys(" u")
  expect screen.contains("Spring 2,") and screen.contains("Sugar 75 ") and game.threads() == 4
  expect news_line(screen).contains("nothing to take back")
}

test "u leaves the clock running at its speed, and doesn't put off the week's end" {
  var game = Game.at_oaks()
  _ = game.type_keys(" >")
  game.wait(4)
  expect game.type_keys("u").contains("Sugar 71 ")
  game.wait(1)
  expect game.app.world.week == 1
}

test "u takes nothing back on the ledger or the help, as an answer, or in a small window" {
  var game = Game.at_oaks()
  _ = game.type_keys(".7")
  (keys, size) = each(("l", (80, 24)), ("?", (80, 24)), ("q", (80, 24)), ("", (60, 20)))
  _ = game.type_keys(keys)
  game.session.resize(size)
  _ = game.type_keys("u")
  expect game.app.me().asks[game.app.cursor] == 7

  game.session.resize((80, 24))
  expect game.type_keys("\x1bu").contains("You 4 ")
}

test "u does nothing once the game is over, and doesn't reach it from the next" {
  var game = Game.at_oaks()
  _ = game.finish(0)
  ended = game.type_keys(each("l", "lc"))
  expect game.type_keys("u") == ended
  expect game.type_keys("nu").contains("nothing to take back") and game.threads() == 1
}

// It's autumn, with 91 sugar, and the last move grew the only thread in the top row.
fn Game.in_autumn() -> Game {
  var game = Game.new(3)
  _ = game.type_keys(".".repeat(24) + "wwww\r")
  game
}

test "u doesn't take back a mushroom, or the thread that it needs" {
  var game = Game.in_autumn()
  screen = game.type_keys("fu")
  expect screen.contains("Sugar 61 ") and news_line(screen).contains("a mushroom needs its threads")
  expect game.app.me().score == 1 and game.threads() == 5
  expect game.type_keys("u") == screen
}

test "u takes back the moves on both sides of a mushroom that doesn't need them" {
  var game = Game.in_autumn(), plain = Game.in_autumn()
  _ = game.type_keys(".c7dcd\rafx")
  expect news_line(game.type_keys("u")) == "Took back a cut."
  expect news_line(game.type_keys("u")).ends_with(" Mushrooms stay.")
  expect game.type_keys("uuz") == plain.type_keys(".f")
  expect game.app.me() == plain.app.me() and game.app.me().score == 1
  expect game.app.world.pledges.sum() == 0
  expect game.type_keys("u").contains("nothing to take back")
}

test "u after a stray f says that it took back a price, and that the mushroom stays" {
  var game = Game.at_oaks()
  screen = game.type_keys(".".repeat(24) + "wwww\r.sss7fu")
  expect screen.contains("Sugar 129 ") and screen.contains("You 4 ") and game.app.me().score == 1
  expect news_line(screen) == "Took back a price at Oak 4. Mushrooms stay."
}

test "a mushroom on a thread that's taken back stands where f would have put it" {
  var game = Game.in_autumn(), plain = Game.in_autumn()
  _ = game.type_keys("d\rf")
  expect game.app.me().mushrooms == [18]
  expect game.type_keys("uz") == plain.type_keys("df")
  expect game.app.me().mushrooms == [17] and game.app.me() == plain.app.me()
}

test "a thread stands if only the second of two mushrooms needs it" {
  var game = Game.in_autumn()
  _ = game.type_keys("d\rff")
  before = copy game.app.me()
  expect game.type_keys("u").contains("a mushroom needs its threads")
  expect game.app.me() == before and before.score == 2
}

test "u doesn't raise a mushroom that was refused for want of the sugar that it gives back" {
  var game = Game.in_autumn()
  expect game.type_keys("d".repeat(22) + "\rf").contains("That costs 30 sugar")
  expect game.type_keys("u").contains("Sugar 91 ") and game.app.me().score == 0
}

// A key, and all that decides what it acts on.
data Stroke { page: Page, cursor: grid.Cell, chosen: tree.Plot, key: Key }

// The wood after these keys, none of which is u.
fn replayed(start: world.World, strokes: [Stroke]) -> world.World {
  var app = App { seed: 0, world: start, cursor: 0 }
  for stroke in strokes {
    (app.page, app.cursor, app.chosen) = (stroke.page, stroke.cursor, stroke.chosen)
    _ = press(edit app, stroke.key, :plain, true)
  }

  app.world
}

fn is_same_wood(a: world.World, b: world.World) -> Bool {
  (a.week, a.pledges) == (b.week, b.pledges)
    and a.fungi == b.fungi
    and a.fungi[player].ledger.accounts.keys() == b.fungi[player].ledger.accounts.keys()
    and a.trees == b.trees
    and a.soil == b.soil
    and a.news == b.news
    and a.rng.stand_in() == b.rng.stand_in()
}

type Outcome = taken_back | past_mushroom | needed | nothing

// Leaves the strokes alone if there's no move among them, or if it would cost a point.
fn drop_last_move(start: world.World, edit strokes: List<Stroke>, score: Size) -> Outcome {
  last = strokes.find_last_where(stroke => stroke.key != :char('f')) else return :nothing
  without = strokes[..last] + strokes[last + 1..]
  if replayed(start, without).fungi[player].score < score { return :needed }
  strokes = without
  if last < strokes.size { :past_mushroom } else { :taken_back }
}

// What a move was, going by its key and by the sugar that came back with it.
fn describe(stroke: Stroke, wood: world.World, refund: Int) -> Text {
  match (stroke.page, stroke.key) {
    (:market, :char('a' | 'd')) => "a change of pledge at {wood.trees[stroke.chosen].name()}"
    (:market, _) => "a price at {wood.trees[stroke.chosen].name()}"
    (_, :enter) => "threads that cost {refund}"
    (_, :char('x')) => "a cut"
    else => {
      owner = wood.trees.first_where(one => one.roots().has(stroke.cursor)) else panic("no root")
      "a price at {owner.name()}"
    }
  }
}

// Presses random keys from the middle of an autumn. Each u has to leave the wood that the week's
// keys would have made without the last move, and say what that was. Returns what came of each.
fn check_against_replay(seed: u32, key_count: Size) -> List<Outcome> {
  var app = App { ..App.new(seed), page: :wood }, rng = random.new(seed), outcomes = List<Outcome>()
  (app.world.week, app.world.fungi[player].purse.sugar) = (30, 2000)
  for column in [17, 22] {
    app.world.grow(player, grid.at(column, 0)) catch _ { panic("it can pay") }
  }

  var start = copy app.world, strokes = List<Stroke>()

  keys = "asd\t\r\r\r\r\rxxmffff074+- >uuuuuu".char_list()
  for _ in 0..key_count {
    // Keeping to a few cells by the surface makes moves and mushrooms depend on each other.
    if rng.chance(0.5) { app.cursor = grid.at(rng.between(15, 19), rng.below(2)) }
    app.page = if rng.chance(0.2) { :market } else { :wood }
    char = if rng.chance(0.04) { '.' } else { keys[rng.below(keys.size)] }
    key: Key = match char {
      '\t' => :tab
      '\r' => :enter
      else => :char(char)
    }

    before = copy app
    _ = press(edit app, key, :plain, true)
    if char == '.' {
      (start, strokes) = (app.world, [])
    } else if char != 'u' {
      if not is_same_wood(app.world, before.world) {
        strokes.push(Stroke {
          page: before.page,
          cursor: before.cursor,
          chosen: before.chosen,
          key,
        })
      }
    } else {
      last_move = copy strokes.last_where(stroke => stroke.key != :char('f'))
      outcome = drop_last_move(start, edit strokes, before.me().score)
      expect is_same_wood(app.world, replayed(start, strokes))
      said = wording.message(app, 79)
      is_refusal = said.style == palette.ink(palette.bad)
      expect is_refusal == (outcome is :needed | :nothing)
      if last_move is some(stroke) and not is_refusal {
        refund = app.me().purse.sugar - before.me().purse.sugar
        expect said.text
          == "Took back {describe(stroke, app.world, refund)}."
            + if outcome == :past_mushroom { " Mushrooms stay." } else { "" }
      }

      expect (app.page, app.cursor, app.chosen) == (before.page, before.cursor, before.chosen)
      expect (app.is_paused, app.pace) == (before.is_paused, before.pace)
      outcomes.push(outcome)
    }

    expect app.me().score >= before.me().score
    if char != 'u' {
      expect not wording.message(app, 79).text.contains("Took back")
    }
  }

  outcomes
}

test "after u, the wood is as if that move had never been made" (seed: u32) {
  set_time_limit(120s)

  _ = check_against_replay(seed, 120)
}

test "the random keys reach every outcome of u" {
  set_time_limit(120s)

  outcomes = [1, 2, 3, 4, 5, 6].flat_map(seed => check_against_replay(u32(seed), 120))
  expect Outcome.all.all(outcome => outcomes.has(outcome))
}
