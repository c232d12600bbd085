// Quitting, and the question that comes first.
import /src/calendar
import ./game { Game }

test "q asks before it ends a game that's under way" {
  var game = Game {}
  expect game.type_keys(".q").contains("Leave this wood?")
  expect not game.type_keys("n").contains("Leave this wood?") and not game.session.has_quit()
  _ = game.type_keys("qy")
  expect game.session.has_quit()
}

test "q doesn't ask before a week has passed, or once the game is over, in any window" {
  var game = Game.new(3)
  if each(false, true) { _ = game.finish(0) }
  game.session.resize(each((80, 24), (1, 1)))
  _ = game.type_keys("q")
  expect game.session.has_quit()
}

test "q asks in a window that's too small, and the question outlasts a change of size" {
  var game = Game.new(3)
  _ = game.type_keys(".")
  game.session.resize((60, 20))
  expect game.type_keys("q").contains("Leave this wood?") and not game.session.has_quit()
  _ = game.type_keys(".")
  game.session.resize((80, 24))
  screen = game.type_keys("")
  expect screen.contains("Spring 2,") and not screen.contains("Leave this wood?")

  game.session.resize((60, 20))
  _ = game.type_keys("q")
  game.session.resize((80, 24))
  expect game.type_keys("").contains("Leave this wood?") and not game.session.has_quit()
  _ = game.type_keys("y")
  expect game.session.has_quit()
}

test "the question stays up through a key with Ctrl" {
  var game = Game.at_oaks()
  expect game.type_keys("=.q\x01").contains("Leave this wood?") and not game.session.has_quit()
  _ = game.type_keys("y")
  expect game.session.has_quit()
}

test "y is needed even where the question can't be shown" {
  var game = Game.new(3)
  _ = game.type_keys(".")
  game.session.resize(each((1, 1), (0, 0)))
  _ = game.type_keys("q")
  expect not game.session.has_quit()
  _ = game.type_keys("y")
  expect game.session.has_quit()
}

test "keeping the game in a small window leaves the screen as it was" {
  var game = Game.new(3)
  before = game.type_keys(". " + each("f", "l", "c", "?"))
  game.session.resize((60, 20))
  _ = game.type_keys("q" + each("n", "q", "l", " ", "\x1b"))
  game.session.resize((80, 24))
  expect game.type_keys("") == before and not game.session.has_quit()
}

test "a full window asks about leaving in the wood, whichever page was open" {
  var game = Game.new(3)
  wood = game.type_keys(".")
  _ = game.type_keys(each("l", "c", "?"))
  game.session.resize(each((80, 24), (60, 20)))
  _ = game.type_keys("q")
  game.session.resize((80, 24))
  expect game.type_keys("").contains("Leave this wood?")
  expect game.type_keys("").contains("y quit  n keep playing")

  // If it was asked there, the wood is where the game goes on.
  expect game.type_keys("nqn") == wood
}

type Move = key(u8) | window(u8) | last_week

test "in any window, a game under way ends only at q and then y" (moves: List<Move>) {
  set_time_limit(120s)

  keys = "qqqyy..nlc?w \r".char_list()
  windows = [(60, 20), (80, 24), (1, 1), (79, 24), (80, 23), (130, 45)]
  var game = Game {}, size = each((60, 20), (80, 24)), is_asking = false
  _ = game.type_keys(each(".", ""))
  game.session.resize(size)
  for move in moves.first_items(30) {
    var should_quit = false
    match move {
      :window(choice) => {
        size = windows[choice % windows.size]
        game.session.resize(size)
      }
      :last_week => if not is_asking and not game.app.world.is_over() {
        game.app.world.week = calendar.total_weeks - 1
      }
      :key(choice) => {
        (key, before) = (keys[choice % keys.size], copy game.app)
        _ = game.type_keys("{key}")

        // Neither an answer nor a key in a small window is also a move.
        if is_asking or size.0 < 80 or size.1 < 24 {
          now = game.app
          expect now.world.week == before.world.week and now.world.fungi == before.world.fungi
          expect now.cursor == before.cursor and now.is_paused == before.is_paused
        }

        is_under_way = 0 < before.world.week < calendar.total_weeks
        should_quit = if is_asking { key == 'y' } else { key == 'q' and not is_under_way }
        is_asking = not is_asking and key == 'q'
      }
    }

    screen = game.type_keys("")
    expect game.session.has_quit() == should_quit
    if should_quit { return }
    if size != (1, 1) { expect screen.contains("Leave this wood?") == is_asking }
  }
}
