// These tests run the real main on a fake terminal. Time is simulated, so waiting takes no time.
import sockets { FakeSignals }
import system { FakeEnv, FakeLog, FakeStdin, FakeStdout }
import unix { FakeTerminal }
import extra/tui
import ./view/game { words_of_line }

with Env = FakeEnv.new(),
  Log = FakeLog.new(),
  Signals = FakeSignals.new(),
  Stdin = FakeStdin { input: [], stays_open: true },
  Stdout, Console = FakeStdout.new(),
  Terminal = FakeTerminal.new()

// What a terminal showed just before the program left the full screen.
fn last_screen() -> Text {
  var pane = tui.Pane.new(80, 24, 0)
  _ = pane.push(Stdout.out.cut_bytes("\x1b[?1049l").0)
  pane.frame(0).text()
}

test "q quits, and the terminal is put back" {
  // If the q were lost, the program would rightly keep running.
  run_as_written()
  Stdin.after(1s, "\t")
  Stdin.after(2s, "q")
  expect main() == 0 and Terminal.mode is :normal
  expect Stdout.out.contains("Phosphorus")
}

test "y quits a game that's under way with success, even after Ctrl-A" {
  run_as_written()
  Env.arguments = ["--seed", "28"]
  Stdin.after(1s, "\rwa\rdd\r=.q\x01")
  Stdin.after(2s, "y")
  expect main() == 0 and last_screen().contains("Leave this wood?")
}

test "the seed after the largest is 0" {
  run_as_written()
  Env.arguments = ["--seed", "4294967295"]
  Stdin.after(1s, "\r" + ".".repeat(276) + "n?")
  Stdin.after(2s, "q")
  expect main() == 0 and words_of_line(last_screen(), "The Market").ends_with(" seed 0")
}

test "a seed that's too large, or isn't a number, is refused" {
  (seed, complaint) = each(
    ("4294967296", "--seed must be from 0 to 4294967295"),
    ("x", "--seed has to be an integer"),
  )
  Env.arguments = ["--seed", seed]
  expect main() == 2 and Log.lines.any(line => line.contains(complaint))
}

test "Ctrl-C isn't a success" {
  run_as_written()
  Stdin.after(1s, "\x03")
  expect main() == 130
}

test "the terminal is put back after SIGTERM" {
  run_as_written()  // If the signal were lost, the program would rightly keep running.
  Signals.after(1s, :term)
  _ = main()
  expect Terminal.mode is :normal and Signals.exit_signal == :term
}

test "it says so if there's no terminal" {
  Terminal.attached = false
  expect main() == 1 and Log.lines.any(line => line.contains("can't use the terminal"))
}
