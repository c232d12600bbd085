// Types into the built program, PROGRAM, on a terminal of its own, and checks what it draws.
//
// It plays one game to its end. Whole screens are tested with a ui.Session, in src/view.tests.
import exec
import net
import settings
import tasks
import extra/tui

// Plays the program's output on `screen`, which is a terminal emulator, until that shows `text`.
fn wait_for(terminal: net.Conn, edit screen: tui.Pane, text: Str) {
  while not screen.frame(0).text().contains(text) {
    output = tasks.limit_waits(10s, () => terminal.next()) catch _ { none }
    _ = screen.push(output else panic("it didn't show {text}, but {screen.frame(0).text()}"))
  }
}

fn main() {
  program = settings.program("PROGRAM") else panic("PROGRAM isn't set")
  options = exec.Start {
    input: :terminal,
    output: :terminal,
    rows: 24,
    columns: 80,
    input_permit: exec.any_input(),
  }

  // To pass arguments, write "{program} ARG" in place of `program`.
  :started(child) = exec.start(program, options) else panic("it didn't start")
  terminal = Exec.stream(child, :input) else panic("it has no terminal")
  var screen = tui.Pane.new(80, 24, 0)
  wait_for(terminal, edit screen, "You are the golden fungus")
  terminal.add("\r".bytes)
  wait_for(terminal, edit screen, "Spring 1,")
  terminal.add(".".bytes)
  wait_for(terminal, edit screen, "Spring 2,")

  // A very long week, taken back to its start. It goes in batches, so that no buffer fills.
  for keys in ["56", "uu"] {
    for _ in 0..10 {
      terminal.add("c{keys.repeat(50)}".bytes)
      wait_for(terminal, edit screen, "Pledge")
      terminal.add("c".bytes)
      wait_for(terminal, edit screen, "Tab root")
    }
  }

  terminal.add("u".bytes)
  wait_for(terminal, edit screen, "nothing to take back")

  // The rest of a whole game, a week at a time, on the market page with every pledge at its most.
  terminal.add("c{"3ddddddddds".repeat(7)}".bytes)
  wait_for(terminal, edit screen, "Pledge")
  terminal.add(".".repeat(275).bytes)
  wait_for(terminal, edit screen, "The last autumn is over")
  terminal.add("q".bytes)

  // Read to the end, since it can't end while the terminal's buffer is full.
  while tasks.limit_waits(10s, () => terminal.next()) is not none {}
  if not exec.wait_for_end(child) is :exited(0) { panic("it didn't end cleanly") }
}
