// The bottom line, which names the keys of the page that's open.
import extra/tui { Run }
import /src/app { App }
import ./palette { faint }
import ./runs { run }
import ./status

// The entries are two spaces apart, or one if that's all there's room for in `width` columns.
pub fn fitted(app: App, width: Size) -> List<Run> {
  shown = entries(app)
  spacious = shown.join([run("  ")])
  fits = spacious.sum(part => part.text.char_count()) <= width
  if fits { spacious } else { shown.join([run(" ")]) }
}

fn entry(key: Str, action: Str) -> List<Run> { [run(key, bold: true), run(" {action}", faint)] }

fn entries(app: App) -> List<List<Run>> {
  if app.is_leaving { return [entry("y", "quit"), entry("n", "keep playing")] }

  (new_wood, quit) = (entry("n", "new wood"), entry("q", "quit"))
  match (app.page, app.world.is_over()) {
    (:wood, false) => [
      entry("Tab", "root"),
      entry("Enter", "grow"),
      entry("1-9", "price"),
      entry("f", "fruit") + status.mushroom_price(app),
      entry("Space", "go"),
      entry("c", "market"),
      entry("l", "ledger"),
      entry("?", "help"),
    ]
    (:wood, true) => [
      entry("Tab", "root"),
      entry("c", "market"),
      entry("l", "ledger"),
      new_wood,
      quit,
    ]
    (:market, false) => [
      entry("↑↓", "tree"),
      entry("←→", "pledge"),
      entry("1-9", "price"),
      entry("0", "close"),
      entry(".", "week"),
      entry("m", "break"),
      entry("c", "back"),
      quit,
    ]
    (:market, true) => [entry("↑↓", "tree"), entry("c", "see the wood"), new_wood, quit]
    (:ledger, false) => [entry("↑↓", "scroll"), entry("l", "back"), quit]
    (:ledger, true) => [entry("↑↓", "scroll"), entry("l", "see the wood"), new_wood, quit]
    (:help, _) => [entry("Enter", "go to the wood"), quit]
  }
}
