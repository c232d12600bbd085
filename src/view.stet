// How the screen is laid out, and what each key does.
import extra/term_ui as ui
import extra/tui { Frame, Key, Mods, Run }
import ./app { App, tick_time }
import ./grid
import ./market { Price }
import ./screen/canopy
import ./screen/key_line
import ./screen/market_page
import ./screen/news_line
import ./screen/pages
import ./screen/palette
import ./screen/status
import ./screen/underground { Scale }

const min_columns = 80
const min_rows = 24

// One line above the picture, and four below it.
const text_rows = 5

// This runs again after every key or timer, so the state changes only inside a handler.
pub fn show(edit app: App) {
  ui.with_size((columns, rows) => {
    has_room = columns >= min_columns and rows >= min_rows
    ui.intercept_keys(event => event is :key(key, mods) and press(edit app, key, mods, has_room))
    if not has_room {
      ui.text(small_window_message(app))
      return
    }

    if app.is_running() and ui.every("tick", tick_time) { app.tick() }
    ui.canvas((edit frame) => draw(edit frame, app))
  })
}

fn small_window_message(app: App) -> Text {
  if app.is_leaving {
    return "{news_line.leaving_question} Press y to quit, or n to keep it."
  }

  "The wood needs a window of {min_columns} by {min_rows}, and will wait. Press q to quit."
}

// Returns false for a key that's left to the library, such as Ctrl-C. In a window that's too small,
// a key can only quit, ask about leaving or answer.
internal fn press(edit app: App, key: Key, mods: Mods, has_room: Bool) -> Bool {
  if mods.has_ctrl { return false }
  if has_room { app.reply = none }
  match app.page {
    _ if app.is_leaving => if key == :char('y') { ui.quit() } else { app.is_leaving = false }
    _ if key == :char('q') => leave_or_ask(edit app, has_room)
    _ if not has_room => {}
    _ if app.world.is_over() and key == :char('n') => app.start_next_game()
    :wood => press_in_wood(edit app, key, mods)
    :market => press_in_market(edit app, key)
    :ledger => press_in_ledger(edit app, key)
    :help => app.open(:wood)
  }

  true
}

// A full window goes to the wood to ask, and stays there. A small one keeps its page, so that the
// game is as it was when the window is restored.
fn leave_or_ask(edit app: App, has_room: Bool) {
  if not app.has_game_to_lose() { return ui.quit() }
  app.is_leaving = true
  if has_room { app.open(:wood) }
}

fn press_in_ledger(edit app: App, key: Key) {
  match key {
    :up | :char('w') => app.scroll_ledger(-1, pages.ledger_rows)
    :down | :char('s') => app.scroll_ledger(1, pages.ledger_rows)
    :char('l') | :escape => app.open(:wood)
    else => {}
  }
}

// These keys only look or leave, so they work after the game's end too. Here that includes `m`,
// which is a way back to the wood.
fn press_in_market(edit app: App, key: Key) {
  match key {
    :up | :char('w') => app.choose_tree(-1)
    :down | :char('s') => app.choose_tree(1)
    :char('c') | :escape => app.open(:wood)
    :char('m') => {
      app.open(:wood)
      app.visit_break()
    }
    else => if not app.world.is_over() { play_in_market(edit app, key) }
  }
}

fn play_in_market(edit app: App, key: Key) {
  match key {
    :left | :char('a') => app.nudge_pledge(-1)
    :right | :char('d') => app.nudge_pledge(1)
    :char('u') => app.take_back()
    :char('.') => app.next_week()
    :char(char) => if char.to_digit(10) is some(digit) { app.price_tree(Price.of(digit)) }
    else => {}
  }
}

// These keys only look, so they work after the game's end too.
fn press_in_wood(edit app: App, key: Key, mods: Mods) {
  match key {
    :left | :char('a') => app.move_cursor(-1, 0)
    :right | :char('d') => app.move_cursor(1, 0)
    :up | :char('w') => app.move_cursor(0, -1)
    :down | :char('s') => app.move_cursor(0, 1)
    :tab => app.visit_root(not mods.has_shift)
    :char('c') => app.open_market()
    :char('l') => app.open(:ledger)
    :char('?') => app.open(:help)
    else => if not app.world.is_over() { play_in_wood(edit app, key) }
  }
}

// Here `m` is only the first step of a mend, so it ends with the game.
fn play_in_wood(edit app: App, key: Key) {
  match key {
    :char('m') => app.visit_break()
    :enter => app.grow()
    :char('x') => app.cut()
    :char('f') => app.fruit()
    :char('u') => app.take_back()
    :char('+' | '=') => app.nudge_price(1)
    :char('-') => app.nudge_price(-1)
    :char(' ') => app.is_paused = not app.is_paused
    :char('.') => app.next_week()
    :char('>') => app.pace = if app.pace == :slow { :fast } else { :slow }
    // 0 isn't a price, so it closes the root.
    :char(char) => if char.to_digit(10) is some(digit) { app.ask(Price.of(digit)) }
    else => {}
  }
}

fn draw(edit frame: Frame, app: App) {
  for row in 0..frame.rows {
    frame.put(0, row, " ".repeat(frame.columns), palette.ink(palette.plain))
  }

  if frame.columns < min_columns or frame.rows < min_rows { return }

  match app.page {
    _ if app.is_leaving => draw_wood(edit frame, app)
    :wood => draw_wood(edit frame, app)
    :market => draw_page(edit frame, app, market_lines(app))
    :ledger => draw_page(edit frame, app, pages.ledger(app.world, app.ledger_scroll))
    :help => draw_page(edit frame, app, pages.help(app.seed))
  }
}

fn draw_page(edit frame: Frame, app: App, lines: [List<Run>]) {
  (left, top) = ((frame.columns - min_columns) / 2 + 1, (frame.rows - min_rows) / 2)
  for i, line in lines { frame.put_row(left, top + i, line) }
  frame.put_row(left, top + min_rows - 1, key_line.fitted(app, min_columns - 1))
}

// The top line and the news are where the smallest wood has them.
fn market_lines(app: App) -> List<List<Run>> {
  var lines: List<List<Run>> = [status.header(app), []]
  lines += market_page.lines(app.world, app.chosen)
  lines.grow_to(min_rows - 2, [])
  lines + [[news_line.message(app, min_columns - 1)]]
}

// The picture grows with the window, in whole cells, and is centered in it.
fn draw_wood(edit frame: Frame, app: App) {
  scale = Scale {
    width: min(frame.columns / grid.columns, 5),
    height: if frame.rows >= 40 { 2 } else { 1 },
  }

  soil_rows = grid.rows * scale.height
  sky_rows = min(frame.rows - text_rows - soil_rows, 6 * scale.width)
  left = (frame.columns - grid.columns * scale.width) / 2
  top = (frame.rows - text_rows - soil_rows - sky_rows) / 2

  plan = app.plan()
  planned = if plan is some(route) { route.cells } else { [] }
  frame.put_row(left + 1, top, status.header(app))
  frame.put_frame(left, top + 1, canopy.draw(app.world, scale.width, sky_rows, app.ticks))
  frame.put_frame(
    left,
    top + 1 + sky_rows,
    underground.draw(app.world, scale, app.cursor, planned, app.ticks),
  )

  [first, second] = status.inspection(app, plan)
  width = grid.columns * scale.width - 1
  for i, line in [first, second, [news_line.message(app, width)], key_line.fitted(app, width)] {
    frame.put_row(left + 1, top + 1 + sky_rows + soil_rows + i, line)
  }
}
