// The pages of text that take the place of the picture.
import extra/tui { Run }
import /src/calendar
import /src/fungus { starting_sugar }
import /src/ledger { Line }
import /src/tree { partners }
import /src/world { World, names, player }
import ./palette { bad, faint, good }
import ./runs { run, signed }

// The partnerships that the ledger shows at once.
pub const ledger_rows = 12

const bar_width = 12

// `first` is how far the list of partnerships has been scrolled.
pub fn ledger(world: World, first: Size) -> List<List<Run>> {
  me = world.fungi[player]
  lines = me.ledger.lines()
  largest = lines.map(line => line.profit().abs()).max() else 0
  headings = figures(["Sold", "Earned", "Threads", "Overhead", "Shade", "Profit"])

  var page: List<List<Run>> = [
    [title(world)],
    standings(world),
    [],
    [run("Tree".pad_end(11) + headings, faint)],
  ]
  for line in lines[first..].first_items(ledger_rows) { page.push(partnership(line, largest)) }

  if lines.is_empty() { page.push([run("You have no partnerships yet.")]) }
  page.grow_to(4 + ledger_rows, [])

  hidden = lines.size - ledger_rows
  earned = lines.sum(line => line.account.earned)
  spent = lines.sum(line => line.account.reaching) + me.ledger.overhead
  page + [
    [run(if hidden > 0 { "↑ {first} more  ↓ {hidden - first} more" } else { "" }, faint)],
    [run("In:  {starting_sugar} to start, {earned} from trees, {me.ledger.foraged} foraged")],
    [
      run("Out: {spent} on threads and upkeep, {me.ledger.fruiting} on mushrooms.  "),
      run("{me.purse.sugar} left", bold: true),
    ],
    [],
    [run("Overhead is upkeep and digging, shared by the phosphorus sold. † has died.", faint)],
    [run("Shade is the sugar that a tree kept your other customers from making.", faint)],
  ]
}

fn title(world: World) -> Run {
  leaders = world.leaders()
  text = if not world.is_over() {
    "The ledger, in year {calendar.year(world.week)}"
  } else if leaders == [player] {
    "The last autumn is over, and you win. Your spores will seed the next wood."
  } else if leaders.size > 1 {
    "The last autumn is over, in a tie between {leaders.map(who => names[who]).join(" and ")}."
  } else {
    "The last autumn is over, and {names[leaders[0]]} wins."
  }

  run(text, palette.white, bold: true)
}

fn standings(world: World) -> List<Run> {
  ranked = partners.sorted_by(who => -world.fungi[who].score)
  ranked.map(
    who => run("{names[who]} ♠{world.fungi[who].score}   ", palette.fungi[who], bold: true)
  )
}

fn figures(cells: [Text]) -> Text { cells.map(cell => cell.pad_start(9)).join("") }

fn partnership(line: Line, largest: Int) -> List<Run> {
  (account, profit) = (line.account, line.profit())
  name = if account.is_closed() { "{account.name} †" } else { account.name }
  amounts = [account.units, account.earned, -account.reaching, -line.overhead, account.shade]
  bar = if profit == 0 {
    ""
  } else {
    (if profit > 0 { "█" } else { "░" }).repeat((bar_width * profit.abs()).ceil_div(largest))
  }

  [
    run(name.pad_end(11) + figures(amounts.map(amount => "{amount}"))),
    run("{figures([signed(profit)])} {bar}", if profit < 0 { bad } else { good }),
  ]
}

const story = """
  You are the golden fungus. Mine phosphorus from the soil, and sell it to the
  trees for sugar. Spend sugar on threads and, each autumn, on mushrooms.
  Whoever raises the most mushrooms in six years wins.

  A tree buys the cheapest offer first. Its favorite, who has lately given it
  the best bargains, wins ties and can sell 3 a week at each root, not just 2.
  Trees that you feed grow tall, and shade their neighbors into poverty.
  """

const keys = [
  ("Arrows, wasd", "move the cursor", "Space", "run or pause"),
  ("Tab, Shift-Tab", "go to the next root", ".", "pass one week"),
  ("Enter", "grow threads to the cursor", ">", "fast or slow"),
  ("1-9, + -", "set a root's price (0 closes)", "u", "take back a move"),
  ("f", "raise a mushroom", "l, ?", "ledger, this page"),
  ("x, m", "cut a thread, find a break", "q", "quit"),
]

const market_help = """
  the market page, with all the trees. There ↑↓ choose one,
  1-9 price all its roots, and ←→ set its pledge ⚑: the units
  a week that you keep for it, so that others can't buy first
  """

pub fn help(seed: u32) -> List<List<Run>> {
  [gold, red, violet] = palette.fungi
  var page: List<List<Run>> = [
    [run("The Market Under the Wood", gold, bold: true), run("   seed {seed}", faint)],
    [],
  ]
  for line in story.lines() { page.push([run(line)]) }
  page += [
    [],
    [
      run("◆━━", gold),
      run(" you   "),
      run("◆──", red),
      run(" {names[1]}   "),
      run("◆──", violet),
      run(" {names[2]}   "),
      run("╌╌╌", faint),
      run(" cut off: can't mine or trade"),
    ],
    [
      run("⢕⡪⣕", palette.phosphorus),
      run(" phosphorus   "),
      badge("○", palette.root_tip),
      run(" a root   "),
      badge("4", gold),
      badge("3", red),
      run(" your price there, and the best rival's"),
    ],
    [
      run("♥", gold),
      run(" a tree's favorite   "),
      run("♠", gold),
      run(" a mushroom   "),
      badge("~>", palette.vole),
      run(" a vole, which bites threads"),
    ],
    [],
  ]
  for (key, action, other_key, other_action) in keys {
    page.push([
      run(key.pad_end(16), bold: true),
      run(action.pad_end(33)),
      run(other_key.pad_end(7), bold: true),
      run(other_action),
    ])
  }

  for i, line in market_help.lines() {
    page.push([run((if i == 0 { "c" } else { "" }).pad_end(16), bold: true), run(line)])
  }

  page
}

fn badge(text: Str, rgb: palette.Rgb) -> Run {
  Run { text, style: palette.ink(palette.black, rgb, bold: true) }
}
