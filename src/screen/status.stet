// The lines of text above and below the picture.
import extra/tui { Run }
import /src/app { App }
import /src/calendar
import /src/exchange
import /src/fungus { max_phosphorus }
import /src/news { Event, News }
import /src/soil { Plan }
import /src/tree { Tree, partners }
import /src/world { names, player }
import ./bulletin
import ./palette { bad, faint, good, plain }
import ./runs { run, signed }

// How many weeks a piece of news stays up.
const news_weeks = 3

pub const leaving_question = "Leave this wood? The game isn't saved."

pub fn header(app: App) -> List<Run> {
  (week, me, gained) = (app.world.week, app.me(), app.world.last_week.sugar_gained)
  date = "{app.world.season().title} {calendar.week_of_season(week)}, year {calendar.year(week)}/{calendar.years}"
  var runs: List<Run> = [
    run(
      (if app.is_paused { "||" } else { app.pace.title }).pad_end(3),
      if app.is_paused { bad } else { good },
    ),
    run(date.pad_end(21)),
    run("Sugar {me.purse.sugar}", palette.white, bold: true),
    run(" {signed(gained)}  ", if gained < 0 { bad } else { good }),
    run(
      "Phosphorus {me.purse.phosphorus}/{max_phosphorus} +{app.world.last_week.mined[player].size} ",
      palette.phosphorus,
    ),
  ]
  for who in partners {
    runs.push(run(" ♠{app.world.fungi[who].score}", palette.fungi[who], bold: true))
  }

  runs
}

// Two lines about what's under the cursor.
pub fn inspection(app: App, plan: Plan?) -> [List<Run>; 2] {
  if app.world.root_owner(app.cursor) is some(plot) {
    tree = app.world.trees[plot]
    return [tree_line(app, tree), growth(app, plan) + bids_line(app, tree)]
  }

  deposit = app.world.soil.deposits[app.cursor]
  place = if plan is none {
    "Stone"
  } else if app.cursor == app.me().network.heart {
    "Your heart"
  } else {
    "Soil"
  }

  threads = app.me().network.joined_cells().size
  [
    [run(place, bold: true), run("  {deposit} phosphorus", palette.phosphorus)],
    [run("Upkeep {app.me().upkeep()} a week for {threads.with_noun("thread", "threads")}  ", faint)]
      + growth(app, plan),
  ]
}

fn tree_line(app: App, tree: Tree) -> List<Run> {
  season = app.world.season()
  light = tree.light(app.world.trees, season)
  demand = tree.demand(season)
  name = run("{tree.name()}, {tree.height} m", bold: true)
  if not tree.is_in_leaf(season) {
    return [name, run("  asleep until spring, when it pays up to {demand.limit}")]
  }

  [
    name,
    run("  {light}% light", if tree.is_starving(light) { bad } else { plain }),
    run("  sugar {tree.purse.sugar} +{tree.sugar_made(light, season)}"),
    run("  wants {demand.units} a week, pays up to {demand.limit}"),
  ]
}

// Each fungus's prices at all of this tree's roots, and what it sold there last week.
fn bids_line(app: App, tree: Tree) -> List<Run> {
  offers = exchange.offers_to(tree, app.world.fungi)
  var runs = List<Run>()
  for who in partners {
    prices = offers.filter(offer => offer.seller == who).map(offer => "{offer.price}")
    if prices.is_empty() { continue }
    sold = app.world.last_week.sales_between(who, tree).size
    heart = if tree.favorite() == who { "♥" } else { "" }
    outcome = if app.world.has_run_out(who, tree) { "ran out" } else { "sold {sold}" }
    runs.push(run("{heart}{names[who]} {prices.join("/")} {outcome}  ", palette.fungi[who]))
  }

  if runs.is_empty() { [run("No offers  ", faint)] } else { runs }
}

fn growth(app: App, plan: Plan?) -> List<Run> {
  some(route) = plan else return []
  if route.cells.is_empty() or app.world.is_over() { return [] }
  verb = if app.me().network.has(app.cursor) { "Mend" } else { "Grow" }
  [price_tag(app, "{verb} for {route.cost}  ", route.cost)]
}

// This goes beside the key that raises a mushroom, where no news can cover it.
pub fn mushroom_price(app: App) -> Run {
  cost = app.me().mushroom_cost()
  price_tag(app, " for {cost}", cost)
}

fn price_tag(app: App, text: Str, cost: Size) -> Run {
  run(text, if cost <= app.me().purse.sugar { good } else { bad }, bold: true)
}

// What the player most needs to hear, in `width` columns.
pub fn message(app: App, width: Size) -> Run {
  if app.is_leaving { return run(leaving_question, bad, bold: true) }
  if app.world.is_over() { return run("The game is over.") }
  if app.reply is some(:complaint(reason)) { return run(reason, bad) }
  if app.reply is some(:took_back(report)) { return run(report) }
  week = app.world.week
  recent = app.world.news.filter(news => news.age(week) < news_weeks)
  urgent = recent.filter(news => {
    news.is_death() or (news.event is :died_back | :bitten_at_root(_) and news.age(week) == 0)
  })

  cut_off = app.me().network.cut_off_cells().size

  // Bad news gets a full sentence if it comes alone, and otherwise shares the line.
  match (urgent.size, cut_off) {
    (0, 0) => lesser_message(app, recent)
    (1, 0) => announcement(urgent[0].event)
    (0, _) => run(
      "{cut_off.with_noun("thread is", "threads are")} cut off and withering. Press m, then Enter, to mend.",
      bad,
    )
    else => run(bulletin.line(urgent, week, cut_off, width), bad)
  }
}

fn lesser_message(app: App, recent: [News]) -> Run {
  // Favor changes hands often, so it doesn't push other news aside.
  weighty = recent.last_where(news => news.event is not :won_favor(_) | :lost_favor(_))
  if (weighty else recent.last()) is some(news) {
    announcement(news.event)
  } else {
    run(hint(app), faint)
  }
}

fn announcement(event: Event) -> Run {
  match event {
    :won_favor(name) =>
      run("{name} now favors you: you win its ties, and its roots take more.", good)
    :lost_favor(name) => run("{name} no longer favors you.")
    :starving(name) => run("{name} is starving in the shade.", bad)
    :starved(name) => run("{name} has died in the shade. A seedling takes its place.", bad)
    :blown_down(name) => run("A gale has felled {name}, and light floods the gap.")
    :died_back => run("Your upkeep went unpaid, and that cost you your farthest thread.", bad)
    :bitten => run("A vole bit through one of your threads.", bad)
    :bitten_at_root(name) => run("A vole bit your thread at a root of {name}.", bad)
  }
}

type Advice = find_customer | find_phosphorus | fruit | paused | winter | sold_out | set_price

fn advice(app: App) -> Advice {
  me = app.me()
  roots = app.world.trees.flat_map(tree => tree.roots())
  is_mining = me.network.joined_cells().any(cell => app.world.soil.deposits[cell] >= 4)
  if not roots.any(root => me.network.is_joined(root)) {
    :find_customer
  } else if not is_mining and me.purse.phosphorus < max_phosphorus / 2 {
    :find_phosphorus
  } else if app.world.season() == :autumn {
    :fruit
  } else if app.is_paused {
    :paused
  } else if app.world.season() == :winter {
    :winter
  } else if me.purse.phosphorus == 0 {
    :sold_out
  } else {
    :set_price
  }
}

// On the market page, a hint names only keys that work there.
fn hint(app: App) -> Text {
  cost = app.me().mushroom_cost()
  match (advice(app), app.page) {
    (:find_customer, :market) =>
      "Find a customer: press c to go back to the wood, and grow a thread to a root."
    (:find_customer, _) => "Find a customer: Tab goes to a root, and Enter grows a thread to it."
    (:find_phosphorus, :market) =>
      "You need phosphorus: press c to go back to the wood, and grow to a blue vein."
    (:find_phosphorus, _) => "You need phosphorus: move to a blue vein, and press Enter."
    (:fruit, :market) =>
      "Autumn! Press c to go back to the wood, and raise a mushroom for {cost} sugar."
    (:fruit, _) => "Autumn! Press f to raise a mushroom for {cost} sugar. The most mushrooms wins."
    (:paused, :market) => "Paused. Press . to pass one week, or c to go back to the wood."
    (:paused, _) => "Paused. Space lets the weeks run, and . passes just one."
    (:winter, :market) => "Only pines trade in winter. Press . to pass one week."
    (:winter, _) => "Only pines trade in winter. Press > to hurry, or x to prune a spent thread."
    (:sold_out, _) => "You're selling all that you mine. Dig more, or ask more."
    (:set_price, _) => "Trees buy the cheapest first. Press 1 to 9 at a root to set your price."
  }
}
