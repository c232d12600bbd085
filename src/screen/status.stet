// The line above the picture, and the two below it about what's under the cursor.
import extra/tui { Run }
import /src/app { App }
import /src/calendar
import /src/exchange
import /src/fungus { max_phosphorus }
import /src/soil { Plan }
import /src/tree { Tree, partners }
import /src/world { names, player }
import ./palette { bad, faint, good, plain }
import ./runs { run, signed }

pub fn header(app: App) -> List<Run> {
  (week, me, gained) = (app.world.week, app.me(), app.world.last_week.sugar_gained)
  date = "{app.world.season().title} {calendar.week_of_season(week)}, year {calendar.year(week)}/{calendar.years}"
  var runs: List<Run> = [
    run(
      (if app.is_paused { "||" } else { app.pace.title }).pad_end(3),
      if app.is_paused { bad } else { good },
    ),
    run(date.pad_end(21)),
    run("Sugar {me.purse.sugar}", palette.white, bold: true),
    run(" {signed(gained)}  ", if gained < 0 { bad } else { good }),
    run(
      "Phosphorus {me.purse.phosphorus}/{max_phosphorus} +{app.world.last_week.mined[player].size} ",
      palette.phosphorus,
    ),
  ]
  for who in partners {
    runs.push(run(" ♠{app.world.fungi[who].score}", palette.fungi[who], bold: true))
  }

  runs
}

// Two lines about what's under the cursor.
pub fn inspection(app: App, plan: Plan?) -> [List<Run>; 2] {
  if app.world.root_owner(app.cursor) is some(plot) {
    tree = app.world.trees[plot]
    return [tree_line(app, tree), growth(app, plan) + bids_line(app, tree)]
  }

  deposit = app.world.soil.deposits[app.cursor]
  place = if plan is none {
    "Stone"
  } else if app.cursor == app.me().network.heart {
    "Your heart"
  } else {
    "Soil"
  }

  threads = app.me().network.joined_cells().size
  [
    [run(place, bold: true), run("  {deposit} phosphorus", palette.phosphorus)],
    [run("Upkeep {app.me().upkeep()} a week for {threads.with_noun("thread", "threads")}  ", faint)]
      + growth(app, plan),
  ]
}

fn tree_line(app: App, tree: Tree) -> List<Run> {
  season = app.world.season()
  light = tree.light(app.world.trees, season)
  demand = tree.demand(season)
  name = run("{tree.name()}, {tree.height} m", bold: true)
  if not tree.is_in_leaf(season) {
    return [name, run("  asleep until spring, when it pays up to {demand.limit}")]
  }

  [
    name,
    run("  {light}% light", if tree.is_starving(light) { bad } else { plain }),
    run("  sugar {tree.purse.sugar} +{tree.sugar_made(light, season)}"),
    run("  wants {demand.units} a week, pays up to {demand.limit}"),
  ]
}

// Each fungus's prices at all of this tree's roots, and what it sold there last week.
fn bids_line(app: App, tree: Tree) -> List<Run> {
  offers = exchange.offers_to(tree, app.world.fungi)
  var runs = List<Run>()
  for who in partners {
    prices = offers.filter(offer => offer.seller == who).map(offer => "{offer.price}")
    if prices.is_empty() { continue }
    sold = app.world.last_week.sales_between(who, tree).size
    heart = if tree.favorite() == who { "♥" } else { "" }
    outcome = if app.world.has_run_out(who, tree) { "ran out" } else { "sold {sold}" }
    runs.push(run("{heart}{names[who]} {prices.join("/")} {outcome}  ", palette.fungi[who]))
  }

  if runs.is_empty() { [run("No offers  ", faint)] } else { runs }
}

fn growth(app: App, plan: Plan?) -> List<Run> {
  some(route) = plan else return []
  if route.cells.is_empty() or app.world.is_over() { return [] }
  verb = if app.me().network.has(app.cursor) { "Mend" } else { "Grow" }
  [price_tag(app, "{verb} for {route.cost}  ", route.cost)]
}

// This goes beside the key that raises a mushroom, where no news can cover it. It's empty outside
// autumn.
pub fn mushroom_price(app: App) -> List<Run> {
  if app.world.season() != :autumn { return [] }
  cost = app.me().mushroom_cost()
  [price_tag(app, " for {cost}", cost)]
}

fn price_tag(app: App, text: Str, cost: Size) -> Run {
  run(text, if cost <= app.me().purse.sugar { good } else { bad }, bold: true)
}
