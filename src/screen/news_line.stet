// The line of news: what it tells, and all of its words.
import extra/tui { Run }
import /src/app { App, Reply }
import /src/fungus { Refusal, max_phosphorus }
import /src/history { TakenBack }
import /src/news { Event, News }
import /src/world { World }
import ./palette { bad, faint, good }
import ./runs { run }

// How many weeks a piece of news stays up.
const news_weeks = 3

pub const leaving_question = "Leave this wood? The game isn't saved."

// What the player most needs to hear, in `width` columns.
pub fn message(app: App, width: Size) -> Run {
  if app.is_leaving { return run(leaving_question, bad, bold: true) }
  if app.world.is_over() { return run("The game is over.") }
  if app.reply is some(reply) { return answer(app, reply) }
  week = app.world.week
  recent = app.world.news.filter(news => news.age(week) < news_weeks)
  urgent = recent.filter(news => {
    news.is_death() or (news.event is :died_back | :bitten_at_root(_) and news.age(week) == 0)
  })

  cut_off = app.me().network.cut_off_cells().size

  // Bad news gets a full sentence if it comes alone, and otherwise shares the line.
  match (urgent.size, cut_off) {
    (0, 0) => lesser_message(app, recent)
    (1, 0) => announcement(urgent[0].event)
    (0, _) => run(
      "{cut_off.with_noun("thread is", "threads are")} cut off and withering. Press m, then Enter, to mend.",
      bad,
    )
    else => run(bulletin(urgent, week, cut_off, width), bad)
  }
}

fn lesser_message(app: App, recent: [News]) -> Run {
  // Favor changes hands often, so it doesn't push other news aside.
  weighty = recent.last_where(news => news.event is not :won_favor(_) | :lost_favor(_))
  if (weighty else recent.last()) is some(news) {
    announcement(news.event)
  } else {
    run(hint(app), faint)
  }
}

fn announcement(event: Event) -> Run {
  match event {
    :won_favor(name) =>
      run("{name} now favors you: you win its ties, and its roots take more.", good)
    :lost_favor(name) => run("{name} no longer favors you.")
    :starving(name) => run("{name} is starving in the shade.", bad)
    :starved(name) => run("{name} has died in the shade. A seedling takes its place.", bad)
    :blown_down(name) => run("A gale has felled {name}, and light floods the gap.")
    :died_back => run("Your upkeep went unpaid, and that cost you your farthest thread.", bad)
    :bitten => run("A vole bit through one of your threads.", bad)
    :bitten_at_root(name) => run("A vole bit your thread at a root of {name}.", bad)
  }
}

// A reply lasts only until the next key or week, so the wood is still as its key left it.
fn answer(app: App, reply: Reply) -> Run {
  match reply {
    :refused(refusal) => run(explanation(refusal, app.me().purse.sugar), bad)
    :not_at_root => run("Prices are set at roots. Tab goes to the next one.", bad)
    :no_break => run("Nothing is cut off.", bad)
    :cannot_take_back(:no_move) => run("There's nothing to take back this week.", bad)
    :cannot_take_back(:mushroom) =>
      run("That move can't be taken back, since a mushroom needs its threads.", bad)
    :took_back(taken) => {
      mushrooms = if taken.has_kept_mushrooms { " Mushrooms stay." } else { "" }
      run("Took back {describe(taken, app.world)}.{mushrooms}")
    }
  }
}

fn explanation(refusal: Refusal, sugar: Size) -> Text {
  match refusal {
    :stone => "Nothing grows through stone."
    :already_joined => "You're here already. Move the cursor to where you want to grow."
    :costs(cost) => "That costs {cost} sugar, and you have {sugar}."
    :no_thread => "You have no thread to cut here."
    :not_autumn => "Mushrooms only come up in autumn."
    :no_surface => "Each mushroom needs a joined thread of its own in the top row of soil."
  }
}

fn describe(taken: TakenBack, world: World) -> Text {
  match taken.move {
    :grow(_) => "threads that cost {taken.refund}"
    :cut(_) => "a cut"
    :price_root(root, _) => {
      plot = world.root_owner(root) else panic("prices are set at roots, which last all week")
      "a price at {world.trees[plot].name()}"
    }
    :price_tree(plot, _) => "a price at {world.trees[plot].name()}"
    :pledge(plot, _) => "a change of pledge at {world.trees[plot].name()}"
  }
}

// The phrases of a bulletin. They're all ASCII, so a byte is a column.
data Wording {
  unpaid: Str,
  one_cut_off: Str,
  many_cut_off: Str,
  bite: Str,
  before_bitten: Str?,  // leads to the bitten trees' names, or is none to leave them out
  more_dead: Str,
}

const full = Wording {
  unpaid: "Unpaid upkeep cost a thread.",
  one_cut_off: "thread cut off: m, Enter mends.",
  many_cut_off: "threads cut off: m, Enter mends.",
  bite: "A vole bit your thread at a root",
  before_bitten: "of",
  more_dead: "more died.",
}

const brief = Wording {
  unpaid: "Unpaid upkeep cost a thread.",
  one_cut_off: "cut off: m, Enter mends.",
  many_cut_off: "cut off: m, Enter mends.",
  bite: "Root bitten",
  before_bitten: "at",
  more_dead: "dead",
}

// In 80 columns, this leaves room for one of the dead beside two warnings.
const terse = Wording {
  ..brief,
  unpaid: "Unpaid upkeep: -1 thread.",
  one_cut_off: "cut off: m, Enter.",
  many_cut_off: "cut off: m, Enter.",
  bite: "Root bit",
}

// And this, beside all three.
const cramped = Wording {
  ..terse,
  unpaid: "Upkeep: -1 thread.",
  one_cut_off: "cut: m, Enter.",
  many_cut_off: "cut: m, Enter.",
}

fn Wording.without_bitten_names(self) -> Wording { Wording { ..self, before_bitten: none } }

// The wordings to try, in order, for a line that names this many of the dead. `cramped` is hard to
// read, so it's only worth using to name the first.
fn wordings(named: Size) -> List<Wording> {
  usual: List<Wording> = [
    full,
    brief,
    terse,
    brief.without_bitten_names(),
    terse.without_bitten_names(),
  ]
  if named == 1 { usual + [cramped, cramped.without_bitten_names()] } else { usual }
}

// Fits several pieces of bad news on one line. It names as many of the dead as fit, the latest
// first. Any that have just died and don't fit are counted. The trees with a bitten root are named
// if there's still room.
fn bulletin(urgent: [News], week: Size, cut_off: Size, width: Size) -> Text {
  is_unpaid = urgent.any(news => news.event == :died_back)
  var bitten = List<Text>()
  for news in urgent {
    if news.event is :bitten_at_root(name) { bitten.push_unique(name) }
  }

  deaths = urgent
    .filter(news => news.is_death())
    .sorted_by(news => (news.age(week), news.event is :starved(_)))
  just_died = deaths.count(death => death.age(week) == 0)
  for named in reverse 0..=deaths.size {
    for wording in wordings(named) {
      var sentences = wording.warnings(is_unpaid, cut_off, bitten) + obituaries(deaths[..named])
      if named < just_died { sentences.push("+{just_died - named} {wording.more_dead}") }
      text = sentences.join(" ")
      if text.size <= width { return text }
    }
  }

  panic("the warnings and a count of the dead fit the smallest window")
}

fn Wording.warnings(self, is_unpaid: Bool, cut_off: Size, bitten: [Text]) -> List<Text> {
  var sentences = List<Text>()
  if is_unpaid { sentences.push(@unpaid) }
  if cut_off > 0 {
    sentences.push(cut_off.with_noun(@one_cut_off, @many_cut_off))
  }

  if not bitten.is_empty() {
    names = if @before_bitten is some(word) { " {word} {bitten.join(", ")}" } else { "" }
    sentences.push("{@bite}{names}.")
  }

  sentences
}

fn obituaries(deaths: [News]) -> List<Text> {
  var felled = List<Text>(), starved = List<Text>()
  for death in deaths {
    if death.event is :blown_down(name) { felled.push(name) }
    if death.event is :starved(name) { starved.push(name) }
  }

  var sentences = List<Text>()
  if not felled.is_empty() { sentences.push("Gale felled {felled.join(", ")}.") }
  if not starved.is_empty() { sentences.push("Shade killed {starved.join(", ")}.") }
  sentences
}

type Advice = find_customer | find_phosphorus | fruit | paused | winter | sold_out | set_price

fn advice(app: App) -> Advice {
  me = app.me()
  roots = app.world.trees.flat_map(tree => tree.roots())
  is_mining = me.network.joined_cells().any(cell => app.world.soil.deposits[cell] >= 4)
  if not roots.any(root => me.network.is_joined(root)) {
    :find_customer
  } else if not is_mining and me.purse.phosphorus < max_phosphorus / 2 {
    :find_phosphorus
  } else if app.world.season() == :autumn {
    :fruit
  } else if app.is_paused {
    :paused
  } else if app.world.season() == :winter {
    :winter
  } else if me.purse.phosphorus == 0 {
    :sold_out
  } else {
    :set_price
  }
}

// On the market page, a hint names only keys that work there.
fn hint(app: App) -> Text {
  cost = app.me().mushroom_cost()
  match (advice(app), app.page) {
    (:find_customer, :market) =>
      "Find a customer: press c to go back to the wood, and grow a thread to a root."
    (:find_customer, _) => "Find a customer: Tab goes to a root, and Enter grows a thread to it."
    (:find_phosphorus, :market) =>
      "You need phosphorus: press c to go back to the wood, and grow to a blue vein."
    (:find_phosphorus, _) => "You need phosphorus: move to a blue vein, and press Enter."
    (:fruit, :market) =>
      "Autumn! Press c to go back to the wood, and raise a mushroom for {cost} sugar."
    (:fruit, _) => "Autumn! Press f to raise a mushroom for {cost} sugar. The most mushrooms wins."
    (:paused, :market) => "Paused. Press . to pass one week, or c to go back to the wood."
    (:paused, _) => "Paused. Space lets the weeks run, and . passes just one."
    (:winter, :market) => "Only pines trade in winter. Press . to pass one week."
    (:winter, _) => "Only pines trade in winter. Press > to hurry, or x to prune a spent thread."
    (:sold_out, _) => "You're selling all that you mine. Dig more, or ask more."
    (:set_price, _) => "Trees buy the cheapest first. Press 1 to 9 at a root to set your price."
  }
}
