// Fits several pieces of bad news on one line. Its text is all ASCII, so a byte is a column.
import /src/news { News }

// From the plainest to the shortest. In 80 columns, `terse` leaves room for one of the dead beside
// two warnings, and `cramped` beside all three.
table Wording | unpaid: Str                    | cut_off: Str               | unnamed: Str {
  plain       | "Unpaid upkeep cost a thread." | "cut off: m, Enter mends." | "more died."
  brief       | "Unpaid upkeep cost a thread." | "cut off: m, Enter mends." | "dead"
  terse       | "Unpaid upkeep: -1 thread."    | "cut off: m, Enter."       | "dead"
  cramped     | "Upkeep: -1 thread."           | "cut: m, Enter."           | "dead"
}

// The wordings in the order that they're tried, and whether each names the trees that were bitten.
const attempts: List<(Wording, Bool)> = [
  (:plain, true),
  (:brief, true),
  (:terse, true),
  (:brief, false),
  (:terse, false),
  (:cramped, true),
  (:cramped, false),
]

// Names as many of the dead as fit, the latest first. Any that have just died and don't fit are
// counted. The trees with a bitten root are named if there's still room.
pub fn line(news: [News], week: Size, cut_off: Size, width: Size) -> Text {
  is_unpaid = news.any(item => item.event == :died_back)
  var bitten = List<Text>()
  for item in news {
    if item.event is :bitten_at_root(name) { bitten.push_unique(name) }
  }

  deaths = news
    .filter(item => item.is_death())
    .sorted_by(item => (item.age(week), item.event is :starved(_)))
  just_died = deaths.count(death => death.age(week) == 0)
  for named in reverse 0..=deaths.size {
    for (wording, names_bitten) in attempts {
      // It's hard to read, so it's only worth using for the first of the dead.
      if wording == :cramped and named != 1 { continue }

      var sentences = warnings(is_unpaid, cut_off, wording)
      if not bitten.is_empty() { sentences.push(bites(bitten, wording, names_bitten)) }
      sentences += obituaries(deaths[..named])
      if named < just_died { sentences.push("+{just_died - named} {wording.unnamed}") }
      text = sentences.join(" ")
      if text.size <= width { return text }
    }
  }

  panic("the warnings and a count of the dead fit the smallest window")
}

fn warnings(is_unpaid: Bool, cut_off: Size, wording: Wording) -> List<Text> {
  var sentences = List<Text>()
  if is_unpaid { sentences.push(wording.unpaid) }
  if cut_off > 0 {
    count = if wording == :plain { cut_off.with_noun("thread", "threads") } else { "{cut_off}" }
    sentences.push("{count} {wording.cut_off}")
  }

  sentences
}

fn bites(trees: [Text], wording: Wording, has_names: Bool) -> Text {
  (phrase, link) = match wording {
    :plain => ("A vole bit your thread at a root", "of")
    :brief => ("Root bitten", "at")
    :terse | :cramped => ("Root bit", "at")
  }

  if has_names { "{phrase} {link} {trees.join(", ")}." } else { "{phrase}." }
}

fn obituaries(deaths: [News]) -> List<Text> {
  var felled = List<Text>(), starved = List<Text>()
  for death in deaths {
    if death.event is :blown_down(name) { felled.push(name) }
    if death.event is :starved(name) { starved.push(name) }
  }

  var sentences = List<Text>()
  if not felled.is_empty() { sentences.push("Gale felled {felled.join(", ")}.") }
  if not starved.is_empty() { sentences.push("Shade killed {starved.join(", ")}.") }
  sentences
}
