// Fits several pieces of bad news on one line. Its text is all ASCII, so a byte is a column.
import /src/world { News }

// From the plainest to the shortest. In 80 columns, the shortest leaves room for a name beside both
// warnings.
table Wording | unpaid: Str                    | mend: Str         | unnamed: Str {
  plain       | "Unpaid upkeep cost a thread." | "m, Enter mends." | "more died."
  brief       | "Unpaid upkeep cost a thread." | "m, Enter mends." | "dead"
  terse       | "Unpaid upkeep: -1 thread."    | "m, Enter."       | "dead"
}

// Names as many of the dead as fit, the latest first. Any that have just died and don't fit are
// counted.
pub fn line(news: [News], week: Size, cut_off: Size, width: Size) -> Text {
  is_unpaid = news.any(item => item.event == :died_back)
  deaths = news
    .filter(item => item.is_death())
    .sorted_by(item => (item.age(week), item.event is :starved(_)))
  just_died = deaths.count(death => death.age(week) == 0)
  for named in reverse 0..=deaths.size {
    for wording in Wording.all {
      var sentences = warnings(is_unpaid, cut_off, wording) + obituaries(deaths[..named])
      if named < just_died { sentences.push("+{just_died - named} {wording.unnamed}") }
      text = sentences.join(" ")
      if text.size <= width { return text }
    }
  }

  panic("the warnings and a count of the dead fit the smallest window")
}

fn warnings(is_unpaid: Bool, cut_off: Size, wording: Wording) -> List<Text> {
  var sentences = List<Text>()
  if is_unpaid { sentences.push(wording.unpaid) }
  if cut_off > 0 {
    count = if wording == :plain { cut_off.with_noun("thread", "threads") } else { "{cut_off}" }
    sentences.push("{count} cut off: {wording.mend}")
  }

  sentences
}

fn obituaries(deaths: [News]) -> List<Text> {
  var felled = List<Text>(), starved = List<Text>()
  for death in deaths {
    if death.event is :blown_down(name) { felled.push(name) }
    if death.event is :starved(name) { starved.push(name) }
  }

  var sentences = List<Text>()
  if not felled.is_empty() { sentences.push("Gale felled {felled.join(", ")}.") }
  if not starved.is_empty() { sentences.push("Shade killed {starved.join(", ")}.") }
  sentences
}
