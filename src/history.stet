// What the surveys and the records say about one spot, for the box that `h` opens.
import ./column { Column }
import ./digging { Dig }
import ./extent { Cell }
import ./site { Site }
import ./length

// One line for each survey, with the latest first.
pub fn lines(site: Site, cell: Cell) -> List<Text> {
  column = site.column(cell) else return []
  digs = site.digs_at(cell)
  var found = site.surveys.map(survey => "{survey.date}  {"-".pad_start(9)}  not surveyed here")
  for at, visit in column.visits {
    height = length.text(visit.measured).pad_start(9)
    found[visit.survey] = "{visit.date}  {height}  {describe(column, at, digs)}"
  }

  found.reversed()
}

fn describe(column: Column, at: Size, digs: [Dig]) -> Text {
  visit = column.visits[at]
  change = visit.change
  parts = [("dug", change.dug), ("settled", change.settled), ("filled", change.filled)]
    .filter(((_, amount)) => amount > 0)
    .map(((word, amount)) => "{word} {length.text(amount)}")

  var text = if parts.is_empty() { "no change" } else { parts.join(", ") }
  if visit.counted != visit.measured { text.add(", within tolerance") }
  if column.is_below_liner(visit) { text.add(", below the liner") }
  for dig in digs_before(column, at, digs) { text.add(" ({dig.title()})") }
  text
}

// The digging between this visit and the one before it.
fn digs_before(column: Column, at: Size, digs: [Dig]) -> List<Dig> {
  previous = column.visits.get(at - 1) else return []
  digs.filter(dig => dig.period().falls_between(previous.date, column.visits[at].date))
}
