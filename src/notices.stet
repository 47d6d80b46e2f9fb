// What the user is told at the start about anything that was accepted, but may not be what she
// meant. A notice never changes the site.
import time { Date }
import ./digging { Dig }
import ./extent { Cell, Extent }
import ./grid { Grid }
import ./length
import ./step

pub type Notices = List<Text>

pub fn of_step(liner: Grid) -> Notices {
  largest = step.largest(liner) else return []
  (spot, drop) = (liner.extent.center_of(largest.lower).text(), length.text(largest.drop))
  ["A liner height may be wrong near {spot}. That cell is {drop} below one beside it."]
}

pub fn of_grid_file(file: Str, text: Str, extent: Extent) -> Notices {
  var found = List<Text>()

  // A file that's cut off in its last number still has the right count of heights. It can't be
  // refused, since a whole file may end that way too.
  if text.bytes.last() is some(last) and not last.is_space() {
    found.push("{file} doesn't end in a line break, so its south-east height may be cut short.")
  }

  if grid.odd_line(text, extent) is some(reason) {
    found.push("{file} may have heights in the wrong cells: {reason}.")
  }

  found
}

pub fn unlisted_folder(reason: Str) -> Text {
  "The site's folder couldn't be checked for stray surveys: {reason}."
}

pub fn stray_grid(file: Str) -> Text { "{file} was left out, because it isn't in surveys/." }

pub fn not_a_grid(file: Str) -> Text { "{file} was left out, because it isn't an .asc file." }

pub fn of_survey_date(file: Str, date: Date, today: Date) -> Notices {
  // `today` is in UTC, so it may already be tomorrow at the site.
  if time.days_between(today, date) <= 1 { return [] }
  ["{file} is dated in the future. If that's a slip, every depth may be wrong."]
}

pub const no_digging_file = "There's no digging.csv, so every drop in height is taken as settling."

pub fn of_digging_file(text: Str) -> Notices {
  var found = List<Text>()

  // As with a grid, a whole file may end this way too.
  if not text.ends_with("\n") {
    found.push("digging.csv doesn't end in a line break, so its last records may be cut off.")
  }

  // With no floor column, any column that isn't read may have the floors.
  headings = digging.headings(text)
  if not headings.has_floor and not headings.unread.is_empty() {
    quoted = headings.unread.map(heading => "\"{heading}\"").join(", ")
    found.push("digging.csv has no floor column, and these weren't read: {quoted}.")
  }

  for line in digging.runaway_quotes(text) {
    found.push(
      "digging.csv has a quote on line {line} that runs on, and may hide the records after it."
    )
  }

  found
}

pub fn of_record(dig: Dig, liner: Grid) -> Notices {
  var found = List<Text>()
  if not covers_a_cell(dig, liner.extent) {
    found.push("This digging record covers no cell of the site: {dig.title()}.")
  }

  if is_floor_below(dig, liner) {
    found.push("This record's floor is below the liner, so it may be a depth: {dig.title()}.")
  }

  found
}

// A record that covers none probably has the wrong coordinates.
fn covers_a_cell(dig: Dig, extent: Extent) -> Bool {
  not columns_under(dig, extent).is_empty() and not rows_under(dig, extent).is_empty()
}

// Whether the record covers cells that have a liner, and its floor is below the liner at them all.
fn is_floor_below(dig: Dig, liner: Grid) -> Bool {
  floor = dig.floor.height else return false
  columns = columns_under(dig, liner.extent)
  var has_liner = false
  for row in rows_under(dig, liner.extent) {
    for column in columns {
      base = liner.at(Cell { column, row }) else continue
      if base <= floor { return false }
      has_liner = true
    }
  }

  has_liner
}

fn columns_under(dig: Dig, extent: Extent) -> List<Int> {
  List
    .filled_by(extent.columns, column => column)
    .filter(column => dig.has_easting(extent.center_of(Cell { column, row: 0 }).east))
}

fn rows_under(dig: Dig, extent: Extent) -> List<Int> {
  List
    .filled_by(extent.rows, row => row)
    .filter(row => dig.has_northing(extent.center_of(Cell { column: 0, row }).north))
}
