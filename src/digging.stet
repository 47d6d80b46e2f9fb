// The site's records of where and when waste was dug out.
import csv
import time { Date }
import unicode
import ./column { Period }
import ./extent { Point, rounding_error }
import ./length { Height }

// The height that a rectangle was dug down to, which is none if it was left blank.
pub data Floor { height: Height? = none }

Floor is Shown {
  fn text(self) -> Text {
    if @height is some(height) { length.text(height) } else { "" }
  }
}

Floor is FromText {
  misfit = "must be a height, within a million units of zero"

  fn read(text: Str) -> Floor? {
    if text.is_blank() { return Floor {} }
    Floor { height: try length.from_units(try text.trim().to_float()) }
  }
}

// A rectangle that was dug between two dates, which are both included.
pub data Dig {
  from: Date,
  to: Date,
  west: F64,
  south: F64,
  east: F64,
  north: F64,
  note: Text?,
  floor: Floor = Floor {},
}
  where from <= to, "the digging ends before it starts",
    [west, south, east, north].all(edge => edge.is_finite()), "an edge is out of range",
    west < east, "west has to be less than east",
    south < north, "south has to be less than north"

Dig is csv.Csv

pub fn parse(text: Str) -> List<Dig> {
  // Only the header is rewritten, so the rows are read, and refused, just as they were typed.
  header = csv.named_reader(text, ',')
  var renames = List<csv.Change>()
  for at, heading in header.names {
    if column_for(heading) is some(name) { renames.push(:set(header.row_number, at, name)) }
  }

  renamed = csv.with_changes(text, csv.Writer.for_programs(','), renames) catch csv.MissingRow(_) {
    panic("the header was just read")
  }

  csv.decode<Dig>(renamed, ',', csv.RecordOptions { allow_missing: ["floor"] })
}

// The column that a heading names, whatever its capitals and the spaces around it.
fn column_for(heading: Str) -> Text? {
  csv.column_names<Dig>().first_where(name => name.equals_no_case_ascii(unicode.trim(heading)))
}

// Whether a file has a floor column, and the headings of the columns that aren't read.
pub data Headings { has_floor: Bool, unread: List<Text> }

pub fn headings(text: Str) -> Headings {
  typed = csv.named_reader(text, ',').names.map(heading => "{unicode.trim(heading)}")
  Headings {
    has_floor: typed.any(heading => column_for(heading) == "floor"),
    unread: typed.filter(heading => not heading.is_empty() and column_for(heading) is none),
  }
}

// Returns the line of each row that may have swallowed the next. Between two stray quotes, one cell
// takes in a line break and a whole row's commas.
pub fn runaway_quotes(text: Str) -> List<Size> {
  var reader = csv.reader(text, ','), lines = List<Size>()
  while reader.next() {
    commas = reader.row.size - 1
    if reader.row.any(cell => cell.has('\n') and cell.count(",") >= commas) {
      lines.push(reader.line)
    }
  }

  lines
}

pub fn Dig.period(self) -> Period { Period { from: @from, to: @to, floor: @floor.height } }

pub fn Dig.covers(self, point: Point) -> Bool {
  @has_easting(point.east) and @has_northing(point.north)
}

pub fn Dig.has_easting(self, east: F64) -> Bool {
  @west - rounding_error <= east <= @east + rounding_error
}

pub fn Dig.has_northing(self, north: F64) -> Bool {
  @south - rounding_error <= north <= @north + rounding_error
}

pub fn Dig.title(self) -> Text {
  dates = if @from == @to { "{@from}" } else { "{@from} to {@to}" }
  floor = if @floor.height is none { "" } else { ", floor {@floor}" }
  if @note is some(note) { "{note}, {dates}{floor}" } else { "{dates}{floor}" }
}
