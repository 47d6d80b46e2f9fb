// A grid of heights, and the ESRI ASCII format (.asc) that survey software exports it in.
import ./extent { Cell, Count, Extent, Point }
import ./length { Height }

// The heights are in the file's order, with the northern row first. A site may have tens of
// millions, so each takes four bytes, with `no_height` for a missing one.
pub type Grid { pub readonly extent: Extent, heights: List<i32> }
  claim @heights.size == @extent.columns * @extent.rows
  claim every stored in @heights { stored == no_height or Height.of(stored) is not none }

const no_height = i32.min_value()

pub data Invalid { reason: Text }

pub fn Grid.filled_by(extent: Extent, height_at: fn(Cell) -> Height?) -> Grid {
  var heights = List<i32>()
  for row in reverse 0..extent.rows {
    invariant heights.size == (extent.rows - row) * extent.columns

    for column in 0..extent.columns {
      heights.push(
        if height_at(Cell { column, row }) is some(height) { i32(height) } else { no_height }
      )
    }
  }

  Grid { extent, heights }
}

// Returns none if the cell has no height, or is outside the grid.
pub fn Grid.at(self, cell: Cell) -> Height? {
  claim never panics

  if not @extent.has(cell) { return none }
  stored = @heights[(@extent.rows - 1 - cell.row) * @extent.columns + cell.column]
  if stored == no_height { none } else { Height(stored) }
}

const header_names = [
  "ncols",
  "nrows",
  "xllcorner",
  "yllcorner",
  "xllcenter",
  "yllcenter",
  "cellsize",
  "nodata_value",
]

// The format's own default.
const usual_no_data = -9999.0

pub fn parse(text: Str) -> Grid {
  lines = text.trim_prefix("\u{feff}").lines()
  header_size = lines.find_where(line => has_heights(line)) else lines.size
  header = read_header(lines[..header_size])
  extent = header.extent()
  no_data = header.values.get("nodata_value") else usual_no_data

  var heights = List<i32>()
  for at in header_size..lines.size {
    for word in lines[at].words() {
      number = read_number(word) else fail on_line(at, "{excerpt(word)} isn't a number")
      if number == no_data or number.is_nan() {
        heights.push(no_height)
      } else {
        height = length.from_units(number)
          else fail on_line(at, "{excerpt(word)} is out of range for a height")
        heights.push(i32(height))
      }
    }
  }

  if extent.columns.checked_mul(extent.rows) != heights.size {
    found = heights.size.with_noun("height", "heights")
    fail Invalid { reason: "it has {found}, but its header says {extent.columns} by {extent.rows}" }
  }

  Grid { extent, heights }
}

// The format lets rows wrap. But a grid with as many lines as one of its sides most likely has a
// row on each, so this describes the first of them that isn't a row's length.
pub fn odd_line(text: Str, extent: Extent) -> Text? {
  lines = text.lines()
  count = lines.count(line => has_heights(line))
  if count != extent.rows and count != extent.columns { return none }

  at = try lines.find_where(line => has_heights(line) and line.words().count() != extent.columns)
  "line {at + 1} has {lines[at].words().count()}, but ncols is {extent.columns}"
}

fn has_heights(line: Str) -> Bool {
  word = line.words().first() else return false
  read_number(word) is not none
}

// Some exporters write nan for a missing height.
fn read_number(word: Str) -> F64? { word.to_float() else word.to_inf_or_nan() }

type Header { values: Map<Text, F64> }

fn read_header(lines: [Str]) -> Header {
  var values = Map<Text, F64>()
  for at, line in lines {
    if line.is_blank() { continue }
    [word, value] = line.words().list() else fail on_line(at, "expected a name and a number")
    name = word.lower_ascii()
    if not header_names.has(name) { fail on_line(at, "{excerpt(word)} isn't a known header") }
    if values.has(name) { fail on_line(at, "{name} is given twice") }
    values[name] = read_number(value) else fail on_line(at, "{excerpt(value)} isn't a number")
  }

  Header { values }
}

fn Header.extent(self) -> Extent {
  (columns, rows) = (@count("ncols"), @count("nrows"))
  cell_size = @number("cellsize")
  if cell_size <= 0.0 { fail Invalid { reason: "cellsize has to be above 0" } }
  corner = Point { east: @edge("xll", cell_size), north: @edge("yll", cell_size) }
  Extent { columns, rows, corner, cell_size }
}

fn Header.number(self, name: Str) -> F64 {
  number = @values.get(name) else fail Invalid { reason: "the header has no {name}" }
  if not number.is_finite() { fail Invalid { reason: "{name} is out of range" } }
  number
}

fn Header.count(self, name: Str) -> Count {
  number = @number(name)
  if number == number.floor() and number.to_int() is some(n) and Count.of(n) is some(count) {
    return count
  }

  fail Invalid { reason: "{name} has to be a whole number above 0" }
}

// A header gives either the corner of the south-west cell or its center.
fn Header.edge(self, axis: Str, cell_size: F64) -> F64 {
  (corner, center) = ("{axis}corner", "{axis}center")
  if not @values.has(center) { return @number(corner) }
  if @values.has(corner) {
    fail Invalid { reason: "the header has both {corner} and {center}" }
  }

  @number(center) - cell_size / 2.0
}

fn on_line(at: Size, reason: Str) -> Invalid { Invalid { reason: "line {at + 1}: {reason}" } }

fn excerpt(word: Str) -> Text { "\"{word.first_bytes(30)}\"" }
