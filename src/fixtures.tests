// Helpers that several files of tests share. Every site's surveys are on June 1 of each year from
// 2015.
import time { Date }
import extra/tui { Color, Frame, Run }
import ./app { App }
import ./column { Column, Period, Reading }
import ./digging
import ./extent { Cell }
import ./grid
import ./length { Height }
import ./site { Site, Survey }
import ./tolerance { Margin, Tolerance }

pub fn day(text: Str) -> Date { Date.parse(text) else panic("that's a date") }

// The day on which the tests' yearly surveys are taken.
pub fn june(year: Int) -> Date { day("{year}-06-01") }

// Builds a column on a liner at 1000, from yearly surveys.
pub fn yearly(heights: [Height?], digs: [Period] = [], margin: Margin = 0) -> Column {
  readings =
    List.filled_by(heights.size, i => Reading { date: june(2015 + i), measured: heights[i] })
  Column.new(1000, readings, digs, Tolerance { margin })
}

pub fn grid_header(
  columns: Size,
  rows: Size,
  west: Str = "100",
  south: Str = "200",
  cell_size: Str = "10",
) -> Text {
  "ncols {columns}\nnrows {rows}\nxllcorner {west}\nyllcorner {south}\ncellsize {cell_size}\n"
}

// The text of a grid, whose rows are given with the northern one first.
pub fn asc(rows: [Text], west: Int = 100, south: Int = 200, cell_size: Str = "10") -> Text {
  header = grid_header(rows[0].words().count(), rows.size, "{west}", "{south}", cell_size)
  "{header}{rows.join("\n")}\n"
}

pub const records_header = "from,to,west,south,east,north,note\n"
pub const floors_header = "from,to,west,south,east,north,note,floor\n"

// Builds a site from the text of its files. The records are rows under `floors_header`.
pub fn site_of(
  liner_text: Str,
  survey_texts: [Text],
  records: Str = "",
  margin: Margin = 0,
) -> Site {
  liner = grid.parse(liner_text)
  var surveys = List<Survey>()
  for i, text in survey_texts {
    surveys.push(Survey.new(june(2015 + i), grid.parse(text), liner.extent))
  }

  Site.new(liner, surveys, digging.parse(floors_header + records), Tolerance { margin })
}

// The south-west cell of a site, which is all that a `spot` has, and its edges in a record.
pub const first_cell = Cell { column: 0, row: 0 }
pub const first_cell_edges = "100,200,110,210"

// A row of digging.csv that covers `first_cell`, to go under `floors_header`.
pub fn record(from: Str, to: Str, floor: Str = "", note: Str = "") -> Text {
  "{from},{to},{first_cell_edges},{note},{floor}\n"
}

// A record from January 1 to February 1.
pub fn dug_in(year: Int, floor: Str = "") -> Text { record("{year}-01-01", "{year}-02-01", floor) }

// A site of one cell. Each word of `heights` is a yearly survey, and -9999 is one that missed it.
pub fn spot(heights: Str, records: Str = "", margin: Margin = 0, liner: Str = "100") -> Site {
  site_of(asc([liner]), spot_grids(heights), records, margin)
}

pub fn spot_grids(heights: Str) -> List<Text> { heights.words().map(height => asc([height])) }

// The heights for a `spot` that rises by 1 at each of this many surveys.
pub fn rising(count: Size) -> Text { List.filled_by(count, i => "{101 + i}").join(" ") }

pub fn first_column(site: Site) -> Column { site.column(first_cell) else panic("it has a liner") }

// In the northern row, the western cell only fills, the middle one settles and the eastern one is
// dug. In the southern row, the western cell has no liner, the middle one is missed in 2016 and the
// eastern one in 2017.
pub fn small_site() -> Site {
  surveys = [
    asc(["14 14 14", "14 14 14"]),
    asc(["15 20 20", "20 -9999 20"]),
    asc(["16 15 15", "20 18 -9999"]),
  ]
  dig = "2016-08-01,2016-08-20,120,210,130,220,Fire,\n"
  site_of(asc(["10 10 10", "-9999 10 10"]), surveys, dig)
}

fn uneven_grid(height_at: fn(Int, Int) -> Int?) -> Text {
  rows = List.filled_by(17, y => {
    List.filled_by(30, column => "{height_at(column, 16 - y) else -9999}").join(" ")
  })

  asc(rows)
}

// 30 cells by 17, on a sloping liner, and with no symmetry that could hide a mirrored or shifted
// picture. Some cells have no liner, some are missed by a survey, and a trench is dug in 2017.
pub fn uneven_site() -> Site {
  liner = uneven_grid((x, y) => if (x + 2 * y) % 19 == 0 { none } else { x / 3 + y })
  surveys = [
    uneven_grid((x, y) => 12 + (x + 3 * y) % 11),
    uneven_grid((x, y) => if (x + y) % 5 == 0 { none } else { 24 + (2 * x + y) % 7 }),
    uneven_grid((x, y) => 22 + (5 * x + 3 * y) % 13),
    uneven_grid((x, y) => if (3 * x + y) % 7 == 0 { none } else { 30 + (x * y) % 9 }),
  ]
  site_of(liner, surveys, "2017-01-01,2017-02-01,150,200,250,300,,\n")
}

type Easting = Int where 0 <= it < 30
type Northing = Int where 0 <= it < 17
type Doublings = Int where 0 <= it <= 8
type LayerCount = Int where 0 <= it <= 3

// A place from which to look at `uneven_site`.
pub data Viewpoint {
  column: Easting,
  row: Northing,
  is_turned: Bool,
  zooms: Doublings,
  layers_down: LayerCount,
}

pub fn Viewpoint.cell(self) -> Cell { Cell { column: @column, row: @row } }

pub fn Viewpoint.app(self, site: Site) -> App {
  var app = App.new(site)
  app.move(@column - app.cell.column)
  app.slide(@row - app.cell.row)
  if @is_turned { app.turn() }
  for _ in 0..@zooms { app.zoom_in() }
  if site.column(app.cell) is some(column) {
    app.descend(column, -9)
    app.descend(column, @layers_down)
  }

  app
}

// The frame's characters, each with its style, by row and then by column.
pub fn cells_of(frame: Frame) -> List<List<Run>> {
  frame.runs().map(runs => {
    var row = runs.flat_map(run => run.text.char_list().map(char => Run { ..run, text: "{char}" }))
    row.grow_to(frame.columns, Run { text: " " })
    row
  })
}

// The colors that a terminal shows in the upper and lower halves of a cell.
pub fn halves(cell: Run) -> List<Color> {
  (ink, paper) = (cell.style.color, cell.style.background)
  match cell.text {
    "▀" => [ink, paper]
    "▄" => [paper, ink]
    else => [paper, paper]
  }
}
