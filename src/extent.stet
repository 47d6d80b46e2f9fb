// Where a grid of square cells lies, in the site's coordinates.

// Counted from the south-west corner.
pub data Cell { column: Int, row: Int }

pub data Point { east: F64, north: F64 }

// Floats can't hold a number such as 0.1 exactly, so a point that's this near a line counts as on
// it.
pub const rounding_error = 1e-6

pub fn Point.text(self) -> Text { "E {coordinate_text(@east)}, N {coordinate_text(@north)}" }

// Reads an easting and a northing, with a space or a comma between them.
pub fn Point.parse(text: Str) -> Point? {
  spaced = text.replace(",", " ")
  [east, north] = spaced.words().list() else return none
  Point { east: try east.to_float(), north: try north.to_float() }
}

pub fn coordinate_text(coordinate: F64) -> Text {
  coordinate.to_fixed(3).trim_suffix("0").trim_suffix("0").trim_suffix(".0")
}

pub type Count = Size where it >= 1

// `corner` is the south-west corner of the south-west cell.
pub data Extent { columns: Count, rows: Count, corner: Point, cell_size: F64 }

pub table Mismatch | message: Str {
  cell_size        | "its cells aren't the same size as the liner's"
  alignment        | "its cells don't line up with the liner's"
  elsewhere        | "it doesn't overlap the liner"
}

// Exported coordinates are rounded, so two grids may disagree by this fraction of a cell.
const max_misalignment = 0.01

pub fn Extent.has(self, cell: Cell) -> Bool {
  0 <= cell.column < @columns and 0 <= cell.row < @rows
}

pub fn Extent.center_of(self, cell: Cell) -> Point {
  Point {
    east: @corner.east + (F64(cell.column) + 0.5) * @cell_size,
    north: @corner.north + (F64(cell.row) + 0.5) * @cell_size,
  }
}

// A point on the line between two cells belongs to the one to its east or north.
pub fn Extent.cell_at(self, point: Point) -> Cell? {
  claim if result is some(cell) { @has(cell) }

  Cell {
    column: try @cells_in(point.east - @corner.east).to_int(0, @columns - 1),
    row: try @cells_in(point.north - @corner.north).to_int(0, @rows - 1),
  }
}

fn Extent.cells_in(self, distance: F64) -> F64 {
  ((distance + rounding_error) / @cell_size).floor()
}

// Returns the cell of `liner` on which this extent's south-west cell lies, which may be outside it.
pub fn Extent.offset_in(self, liner: Extent) -> Cell {
  drift = (@cell_size - liner.cell_size).abs() * F64(max(@columns, @rows))
  if drift > max_misalignment * liner.cell_size { fail Mismatch.cell_size }

  growth = @cell_size / liner.cell_size - 1.0
  east = (@corner.east - liner.corner.east) / liner.cell_size
  north = (@corner.north - liner.corner.north) / liner.cell_size
  Cell {
    column: whole_cells(east, growth, @columns, liner.columns),
    row: whole_cells(north, growth, @rows, liner.rows),
  }
}

// Each of the survey's cells is larger than the liner's by the fraction `growth`, so its far edge
// may be further out of line than its near one.
fn whole_cells(cells: F64, growth: F64, count: Count, liner_count: Count) -> Int {
  whole = cells.round().to_int(1 - count, liner_count - 1) else fail Mismatch.elsewhere
  near_error = cells - F64(whole)
  far_error = near_error + growth * F64(count)
  if near_error.abs() > max_misalignment or far_error.abs() > max_misalignment {
    fail Mismatch.alignment
  }

  whole
}
