// Where the user is looking, and how she moves. This module knows nothing about the screen.
import ./borehole { Layer }
import ./column { Column }
import ./extent { Cell, Count, Extent, Point }
import ./site { Site }
import ./span { Span }

const min_margin = 100
const min_visible_cells = 12
const steps_per_screen = 100
const max_zoom = 256

// How many times the section is magnified.
pub type Zoom = Int where 1 <= it <= max_zoom

// The section runs through the cursor, along a row or a column of the grid.
pub table Heading | title: Str       | left: Str | right: Str {
  eastward        | "West to east"   | "W"       | "E"
  northward       | "South to north" | "S"       | "N"
}

// `height` is where the user last put the cursor. It's kept as she passes over thinner waste, where
// the cursor rests on the nearest layer instead.
pub type App {
  pub readonly extent: Extent,
  pub readonly cell: Cell,
  pub readonly height: Int,
  pub readonly heading: Heading = :eastward,
  pub readonly zoom: Zoom = 1,
}
  claim @extent.has(@cell)

pub fn App.new(site: Site) -> App {
  extent = site.extent()
  var app = App {
    extent,
    cell: Cell { column: extent.columns / 2, row: extent.rows / 2 },
    height: (site.relief.lowest + site.relief.highest) / 2,
  }

  if site.column(app.cell) is some(column) { app.descend(column, 0) }
  app
}

// Moves the cursor along the section, as far as the edge of the site.
pub fn App.move(edit self, steps: Int) {
  if @heading is :eastward { @shift(steps, 0) } else { @shift(0, steps) }
}

// Slides the section across the site: northward or eastward if `steps` is positive.
pub fn App.slide(edit self, steps: Int) {
  if @heading is :eastward { @shift(0, steps) } else { @shift(steps, 0) }
}

fn App.shift(edit self, east: Int, north: Int) {
  @cell = Cell {
    column: (@cell.column + east * @stride(@extent.columns)).clamp(0, @extent.columns - 1),
    row: (@cell.row + north * @stride(@extent.rows)).clamp(0, @extent.rows - 1),
  }
}

// How many cells a step is, on a side of the site that has this many. A step on a large site has to
// be big enough to see, so reaching a particular cell may take zooming in.
fn App.stride(self, count: Count) -> Int {
  if @zoom == max_zoom { 1 } else { max(count / @zoom / steps_per_screen, 1) }
}

// Returns false, and stays put, if the point is off the grid.
pub fn App.go_to(edit self, point: Point) -> Bool {
  @cell = @extent.cell_at(point) else return false
  true
}

pub fn App.zoom_in(edit self) {
  claim @has_cursor_of(old self)
  claim @zoom > old @zoom or @zoom == max_zoom

  @zoom = min(@zoom * 2, max_zoom)
}

pub fn App.zoom_out(edit self) {
  claim @has_cursor_of(old self)
  claim @zoom < old @zoom or @zoom == 1

  @zoom = max(@zoom / 2, 1)
}

pub fn App.show_all(edit self) {
  claim @has_cursor_of(old self) and @zoom == 1

  @zoom = 1
}

spec fn App.has_cursor_of(self, other: App) -> Bool {
  @cell == other.cell and @height == other.height
}

pub fn App.turn(edit self) {
  claim @has_cursor_of(old self) and @heading != old @heading

  @heading = if @heading is :eastward { :northward } else { :eastward }
}

// How far the cursor is below the surface. It's in the waste if there is any.
pub fn App.depth_in(self, column: Column) -> Int {
  claim 0 <= result < max(column.depth, 1)
  claim if column.liner < @height <= column.liner + column.depth {
    result == column.liner + column.depth - @height
  }

  // Above or below the waste, it rests on the nearer end.
  claim if @height > column.liner + column.depth { result == 0 }
  claim if @height <= column.liner { result == max(column.depth - 1, 0) }

  (column.surface() - @height).clamp(0, max(column.depth - 1, 0))
}

// Returns the position of the layer under the cursor, which is none only if there's no waste.
pub fn App.selected(self, column: Column, layers: [Layer]) -> Size? {
  claim if result is some(at) {
    at < layers.size and layers[at].top <= @depth_in(column) < layers[at].bottom
  }

  claim if borehole.run_down_to(layers, column.depth) { (result is none) == (column.depth == 0) }

  borehole.find(layers, @depth_in(column))
}

// Moves the cursor down by this many layers, to the middle of one, so that none is too thin to
// visit.
pub fn App.descend(edit self, column: Column, count: Int) {
  claim @cell == old @cell
  spec all = borehole.layers(column)
  claim if (old self).selected(column, all) is some(from) {
    @selected(column, all) == (from + count).clamp(0, all.size - 1)
  }

  layers = borehole.layers(column)
  current = @selected(column, layers) else return
  target = layers[(current + count).clamp(0, layers.size - 1)]
  @height = column.surface() - (target.top + target.bottom) / 2
}

// The height at which the cursor is drawn, which is that of the depth that the log reads.
pub fn App.cursor_height(self, site: Site) -> Int {
  claim if site.column(@cell) is some(column) {
    result == column.liner + column.depth - @depth_in(column)
  }

  column = site.column(@cell) else return @height
  column.surface() - @depth_in(column)
}

// The cursor's position along the section.
fn App.position(self) -> Int {
  if @heading is :eastward { @cell.column } else { @cell.row }
}

// The positions along the section that are on the screen.
pub fn App.visible_cells(self) -> Span {
  count = if @heading is :eastward { @extent.columns } else { @extent.rows }
  Span { start: 0, size: count }.around(@position(), max(count / @zoom, min_visible_cells))
}

// The scale is the whole site's, so that the picture holds still as the section slides. The margin
// leaves room to draw the liner.
pub fn App.visible_heights(self, site: Site) -> Span {
  range = site.relief.highest - site.relief.lowest
  margin = max(range / 10, min_margin)
  whole = Span { start: site.relief.lowest - margin, size: range + 2 * margin }
  whole.around(@cursor_height(site), whole.size.ceil_div(@zoom))
}

spec fn App.along(self, cell: Cell) -> Int {
  match @heading {
    :eastward => cell.column
    :northward => cell.row
  }
}

// Returns the cursor's column in a picture of this width.
pub fn App.cursor_x(self, width: Count) -> Int {
  claim 0 <= result < width
  claim span.has_middle(
    result,
    width,
    @along(@cell) - @visible_cells().start,
    @visible_cells().size,
  )

  @visible_cells().slot_of(@position(), width)
}

// Returns the cell that a column of the picture shows. If several cells share the cursor's column,
// it shows the cursor's.
pub fn App.cell_at(self, x: Int, width: Count) -> Cell {
  require 0 <= x < width
  claim @extent.has(result)
  claim if x == @cursor_x(width) { result == @cell }

  // The picture follows the section through the cursor, to scale, with west or south on the left.
  claim if @heading is :eastward { result.row == @cell.row } else { result.column == @cell.column }
  claim if x != @cursor_x(width) {
    span.has_middle(@along(result) - @visible_cells().start, @visible_cells().size, x, width)
  }

  if x == @cursor_x(width) { return @cell }
  position = @visible_cells().value_at(x, width)
  if @heading is :eastward {
    Cell { ..@cell, column: position }
  } else {
    Cell { ..@cell, row: position }
  }
}
