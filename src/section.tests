import extra/tui { Color }
import ./extent { Cell }
import ./fixtures {
  Viewpoint, asc, cells_of, dug_in, halves, site_of, small_site, spot, uneven_site,
}
import ./span { Span }

fn picture(site: Site, app: App, size: (Int, Int), has_color: Bool = false) -> Frame {
  var frame = Frame.new(size)
  draw(edit frame, site, app, Look { unit: :m, has_color })
  frame
}

fn rows_of(frame: Frame) -> List<Text> { frame.text().lines().map(line => line.trim_end()) }

test "the picture shows filling, settling and digging" {
  expect rows_of(picture(small_site(), App.new(small_site()), (9, 12))) == [
    "    │",
    "    │",
    "    │",
    "    │",
    "    │",
    "777 │",
    "6666│6666",
    "5556◆6555",
    "5556│6555",
    "5555│5555",
    "5555│5555",
    "=========",
  ]
}

test "the picture shows no liner, a gap and an old surface" {
  var app = App.new(small_site())
  app.slide(-1)
  expect rows_of(picture(small_site(), app, (9, 8))) == [
    "    │ ???",
    "    │ 666",
    "   ~│~666",
    "   ~│~666",
    "   ~◆~666",
    "   5│5555",
    "   5│5555",
    "   ======",
  ]
}

test "a refill is drawn like any other layer of its date" {
  refilled = spot("100 110 120 120", dug_in(2018, "105"))
  filled = spot("100 105 105 120")
  has_color = each(true, false)
  expect picture(refilled, App.new(refilled), (9, 12), has_color).runs()
    == picture(filled, App.new(filled), (9, 12), has_color).runs()
}

test "a south-to-north section has the south on the left, and follows a sloping liner" {
  site = site_of(asc(["6", "4", "2", "0"]), [asc(["6", "6", "6", "4"]), asc(["10", "8", "6", "4"])])
  var app = App.new(site)
  app.turn()
  expect rows_of(picture(site, app, (8, 6))) == [
    "     │66",
    "    6│66",
    "  555◆==",
    "5555==..",
    "55==....",
    "==......",
  ]
}

test "in color, the cursor has its layer's color even if that's thinner than a pixel" {
  site = spot("150 150.001 200")
  var app = App.new(site)
  app.descend(site.column(app.cell) else panic("it has a liner"), -1)
  runs = picture(site, app, (5, 8), has_color: true).runs().join([])
  cursor = runs.first_where(run => run.text == "◆") else panic("there's a cursor")
  expect cursor.style.background == paint.highlighted(paint.survey_color(1, 3)).color()
}

// The rest of this file compares every pixel with a plain model. It takes each spot's layers and
// the span that's on the screen as given, and works out for itself where everything goes.

// The cell under the middle of a column of the picture, unless that column has the cursor.
fn model_cell(app: App, x: Int, width: Int) -> Cell {
  if x == model_cursor_x(app, width) { return app.cell }
  along = middle_of(x, width, app.visible_cells())
  match app.heading {
    :eastward => Cell { column: along, row: app.cell.row }
    :northward => Cell { column: app.cell.column, row: along }
  }
}

fn model_cursor_x(app: App, width: Int) -> Int {
  along = if app.heading is :eastward { app.cell.column } else { app.cell.row }
  shown = app.visible_cells()
  middle_of(along - shown.start, shown.size, Span { start: 0, size: width })
}

// Cuts the span into equal parts, and returns the value at the middle of one.
fn middle_of(part: Int, parts: Int, span: Span) -> Int {
  span.start
    + ((F64(part) + 0.5) * F64(span.size) / F64(parts)).floor().to_int_clamped(0, span.size)
}

// What's at each pixel, from the top down, found by painting over the ground from the bottom up.
fn model_materials(site: Site, app: App, cell: Cell, pixels: Int) -> List<Material> {
  column = site.column(cell) else return List.filled(pixels, Material.air)
  heights = List.filled_by(pixels, y => middle_of(y, pixels, app.visible_heights(site)))
  var found = List.filled(pixels, Material.ground), floor = column.liner
  if heights.find_where(height => height > floor) is some(y) and y > 0 { found[y - 1] = :liner }
  for layer in reverse borehole.layers(column) {
    for y, height in heights {
      if height > floor { found[y] = :waste(layer) }
    }

    floor += layer.thickness()
  }

  for y, height in heights {
    if height > floor { found[y] = :air }
  }

  found.reversed()
}

// The survey that found the layer which the viewpoint selects.
fn model_selection(site: Site, from: Viewpoint) -> Size? {
  layers = borehole.layers(try site.column(from.cell()))
  (layers.get(from.layers_down) else layers.last())?.survey
}

// The pixel that has the top of a spot which the latest survey missed.
fn model_stale_top(site: Site, cell: Cell, found: [Material]) -> Size? {
  latest = try site.column(cell)?.visits.last()
  if latest.date.year == 2018 { none } else { found.find_where(material => material != :air) }
}

type Width = Int where 1 <= it <= 70
type Rows = Int where 1 <= it <= 14

test "in color, each pixel shows what's at its own spot and height" (
  from: Viewpoint,
  width: Width,
  rows: Rows,
) {
  site = uneven_site()
  app = from.app(site)
  cells = cells_of(picture(site, app, (width, rows), has_color: true))
  for x in 0..width {
    if x == model_cursor_x(app, width) { continue }
    cell = model_cell(app, x, width)
    found = model_materials(site, app, cell, 2 * rows)
    mark_row = model_stale_top(site, cell, found).map(top => top / 2 - 1)
    for y, material in found {
      shown = cells[y / 2][x]
      expect (shown.text == "?") == (mark_row == y / 2)
      expected: Color = match material {
        :air => :usual
        :liner => liner_color.color()
        :ground => ground_color.color()
        :waste(layer) => {
          survey = if (x + y) % 2 == 0 { layer.survey } else { layer.survey - layer.missed }
          color = paint.survey_color(survey, 4)
          is_lit = model_selection(site, from) == layer.survey
          (if is_lit { paint.highlighted(color) } else { color }).color()
        }
      }

      expect halves(shown)[y % 2] == expected
    }
  }
}

test "in characters, each cell shows what's at its own spot and height" (
  from: Viewpoint,
  width: Width,
  rows: Rows,
) {
  site = uneven_site()
  app = from.app(site)
  cells = cells_of(picture(site, app, (width, rows)))
  for x in 0..width {
    if x == model_cursor_x(app, width) { continue }
    cell = model_cell(app, x, width)
    found = model_materials(site, app, cell, rows)
    mark_row = model_stale_top(site, cell, found).map(top => top - 1)
    for y, material in found {
      expect cells[y][x].text == match material {
        :air => if mark_row == y { "?" } else { " " }
        :liner => "="
        :ground => "."
        :waste(layer) => if layer.missed > 0 { "~" } else { "{layer.by.year % 10}" }
      }

      expect cells[y][x].style.reverse
        == (material is :waste(layer) and model_selection(site, from) == layer.survey)
    }
  }
}

test "the cursor is drawn once, at its spot and in the middle of its layer" (
  from: Viewpoint,
  width: Width,
  rows: Rows,
  has_color: Bool,
) {
  site = uneven_site()
  app = from.app(site)
  frame = picture(site, app, (width, rows), has_color)
  expect frame.text().count("◆") == 1

  x = model_cursor_x(app, width)
  y = cells_of(frame).find_where(row => row[x].text == "◆") else panic("it's in its own column")
  column = site.column(from.cell()) else return
  layer = borehole.layers(column).first_where(each => model_selection(site, from) == each.survey)
    else return
  shown = app.visible_heights(site)
  above_edge = column.surface() - (layer.top + layer.bottom) / 2 - shown.start
  expect rows - 1 - y == middle_of(above_edge, shown.size, Span { start: 0, size: rows })
}

test "the drill's line runs down to the liner, over the color of what it passes through" (
  from: Viewpoint,
  width: Width,
  rows: Rows,
) {
  site = uneven_site()
  app = from.app(site)
  cells = cells_of(picture(site, app, (width, rows), has_color: true))
  x = model_cursor_x(app, width)
  for y, material in model_materials(site, app, from.cell(), rows) {
    shown = cells[y][x]
    if shown.text == "◆" { continue }
    expect (shown.text == "│") == (material is :air | :waste(_))
    if material is :air { expect shown.style.background == :usual }
    if material is :waste(layer) {
      is_lit = model_selection(site, from) == layer.survey
      expect shown.style.background == paint.layer_color(site, layer, is_lit, x, 2 * y).color()
    }
  }
}
