import ./fixtures { asc, site_of, small_site, yearly }
import ./length { Height }

test "the cursor moves along the section, and the section slides across it" {
  var app = App.new(small_site())
  app.move(1)
  app.slide(-1)
  expect app.cell == Cell { column: 2, row: 0 }

  app.turn()
  app.move(5)
  app.slide(-5)
  expect app.cell == Cell { column: 0, row: 1 }
}

test "going down visits every layer in turn, however thin" (heights: List<Height?>) {
  column = yearly(heights + [2000, 2001, 2002])
  layers = borehole.layers(column)
  var app = App.new(small_site())
  app.descend(column, -layers.size)
  for at in 0..layers.size {
    expect app.selected(column, layers) == at
    app.descend(column, 1)
  }

  expect app.selected(column, layers) == layers.size - 1
}

fn wide_site() -> Site {
  site_of(asc(["0 ".repeat(1000)]), [asc(["80 ".repeat(1000)])])
}

test "zooming in halves what's shown, around the cursor" {
  site = wide_site()
  var app = App.new(site)
  expect app.visible_cells() == Span { start: 0, size: 1000 }
  expect app.visible_heights(site) == Span { start: -8000, size: 96_000 }

  app.zoom_in()
  expect app.visible_cells() == Span { start: 250, size: 500 }
  expect app.visible_heights(site) == Span { start: 16_000, size: 48_000 }
}

test "steps get shorter as she zooms in, down to one cell" {
  var app = App.new(wide_site())
  app.move(1)
  expect app.cell.column == 510

  for _ in 0..20 { app.zoom_in() }
  app.move(1)
  expect app.cell.column == 511 and app.zoom == max_zoom
}

test "at the greatest zoom, a step is one cell however long the site is" {
  var app = App.new(site_of(asc(["0 ".repeat(60_000)]), [asc(["1"])]))
  for _ in 0..8 { app.zoom_in() }
  app.move(1)
  expect app.cell.column == 30_001
}

test "a step's length comes from the side of the site that it's along" {
  var app = App.new(site_of(asc(List.filled(500, "0 0 0")), [asc(["1"])]))
  app.slide(1)
  app.move(-1)
  expect app.cell == Cell { column: 0, row: 255 }

  app.turn()
  app.move(2)
  app.slide(1)
  expect app.cell == Cell { column: 1, row: 265 }
  expect app.go_to(Point { east: 105.0, north: 5195.0 })
    and app.cell == Cell { column: 0, row: 499 }
}

type Width = Int where 1 <= it <= 300

test "the cursor's column of the picture is the cursor's cell" (
  steps: i8,
  zooms: u8,
  width: Width,
) {
  var app = App.new(wide_site())
  for _ in 0..zooms % 10 { app.zoom_in() }
  app.move(steps)
  shown = List.filled_by(width, x => app.cell_at(x, width).column)
  expect shown.is_sorted() and shown[app.cursor_x(width)] == app.cell.column
}
