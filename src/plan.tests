import ./fixtures { Viewpoint, asc, cells_of, halves, site_of, small_site, uneven_site }

fn map_of(site: Site, app: App, size: (Int, Int)) -> List<Text> {
  var frame = Frame.new(size)
  draw(edit frame, site, app, Look { unit: :m, has_color: false })
  frame.text().trim_end().lines().map(line => line.trim_end())
}

test "the map keeps the site's shape, and has the section on it" {
  var app = App.new(small_site())
  expect map_of(small_site(), app, (20, 2)) == ["═══+══", "  OOOO"]

  app.turn()
  app.move(-1)
  expect map_of(small_site(), app, (6, 20)) == ["ooo║oo", "  O+OO"]
}

test "the map shows how much of the section is on the screen" {
  site = site_of(asc(["0 ".repeat(40)]), [asc(["1 ".repeat(40)])])
  var app = App.new(site)
  app.zoom_in()
  expect map_of(site, app, (8, 4)) == ["──══+═──"]
}

// At this size, each pixel is one cell of the site.
test "in color, the map has north at the top, and the section through the cursor" (
  from: Viewpoint,
) {
  site = uneven_site()
  app = from.app(site)
  var frame = Frame.new((30, 9))
  draw(edit frame, site, app, Look { unit: :m, has_color: true })
  cells = cells_of(frame)
  for y in 0..17 {
    for x in 0..30 {
      cell = Cell { column: x, row: 16 - y }
      is_on_line = if from.is_turned { x == from.column } else { cell.row == from.row }
      is_visible = app.visible_cells().has(if from.is_turned { cell.row } else { x })
      expected: Rgb? = if cell == from.cell() {
        cursor_color
      } else if is_on_line {
        if is_visible { line_color } else { hidden_line_color }
      } else {
        site.column(cell).map(column => {
          shallow_color.toward(deep_color, F64(column.depth) / F64(site.relief.deepest))
        })
      }

      expect halves(cells[y / 2][x])[y % 2] == (expected?.color() else :usual)
    }
  }
}
