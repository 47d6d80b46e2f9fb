// A small map of the site from above, with north at the top. It's shaded by the depth of the waste,
// and shows where the section runs.
import extra/tui { Frame, Style }
import ./app { App }
import ./extent { Cell, Count }
import ./paint { Look, Rgb }
import ./site { Site }
import ./span { Span }

const shallow_color = Rgb { red: 62, green: 66, blue: 72 }
const deep_color = Rgb { red: 200, green: 190, blue: 160 }
const line_color = Rgb { red: 240, green: 70, blue: 70 }
const hidden_line_color = Rgb { red: 130, green: 50, blue: 50 }
const cursor_color = Rgb { red: 255, green: 255, blue: 255 }
const depth_glyphs = [".", ":", "o", "O"]

// `line` is the part of the section that's on the screen, and `hidden_line` is the rest.
type Pixel = outside | waste(fraction_of_deepest: F64) | line | hidden_line | cursor

pub fn draw(edit frame: Frame, site: Site, app: App, look: Look) {
  // The map keeps the site's shape.
  (columns, rows) = (app.extent.columns, app.extent.rows)
  width = Count.of(min(frame.columns, (2 * frame.rows * columns).ceil_div(rows))) else return
  height = Count.of(min(2 * frame.rows, (frame.columns * rows).ceil_div(columns))) else return

  for x in 0..width {
    if look.has_color {
      for y in 0..height by 2 {
        upper = color_of(pixel(site, app, x, y, width, height))
        lower = if y + 1 < height {
          color_of(pixel(site, app, x, y + 1, width, height))
        } else {
          none
        }

        paint.put_pixels(edit frame, x, y / 2, upper, lower)
      }
    } else {
      lines = height.ceil_div(2)
      for y in 0..lines {
        frame.put(x, y, glyph_of(pixel(site, app, x, y, width, lines), app), Style {})
      }
    }
  }
}

fn pixel(site: Site, app: App, x: Int, y: Int, width: Count, height: Count) -> Pixel {
  columns = Span { start: 0, size: app.extent.columns }
  rows = Span { start: 0, size: app.extent.rows }
  cell = Cell { column: columns.value_at(x, width), row: rows.value_at(height - 1 - y, height) }
  is_in_column = x == columns.slot_of(app.cell.column, width)
  is_in_row = height - 1 - y == rows.slot_of(app.cell.row, height)
  if is_in_column and is_in_row { return :cursor }

  (is_on_line, position) = match app.heading {
    :eastward => (is_in_row, cell.column)
    :northward => (is_in_column, cell.row)
  }

  if is_on_line {
    return if app.visible_cells().has(position) { :line } else { :hidden_line }
  }

  depth = site.depth(cell) else return :outside
  :waste(F64(depth) / F64(max(site.relief.deepest, 1)))
}

fn color_of(shown: Pixel) -> Rgb? {
  match shown {
    :outside => none
    :waste(fraction) => shallow_color.toward(deep_color, fraction)
    :line => line_color
    :hidden_line => hidden_line_color
    :cursor => cursor_color
  }
}

fn glyph_of(shown: Pixel, app: App) -> Str {
  is_eastward = app.heading is :eastward
  match shown {
    :outside => " "
    :waste(fraction) => depth_glyphs[(fraction * 4.0).to_int_clamped(0, 3)]
    :line => if is_eastward { "═" } else { "║" }
    :hidden_line => if is_eastward { "─" } else { "│" }
    :cursor => "+"
  }
}
