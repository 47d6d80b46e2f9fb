// The table of the layers under the cursor.
import extra/term_ui as ui
import extra/tui { Frame, Style }
import ./app { App }
import ./borehole { Layer }
import ./column { Column }
import ./extent { Count }
import ./paint { Look }
import ./site { Site }
import ./span { Span }
import ./length
import ./warnings

// The warnings are worded to fit in this many columns.
const min_width = 56

// The columns before a row's text, for the selection's mark and the layer's color.
const indent = 3
const longest_dates = "2010-06-01 to 2012-06-01"
const gap_mark = " gap"
const refill_mark = " refill"

// The columns that the log needs at any spot of the site, so that the layout holds still as the
// cursor moves.
pub fn width(site: Site, look: Look) -> Int {
  relief = site.relief
  longest_height = if length.text(relief.lowest).size > length.text(relief.highest).size {
    relief.lowest
  } else {
    relief.highest
  }

  top_line = summary(relief.deepest, longest_height, longest_height, look)
  has_floors = site.digs.any(dig => dig.floor.height is not none)
  marks = gap_mark + if has_floors { refill_mark } else { "" }
  longest_row = row_text(["", "", ""], number_width(relief.deepest), longest_dates + marks)
  max(max(top_line.size, indent + longest_row.size), min_width)
}

// The rows for the summary, the spot's warnings, the table's heading and the selected layer.
pub fn min_height(site: Site, app: App) -> Size { warnings.of_spot(site, app.cell).size + 3 }

pub fn show(site: Site, app: App, look: Look) {
  column = site.column(app.cell) else return ui.label("There's no liner here.")
  if column.visits.is_empty() { return ui.label("No survey covers this spot.") }

  ui.label(summary(column.depth, column.surface(), column.liner, look), style: Style { bold: true })

  for warning in warnings.of_spot(site, app.cell) {
    ui.label("! {warning}", style: Style { color: :yellow })
  }

  layers = borehole.layers(column)
  selected = app.selected(column, layers) else return
  ui.canvas((edit frame) => draw_table(edit frame, site, look, column, layers, selected))
}

fn summary(depth: Int, surface: Int, liner: Int, look: Look) -> Text {
  heights = "surface {length.text(surface)}, liner {length.text(liner)}"
  "{length.text(depth)} {look.unit.name} of waste: {heights}"
}

fn draw_table(
  edit frame: Frame,
  site: Site,
  look: Look,
  column: Column,
  layers: [Layer],
  selected: Size,
) {
  digits = number_width(column.depth)
  heading =
    row_text(["From", "To", "Thick"], digits, "Placed, layer {selected + 1} of {layers.size}")
  put_text(edit frame, 0, heading, Style { dim: true })

  rows = Count.of(frame.rows - 1) else return
  shown = Span { start: 0, size: layers.size }.around(selected, rows)
  for row in 0..shown.size {
    at = shown.start + row
    mark = if at == selected {
      "▶"
    } else if row == 0 and at > 0 {
      "↑"
    } else if row == shown.size - 1 and at < layers.size - 1 {
      "↓"
    } else {
      " "
    }

    frame.put(0, row + 1, mark, Style {})
    draw_swatch(edit frame, row + 1, site, look, layers[at], at == selected)
    put_text(edit frame, row + 1, describe(layers[at], digits), Style { reverse: at == selected })
  }
}

// A row that's cut off ends in an ellipsis, since it could otherwise pass for one with no gap.
fn put_text(edit frame: Frame, y: Int, text: Str, style: Style) {
  frame.put(indent, y, tui.truncate(text, max(frame.columns - indent, 0)), style)
}

fn draw_swatch(edit frame: Frame, y: Int, site: Site, look: Look, layer: Layer, is_selected: Bool) {
  if not look.has_color { return frame.put(2, y, paint.layer_glyph(layer), Style {}) }
  for x in 1..3 {
    upper = paint.layer_color(site, layer, is_selected, x, 0)
    lower = paint.layer_color(site, layer, is_selected, x, 1)
    paint.put_pixels(edit frame, x, y, upper, lower)
  }
}

fn describe(layer: Layer, digits: Size) -> Text {
  depths = [length.text(layer.top), length.text(layer.bottom), length.text(layer.thickness())]
  dates = if layer.after is some(after) { "{after} to {layer.by}" } else { "by {layer.by}" }
  gap = if layer.missed > 0 { gap_mark } else { "" }
  refill = if layer.is_refill { refill_mark } else { "" }
  row_text(depths, digits, "{dates.pad_start(longest_dates.size)}{gap}{refill}")
}

fn number_width(depth: Int) -> Size { max(length.text(depth).size, 6) }

fn row_text(numbers: [Text], digits: Size, rest: Str) -> Text {
  "{numbers.map(number => number.pad_start(digits + 1)).join("")}  {rest}"
}
