// The table of the layers under the cursor.
import extra/term_ui as ui
import extra/tui { Frame, Style }
import ./app { App }
import ./borehole { Layer }
import ./column { Column }
import ./extent { Count }
import ./paint { Look }
import ./site { Site }
import ./span { Span }
import ./history
import ./length

pub fn show(site: Site, app: App, look: Look) {
  column = site.column(app.cell) else return ui.label("There's no liner here.")
  if column.visits.is_empty() { return ui.label("No survey covers this spot.") }

  (surface, liner) = (length.text(column.surface()), length.text(column.liner))
  depth = "{length.text(column.depth)} {look.unit.name}"
  ui.label("{depth} of waste: surface {surface}, liner {liner}", style: Style { bold: true })

  for warning in history.warnings(site, app.cell) {
    ui.label("! {warning}", style: Style { color: :yellow })
  }

  layers = borehole.layers(column)
  selected = app.selected(column, layers) else return
  ui.canvas((edit frame) => draw_table(edit frame, site, look, column, layers, selected))
}

fn draw_table(
  edit frame: Frame,
  site: Site,
  look: Look,
  column: Column,
  layers: [Layer],
  selected: Size,
) {
  width = max(length.text(column.depth).size, 6)
  heading =
    "{numbers(["From", "To", "Thick"], width)}  Placed, layer {selected + 1} of {layers.size}"
  frame.put(3, 0, heading, Style { dim: true })

  rows = Count.of(frame.rows - 1) else return
  shown = Span { start: 0, size: layers.size }.around(selected, rows)
  for row in 0..shown.size {
    at = shown.start + row
    mark = if at == selected {
      "▶"
    } else if row == 0 and at > 0 {
      "↑"
    } else if row == shown.size - 1 and at < layers.size - 1 {
      "↓"
    } else {
      " "
    }

    frame.put(0, row + 1, mark, Style {})
    draw_swatch(edit frame, row + 1, site, look, layers[at], at == selected)
    frame.put(3, row + 1, describe(layers[at], width), Style { reverse: at == selected })
  }
}

fn draw_swatch(edit frame: Frame, y: Int, site: Site, look: Look, layer: Layer, is_selected: Bool) {
  if not look.has_color { return frame.put(2, y, paint.layer_glyph(layer), Style {}) }
  for x in 1..3 {
    upper = paint.layer_color(site, layer, is_selected, x, 0)
    lower = paint.layer_color(site, layer, is_selected, x, 1)
    paint.put_pixels(edit frame, x, y, upper, lower)
  }
}

fn describe(layer: Layer, width: Size) -> Text {
  depths = [length.text(layer.top), length.text(layer.bottom), length.text(layer.thickness())]
  dates = if layer.after is some(after) { "{after} to {layer.by}" } else { "by {layer.by}" }
  gap = if layer.missed > 0 { " gap" } else { "" }
  "{numbers(depths, width)}  {dates.pad_start(24)}{gap}"
}

fn numbers(cells: [Text], width: Size) -> Text {
  cells.map(cell => cell.pad_start(width + 1)).join("")
}
