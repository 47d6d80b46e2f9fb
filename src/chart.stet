// The section with its scales: dates above it, heights on its left and coordinates below it.
import extra/tui { Frame, Style }
import ./app { App }
import ./extent { Count }
import ./paint { Look }
import ./section
import ./site { Site }

const muted = Style { dim: true }
const min_gutter = 8
const max_legend_width = 30

pub fn draw(edit frame: Frame, site: Site, app: App, look: Look) {
  rows = Count.of(frame.rows - 2) else return
  heights = height_scale(site, app)
  marks = heights.ticks(rows, rows * 2 / 3).map(((slot, height)) => (slot, height_label(height)))
  gutter = max(marks.map(((_, label)) => label.char_count()).max() else 0, min_gutter)

  width = Count.of(frame.columns - gutter) else return
  var picture = Frame.new((width, rows))
  section.draw(edit picture, site, app, look)
  frame.put_frame(gutter, 1, picture)

  coordinates = coordinate_scale(app)
  draw_legend(edit frame, site, look)
  draw_heights(edit frame, marks, gutter, rows)
  draw_coordinates(edit frame, coordinates, gutter, width, app)

  // A cell of the terminal is about twice as tall as it's wide.
  stretch = (coordinates.size / F64(width)) / (heights.size / F64(2 * rows))
  note = " height ×{stretch.to_fixed(1)}"
  frame.put(frame.columns - note.char_count(), 0, note, muted)
}

// What an axis covers, in the site's unit.
data Scale { start: F64, size: F64 }

// In the section, a height stands for the thousandth just below it, so that the surface is waste.
fn height_scale(site: Site, app: App) -> Scale {
  shown = app.visible_heights(site)
  Scale { start: F64(shown.start - 1) / 1000.0, size: F64(shown.size) / 1000.0 }
}

fn coordinate_scale(app: App) -> Scale {
  shown = app.visible_cells()
  corner = if app.heading is :eastward { app.extent.corner.east } else { app.extent.corner.north }
  cell_size = app.extent.cell_size
  Scale { start: corner + F64(shown.start) * cell_size, size: F64(shown.size) * cell_size }
}

// Returns at most `limit` round numbers on the scale, each with the slot that it falls in. They're
// at least a thousandth apart, since that's all that a label shows.
fn Scale.ticks(self, slots: Count, limit: Int) -> List<(Int, F64)> {
  shortest = max(@size / F64(max(limit, 1)), 0.001)
  power = F64(10).pow(shortest.log10().floor())
  step = power * ([1.0, 2.0, 5.0].first_where(factor => power * factor >= shortest) else 10.0)
  first = (@start / step).ceil()

  var ticks = List<(Int, F64)>()
  for i in 0..limit {
    value = (first + F64(i)) * step
    slot = ((value - @start) / @size * F64(slots)).floor()
    if slot.to_int(0, slots - 1) is some(inside) { ticks.push((inside, value)) }
  }

  ticks
}

fn height_label(height: F64) -> Text { "{extent.coordinate_text(height)}┤" }

fn draw_heights(edit frame: Frame, marks: [(Int, Text)], gutter: Int, rows: Count) {
  for y in 1..=rows { frame.put(gutter - 1, y, "│", muted) }
  for (slot, label) in marks {
    frame.put(gutter - label.char_count(), rows - slot, label, muted)
  }
}

fn draw_coordinates(edit frame: Frame, scale: Scale, gutter: Int, width: Count, app: App) {
  y = frame.rows - 1
  frame.put(gutter - 3, y, app.heading.left, Style { bold: true })
  frame.put(frame.columns - 1, y, app.heading.right, Style { bold: true })
  for (slot, coordinate) in scale.ticks(width, width / 12) {
    label = "└{extent.coordinate_text(coordinate)}"
    if slot + label.char_count() < width - 1 { frame.put(gutter + slot, y, label, muted) }
  }
}

fn draw_legend(edit frame: Frame, site: Site, look: Look) {
  if not look.has_color {
    return frame.put(min_gutter, 0, "0-9 year's last digit  ~ survey gap  = liner", muted)
  }

  count = site.surveys.size
  width = min(count, max_legend_width)
  frame.put(min_gutter, 0, "{site.surveys[0].date.year}", muted)
  for x in 0..width {
    color = paint.survey_color(x * (count - 1) / max(width - 1, 1), count)
    paint.put_pixels(edit frame, min_gutter + 5 + x, 0, color, color)
  }

  last = site.surveys[count - 1].date.year
  frame.put(min_gutter + 6 + width, 0, "{last}  ▚▚ survey gap", muted)
}
