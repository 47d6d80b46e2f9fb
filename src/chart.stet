// The section with its scales: dates above it, heights on its left and coordinates below it.
import extra/tui { Frame, Style }
import ./app { App }
import ./extent { Count }
import ./paint { Look }
import ./section
import ./site { Site }

const muted = Style { dim: true }
const gutter = 8
const max_legend_width = 30

pub fn draw(edit frame: Frame, site: Site, app: App, look: Look) {
  width = Count.of(frame.columns - gutter) else return
  rows = Count.of(frame.rows - 2) else return
  var picture = Frame.new((width, rows))
  section.draw(edit picture, site, app, look)
  frame.put_frame(gutter, 1, picture)

  heights = height_scale(site, app)
  coordinates = coordinate_scale(app)
  draw_legend(edit frame, site, look)
  draw_heights(edit frame, heights, rows)
  draw_coordinates(edit frame, coordinates, width, app)

  // A cell of the terminal is about twice as tall as it's wide.
  stretch = (coordinates.size / F64(width)) / (heights.size / F64(2 * rows))
  note = " height ×{stretch.to_fixed(1)}"
  frame.put(frame.columns - note.char_count(), 0, note, muted)
}

// What an axis covers, in the site's unit.
data Scale { start: F64, size: F64 }

fn height_scale(site: Site, app: App) -> Scale {
  shown = app.visible_heights(site)
  Scale { start: F64(shown.start) / 1000.0, size: F64(shown.size) / 1000.0 }
}

fn coordinate_scale(app: App) -> Scale {
  shown = app.visible_cells()
  corner = if app.heading is :eastward { app.extent.corner.east } else { app.extent.corner.north }
  cell_size = app.extent.cell_size
  Scale { start: corner + F64(shown.start) * cell_size, size: F64(shown.size) * cell_size }
}

// Returns at most `limit` round numbers on the scale, each with the slot that it falls in.
fn Scale.ticks(self, slots: Count, limit: Int) -> List<(Int, F64)> {
  shortest = @size / F64(max(limit, 1))
  power = F64(10).pow(shortest.log10().floor())
  step = power * ([1.0, 2.0, 5.0].first_where(factor => power * factor >= shortest) else 10.0)
  first = (@start / step).ceil()

  var ticks = List<(Int, F64)>()
  for i in 0..limit {
    value = (first + F64(i)) * step
    slot = ((value - @start) / @size * F64(slots)).floor()
    if slot.to_int(0, slots - 1) is some(inside) { ticks.push((inside, value)) }
  }

  ticks
}

fn draw_heights(edit frame: Frame, scale: Scale, rows: Count) {
  for y in 1..=rows { frame.put(gutter - 1, y, "│", muted) }
  for (slot, height) in scale.ticks(rows, rows * 2 / 3) {
    label = "{extent.coordinate_text(height)}┤"
    frame.put(max(gutter - label.char_count(), 0), rows - slot, label, muted)
  }
}

fn draw_coordinates(edit frame: Frame, scale: Scale, width: Count, app: App) {
  y = frame.rows - 1
  frame.put(gutter - 3, y, app.heading.left, Style { bold: true })
  frame.put(frame.columns - 1, y, app.heading.right, Style { bold: true })
  for (slot, coordinate) in scale.ticks(width, width / 12) {
    label = "└{extent.coordinate_text(coordinate)}"
    if slot + label.char_count() < width - 1 { frame.put(gutter + slot, y, label, muted) }
  }
}

fn draw_legend(edit frame: Frame, site: Site, look: Look) {
  if not look.has_color {
    return frame.put(gutter, 0, "0-9 year's last digit  ~ survey gap  = liner", muted)
  }

  count = site.surveys.size
  width = min(count, max_legend_width)
  frame.put(gutter, 0, "{site.surveys[0].date.year}", muted)
  for x in 0..width {
    color = paint.survey_color(x * (count - 1) / max(width - 1, 1), count)
    paint.put_pixels(edit frame, gutter + 5 + x, 0, color, color)
  }

  last = site.surveys[count - 1].date.year
  frame.put(gutter + 6 + width, 0, "{last}  ▚▚ survey gap", muted)
}
