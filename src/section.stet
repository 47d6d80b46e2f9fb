// The picture of the cross-section.
import extra/tui { Frame, Style }
import ./app { App }
import ./borehole { Layer }
import ./column { Column }
import ./extent { Count }
import ./paint { Look, Rgb }
import ./site { Site }

const liner_color = Rgb { red: 205, green: 205, blue: 215 }
const ground_color = Rgb { red: 68, green: 58, blue: 50 }

type Material = air | waste(Layer) | liner | ground

// Fills the frame with the section.
pub fn draw(edit frame: Frame, site: Site, app: App, look: Look) {
  width = Count.of(frame.columns) else return
  rows = Count.of(frame.rows) else return
  selected = selected_layer(site, app)
  pixels_per_row = if look.has_color { 2 } else { 1 }
  heights = pixel_heights(site, app, rows * pixels_per_row)

  for x in 0..width {
    column = site.column(app.cell_at(x, width)) else continue
    found = materials(column, heights)
    for y in 0..rows {
      if look.has_color {
        upper = color_of(found[2 * y], site, selected, x, 2 * y)
        lower = color_of(found[2 * y + 1], site, selected, x, 2 * y + 1)
        paint.put_pixels(edit frame, x, y, upper, lower)
      } else {
        frame.put(x, y, glyph_of(found[y]), Style { reverse: is_selected(found[y], selected) })
      }
    }

    // An out-of-date surface has a question mark just above it.
    if not site.is_current(column)
        and found.find_where(material => material is not :air) is some(top) {
      frame.put(x, top / pixels_per_row - 1, "?", Style { dim: true })
    }
  }

  draw_drill(edit frame, site, app, look, width, rows)
}

fn selected_layer(site: Site, app: App) -> Layer? {
  column = try site.column(app.cell)
  layers = borehole.layers(column)
  layers[try app.selected(column, layers)]
}

// The height at each pixel, from the top of the picture down.
fn pixel_heights(site: Site, app: App, pixels: Count) -> List<Int> {
  shown = app.visible_heights(site)
  List.filled_by(pixels, y => shown.value_at(pixels - 1 - y, pixels))
}

// The liner has no thickness, so it's given the first pixel below the waste.
fn materials(column: Column, heights: [Int]) -> List<Material> {
  layers = borehole.layers(column)
  List.filled_by(heights.size, y => {
    if heights[y] > column.surface() { return Material.air }
    if borehole.find(layers, column.surface() - heights[y]) is some(at) {
      return :waste(layers[at])
    }

    if y > 0 and heights[y - 1] > column.liner { :liner } else { :ground }
  })
}

fn is_selected(material: Material, selected: Layer?) -> Bool {
  material is :waste(layer) and layer.survey == selected?.survey
}

fn color_of(material: Material, site: Site, selected: Layer?, x: Int, y: Int) -> Rgb? {
  match material {
    :air => none
    :liner => liner_color
    :ground => ground_color
    :waste(layer) => paint.layer_color(site, layer, is_selected(material, selected), x, y)
  }
}

fn glyph_of(material: Material) -> Text {
  match material {
    :air => " "
    :liner => "="
    :ground => "."
    :waste(layer) => paint.layer_glyph(layer)
  }
}

// A line from the top of the picture down to the liner, with the cursor on it.
fn draw_drill(edit frame: Frame, site: Site, app: App, look: Look, width: Count, rows: Count) {
  x = app.cursor_x(width)
  selected = selected_layer(site, app)
  found = if site.column(app.cell) is some(column) {
    materials(column, pixel_heights(site, app, rows))
  } else {
    List.filled(rows, Material.air)
  }

  cursor_y = rows - 1 - app.visible_heights(site).slot_of(app.cursor_height(site), rows)
  for y, material in found {
    // The selected layer may be thinner than a pixel, so the cursor is always given its color.
    shown: Material = if y == cursor_y and selected is some(layer) {
      :waste(layer)
    } else {
      material
    }

    behind = if look.has_color { color_of(shown, site, selected, x, 2 * y) } else { none }
    if y == cursor_y {
      paint.put_mark(edit frame, x, y, "◆", behind)
    } else if material is :air | :waste(_) {
      paint.put_mark(edit frame, x, y, "│", behind)
    }
  }
}
