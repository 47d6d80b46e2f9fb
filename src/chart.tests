import ./fixtures { Viewpoint, cells_of, halves, small_site, spot, uneven_site }
import ./length

test "ticks fall on round numbers" {
  expect Scale { start: 93.0, size: 50.0 }.ticks(10, 5)
    == [(1, 100.0), (3, 110.0), (5, 120.0), (7, 130.0), (9, 140.0)]
  expect Scale { start: -3.0, size: 8.0 }.ticks(8, 3) == [(3, 0.0)]
}

fn chart_lines(app: App) -> List<Text> {
  var frame = Frame.new((68, 14))
  draw(edit frame, small_site(), app, Look { unit: :m, has_color: true })
  frame.text().lines().map(line => line.words().list().join(" "))
}

test "the scales give dates, heights and coordinates" {
  var app = App.new(small_site())
  lines = chart_lines(app)
  expect lines[0] == "2015 2017 ▚▚ survey gap height ×1.0"
  expect lines[1].starts_with("20┤") and lines[11].starts_with("10┤")
  expect lines[13] == "W └100 └110 └120 E"

  app.turn()
  expect chart_lines(app)[13] == "S └200 └205 └210 └215 N"
}

fn uneven_chart(app: App) -> Frame {
  var frame = Frame.new((80, 14))
  draw(edit frame, uneven_site(), app, Look { unit: :m, has_color: true })
  frame
}

test "at any zoom, a coordinate is marked under the spot that has it" (from: Viewpoint) {
  app = from.app(uneven_site())
  line = uneven_chart(app).text().lines()[13]
  parts = line.split_text("└").list()
  expect parts.size > 2

  var x = parts[0].char_count() - min_gutter
  for label in parts[1..] {
    coordinate = label.words().first()?.to_float() else panic("a mark has a number")
    center = app.extent.center_of(app.cell_at(x, 72))
    along = if from.is_turned { center.north } else { center.east }

    // That's half a cell, and half a column of the picture.
    expect (along - coordinate).abs() <= 5.0 + 5.0 * F64(app.visible_cells().size) / 72.0 + 1e-6
    x += label.char_count() + 1
  }
}

test "at any zoom, a height is marked beside the row that has it" (from: Viewpoint) {
  site = uneven_site()
  app = from.app(site)
  shown = app.visible_heights(site)
  text = uneven_chart(app).text()
  expect text.count("┤") >= 2
  for y, line in text.lines()[1..13] {
    (label, some(_)) = line.cut_text("┤") else continue
    height = 1000.0 * (label.trim().to_float() else panic("a mark has a number"))
    row_size = F64(shown.size) / 12.0
    middle = F64(shown.start + shown.size - 1) - (F64(y) + 0.5) * row_size
    expect (height - middle).abs() <= row_size / 2.0 + 1e-6
  }
}

const in_characters = Look { unit: :m, has_color: false }

test "zoomed in on the surface, the scale has each thousandth once, and clear of the picture" {
  site = spot("5180.1 5180.101 5180.102", liner: "5180")
  var app = App.new(site), frame = Frame.new((14, 14))
  app.descend(site.column(app.cell) else panic("it has a liner"), -2)
  for _ in 0..8 { app.zoom_in() }
  draw(edit frame, site, app, in_characters)
  text = frame.text()
  expect text.count("5180.101┤") == 1 and not text.contains("5180.103")
  expect text.lines()[1..13].all(line => line.char_list()[8] is '│' | '┤')
}

type Base = Int where -9_000_000 <= it <= 9_000_000
type Lift = Int where 1 <= it <= 3000
type Rows = Int where 3 <= it <= 40

test "the heights go down the scale, and each is beside the waste that's at that height" (
  liner: Base,
  lifts: [Lift; 3],
  from: Viewpoint,
  rows: Rows,
) {
  edges = List.filled_by(4, count => liner + lifts[..count].sum(lift => Int(lift)))
  site = spot(edges[1..].map(edge => length.text(edge)).join(" "), liner: length.text(liner))
  app = from.app(site)
  var frame = Frame.new((20, rows + 2))
  draw(edit frame, site, app, in_characters)

  half_row = F64(app.visible_heights(site).size) / F64(2 * rows) + 1e-3
  var above = Int.max_value(), widths = Set<Size>()
  for line in frame.text().lines()[1..=rows] {
    (label, picture) = line.replace("┤", "│").cut_text("│")
    widths.add(label.size)
    if label.is_blank() { continue }
    height = length.from_units(label.trim().to_float() else panic("a mark has a number"))
      else panic("it's near the site")
    expect height < above
    above = height

    // A layer is drawn as its year's last digit, and the surveys begin in 2015.
    (low, high) = match picture?.bytes.first() else ' ' {
      ' ' => (edges[3], Int.max_value())
      '=' | '.' => (Int.min_value(), edges[0])
      digit => (edges[digit - '5'], edges[digit - '5' + 1])
    }

    expect F64(low) - half_row <= F64(height) <= F64(high) + half_row
  }

  expect widths.size == 1
}

test "the legend runs from the oldest survey's color to the newest's" {
  legend = cells_of(uneven_chart(App.new(uneven_site())))[0][min_gutter + 5..min_gutter + 9]
  expect legend.map(cell => halves(cell)[0])
    == List.filled_by(4, i => paint.survey_color(i, 4).color())
}
