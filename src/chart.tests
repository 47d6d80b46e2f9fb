import ./fixtures { small_site }

test "ticks fall on round numbers" {
  expect Scale { start: 93.0, size: 50.0 }.ticks(10, 5)
    == [(1, 100.0), (3, 110.0), (5, 120.0), (7, 130.0), (9, 140.0)]
  expect Scale { start: -3.0, size: 8.0 }.ticks(8, 3) == [(3, 0.0)]
}

fn chart_lines(app: App) -> List<Text> {
  var frame = Frame.new((68, 14))
  draw(edit frame, small_site(), app, Look { unit: :m, has_color: true })
  frame.text().lines().map(line => line.words().list().join(" "))
}

test "the scales give dates, heights and coordinates" {
  var app = App.new(small_site())
  lines = chart_lines(app)
  expect lines[0] == "2010 2012 ▚▚ survey gap height ×1.0"
  expect lines[1].starts_with("20┤") and lines[11].starts_with("10┤")
  expect lines[13] == "W └100 └110 └120 E"

  app.turn()
  expect chart_lines(app)[13] == "S └200 └205 └210 └215 N"
}
