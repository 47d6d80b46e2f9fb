import ./fixtures { small_site, yearly }
import ./length { Height }

test "the cursor moves along the section, and the section slides across it" {
  var app = App.new(small_site())
  app.move(1)
  app.slide(-1)
  expect app.cell == Cell { column: 2, row: 0 }

  app.turn()
  app.move(5)
  app.slide(-5)
  expect app.cell == Cell { column: 0, row: 1 }
}

test "going down visits every layer in turn, however thin" (heights: List<Height?>) {
  column = yearly(heights + [2000, 2001, 2002])
  layers = borehole.layers(column)
  var app = App.new(small_site())
  app.descend(column, -layers.size)
  for at in 0..layers.size {
    expect app.selected(column, layers) == at
    app.descend(column, 1)
  }

  expect app.selected(column, layers) == layers.size - 1
}
