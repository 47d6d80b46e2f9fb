import ./fixtures { cells_of, dug_in, first_column, halves, rising, spot }

// Draws four rows of the table for six layers, of which the third has a gap in its surveys.
fn table_at(selected: Size) -> List<Text> {
  site = spot("101 103 106 -9999 110 115 121")
  column = first_column(site)
  var frame = Frame.new((56, 5))
  look = Look { unit: :m, has_color: false }
  draw_table(edit frame, site, look, column, borehole.layers(column), selected)
  frame.text().lines().map(line => line.trim_end())
}

test "the table marks the selected layer, and says if there are more above or below" {
  expect table_at(0) == [
    "      From     To  Thick  Placed, layer 1 of 6",
    "▶ 1  0.000  6.000  6.000  2020-06-01 to 2021-06-01",
    "  0  6.000 11.000  5.000  2019-06-01 to 2020-06-01",
    "  ~ 11.000 15.000  4.000  2017-06-01 to 2019-06-01 gap",
    "↓ 7 15.000 18.000  3.000  2016-06-01 to 2017-06-01",
  ]

  expect table_at(4) == [
    "      From     To  Thick  Placed, layer 5 of 6",
    "↑ ~ 11.000 15.000  4.000  2017-06-01 to 2019-06-01 gap",
    "  7 15.000 18.000  3.000  2016-06-01 to 2017-06-01",
    "▶ 6 18.000 20.000  2.000  2015-06-01 to 2016-06-01",
    "  5 20.000 21.000  1.000             by 2015-06-01",
  ]
}

test "only the selected row is highlighted, however far the table has scrolled" {
  site = spot(rising(6))
  column = first_column(site)
  (selected, look) = (each(0..6), Look { unit: :m, has_color: true })
  var frame = Frame.new((56, 5))
  draw_table(edit frame, site, look, column, borehole.layers(column), selected)

  lit = paint.highlighted(paint.survey_color(5 - selected, 6)).color()
  for row in cells_of(frame)[1..] {
    is_marked = row[0].text == "▶"
    expect row[indent].style.reverse == is_marked and (halves(row[1])[0] == lit) == is_marked
  }
}

test "the log takes room from the map for a refill's mark only if the site has a floor" {
  look = Look { unit: :m, has_color: true }
  expect ["", "105"].map(floor => width(spot("100 120 119", dug_in(2018, floor)), look)) == [56, 61]
}
