import ./extent { Cell }
import ./fixtures { asc, cells_of, halves, site_of, spot_dug_to }

// Draws four rows of the table for six layers, of which the third has a gap in its surveys.
fn table_at(selected: Size) -> List<Text> {
  site = site_of(asc(["0"]), [1, 3, 6, -9999, 10, 15, 21].map(height => asc(["{height}"])))
  column = site.column(Cell { column: 0, row: 0 }) else panic("it has a liner")
  var frame = Frame.new((56, 5))
  look = Look { unit: :m, has_color: false }
  draw_table(edit frame, site, look, column, borehole.layers(column), selected)
  frame.text().lines().map(line => line.trim_end())
}

test "the table marks the selected layer, and says if there are more above or below" {
  expect table_at(0) == [
    "      From     To  Thick  Placed, layer 1 of 6",
    "▶ 6  0.000  6.000  6.000  2015-06-01 to 2016-06-01",
    "  5  6.000 11.000  5.000  2014-06-01 to 2015-06-01",
    "  ~ 11.000 15.000  4.000  2012-06-01 to 2014-06-01 gap",
    "↓ 2 15.000 18.000  3.000  2011-06-01 to 2012-06-01",
  ]

  expect table_at(4) == [
    "      From     To  Thick  Placed, layer 5 of 6",
    "↑ ~ 11.000 15.000  4.000  2012-06-01 to 2014-06-01 gap",
    "  2 15.000 18.000  3.000  2011-06-01 to 2012-06-01",
    "▶ 1 18.000 20.000  2.000  2010-06-01 to 2011-06-01",
    "  0 20.000 21.000  1.000             by 2010-06-01",
  ]
}

test "only the selected row is highlighted, however far the table has scrolled" {
  site = site_of(asc(["0"]), List.filled_by(6, i => asc(["{i + 1}"])))
  column = site.column(Cell { column: 0, row: 0 }) else panic("it has a liner")
  (selected, look) = (each(0..6), Look { unit: :m, has_color: true })
  var frame = Frame.new((56, 5))
  draw_table(edit frame, site, look, column, borehole.layers(column), selected)

  lit = paint.highlighted(paint.survey_color(5 - selected, 6)).color()
  for row in cells_of(frame)[1..] {
    is_marked = row[0].text == "▶"
    expect row[indent].style.reverse == is_marked and (halves(row[1])[0] == lit) == is_marked
  }
}

test "the log takes room from the map for a refill's mark only if the site has a floor" {
  look = Look { unit: :m, has_color: true }
  expect ["", "105"].map(floor => width(spot_dug_to([floor], "100 120 119"), look)) == [56, 61]
}
