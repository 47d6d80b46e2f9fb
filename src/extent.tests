fn square(east: F64, north: F64, cell_size: F64 = 10.0) -> Extent {
  Extent { columns: 4, rows: 4, corner: Point { east, north }, cell_size }
}

fn offset(survey: Extent) -> Cell { survey.offset_in(square(100.0, 200.0)) }

test "a survey may be shifted by whole cells" {
  expect offset(square(100.0, 200.0)) == Cell { column: 0, row: 0 }
  expect offset(square(130.0, 170.0)) == Cell { column: 3, row: -3 }
  expect offset(square(99.999, 210.001, 10.0001)) == Cell { column: 0, row: 1 }
}

test "a survey that doesn't line up is refused" {
  expect offset(square(105.0, 200.0)) fails :alignment
  expect offset(square(100.0, 200.5)) fails :alignment
  expect offset(square(100.0, 200.0, each(5.0, 10.05))) fails :cell_size
  expect offset(square(each(140.0, 60.0, 1e300), 200.0)) fails :elsewhere
}

test "a survey has to line up at its far edge too" {
  expect offset(square(100.09, 200.0, 10.02)) fails :alignment
  expect offset(square(100.0, 199.91, 9.98)) fails :alignment
  expect offset(square(100.09, 200.09, 9.98)) == Cell { column: 0, row: 0 }
}

test "a survey of another shape is accepted if it shares even one cell with the liner" {
  liner = Extent { ..square(100.0, 200.0), columns: 2, rows: 5 }
  (column, row) = (each(-7..4), each(-4..7))
  survey = Extent { ..square(F64(100 + 10 * column), F64(200 + 10 * row)), columns: 6, rows: 3 }
  if -6 < column < 2 and -3 < row < 5 {
    expect survey.offset_in(liner) == Cell { column, row }
  } else {
    expect survey.offset_in(liner) fails :elsewhere
  }
}

test "a point is in the cell around it" {
  area = square(100.0, 200.0)
  cell = Cell { column: each(0..4), row: each(0..4) }
  expect area.cell_at(area.center_of(cell)) == cell
  expect area.cell_at(Point { east: 110.0, north: 200.0 }) == Cell { column: 1, row: 0 }
  expect area.cell_at(Point { east: each(99.9, 140.0, 1e300), north: 200.0 }) is none
}

test "a point on a line is in the cell to its north-east, even if the cells are a tenth across" {
  (corner, line) = (each(0, 500_100_100), each(0..4))
  start = F64(corner) / 1000.0
  on_line = F64(corner + 100 * line) / 1000.0
  area = square(start, start, 0.1)
  expect area.cell_at(Point { east: on_line, north: on_line }) == Cell { column: line, row: line }
  expect area.cell_at(Point { east: on_line + 0.099, north: on_line + 0.099 })
    == Cell { column: line, row: line }
}

test "a point is read from two numbers" {
  expect Point.parse(each("1.5 -2", " 1.5, -2 ", "1.5,-2")) == Point { east: 1.5, north: -2.0 }
  expect Point.parse(each("", "1", "1 2 3", "1 north", "1,5 2,5")) is none
}
