import ./fixtures { day, yearly }

fn dig(from: Str, to: Str) -> Period { Period { from: day(from), to: day(to) } }

test "each rise is a layer" {
  column = yearly([1400, 1700, 1700, 1900])
  expect column.thicknesses == [400, 300, 0, 200]
  expect column.depth == 900 and column.surface() == 1900
  expect column.visits.map(visit => visit.change)
    == [400, 300, 0, 200].map(filled => Change { filled })
}

test "a drop with no record is settling" {
  column = yearly([1600, 2000, 1500])
  expect column.thicknesses == [300, 200, 0]
  expect column.visits[2].change == Change { settled: 500 }
}

test "a drop with a record is digging, and the refill is a new layer" {
  column = yearly([1600, 2000, 1500, 1800], [dig("2011-09-01", "2011-09-30")])
  expect column.thicknesses == [500, 0, 0, 300]
  expect column.visits[2].change == Change { dug: 500 }
}

fn drop_in_2012(record: Period) -> Change { yearly([1600, 2000, 1500], [record]).visits[2].change }

test "a survey shows the digging of its own day" {
  (settled, dug) = (Change { settled: 500 }, Change { dug: 500 })
  expect drop_in_2012(dig("2011-01-01", "2011-06-01")) == settled
  expect drop_in_2012(dig("2011-01-01", "2011-06-02")) == dug
  expect drop_in_2012(dig("2012-06-01", "2012-06-01")) == dug
  expect drop_in_2012(dig("2012-06-02", "9999-12-31")) == settled
  expect drop_in_2012(dig("1990-01-01", "9999-12-31")) == dug
}

test "digging during a gap explains the drop that's seen after it" {
  column = yearly([1600, 2000, none, none, 1500], [dig("2011-09-01", "2011-09-30")])
  expect column.thicknesses == [500, 0, 0]
  expect column.visits.map(visit => visit.survey) == [0, 1, 4]
}

test "a survey below the liner finds no waste" {
  column = yearly([980, 1200])
  expect column.thicknesses == [0, 200]
  expect column.visits.map(visit => column.is_below_liner(visit)) == [true, false]
}

test "a spot that no survey saw has no waste" {
  column = yearly(each([], [none, none]))
  expect column.depth == 0 and column.visits.is_empty()
}
