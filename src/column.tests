import ./fixtures { day, yearly }
import ./tolerance { Margin }

fn dig(from: Str, to: Str, floor: Height? = none) -> Period {
  Period { from: day(from), to: day(to), floor }
}

test "each rise is a layer" {
  column = yearly([1400, 1700, 1700, 1900])
  expect column.thicknesses == [400, 300, 0, 200]
  expect column.depth == 900 and column.surface() == 1900
  expect column.visits.map(visit => visit.change)
    == [400, 300, 0, 200].map(filled => Change { filled })
}

test "a drop with no record is settling" {
  column = yearly([1600, 2000, 1500])
  expect column.thicknesses == [300, 200, 0]
  expect column.visits[2].change == Change { settled: 500 }
}

test "a drop with a record is digging, and the refill is a new layer" {
  column = yearly([1600, 2000, 1500, 1800], [dig("2016-09-01", "2016-09-30")])
  expect column.thicknesses == [500, 0, 0, 300]
  expect column.visits[2].change == Change { dug: 500 }
}

fn drop_in_2017(record: Period) -> Change { yearly([1600, 2000, 1500], [record]).visits[2].change }

test "a survey shows the digging of its own day" {
  (settled, dug) = (Change { settled: 500 }, Change { dug: 500 })
  expect drop_in_2017(dig("2016-01-01", "2016-06-01")) == settled
  expect drop_in_2017(dig("2016-01-01", "2016-06-02")) == dug
  expect drop_in_2017(dig("2017-06-01", "2017-06-01")) == dug
  expect drop_in_2017(dig("2017-06-02", "9999-12-31")) == settled
  expect drop_in_2017(dig("1990-01-01", "9999-12-31")) == dug
}

test "digging during a gap explains the drop that's seen after it" {
  column = yearly([1600, 2000, none, none, 1500], [dig("2016-09-01", "2016-09-30")])
  expect column.thicknesses == [500, 0, 0]
  expect column.visits.map(visit => visit.survey) == [0, 1, 4]
}

test "a survey below the liner finds no waste" {
  column = yearly([980, 1200])
  expect column.thicknesses == [0, 200]
  expect column.visits.map(visit => column.is_below_liner(visit)) == [true, false]
}

test "a spot that no survey saw has no waste" {
  column = yearly(each([], [none, none]))
  expect column.depth == 0 and column.visits.is_empty()
}

// The waste is 600 and then 400 thick, up to 2000, when this digging begins.
fn dug_to(floor: Height, until: Str, surface: Height) -> Column {
  yearly([1600, 2000, surface], [dig("2017-01-01", until, floor)])
}

test "the waste above a floor goes first, and the rest is a refill or settling" {
  (floor, surface, change, thicknesses) = each(
    (1500, 1900, Change { dug: 500, filled: 400 }, [500, 0, 400]),
    (1800, 1800, Change { dug: 200 }, [600, 200, 0]),
    (1800, 1400, Change { dug: 200, settled: 400 }, [300, 100, 0]),
    (2000, 1500, Change { settled: 500 }, [300, 200, 0]),
    (2500, 2100, Change { filled: 100 }, [600, 400, 100]),
    (1000, 2000, Change { dug: 1000, filled: 1000 }, [0, 0, 1000]),
    (-5, 900, Change { dug: 1000 }, [0, 0, 0]),
  )
  column = dug_to(floor, each("2017-01-01", "2017-06-01"), surface)
  expect column.visits[2].change == change and column.thicknesses == thicknesses
}

test "a survey before a record's last day finds digging down to the floor, and no refill" {
  (surface, change) = each(
    (2100, Change { filled: 100 }),
    (1900, Change { dug: 100 }),
    (1400, Change { dug: 500, settled: 100 }),
  )
  expect dug_to(1500, each("2017-06-02", "9999-12-31"), surface).visits[2].change == change
}

test "a floor is cut just once, and not from waste that's found after it" {
  expect yearly([1600, 2000, 2100], [dig("2016-06-01", "2016-06-01", 1500)]).thicknesses
    == [500, 500, 100]
  expect yearly([none, 2000, 2100], [dig("2016-01-01", "2016-01-01", 1500)]).thicknesses
    == [1000, 100]
}

test "the order of the records doesn't matter" (heights: List<Height?>, digs: List<Period>) {
  expect yearly(heights, digs) == yearly(heights, digs.reversed())
}

// The heights that count with a tolerance of 50, once a later survey has seen the spot.
fn counted(heights: [Height?]) -> List<Height> {
  visits = yearly(heights + [5000], margin: 50).visits
  visits[..visits.size - 1].map(visit => visit.counted)
}

test "a survey that's no further from the top than the tolerance counts as finding that top" {
  expect counted([1400, each(1350, 1399, 1400, 1401, 1450)]) == [1400, 1400]
  beyond = each(1349, 1451)
  expect counted([1400, beyond]) == [1400, beyond]
}

test "small changes that keep going one way count in full once they pass the tolerance" {
  expect counted([1400, 1440, none, 1480, 1520]) == [1400, 1400, 1480, 1480]
  expect counted([1400, 1360, none, 1320, 1280]) == [1400, 1400, 1320, 1320]
}

test "while there's no waste, a survey is compared with the liner" {
  expect counted([950, 1050, 1051]) == [1000, 1000, 1051]
  expect counted([940, 930, 960]) == [940, 930, 1000]
  expect counted([1400, 990, 990]) == [1400, 990, 1000]
}

test "a survey is compared with the top from before the digging, and not with its floor" {
  pit = dig("2017-01-01", "2017-02-01", 1500)
  expect yearly([1600, 2000, 1980, 2500], [pit], margin: 50).visits[2].change
    == Change { dug: 500, filled: 500 }
  expect yearly([1600, 2000, 1520, 2500], [pit], margin: 50).visits[2].change
    == Change { dug: 500, filled: 20 }
}

test "a survey at the limit of the heights can be within tolerance" {
  expect counted([1_000_000_000, 999_999_999, -1_000_000_000])
    == [1_000_000_000, 1_000_000_000, -1_000_000_000]
}

type NearLiner = Int where -3000 <= it <= 9000

test "each visit keeps its own height, and counts at one within the tolerance of it" (
  heights: List<NearLiner?>,
  digs: List<Period>,
  margin: Margin,
) {
  readings = heights.map(height => height.map(near => Height(near)))
  for visit in yearly(readings, digs, margin).visits {
    expect visit.measured == heights[visit.survey]
    expect (visit.counted - visit.measured).abs() <= margin
  }
}
