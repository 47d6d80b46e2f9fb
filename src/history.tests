import ./borehole
import ./fixtures {
  asc, day, floors_header, june, site_of, small_site, spot_dug_to, spot_since_2015,
}
import ./tolerance { Margin }

const only_cell = Cell { column: 0, row: 0 }

// A site of one cell on a liner at 10, with digging on one day unless there's an `until`.
fn spot(heights: [Int], dug_on: Str = "2000-01-01", until: Str? = none) -> Site {
  surveys = heights.map(height => asc(["{height}"]))
  site_of(asc(["10"]), surveys, "{dug_on},{until else dug_on},100,200,110,210,Pit\n")
}

test "each survey says what it found" {
  expect lines(spot([9, 14, -9999, 13, 13, 11], "2015-01-01"), only_cell) == [
    "2015-06-01     11.000  dug 2.000 (Pit, 2015-01-01)",
    "2014-06-01     13.000  no change",
    "2013-06-01     13.000  settled 1.000",
    "2012-06-01          -  not surveyed here",
    "2011-06-01     14.000  filled 4.000",
    "2010-06-01      9.000  no change, below the liner",
  ]
}

test "a record is named at each survey that it spans, and only where it was dug" {
  expect lines(spot([18, 17, 16, 15], "2011-01-01", "2011-07-01"), only_cell) == [
    "2013-06-01     15.000  settled 1.000",
    "2012-06-01     16.000  dug 1.000 (Pit, 2011-01-01 to 2011-07-01)",
    "2011-06-01     17.000  dug 1.000 (Pit, 2011-01-01 to 2011-07-01)",
    "2010-06-01     18.000  filled 8.000",
  ]

  expect lines(small_site(), Cell { column: 1, row: 1 })[0]
    == "2012-06-01     15.000  settled 5.000"
}

test "a survey gives both parts of its change, and each record's floor" {
  record = "2018-01-01 to 2018-02-01"
  expect lines(spot_dug_to(["105"], "100 110 120 119.5"), only_cell)[0]
    == "2018-06-01    119.500  dug 15.000, filled 14.500 ({record}, floor 105.000)"
  expect lines(spot_dug_to(["115"], "100 110 120 114.25"), only_cell)[0]
    == "2018-06-01    114.250  dug 5.000, settled 0.750 ({record}, floor 115.000)"
  expect lines(spot_dug_to(["125", ""], "100 110 120 120"), only_cell)[0]
    == "2018-06-01    120.000  no change ({record}, floor 125.000) ({record})"
}

test "a survey gives its own height, and says so if a different one counted" {
  expect lines(spot_since_2015("100 110 110.3 120", margin: 500), only_cell) == [
    "2018-06-01    120.000  filled 10.000",
    "2017-06-01    110.300  no change, within tolerance",
    "2016-06-01    110.000  filled 10.000",
    "2015-06-01    100.000  no change",
  ]

  expect lines(spot_since_2015("99.4 99.7", margin: 500), only_cell) == [
    "2016-06-01     99.700  no change, within tolerance",
    "2015-06-01     99.400  no change, below the liner",
  ]

  expect lines(spot_dug_to(["105"], "100 110 120 119.8 130", margin: 500), only_cell)[1]
    == "2018-06-01    119.800  dug 15.000, filled 15.000, within tolerance "
      + "(2018-01-01 to 2018-02-01, floor 105.000)"
}

test "filling, gentle settling and an old gap need no warning" {
  expect warnings(spot([14, 20, 18]), only_cell).is_empty()
  expect warnings(small_site(), Cell { column: 0, row: 1 }).is_empty()
  expect warnings(small_site(), Cell { column: each(0..2), row: 0 }).is_empty()
}

test "a surface that may be out of date has a warning" {
  expect warnings(spot([14, -9999]), only_cell) == ["Not surveyed here since 2010-06-01"]
  expect warnings(spot([14], "2010-06-02"), only_cell)
    == ["Dug since the last survey: the surface may be lower"]
  expect warnings(spot([14], "2010-06-01"), only_cell).is_empty()
  expect warnings(spot([14], "2010-05-01", "2010-06-02"), only_cell)
    == ["Dug since the last survey: the surface may be lower"]
}

test "the same drop is steep outside a record's area, and may hide a refill inside it" {
  expect warnings(small_site(), Cell { column: 1, row: 1 })
    == ["Steep drop by 2012-06-01 with no digging recorded"]
  expect warnings(small_site(), Cell { column: 2, row: 1 })
    == ["Dug by 2012-06-01: may hide newer waste"]
}

test "a survey below the liner has a warning" {
  expect warnings(spot([12, 9, 15]), only_cell)
    == ["Below the liner on 2011-06-01: taken as no waste"]
  expect warnings(spot([14, 9, 15]), only_cell) == [
    "Steep drop by 2011-06-01 with no digging recorded",
    "Below the liner on 2011-06-01: taken as no waste",
  ]
}

test "digging that the surveys don't show has a warning" {
  expect warnings(spot([14, each(14, 16)], "2011-01-01"), only_cell)
    == ["Dug with no drop by 2011-06-01: may hide newer waste"]
  expect warnings(spot([10, 16], "2011-01-01"), only_cell).is_empty()
}

test "a warning outlasts later surveys, and names the latest one that it's about" {
  expect warnings(spot([14, 16, 17, 18], "2011-01-01", "2012-01-01"), only_cell)
    == ["Dug with no drop by 2012-06-01: may hide newer waste"]
  expect warnings(spot([9, 14, 9, 15]), only_cell) == [
    "Steep drop by 2012-06-01 with no digging recorded",
    "Below the liner on 2012-06-01: taken as no waste",
  ]
  expect warnings(spot([30, 20, 30, 20, 19]), only_cell)
    == ["Steep drop by 2013-06-01 with no digging recorded"]
}

test "the latest dig that leaves waste is named, whether or not an earlier one had a drop" {
  expect warnings(spot([18, 16, 14, 10, 15], "2011-01-01", "2013-01-01"), only_cell)
    == ["Dug by 2012-06-01: may hide newer waste"]
  expect warnings(spot([18, 18, 14], "2011-01-01", "2012-01-01"), only_cell)
    == ["Dug by 2012-06-01: may hide newer waste"]
}

test "digging is only warned of where it was done" {
  flat = asc(["14 14", "14 14"])
  site = site_of(asc(["10 10", "10 10"]), [flat, flat], "2011-01-01,2012-01-01,100,200,110,210,\n")
  cell = Cell { column: each(0..2), row: each(0..2) }
  expect warnings(site, cell).size == if cell == only_cell { 2 } else { 0 }
}

// The thicknesses from the top down, and the warnings.
fn log_of(heights: Str, records: Str = "") -> (List<Int>, List<Text>) {
  site = spot_since_2015(heights, records)
  column = site.column(only_cell) else panic("it has a liner")
  (borehole.layers(column).map(layer => layer.thickness()), warnings(site, only_cell))
}

const steep_by_2018 = "Steep drop by 2018-06-01 with no digging recorded"
const steep_by_2019 = "Steep drop by 2019-06-01 with no digging recorded"

test "a height that's far too low or too high has a warning, and the layers are kept" {
  expect log_of("100 110 120 100.5 119.5") == ([19_000, 250, 250], [steep_by_2018])
  expect log_of("100 110 120 0 119.5")
    == ([19_500], [steep_by_2018, "Below the liner on 2018-06-01: taken as no waste"])
  expect log_of("100 110 120 150 119.5") == ([11_700, 3900, 3900], [steep_by_2019])
}

test "a steep drop is more than a quarter of the waste, even across a gap" {
  expect log_of("100 110 120 115").1.is_empty()
  expect log_of("100 110 120 114.999").1 == [steep_by_2018]
  expect log_of("100 110 120 -9999 114.999").1 == [steep_by_2019]
}

const january_2018 = "2018-01-01,2018-02-01,100,200,110,210,\n"
const dug_by_2018 = "Dug by 2018-06-01: may hide newer waste"

test "a dig that leaves waste has a warning, and the layers are kept" {
  expect log_of("100 110 120 119.5", january_2018) == ([9500, 10_000], [dug_by_2018])
  expect log_of("100 110 120 110", january_2018) == ([10_000], [dug_by_2018])
}

test "an old warning of newer waste doesn't hide a later one of the other kind" {
  records = [2017, 2019].map(year => "{year}-01-01,{year}-02-01,100,200,110,210,\n").join("")
  expect log_of("100 110 110 130 128", records)
    == ([18_000, 10_000], ["Dug by 2019-06-01: may hide newer waste"])
  expect log_of("100 110 108 130 130", records)
    == ([22_000, 8000], ["Dug with no drop by 2019-06-01: may hide newer waste"])
}

test "a dig down to the liner has no warning, and one with no drop has only its own" {
  expect log_of("100 110 120 100", january_2018) == ([], [])
  expect log_of("100 110 120 120", january_2018).1
    == ["Dug with no drop by 2018-06-01: may hide newer waste"]
}

test "a record with a floor gives no warning of newer waste, but a blank one beside it does" {
  (surface, warning) = each(
    ("130", "Dug with no drop by 2018-06-01: may hide newer waste"),
    ("120", "Dug with no drop by 2018-06-01: may hide newer waste"),
    ("119.5", dug_by_2018),
    ("110", dug_by_2018),
  )
  (floor, heights) = (each("112", "100"), "100 110 120 {surface}")
  expect warnings(spot_dug_to([floor], heights), only_cell).is_empty()
  expect warnings(spot_dug_to(each([floor, ""], ["", floor]), heights), only_cell) == [warning]
}

test "under a floor, just the settling can be steep, against the waste that the cut left" {
  expect warnings(spot_dug_to(["115"], "100 110 120 111.25"), only_cell).is_empty()
  expect warnings(spot_dug_to(["115"], "100 110 120 111.249"), only_cell) == [steep_by_2018]
  expect warnings(spot_dug_to(["104"], "100 110 120 102"), only_cell).is_empty()
  expect warnings(spot_dug_to(["104"], "100 110 120 101.999"), only_cell) == [steep_by_2018]
}

// A year at a spot whose liner is at 10: what its survey found, whether January was dug with no
// floor, and the floor of any digging in March.
type Level = Int where 8 <= it <= 26
data Year { level: Level?, is_dug: Bool, floor: Level? = none }

fn spot_of(years: [Year], margin: Margin = 0) -> Site {
  var records = ""
  for i, year in years {
    if year.is_dug {
      records.add("{2010 + i}-01-01,{2010 + i}-02-01,100,200,110,210,,\n")
    }

    if year.floor is some(floor) {
      records.add("{2010 + i}-03-01,{2010 + i}-04-01,100,200,110,210,,{floor}\n")
    }
  }

  site_of(
    asc(["10"]),
    years.map(year => asc(["{year.level else -9999}"])),
    records,
    header: floors_header,
    margin: margin,
  )
}

// The rules for warnings, worked forward through the years, in whole units.
fn model_warnings(years: [Year], tolerance: Int) -> List<Text> {
  var waste = 0, is_dug = false, seen: Int? = none, floors = List<Int>()
  var steep: Text? = none, below: Text? = none, newer: Text? = none
  for i, year in years {
    if year.is_dug { is_dug = true }
    if year.floor is some(floor) { floors.push(max(floor - 10, 0)) }
    own = year.level else continue
    is_earlier = years[i + 1..].any(later => later.level is not none)
    is_near = (own - 10 - waste).abs() <= tolerance
    level = if is_near and (is_earlier or (waste == 0 and own < 10)) { 10 + waste } else { own }
    (date, drop) = (june(2010 + i), waste - max(level - 10, 0))
    left = min(waste, floors.min() else waste)
    if not is_dug and F64(left - (waste - drop)) > max(F64(left) / 4.0, 2.0) {
      steep = "Steep drop by {date} with no digging recorded"
    }

    if level < 10 { below = "Below the liner on {date}: taken as no waste" }
    if is_dug and waste > 0 and drop <= 0 {
      newer = "Dug with no drop by {date}: may hide newer waste"
    }

    if is_dug and drop > 0 and level > 10 { newer = "Dug by {date}: may hide newer waste" }
    (waste, is_dug, seen) = (waste - drop, false, i)
    floors.clear()
  }

  last = seen else return []
  var found = List<Text>()
  if is_dug or not floors.is_empty() {
    found.push("Dug since the last survey: the surface may be lower")
  }

  if last < years.size - 1 { found.push("Not surveyed here since {june(2010 + last)}") }
  found + [steep, below, newer].filter_map(warning => warning)
}

test "a spot has just the warnings of a plain model" (first: Year, rest: List<Year>) {
  has_floors = each(true, false)
  years = ([first] + rest).map(year => if has_floors { year } else { Year { ..year, floor: none } })
  tolerance = each(0..=2)
  expect warnings(spot_of(years, 1000 * tolerance), only_cell) == model_warnings(years, tolerance)
}

type Lift = Int where 0 <= it <= 12
type BadHeight = Int where 0 <= it <= 80

// The waste only ever rose, but one survey before the last has the wrong height.
test "with no warning, a bad height redates at most a quarter of the older waste, or 2.000" (
  older: Lift,
  newer: Lift,
  bad: BadHeight,
) {
  site = spot([10 + older, bad, 10 + older + newer])
  column = site.column(only_cell) else panic("it has a liner")
  redated = 1000 * older - column.thicknesses[0]
  expect redated <= max(250 * older, 2000) or not warnings(site, only_cell).is_empty()
}

data Work { dug: Lift, filled: Lift, is_surveyed: Bool, has_floor: Bool }

// The truth is the year in which each unit of waste arrived. A hole may be refilled at once,
// and the site is full at 16.
test "waste that's newer than any warning of newer waste arrived within its layer's dates" (
  first: Work,
  rest: List<Work>,
) {
  var arrivals = List<Int>(), surveyed = List<Int>(), years = List<Year>()
  for i, work in [first] + rest {
    arrivals.truncate(max(arrivals.size - work.dug, 0))
    floor: Level? = if work.has_floor { 10 + arrivals.size } else { none }
    arrivals.grow_by(min(work.filled, 16 - arrivals.size), 2010 + i)
    if work.is_surveyed { surveyed = arrivals }
    level: Level? = if work.is_surveyed { 10 + arrivals.size } else { none }
    years.push(Year { level, is_dug: work.dug > 0 and not work.has_floor, floor })
  }

  site = spot_of(years)
  warned = warnings(site, only_cell).first_where(text => text.ends_with("may hide newer waste"))
  doubted_until = warned.map(text => day(text.cut(':').0.last_bytes(10)))

  layers = borehole.layers(site.column(only_cell) else panic("it has a liner"))
  for depth, year in surveyed.reversed() {
    layer = layers[borehole.find(layers, 1000 * depth) else panic("the drill passes all of it")]
    if doubted_until is some(date) and layer.by <= date { continue }
    expect (layer.after?.year else 0) < year <= layer.by.year
  }
}
