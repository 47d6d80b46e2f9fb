import ./borehole
import ./fixtures {
  asc, day, dug_in, first_cell, first_column, june, record, site_of, small_site, spot,
}
import ./length { Unit }
import ./screens { frame_after, in_2016, in_2017, in_2018, in_2019, log_of, warnings_on }

fn warnings_of(site: Site) -> List<Text> { of_spot(site, first_cell) }

test "filling, gentle settling and an old gap need no warning" {
  expect warnings_of(spot("104 110 108")).is_empty()
  expect of_spot(small_site(), Cell { column: 0, row: 1 }).is_empty()
  expect of_spot(small_site(), Cell { column: each(0..2), row: 0 }).is_empty()
}

test "digging before the first survey needs no warning" {
  expect warnings_of(spot("104 110 108", dug_in(2005))).is_empty()
}

test "a surface that may be out of date has a warning" {
  expect warnings_of(spot("104 -9999")) == ["Not surveyed here since 2015-06-01"]
  expect warnings_of(spot("104", record("2015-06-02", "2015-06-02")))
    == ["Dug since the last survey: the surface may be lower"]
  expect warnings_of(spot("104", record("2015-06-01", "2015-06-01"))).is_empty()
  expect warnings_of(spot("104", record("2015-05-01", "2015-06-02")))
    == ["Dug since the last survey: the surface may be lower"]
}

test "the same drop is steep outside a record's area, and may hide a refill inside it" {
  expect of_spot(small_site(), Cell { column: 1, row: 1 })
    == ["Steep drop by 2017-06-01 with no digging recorded"]
  expect of_spot(small_site(), Cell { column: 2, row: 1 })
    == ["Dug by 2017-06-01: may hide newer waste"]
}

test "a survey below the liner has a warning" {
  expect warnings_of(spot("102 99 105")) == ["Below the liner on 2016-06-01: taken as no waste"]
  expect warnings_of(spot("104 99 105")) == [
    "Steep drop by 2016-06-01 with no digging recorded",
    "Below the liner on 2016-06-01: taken as no waste",
  ]
}

test "digging that the surveys don't show has a warning" {
  expect warnings_of(spot("104 {each(104, 106)}", record("2016-01-01", "2016-01-01")))
    == ["Dug with no drop by 2016-06-01: may hide newer waste"]
  expect warnings_of(spot("100 106", record("2016-01-01", "2016-01-01"))).is_empty()
}

test "a warning outlasts later surveys, and names the latest one that it's about" {
  expect warnings_of(spot("104 106 107 108", record("2016-01-01", "2017-01-01")))
    == ["Dug with no drop by 2017-06-01: may hide newer waste"]
  expect warnings_of(spot("99 104 99 105")) == [
    "Steep drop by 2017-06-01 with no digging recorded",
    "Below the liner on 2017-06-01: taken as no waste",
  ]
  expect warnings_of(spot("120 110 120 110 109"))
    == ["Steep drop by 2018-06-01 with no digging recorded"]
}

test "the latest dig that leaves waste is named, whether or not an earlier one had a drop" {
  expect warnings_of(spot("108 106 104 100 105", record("2016-01-01", "2018-01-01")))
    == ["Dug by 2017-06-01: may hide newer waste"]
  expect warnings_of(spot("108 108 104", record("2016-01-01", "2017-01-01")))
    == ["Dug by 2017-06-01: may hide newer waste"]
}

test "digging is only warned of where it was done" {
  flat = asc(["14 14", "14 14"])
  site = site_of(asc(["10 10", "10 10"]), [flat, flat], record("2016-01-01", "2017-01-01"))
  cell = Cell { column: each(0..2), row: each(0..2) }
  expect of_spot(site, cell).size == if cell == first_cell { 2 } else { 0 }
}

const steep_by_2018 = "Steep drop by 2018-06-01 with no digging recorded"
const steep_by_2019 = "Steep drop by 2019-06-01 with no digging recorded"

test "a height that's far too low or too high has a warning, and the layers are kept" {
  expect log_of(spot("100 110 120 100.5 119.5"))
    == ["! {steep_by_2018}", "19.000 {in_2019}", "0.250 {in_2017}", "0.250 {in_2016}"]
  expect log_of(spot("100 110 120 0 119.5")) == [
    "! {steep_by_2018}",
    "! Below the liner on 2018-06-01: taken as no waste",
    "19.500 {in_2019}",
  ]
  expect log_of(spot("100 110 120 150 119.5"))
    == ["! {steep_by_2019}", "11.700 {in_2018}", "3.900 {in_2017}", "3.900 {in_2016}"]
}

test "a steep drop is more than 2.000, in either unit" {
  unit = each(Unit.all)
  expect warnings_on(frame_after("", spot("100 102 104 102"), unit: unit).text()) == ""
  expect warnings_on(frame_after("", spot("100 102 104 101.999"), unit: unit).text())
    == "Steep drop by 2018-06-01 with no digging recorded"
}

test "a steep drop is more than a quarter of the waste, even across a gap" {
  expect warnings_of(spot("100 110 120 115")).is_empty()
  expect warnings_of(spot("100 110 120 114.999")) == [steep_by_2018]
  expect warnings_of(spot("100 110 120 -9999 114.999")) == [steep_by_2019]
}

const dug_by_2018 = "Dug by 2018-06-01: may hide newer waste"

test "a dig that leaves waste has a warning, and the layers are kept" {
  expect log_of(spot("100 110 120 119.5", dug_in(2018)))
    == ["! {dug_by_2018}", "9.500 {in_2017}", "10.000 {in_2016}"]
  expect log_of(spot("100 110 120 110", dug_in(2018))) == ["! {dug_by_2018}", "10.000 {in_2016}"]
}

test "an old warning of newer waste doesn't hide a later one of the other kind" {
  records = dug_in(2017) + dug_in(2019)
  expect log_of(spot("100 110 110 130 128", records))
    == ["! Dug by 2019-06-01: may hide newer waste", "18.000 {in_2018}", "10.000 {in_2016}"]
  expect log_of(spot("100 110 108 130 130", records)) == [
    "! Dug with no drop by 2019-06-01: may hide newer waste",
    "22.000 {in_2018}",
    "8.000 {in_2016}",
  ]
}

test "a dig down to the liner has no warning, and one with no drop has only its own" {
  expect log_of(spot("100 110 120 100", dug_in(2018))).is_empty()
  expect warnings_of(spot("100 110 120 120", dug_in(2018)))
    == ["Dug with no drop by 2018-06-01: may hide newer waste"]
}

test "a record with a floor gives no warning of newer waste, but a blank one beside it does" {
  (surface, warning) = each(
    ("130", "Dug with no drop by 2018-06-01: may hide newer waste"),
    ("120", "Dug with no drop by 2018-06-01: may hide newer waste"),
    ("119.5", dug_by_2018),
    ("110", dug_by_2018),
  )
  (floor, heights) = (each("112", "100"), "100 110 120 {surface}")
  (floored, blank) = (dug_in(2018, floor), dug_in(2018))
  expect warnings_of(spot(heights, floored)).is_empty()
  expect warnings_of(spot(heights, each(floored + blank, blank + floored))) == [warning]
}

test "under a floor, just the settling can be steep, against the waste that the cut left" {
  expect warnings_of(spot("100 110 120 111.25", dug_in(2018, "115"))).is_empty()
  expect warnings_of(spot("100 110 120 111.249", dug_in(2018, "115"))) == [steep_by_2018]
  expect warnings_of(spot("100 110 120 102", dug_in(2018, "104"))).is_empty()
  expect warnings_of(spot("100 110 120 101.999", dug_in(2018, "104"))) == [steep_by_2018]
}

// A year at a spot whose liner is at 100: what its survey found, whether January was dug with no
// floor, and the floor of any digging in March.
type Level = Int where 98 <= it <= 116
data Year { level: Level?, is_dug: Bool, floor: Level? = none }

fn heights_in(years: [Year]) -> Text { years.map(year => "{year.level else -9999}").join(" ") }

fn records_in(years: [Year]) -> Text {
  var records = ""
  for i, year in years {
    if year.is_dug { records.add(dug_in(2015 + i)) }
    if year.floor is some(floor) {
      records.add(record("{2015 + i}-03-01", "{2015 + i}-04-01", "{floor}"))
    }
  }

  records
}

// The rules for warnings, worked forward through the years, in whole units.
fn model_warnings(years: [Year], tolerance: Int) -> List<Text> {
  var waste = 0, is_dug = false, seen: Int? = none, floors = List<Int>()
  var steep: Text? = none, below: Text? = none, newer: Text? = none
  for i, year in years {
    if year.is_dug { is_dug = true }
    if year.floor is some(floor) { floors.push(max(floor - 100, 0)) }
    own = year.level else continue
    is_earlier = years[i + 1..].any(later => later.level is not none)
    is_near = (own - 100 - waste).abs() <= tolerance
    level = if is_near and (is_earlier or (waste == 0 and own < 100)) { 100 + waste } else { own }
    (date, drop) = (june(2015 + i), waste - max(level - 100, 0))
    left = min(waste, floors.min() else waste)
    if not is_dug and F64(left - (waste - drop)) > max(F64(left) / 4.0, 2.0) {
      steep = "Steep drop by {date} with no digging recorded"
    }

    if level < 100 { below = "Below the liner on {date}: taken as no waste" }
    if is_dug and waste > 0 and drop <= 0 {
      newer = "Dug with no drop by {date}: may hide newer waste"
    }

    if is_dug and drop > 0 and level > 100 { newer = "Dug by {date}: may hide newer waste" }
    (waste, is_dug, seen) = (waste - drop, false, i)
    floors.clear()
  }

  last = seen else return []
  var found = List<Text>()
  if is_dug or not floors.is_empty() {
    found.push("Dug since the last survey: the surface may be lower")
  }

  if last < years.size - 1 { found.push("Not surveyed here since {june(2015 + last)}") }
  found + [steep, below, newer].filter_map(warning => warning)
}

test "a spot has just the warnings of a plain model" (first: Year, rest: List<Year>) {
  has_floors = each(true, false)
  years = ([first] + rest).map(year => if has_floors { year } else { Year { ..year, floor: none } })
  tolerance = each(0..=2)
  site = spot(heights_in(years), records_in(years), 1000 * tolerance)
  expect warnings_of(site) == model_warnings(years, tolerance)
}

type Lift = Int where 0 <= it <= 12
type BadHeight = Int where 90 <= it <= 170

// The waste only ever rose, but one survey before the last has the wrong height.
test "with no warning, a bad height redates at most a quarter of the older waste, or 2.000" (
  older: Lift,
  newer: Lift,
  bad: BadHeight,
) {
  site = spot("{100 + older} {bad} {100 + older + newer}")
  redated = 1000 * older - first_column(site).thicknesses[0]
  expect redated <= max(250 * older, 2000) or not warnings_of(site).is_empty()
}

data Work { dug: Lift, filled: Lift, is_surveyed: Bool, has_floor: Bool }

// The truth is the year in which each unit of waste arrived. A hole may be refilled at once,
// and the site is full at 16.
test "waste that's newer than any warning of newer waste arrived within its layer's dates" (
  first: Work,
  rest: List<Work>,
) {
  var arrivals = List<Int>(), surveyed = List<Int>(), years = List<Year>()
  for i, work in [first] + rest {
    arrivals.truncate(max(arrivals.size - work.dug, 0))
    floor: Level? = if work.has_floor { 100 + arrivals.size } else { none }
    arrivals.grow_by(min(work.filled, 16 - arrivals.size), 2015 + i)
    if work.is_surveyed { surveyed = arrivals }
    level: Level? = if work.is_surveyed { 100 + arrivals.size } else { none }
    years.push(Year { level, is_dug: work.dug > 0 and not work.has_floor, floor })
  }

  site = spot(heights_in(years), records_in(years))
  warned = warnings_of(site).first_where(text => text.ends_with("may hide newer waste"))
  doubted_until = warned.map(text => day(text.cut(':').0.last_bytes(10)))

  layers = borehole.layers(first_column(site))
  for depth, year in surveyed.reversed() {
    layer = layers[borehole.find(layers, 1000 * depth) else panic("the drill passes all of it")]
    if doubted_until is some(date) and layer.by <= date { continue }
    expect (layer.after?.year else 0) < year <= layer.by.year
  }
}
