import ./column { Change }
import ./fixtures { asc, first_column, grid_header, june, record, site_of, small_site, spot }
import ./tolerance { Margin }
import ./borehole
import ./notices

fn thicknesses(site: Site, column: Int, row: Int) -> List<Thickness>? {
  site.column(Cell { column, row })?.thicknesses
}

test "the same drop is digging inside a record's area, and settling outside it" {
  expect thicknesses(small_site(), 1, 1) == [2000, 3000, 0]
  expect thicknesses(small_site(), 2, 1) == [4000, 1000, 0]
}

test "each spot is built on its own liner" {
  site = site_of(asc(["10 12", "13 17"]), [asc(["15 15", "15 15"]), asc(["20 20", "20 20"])])
  expect thicknesses(site, 0, 1) == [5000, 5000]
  expect thicknesses(site, 1, 1) == [3000, 5000]
  expect thicknesses(site, 0, 0) == [2000, 5000]
  expect thicknesses(site, 1, 0) == [0, 3000]
}

// The surface drops in each of the four years after 2016.
fn drops_with(from: Str, to: Str) -> List<Change> {
  column = first_column(spot("104 110 109 108 107 106", record(from, to)))
  column.visits[2..].map(visit => visit.change)
}

test "digging that goes on past a survey explains each drop while it lasts" {
  (settled, dug) = (Change { settled: 1000 }, Change { dug: 1000 })
  expect drops_with("2017-09-01", "2018-06-01") == [settled, dug, settled, settled]
  expect drops_with("2017-09-01", "2018-06-02") == [settled, dug, dug, settled]
  expect drops_with("2017-06-01", "2019-06-01") == [dug, dug, dug, settled]
  expect drops_with("2018-09-01", "9999-12-31") == [settled, settled, dug, dug]
}

test "there's no column where there's no liner" {
  expect thicknesses(small_site(), each(0, -1, 3), 0) is none
}

test "a survey of part of the site is missing elsewhere" {
  site = site_of(asc(["1 1", "1 1"]), [asc(["2 2", "2 2"]), asc(["9 9", "5 9"], 110, 210)])
  expect thicknesses(site, 1, 1) == [1000, 3000]
  expect thicknesses(site, 0, each(0, 1)) == [1000]
  expect thicknesses(site, 1, 0) == [1000]
}

test "the relief takes each cell's latest height" {
  expect small_site().relief == Relief { lowest: 10_000, highest: 20_000, deepest: 10_000 }
}

test "with a tolerance, the relief and the map still take the latest survey's own height" {
  surface = each(19_500, 20_500)
  surveys = [asc(["20 10.4"]), asc(["{length.text(surface)} 10.5"]), asc(["-9999 -9999"])]
  site = site_of(asc(["10 10"]), surveys, margin: 500)
  expect site.relief == Relief { lowest: 10_000, highest: surface, deepest: surface - 10_000 }
  expect [0, 1].map(column => site.depth(Cell { column, row: 0 })) == [surface - 10_000, 500]
}

fn site_surveyed_in(years: [Int]) -> Site {
  flat = grid.parse(asc(["1"]))
  Site.new(flat, years.map(year => Survey.new(june(year), flat, flat.extent)), [], Tolerance {})
}

test "surveys are put in order of date" {
  expect site_surveyed_in([2012, 2010, 2011]).surveys.map(survey => survey.date.year)
    == [2010, 2011, 2012]
}

test "a site needs a liner, and surveys on different days" {
  expect site_surveyed_in([]) fails Unusable.no_surveys
  expect site_surveyed_in([2012, 2010, 2012]) fails Unusable.surveyed_twice(_)
  expect spot("101", liner: "-9999") fails Unusable.no_liner
}

// Floats can't hold tenths exactly, so these centers come out a hair to either side of the edge.
test "a record covers a center that's on its edge, even if the cells are a tenth across" {
  (corner, at) = (each(0, 500_100_100), each(0..9))
  start = length.text(corner)
  header = grid_header(9, 9, start, start, cell_size: "0.1")
  center = corner + 100 * at + 50
  (low, high) = each((center - 10, center), (center, center + 10))
  area = [low, low, high, high].map(edge => length.text(edge)).join(",")
  flat = header + "1 ".repeat(81)
  site = site_of(flat, [flat], "2015-01-01,2015-01-01,{area},,\n")
  expect site.digs_at(Cell { column: at, row: at }).size == 1
  expect notices.of_record(site.digs[0], site.liner).is_empty()
}

test "the map's depth is the column's" {
  cell = Cell { column: each(0..3), row: each(0..2) }
  expect small_site().depth(cell) == small_site().column(cell)?.depth
}

// A generated site is 3 cells by 2, and its liner has a height of its own in each. Each survey is
// the same size, but may be shifted, and has a hole wherever its level is 0. A dig covers the cells
// from `first` to the east or west end of one row. It starts in the winter before the survey, and
// ends in that winter or a later one. It may have a floor.
type Level = Int where 0 <= it <= 9
type Base = Int where 0 <= it <= 4
type Shift = Int where -1 <= it <= 1
type Across = Int where 0 <= it <= 2
type Years = Int where 0 <= it <= 2
data Trench { first: Across, is_north: Bool, goes_east: Bool, more_years: Years, floor: Level? }
data Season { levels: [Level; 6], east: Shift, north: Shift, trench: Trench? }

fn grid_text(words: [Text], east: Shift = 0, north: Shift = 0) -> Text {
  rows = [words[3..].join(" "), words[..3].join(" ")]
  asc(rows, 100 + 10 * east, 200 + 10 * north)
}

fn site_from(liner: [Base], seasons: [Season], margin: Margin = 0) -> Site {
  var surveys = List<Text>(), records = ""
  for i, season in seasons {
    words = season.levels.map(level => if level == 0 { "-9999" } else { "{level}" })
    surveys.push(grid_text(words, season.east, season.north))
    if season.trench is some(trench) {
      (edge, south) = (100 + 10 * trench.first, if trench.is_north { 210 } else { 200 })
      (west, east) = if trench.goes_east { (edge, 130) } else { (100, edge + 10) }
      dates = "{2015 + i}-01-01,{2015 + i + trench.more_years}-02-01"
      floor = trench.floor.map(level => "{level}") else ""
      records.add("{dates},{west},{south},{east},{south + 10},,{floor}\n")
    }
  }

  site_of(grid_text(liner.map(base => "{base}")), surveys, records, margin)
}

fn Season.level_at(self, cell: Cell) -> Int? {
  (x, y) = (cell.column - @east, cell.row - @north)
  if 0 <= x < 3 and 0 <= y < 2 and @levels[3 * y + x] != 0 { @levels[3 * y + x] } else { none }
}

fn Trench.has(self, cell: Cell) -> Bool {
  @is_north == (cell.row == 1)
    and if @goes_east { cell.column >= @first } else { cell.column <= @first }
}

// The spec in floats, with no rounding: how far above the liner each year's waste now reaches.
fn model_tops(base: Base, seasons: [Season], cell: Cell, margin: Margin) -> List<F64> {
  var tops = List<F64>(), open = List<(Int, Level?)>()  // each dig's last year and floor
  for i, season in seasons {
    if season.trench is some(trench) and trench.has(cell) {
      open.push((i + trench.more_years, trench.floor))
    }

    level = season.level_at(cell) else {
      tops.push(tops.last() else 0.0)
      continue
    }

    (own, before) = (1000.0 * F64(level - base), tops.last() else 0.0)
    is_earlier = seasons[i + 1..].any(later => later.level_at(cell) is not none)
    now = if is_earlier and (own - before).abs() <= F64(margin) { before } else { max(own, 0.0) }
    for (last_year, floor) in open {
      bottom = floor.map(height => 1000.0 * F64(max(height - base, 0))) else now
      if last_year <= i or now <= bottom {
        tops = tops.map(top => min(top, bottom))
      } else {
        tops = tops.map(top => min(top, now))
      }
    }

    left = tops.last() else 0.0
    if now < left { tops = tops.map(top => top * now / left) }
    tops.push(now)
    open.retain(((last_year, _)) => last_year > i)
  }

  tops
}

test "from its files to its layers, a site matches a plain model" (
  liner: [Base; 6],
  first: Season,
  rest: List<Season>,
) {
  (seasons, margin) = ([first] + rest, each(0, 1000, 2000))
  site = site_from(liner, seasons, margin)
  for at in 0..6 {
    cell = Cell { column: at % 3, row: at / 3 }
    column = site.column(cell) else panic("every cell has a liner")
    layers = borehole.layers(column)
    tops = model_tops(liner[at], seasons, cell, margin)
    expect column.liner == 1000 * liner[at] and site.depth(cell) == column.depth
    expect tops.last() == F64(layers.sum(layer => layer.thickness()))

    // Each settling moves a boundary to the nearest thousandth.
    slack = 0.5 * F64(column.visits.count(visit => visit.change.settled > 0)) + 1e-6
    for i, top in tops {
      placed = layers.filter(layer => layer.by <= june(2015 + i)).sum(layer => layer.thickness())
      expect (F64(placed) - top).abs() <= slack
    }

    for layer in layers {
      found = layer.by.year - 2015
      last_seen = seasons[..found].find_last_where(season => season.level_at(cell) is not none)
      expect layer.after == last_seen.map(i => june(2015 + i))
      expect layer.missed == found - 1 - (last_seen else -1)
    }
  }
}

test "the relief is that of the site's columns" (
  liner: [Base; 6],
  first: Season,
  rest: List<Season>,
) {
  site = site_from(liner, [first] + rest, each(0, 1000, 2000))
  cells = List.filled_by(6, at => Cell { column: at % 3, row: at / 3 })
  columns = cells.filter_map(cell => site.column(cell))
  expect columns.map(column => column.liner).min() == site.relief.lowest
  expect columns.map(column => column.surface()).max() == site.relief.highest
  expect columns.map(column => column.depth).max() == site.relief.deepest
}
