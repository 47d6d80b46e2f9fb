import ./fixtures { asc, june, site_of, small_site }
import ./borehole

fn thicknesses(site: Site, column: Int, row: Int) -> List<Thickness>? {
  site.column(Cell { column, row })?.thicknesses
}

test "the same drop is digging inside a record's area, and settling outside it" {
  expect thicknesses(small_site(), 1, 1) == [2000, 3000, 0]
  expect thicknesses(small_site(), 2, 1) == [4000, 1000, 0]
}

test "there's no column where there's no liner" {
  expect thicknesses(small_site(), each(0, -1, 3), 0) is none
}

test "a survey of part of the site is missing elsewhere" {
  site = site_of(asc(["1 1", "1 1"]), [asc(["2 2", "2 2"]), asc(["9 9", "5 9"], 110, 210)])
  expect thicknesses(site, 1, 1) == [1000, 3000]
  expect thicknesses(site, 0, each(0, 1)) == [1000]
  expect thicknesses(site, 1, 0) == [1000]
}

test "the relief takes each cell's latest height" {
  expect small_site().relief == Relief { lowest: 10_000, highest: 20_000, deepest: 10_000 }
}

fn site_surveyed_in(years: [Int]) -> Site {
  flat = grid.parse(asc(["1"]))
  Site.new(flat, years.map(year => Survey.new(june(year), flat, flat.extent)), [])
}

test "surveys are put in order of date" {
  expect site_surveyed_in([2012, 2010, 2011]).surveys.map(survey => survey.date.year)
    == [2010, 2011, 2012]
}

test "a site needs a liner, and surveys on different days" {
  expect site_surveyed_in([]) fails Unusable.no_surveys
  expect site_surveyed_in([2012, 2010, 2012]) fails Unusable.surveyed_twice(_)
  expect site_of(asc(["-9999"]), [asc(["1"])]) fails Unusable.no_liner
}

test "a record has to cover the center of a cell to touch the site" {
  records = "2010-01-01,2010-01-01,104,204,106,206,\n2010-01-01,2010-01-01,106,200,120,220,\n"
  site = site_of(asc(["1"]), [asc(["1"])], records)
  expect site.digs.map(dig => site.is_touched_by(dig)) == [true, false]
}

test "the map's depth is the column's" {
  cell = Cell { column: each(0..3), row: each(0..2) }
  expect small_site().depth(cell) == small_site().column(cell)?.depth
}

// A generated site is 3 cells by 2, on a liner at 2. Each survey is the same size, but may be
// shifted, and has a hole wherever its level is 0. A dig covers the cells from `first` eastward, in
// one row, during the winter before the survey.
type Level = Int where 0 <= it <= 9
type Shift = Int where -1 <= it <= 1
type Across = Int where 0 <= it <= 2
data Trench { first: Across, is_north: Bool }
data Season { levels: [Level; 6], east: Shift, north: Shift, trench: Trench? }

fn site_from(seasons: [Season]) -> Site {
  var surveys = List<Text>(), records = ""
  for i, season in seasons {
    words = season.levels.map(level => if level == 0 { "-9999" } else { "{level}" })
    rows = [words[3..].join(" "), words[..3].join(" ")]
    surveys.push(asc([rows[0], rows[1]], 100 + 10 * season.east, 200 + 10 * season.north))
    if season.trench is some(trench) {
      (west, south) = (100 + 10 * trench.first, if trench.is_north { 210 } else { 200 })
      records.add("{2010 + i}-01-01,{2010 + i}-02-01,{west},{south},130,{south + 10},\n")
    }
  }

  site_of(asc(["2 2 2", "2 2 2"]), surveys, records)
}

// The spec in floats, with no rounding: how far above the liner each year's waste now reaches.
fn model_tops(seasons: [Season], column: Int, row: Int) -> List<F64> {
  var tops = List<F64>(), was_dug = false
  for season in seasons {
    if season.trench is some(trench) and column >= trench.first and trench.is_north == (row == 1) {
      was_dug = true
    }

    before = tops.last() else 0.0
    (x, y) = (column - season.east, row - season.north)
    if not (0 <= x < 3 and 0 <= y < 2) or season.levels[3 * y + x] == 0 {
      tops.push(before)
      continue
    }

    now = 1000.0 * F64(max(season.levels[3 * y + x] - 2, 0))
    if now < before {
      tops = tops.map(top => if was_dug { min(top, now) } else { top * now / before })
    }

    tops.push(now)
    was_dug = false
  }

  tops
}

test "from its files to its layers, a site matches a plain model" (
  first: Season,
  rest: List<Season>,
) {
  seasons = [first] + rest
  site = site_from(seasons)
  for at in 0..6 {
    cell = Cell { column: at % 3, row: at / 3 }
    column = site.column(cell) else panic("every cell has a liner")
    layers = borehole.layers(column)

    // Each settling moves a boundary to the nearest thousandth.
    slack = 0.5 * F64(column.visits.count(visit => visit.change is :settled)) + 1e-6
    for i, top in model_tops(seasons, cell.column, cell.row) {
      placed = layers.filter(layer => layer.by <= june(2010 + i)).sum(layer => layer.thickness())
      expect (F64(placed) - top).abs() <= slack
    }
  }
}
