import ./fixtures { asc, june, site_of, small_site }

fn thicknesses(site: Site, column: Int, row: Int) -> List<Thickness>? {
  site.column(Cell { column, row })?.thicknesses
}

test "the same drop is digging inside a record's area, and settling outside it" {
  expect thicknesses(small_site(), 1, 1) == [2000, 3000, 0]
  expect thicknesses(small_site(), 2, 1) == [4000, 1000, 0]
}

test "there's no column where there's no liner" {
  expect thicknesses(small_site(), each(0, -1, 3), 0) is none
}

test "a survey of part of the site is missing elsewhere" {
  site = site_of(asc(["1 1", "1 1"]), [asc(["2 2", "2 2"]), asc(["9 9", "5 9"], 110, 210)])
  expect thicknesses(site, 1, 1) == [1000, 3000]
  expect thicknesses(site, 0, each(0, 1)) == [1000]
  expect thicknesses(site, 1, 0) == [1000]
}

test "the relief takes each cell's latest height" {
  expect small_site().relief == Relief { lowest: 10_000, highest: 20_000, deepest: 10_000 }
}

fn site_surveyed_in(years: [Int]) -> Site {
  flat = grid.parse(asc(["1"]))
  Site.new(flat, years.map(year => Survey.new(june(year), flat, flat.extent)), [])
}

test "surveys are put in order of date" {
  expect site_surveyed_in([2012, 2010, 2011]).surveys.map(survey => survey.date.year)
    == [2010, 2011, 2012]
}

test "a site needs a liner, and surveys on different days" {
  expect site_surveyed_in([]) fails Unusable.no_surveys
  expect site_surveyed_in([2012, 2010, 2012]) fails Unusable.surveyed_twice(_)
  expect site_of(asc(["-9999"]), [asc(["1"])]) fails Unusable.no_liner
}

test "a record has to cover the center of a cell to touch the site" {
  records = "2010-01-01,2010-01-01,104,204,106,206,\n2010-01-01,2010-01-01,106,200,120,220,\n"
  site = site_of(asc(["1"]), [asc(["1"])], records)
  expect site.digs.map(dig => site.is_touched_by(dig)) == [true, false]
}

test "the map's depth is the column's" {
  cell = Cell { column: each(0..3), row: each(0..2) }
  expect small_site().depth(cell) == small_site().column(cell)?.depth
}
