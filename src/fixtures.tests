// Helpers that several files of tests share.
import time { Date }
import ./column { Column, Period, Reading }
import ./digging
import ./grid
import ./length { Height }
import ./site { Site, Survey }

pub fn day(text: Str) -> Date { Date.parse(text) else panic("that's a date") }

// The day on which the tests' yearly surveys are taken.
pub fn june(year: Int) -> Date { day("{year}-06-01") }

// Builds a column on a liner at 1000, from yearly surveys that begin in 2010.
pub fn yearly(heights: [Height?], digs: [Period] = []) -> Column {
  readings = List.filled_by(heights.size, i => Reading { date: june(2010 + i), height: heights[i] })
  Column.new(1000, readings, digs)
}

// The text of a grid of 10 by 10 cells, whose rows are given with the northern one first.
pub fn asc(rows: [Str], west: Int = 100, south: Int = 200) -> Text {
  size = "ncols {rows[0].words().count()}\nnrows {rows.size}\n"
  "{size}xllcorner {west}\nyllcorner {south}\ncellsize 10\n{rows.join("\n")}\n"
}

pub const records_header = "from,to,west,south,east,north,note\n"

// Builds a site from the text of its files. The surveys are yearly, and begin in 2010.
pub fn site_of(liner_text: Str, survey_texts: [Text], records: Str = "") -> Site {
  liner = grid.parse(liner_text)
  var surveys = List<Survey>()
  for i, text in survey_texts {
    surveys.push(Survey.new(june(2010 + i), grid.parse(text), liner.extent))
  }

  Site.new(liner, surveys, digging.parse(records_header + records))
}

// In the northern row, the western cell only fills, the middle one settles and the eastern one is
// dug. In the southern row, the western cell has no liner, the middle one is missed in 2011 and the
// eastern one in 2012.
pub fn small_site() -> Site {
  surveys = [
    asc(["14 14 14", "14 14 14"]),
    asc(["15 20 20", "20 -9999 20"]),
    asc(["16 15 15", "20 18 -9999"]),
  ]
  dig = "2011-08-01,2011-08-20,120,210,130,220,Fire\n"
  site_of(asc(["10 10 10", "-9999 10 10"]), surveys, dig)
}
