// Helpers that several files of tests share.
import time { Date }
import ./column { Column, Period, Reading }
import ./length { Height }

pub fn day(text: Str) -> Date { Date.parse(text) else panic("that's a date") }

// The day on which the tests' yearly surveys are taken.
pub fn june(year: Int) -> Date { day("{year}-06-01") }

// Builds a column on a liner at 1000, from yearly surveys that begin in 2010.
pub fn yearly(heights: [Height?], digs: [Period] = []) -> Column {
  readings = List.filled_by(heights.size, i => Reading { date: june(2010 + i), height: heights[i] })
  Column.new(1000, readings, digs)
}
