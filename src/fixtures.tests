// Helpers that several files of tests share.
import time { Date }

pub fn day(text: Str) -> Date { Date.parse(text) else panic("that's a date") }

// The day on which the tests' yearly surveys are taken.
pub fn june(year: Int) -> Date { day("{year}-06-01") }
