// The site's records of where and when waste was dug out.
import csv
import time { Date }
import ./column { Period }
import ./extent { Point, rounding_error }

// A rectangle that was dug between two dates, which are both included.
pub data Dig { from: Date, to: Date, west: F64, south: F64, east: F64, north: F64, note: Text? }
  where from <= to, "the digging ends before it starts",
    west < east, "west has to be less than east",
    south < north, "south has to be less than north"

Dig is csv.Csv

pub fn parse(text: Str) -> List<Dig> { csv.decode<Dig>(text, ',') }

pub fn Dig.period(self) -> Period { Period { from: @from, to: @to } }

pub fn Dig.covers(self, point: Point) -> Bool {
  @has_easting(point.east) and @has_northing(point.north)
}

pub fn Dig.has_easting(self, east: F64) -> Bool {
  @west - rounding_error <= east <= @east + rounding_error
}

pub fn Dig.has_northing(self, north: F64) -> Bool {
  @south - rounding_error <= north <= @north + rounding_error
}

pub fn Dig.title(self) -> Text {
  dates = if @from == @to { "{@from}" } else { "{@from} to {@to}" }
  if @note is some(note) { "{note}, {dates}" } else { dates }
}
