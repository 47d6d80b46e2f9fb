// A made-up landfill, 480 by 280 m, for trying the viewer without any surveys.
import time { Date }
import ./digging { Dig }
import ./extent { Cell, Extent, Point }
import ./grid { Grid }
import ./length { Height }
import ./site { Site, Survey }
import ./tolerance { Tolerance }

const area = Extent {
  columns: 120,
  rows: 70,
  corner: Point { east: 0.0, north: 0.0 },
  cell_size: 4.0,
}

const rim_height = 112.0
const yearly_settling = 0.02

// In each year, waste was spread up to `level`, between two eastings.
data Lift { year: Int, west: F64, east: F64, level: F64 }

const lifts = [
  Lift { year: 2008, west: 0.0, east: 0.0, level: 0.0 },
  Lift { year: 2009, west: 0.0, east: 170.0, level: 104.0 },
  Lift { year: 2010, west: 0.0, east: 150.0, level: 110.0 },
  Lift { year: 2011, west: 0.0, east: 130.0, level: 116.0 },
  Lift { year: 2012, west: 190.0, east: 320.0, level: 105.0 },
  Lift { year: 2013, west: 170.0, east: 300.0, level: 111.0 },
  Lift { year: 2014, west: 150.0, east: 280.0, level: 116.0 },
  Lift { year: 2015, west: 0.0, east: 260.0, level: 122.0 },
  Lift { year: 2016, west: 340.0, east: 480.0, level: 107.0 },
  Lift { year: 2017, west: 320.0, east: 480.0, level: 113.0 },
  Lift { year: 2018, west: 0.0, east: 230.0, level: 127.0 },
  Lift { year: 2019, west: 290.0, east: 480.0, level: 119.0 },
  Lift { year: 2020, west: 270.0, east: 480.0, level: 125.0 },
  Lift { year: 2022, west: 0.0, east: 300.0, level: 131.0 },
  Lift { year: 2023, west: 310.0, east: 480.0, level: 131.0 },
  Lift { year: 2024, west: 0.0, east: 280.0, level: 136.0 },
  Lift { year: 2025, west: 290.0, east: 480.0, level: 136.0 },
  Lift { year: 2026, west: 170.0, east: 270.0, level: 141.0 },
]

const records = """
  from,to,west,south,east,north,floor,note
  2016-03-07,2016-04-15,70,90,150,190,,Fire dug out
  2023-02-06,2023-03-17,320,110,360,170,110,Sump rebuilt
  2025-02-03,2025-03-14,90,40,130,240,,Pipe trench
  """

pub fn site(tolerance: Tolerance = Tolerance {}) -> Site {
  build(tolerance) catch _ { panic("the demo's own data is valid") }
}

fn build(tolerance: Tolerance) -> Site {
  digs = digging.parse(records)
  var surveys = List<Survey>()
  for at, lift in lifts {
    date = Date.of(lift.year, 10, 1) else panic("that's a date")
    heights = Grid.filled_by(area, cell => {
      spot = area.center_of(cell)
      if is_missed(lift.year, spot) {
        none
      } else {
        thousandths(surface(spot, lifts[..at + 1], digs))
      }
    })

    surveys.push(Survey.new(date, heights, area))
  }

  liner = Grid.filled_by(area, cell => {
    spot = area.center_of(cell)
    if inset(spot) < 0.0 { none } else { thousandths(liner_height(spot)) }
  })

  Site.new(liner, surveys, digs, tolerance)
}

// Nobody surveyed in 2021. A strip was lost in 2013 and 2019, and a corner in 2026.
fn is_missed(year: Int, spot: Point) -> Bool {
  match year {
    2013 => 215.0 < spot.east + spot.north / 5.0 < 295.0
    2019 => spot.east > 365.0
    2026 => spot.east > 400.0 and spot.north > 170.0
    else => false
  }
}

// How far the spot is inside the site's outline, which is a rectangle with round corners.
fn inset(spot: Point) -> F64 {
  east = max((spot.east - 240.0).abs() - 110.0, 0.0)
  north = max((spot.north - 140.0).abs() - 10.0, 0.0)
  128.0 - (east * east + north * north).sqrt()
}

// The sides slope at 3 to 1, and the floor drains to the west.
fn liner_height(spot: Point) -> F64 {
  max(rim_height - inset(spot) / 3.0, 97.0 + spot.east / 150.0)
}

fn surface(spot: Point, done: [Lift], digs: [Dig]) -> F64 {
  base = liner_height(spot)
  var top = base
  for lift in done {
    top -= (top - base) * yearly_settling
    outside = max(max(lift.west - spot.east, spot.east - lift.east), 0.0)
    bumps = 0.5 * (spot.east / 31.0 + F64(lift.year)).sin() * (spot.north / 43.0).cos()
    top = max(top, min(lift.level + bumps - outside / 3.0, rim_height + inset(spot) / 3.0))

    // The hole that has a floor is refilled by its year's lift, so no survey sees it.
    for dig in digs {
      if dig.floor.height is none and dig.from.year == lift.year and dig.covers(spot) {
        top = max(top - cut(dig, spot), base)
      }
    }
  }

  top
}

// A pit's walls slope, down to a floor that's 11 m deep.
fn cut(dig: Dig, spot: Point) -> F64 {
  from_sides = min(spot.east - dig.west, dig.east - spot.east)
  from_ends = min(spot.north - dig.south, dig.north - spot.north)
  min(min(from_sides, from_ends) / 2.0, 11.0)
}

fn thousandths(height: F64) -> Height { length.from_units(height) else panic("the demo is low") }

test "the demo has filling, settling, digging and a gap" {
  demo = site()
  column = demo.column(Cell { column: 27, row: 35 }) else panic("that's inside")
  expect column.visits.any(visit => visit.change.filled > 0)
  expect column.visits.any(visit => visit.change.settled > 0)
  expect column.visits.count(visit => visit.change.dug > 0) == 2

  middle = demo.column(Cell { column: 60, row: 35 }) else panic("that's inside")
  expect middle.visits.size == demo.surveys.size - 1
}

test "the demo has a refilled hole, on the section that it starts with" {
  column = site().column(Cell { column: 85, row: 35 }) else panic("that's inside")
  refills = column.visits.filter(visit => visit.change.dug > 0 and visit.change.filled > 0)
  expect refills.map(visit => visit.date.year) == [2023]
}
