// A whole landfill: its liner, its surveys and its records.
part site_proofs

import time { Date }
import ./borehole { Layer }
import ./column { Column, Period, Reading, Visit }
import ./digging { Dig }
import ./extent { Cell, Extent }
import ./grid { Grid }
import ./length { Height, Thickness }
import ./tolerance { Tolerance }

// `offset` is the liner's cell on which the survey's south-west cell lies.
pub type Survey { pub readonly date: Date, grid: Grid, offset: Cell }
  claim @offset.column > -@grid.extent.columns and @offset.row > -@grid.extent.rows

pub fn Survey.new(date: Date, take grid: Grid, liner: Extent) -> Survey {
  Survey { date, offset: grid.extent.offset_in(liner), grid }
}

fn Survey.at(self, cell: Cell) -> Height? {
  @grid.at(Cell { column: cell.column - @offset.column, row: cell.row - @offset.row })
}

// The lowest liner, the highest surface and the deepest waste, which set the pictures' scales.
pub data Relief { lowest: Height, highest: Height, deepest: Thickness }

pub type Site {
  pub readonly liner: Grid,
  pub readonly surveys: List<Survey>,  // oldest first
  pub readonly digs: List<Dig>,
  pub readonly tolerance: Tolerance,
  pub readonly relief: Relief,
} where not surveys.is_empty()
  claim every later in 0..@surveys.size {
    every earlier in 0..later { @surveys[earlier].date < @surveys[later].date }
  }

pub type Unusable = no_liner | no_surveys | surveyed_twice(Date)

pub fn Site.new(
  take liner: Grid,
  take surveys: List<Survey>,
  take digs: List<Dig>,
  tolerance: Tolerance,
) -> Site {
  claim if succeeds {
    identical(result.liner, old liner)
      and identical(result.digs, old digs)
      and is_permutation(result.surveys, old surveys)
      and result.tolerance == tolerance
  }

  if surveys.is_empty() { fail Unusable.no_surveys }
  surveys.sort_by(survey => survey.date)
  for i in 1..surveys.size {
    if surveys[i].date == surveys[i - 1].date { fail Unusable.surveyed_twice(surveys[i].date) }
  }

  relief = measure(liner, surveys) else fail Unusable.no_liner
  Site { liner, surveys, digs, tolerance, relief }
}

fn measure(liner: Grid, surveys: [Survey]) -> Relief? {
  var relief: Relief? = none
  for row in 0..liner.extent.rows {
    for column in 0..liner.extent.columns {
      cell = Cell { column, row }
      base = liner.at(cell) else continue
      top = surface_at(surveys, cell, base)
      so_far = relief else Relief { lowest: base, highest: top, deepest: 0 }
      relief = Relief {
        lowest: min(so_far.lowest, base),
        highest: max(so_far.highest, top),
        deepest: max(so_far.deepest, top - base),
      }
    }
  }

  relief
}

// The top of the waste after all of the surveys, or the liner if there's none.
fn surface_at(surveys: [Survey], cell: Cell, base: Height) -> Height {
  max(latest_height(surveys, cell) else base, base)
}

fn latest_height(surveys: [Survey], cell: Cell) -> Height? {
  for survey in reverse surveys {
    if survey.at(cell) is some(height) { return height }
  }

  none
}

pub fn Site.extent(self) -> Extent { @liner.extent }

// A cell was dug if its center was.
pub fn Site.digs_at(self, cell: Cell) -> List<Dig> {
  center = @extent().center_of(cell)
  @digs.filter(dig => dig.covers(center))
}

// Returns none where there's no liner. A column is cheap, so it's built each time that it's shown.
pub fn Site.column(self, cell: Cell) -> Column? {
  claim result?.liner == @liner.at(cell)
  claim if result is some(column) { are_sightings(column.visits, @surveys, cell) }
  claim if result is some(spot) {
    column.are_counted(spot.visits, spot.liner, @tolerance, spot.visits.last()?.survey)
  }

  claim if result is some(column) { column.depth == @depth(cell) }

  // The waste is dug as far as the deepest cut that's recorded here between the two surveys.
  claim if result is some(column) {
    every i in 1..column.visits.size {
      @explains(cell, column.visits[i - 1], column.visits[i], column.liner)
    }
  }

  base = try @liner.at(cell)
  readings = @surveys.map(survey => Reading { date: survey.date, measured: survey.at(cell) })
  column = Column.new(base, readings, @periods_at(cell), @tolerance)
  proof visits_are_sightings(column.visits, readings, @surveys, cell)
  column
}

fn Site.periods_at(self, cell: Cell) -> List<Period> {
  claim every dig in @digs { not @covers(dig, cell) or result.has(dig.period()) }
  claim every period in result {
    any dig in @digs { @covers(dig, cell) and dig.period() == period }
  }

  @digs_at(cell).map(dig => dig.period())
}

// The same as the column's depth, without working out its layers.
pub fn Site.depth(self, cell: Cell) -> Thickness? {
  base = try @liner.at(cell)
  surface_at(@surveys, cell, base) - base
}

// Whether the latest survey saw this column.
pub fn Site.is_current(self, column: Column) -> Bool {
  column.visits.last()?.survey == @surveys.size - 1
}
