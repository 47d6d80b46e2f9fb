// What's proved of every spot of a loaded site, from its grids to the layers that the log lists.
// None of this runs. The terms that `Site.column` uses in its own claims come last.
part of site

// The layers that the log lists add up to the distance from the liner to the latest surveyed
// surface. `Site.column` claims that a cell with a liner has a column.
pub proof fn layers_add_up(site: Site, cell: Cell, latest: Size, surface: Height, liner: Height) {
  require site.liner.at(cell) == liner
  require latest < site.surveys.size and site.surveys[latest].at(cell) == surface
  require every k in latest + 1..site.surveys.size { site.surveys[k].at(cell) is none }

  claim if site.column(cell) is some(column) {
    column.visits.last()?.survey == latest
      and borehole.layers(column).sum(layer => layer.bottom - layer.top) == max(surface - liner, 0)
  }
}

// A layer's dates run from the last survey that saw the spot to the one that found the layer.
pub proof fn dates_cover_each_gap(site: Site, cell: Cell) {
  claim if site.column(cell) is some(column) {
    every layer in borehole.layers(column) { is_dated(layer, site.surveys, cell) }
  }
}

// The layer ends at a survey that saw the cell, and starts at the last one before it that did.
spec fn is_dated(layer: Layer, surveys: [Survey], cell: Cell) -> Bool {
  previous = layer.survey - layer.missed - 1
  -1 <= previous
    and layer.survey < surveys.size
    and surveys[layer.survey].at(cell) is not none
    and layer.by == surveys[layer.survey].date
    and (every k in previous + 1..layer.survey { surveys[k].at(cell) is none })
    and match layer.after {
      none => previous == -1
      some(after) => previous >= 0
        and surveys[previous].at(cell) is not none
        and after == surveys[previous].date
        and after < layer.by
    }
}

// Once the spot has been seen on or after the record's last day, each layer that was found before
// that day lies wholly at or below the floor.
pub proof fn no_older_waste_tops_a_floor(
  site: Site,
  cell: Cell,
  record: Size,
  floor: Height,
  seen: Size,
) {
  require record < site.digs.size and site.covers(site.digs[record], cell)
  require site.digs[record].floor.height == floor
  require seen < site.surveys.size and site.surveys[seen].at(cell) is not none
  require site.digs[record].to <= site.surveys[seen].date

  claim if site.column(cell) is some(column) {
    every layer in borehole.layers(column) {
      layer.by >= site.digs[record].to or column.liner + column.depth - layer.top <= floor
    }
  }

  if site.column(cell) is some(spot) {
    dig = site.digs[record]
    prove any later in 0..spot.visits.size { dig.to <= spot.visits[later].date }
    prove every at in 0..spot.visits.size {
      every later in 0..spot.visits.size {
        if spot.visits[at].date < dig.to <= spot.visits[later].date {
          spot.thicknesses[..at + 1].sum() <= max(floor - spot.liner, 0)
        }
      }
    } by {
      is_cut_by_then(site, cell, spot, record, floor, at, later)
    }

    prove every layer in borehole.layers(spot) {
      any at in 0..spot.visits.size {
        layer.by == spot.visits[at].date
          and spot.depth - layer.top == spot.thicknesses[..at + 1].sum()
      }
    }
  }
}

// Some visit after `at`, and no later than `later`, is the first on or after the record's last day.
proof fn is_cut_by_then(
  site: Site,
  cell: Cell,
  spot: Column,
  record: Size,
  floor: Height,
  at: Int,
  later: Int,
) {
  require record < site.digs.size and site.covers(site.digs[record], cell)
  require site.digs[record].floor.height == floor
  require every i in 1..spot.visits.size {
    site.explains(cell, spot.visits[i - 1], spot.visits[i], spot.liner)
  }

  require 0 <= at < later < spot.visits.size
  require spot.visits[at].date < site.digs[record].to <= spot.visits[later].date
  claim spot.thicknesses[..at + 1].sum() <= max(floor - spot.liner, 0)

  if site.digs[record].to <= spot.visits[later - 1].date {
    is_cut_by_then(site, cell, spot, record, floor, at, later - 1)
  } else {
    column.stays_cut(at, later, spot.visits, spot.liner)
  }
}

// Whatever a survey counts as dug lies above the floor of a record that was dug then, unless that
// record has none.
pub proof fn no_record_digs_below_its_floor(site: Site, cell: Cell) {
  claim if site.column(cell) is some(column) {
    every i in 1..column.visits.size {
      (before, now) = (column.visits[i - 1], column.visits[i])
      now.change.dug == 0 or any dig in site.digs {
        site.was_dug_by(dig, cell, before, now)
          and if dig.floor.height is some(floor) {
            floor <= before.counted - now.change.dug
          } else {
            true
          }
      }
    }
  }
}

// With no floors, a drop is all digging if a record has digging here between the two surveys, and
// all settling if not. Only a rise is a layer.
pub proof fn with_no_floors_a_drop_is_all_one_kind(site: Site, cell: Cell) {
  require every dig in site.digs { dig.floor.height is none }

  claim if site.column(cell) is some(column) {
    every i in 1..column.visits.size {
      (before, now) = (column.visits[i - 1], column.visits[i])
      rise = max(now.counted, column.liner) - max(before.counted, column.liner)
      was_dug = any dig in site.digs { site.was_dug_by(dig, cell, before, now) }
      now.change.filled == max(rise, 0)
        and now.change.dug == (if was_dug { max(-rise, 0) } else { 0 })
        and now.change.settled == (if was_dug { 0 } else { max(-rise, 0) })
    }
  }
}

// However many surveys were within tolerance, the height that counts never drifts further than that
// from the survey's own. So with no tolerance, it is the survey's own.
pub proof fn no_height_drifts(site: Site, cell: Cell) {
  claim if site.column(cell) is some(column) {
    every visit in column.visits {
      site.surveys[visit.survey].at(cell) is some(own)
        and (visit.counted - own).abs() <= site.tolerance.margin
    }
  }
}

// Where nothing was dug, a survey before the latest only finds a layer that's thicker than the
// tolerance. And a survey only counts as below the liner if it really was.
pub proof fn no_wobble_is_a_layer(site: Site, cell: Cell) {
  claim if site.column(cell) is some(column) {
    every at in 0..column.visits.size {
      (visit, is_latest) = (column.visits[at], at == column.visits.size - 1)
      (is_latest or visit.change.dug > 0 or not 0 < visit.change.filled <= site.tolerance.margin)
        and (visit.counted >= column.liner or visit.measured < column.liner)
    }
  }
}

// Each visit is what its survey found at this cell, and every survey that saw the cell has one.
spec fn are_sightings(visits: [Visit], surveys: [Survey], cell: Cell) -> Bool {
  (every visit in visits {
    visit.survey < surveys.size
      and visit.date == surveys[visit.survey].date
      and visit.measured == surveys[visit.survey].at(cell)
  })
    and every k in 0..surveys.size {
      surveys[k].at(cell) is none or any visit in visits { visit.survey == k }
    }
}

proof fn visits_are_sightings(visits: [Visit], readings: [Reading], surveys: [Survey], cell: Cell) {
  require column.are_visits_of(visits, readings) and readings.size == surveys.size
  require every k in 0..surveys.size {
    readings[k].date == surveys[k].date and readings[k].measured == surveys[k].at(cell)
  }

  claim are_sightings(visits, surveys, cell)
  claim visits.last()?.measured == latest_height(surveys, cell)
}

pub spec fn Site.covers(self, dig: Dig, cell: Cell) -> Bool {
  dig.covers(@extent().center_of(cell))
}

pub spec fn Site.was_dug_by(self, dig: Dig, cell: Cell, before: Visit, now: Visit) -> Bool {
  @covers(dig, cell) and before.date < dig.to and dig.from <= now.date
}

spec fn Site.explains(self, cell: Cell, before: Visit, now: Visit, liner: Int) -> Bool {
  cut = max(before.counted, liner) - now.change.dug
  column.makes_up_the_rest(now, cut, liner)
    and (every dig in @digs {
      not @was_dug_by(dig, cell, before, now) or cut <= column.cut_height(dig.period(), now, liner)
    })
    and (now.change.dug == 0 or any dig in @digs {
      @was_dug_by(dig, cell, before, now) and cut == column.cut_height(dig.period(), now, liner)
    })
}
