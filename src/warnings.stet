// The reasons to doubt a spot's layers, which the drill log lists above them.
import ./column { Column, depth_at, left_at }
import ./extent { Cell }
import ./site { Site }

// A drop of up to 2.000, in either unit, is never steep, however thin the waste is.
const steep_drop_threshold = 2000

pub fn of_spot(site: Site, cell: Cell) -> List<Text> {
  // Each steep drop is named, or else a later one is.
  claim if site.column(cell) is some(column) {
    every at in 1..column.visits.size {
      not drops_steeply(column, at) or any named in at..column.visits.size {
        drops_steeply(column, named)
          and result.has("Steep drop by {column.visits[named].date} with no digging recorded")
      }
    }
  }

  // The latest survey that may hide newer waste is named, with what it found.
  claim if site.column(cell) is some(column) {
    every at in 1..column.visits.size {
      (before, now) = (column.visits[at - 1], column.visits[at])
      if may_hide_a_refill(site, cell, column, at)
          and (every later in at + 1..column.visits.size {
            not may_hide_a_refill(site, cell, column, later)
          }) {
        if now.counted < before.counted {
          result.has("Dug by {now.date}: may hide newer waste")
        } else {
          result.has("Dug with no drop by {now.date}: may hide newer waste")
        }
      }
    }
  }

  column = site.column(cell) else return []
  latest = column.visits.last() else return []

  var found = List<Text>()
  if site.digs_at(cell).any(dig => dig.to > latest.date) {
    found.push("Dug since the last survey: the surface may be lower")
  }

  if not site.is_current(column) { found.push("Not surveyed here since {latest.date}") }
  if steep_drop(column) is some(at) {
    found.push("Steep drop by {column.visits[at].date} with no digging recorded")
  }

  if column.visits.last_where(visit => column.is_below_liner(visit)) is some(visit) {
    found.push("Below the liner on {visit.date}: taken as no waste")
  }

  if hidden_refill(site, cell, column) is some(at) {
    (before, now) = (column.visits[at - 1], column.visits[at])
    if now.counted < before.counted {
      found.push("Dug by {now.date}: may hide newer waste")
    } else {
      found.push("Dug with no drop by {now.date}: may hide newer waste")
    }
  }

  found
}

// Returns the position of the latest visit whose drop counts as settling, but is too large for it.
fn steep_drop(column: Column) -> Size? {
  claim if result is some(at) { drops_steeply(column, at) }
  claim every at in (result else 0) + 1..column.visits.size { not drops_steeply(column, at) }

  for at in reverse 1..column.visits.size {
    change = column.visits[at].change
    left = column.depth_on(column.visits[at - 1]) - change.dug
    if 4 * change.settled > left and change.settled > steep_drop_threshold { return at }
  }

  none
}

// The visit finds that more than a quarter of the waste that wasn't dug has settled away, and more
// than 2.000.
spec fn drops_steeply(column: Column, at: Int) -> Bool {
  before = left_at(at, column.visits, column.liner)
  after = depth_at(at, column.visits, column.liner)
  0 < at < column.visits.size and 4 * after < 3 * before and after + 2000 < before
}

// Returns the position of the latest visit that may have found a refill, and taken it for old
// waste.
fn hidden_refill(site: Site, cell: Cell, column: Column) -> Size? {
  claim if result is some(at) { may_hide_a_refill(site, cell, column, at) }
  claim every at in (result else 0) + 1..column.visits.size {
    not may_hide_a_refill(site, cell, column, at)
  }

  // A floor says how deep the hole went, so it hides nothing.
  floorless = site.digs_at(cell).filter(dig => dig.floor.height is none)
  for at in reverse 1..column.visits.size {
    (before, now) = (column.visits[at - 1], column.visits[at])
    both_found_waste = min(before.counted, now.counted) > column.liner
    if both_found_waste
        and floorless.any(dig => dig.period().falls_between(before.date, now.date)) {
      return at
    }
  }

  none
}

// Digging with no floor, between two surveys that both found waste, may have been refilled.
spec fn may_hide_a_refill(site: Site, cell: Cell, column: Column, at: Int) -> Bool {
  0 < at < column.visits.size
    and min(column.visits[at - 1].counted, column.visits[at].counted) > column.liner
    and any dig in site.digs {
      dig.floor.height is none
        and site.was_dug_by(dig, cell, column.visits[at - 1], column.visits[at])
    }
}
