// Steps between neighboring cells of the liner, which may mean that one of its heights is wrong.
import ./extent { Cell }
import ./grid { Grid }
import ./length { Thickness }

// A difference of up to 2.000, in either unit, is never a step, however small the cells are.
const step_threshold = 2000

// The cell `lower` is `drop` below one that shares a side with it.
pub data Step { lower: Cell, drop: Thickness }

// Returns none if the liner has no step.
pub fn largest(liner: Grid) -> Step? {
  steepest = largest_drop(liner)

  // Dividing rounds as reading the cell size did, so a drop of just that size isn't more.
  is_steep = F64(steepest.drop) / 1000.0 > liner.extent.cell_size
  if is_steep and steepest.drop > step_threshold { steepest } else { none }
}

// On a level liner, the drop is 0.
fn largest_drop(liner: Grid) -> Step {
  claim result.drop == 0 or has_drop(liner, result.lower, result.drop)
  claim every lower: Cell { drops_at_most(liner, lower, result.drop) }

  var found = Step { lower: Cell { column: 0, row: 0 }, drop: 0 }
  for row in 0..liner.extent.rows {
    for column in 0..liner.extent.columns {
      invariant every done: Cell {
        done.row > row
          or (done.row == row and done.column >= column)
          or drops_at_most(liner, done, found.drop)
      }

      lower = Cell { column, row }
      drop = drop_to(liner, lower)
      if drop > found.drop { found = Step { lower, drop } }
    }
  }

  found
}

// How far the cell is below the highest of its neighbors, or 0 if none is higher.
fn drop_to(liner: Grid, lower: Cell) -> Thickness {
  claim result == 0 or has_drop(liner, lower, result)
  claim drops_at_most(liner, lower, result)

  base = liner.at(lower) else return 0
  var highest = base
  for (east, north) in [(1, 0), (-1, 0), (0, 1), (0, -1)] {
    beside = Cell { column: lower.column + east, row: lower.row + north }
    if liner.at(beside) is some(height) { highest = max(highest, height) }
  }

  highest - base
}

spec fn has_drop(liner: Grid, lower: Cell, drop: Int) -> Bool {
  any upper: Cell { drop_between(liner, upper, lower) == drop }
}

spec fn drops_at_most(liner: Grid, lower: Cell, limit: Int) -> Bool {
  every upper: Cell { drop_between(liner, upper, lower) <= limit }
}

// This is 0 unless the cells share a side, and both have a liner.
spec fn drop_between(liner: Grid, upper: Cell, lower: Cell) -> Int {
  (some(top), some(bottom)) = (liner.at(upper), liner.at(lower)) else return 0
  is_beside = (upper.column - lower.column).abs() + (upper.row - lower.row).abs() == 1
  if is_beside { top - bottom } else { 0 }
}
