// Steps between neighboring cells of the liner, which may mean that one of its heights is wrong.
import ./extent { Cell }
import ./grid { Grid }

// A difference of up to 2.000, in either unit, is never a step, however small the cells are.
const max_gentle_drop = 2000

// The cell `lower` is `drop` below one that shares a side with it.
pub data Step { lower: Cell, drop: Int }

// Returns none if the liner has no step.
pub fn largest(liner: Grid) -> Step? {
  steepest = largest_drop(liner)

  // Dividing rounds as reading the cell size did, so a drop of just that size isn't more.
  is_steep = F64(steepest.drop) / 1000.0 > liner.extent.cell_size
  if is_steep and steepest.drop > max_gentle_drop { steepest } else { none }
}

// On a level liner, the drop is 0.
fn largest_drop(liner: Grid) -> Step {
  var found = Step { lower: Cell { column: 0, row: 0 }, drop: 0 }
  for row in 0..liner.extent.rows {
    for column in 0..liner.extent.columns {
      lower = Cell { column, row }
      base = liner.at(lower) else continue
      for (east, north) in [(1, 0), (-1, 0), (0, 1), (0, -1)] {
        beside = liner.at(Cell { column: column + east, row: row + north }) else continue
        if beside - base > found.drop { found = Step { lower, drop: beside - base } }
      }
    }
  }

  found
}
