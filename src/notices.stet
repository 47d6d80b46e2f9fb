// What the user is told at the start about anything that was accepted, but may not be what she
// meant. A notice never changes the site.
import ./digging { Dig }
import ./extent { Cell, Extent }
import ./grid { Grid }

pub fn of_record(dig: Dig, liner: Grid) -> List<Text> {
  var found = List<Text>()
  if not covers_a_cell(dig, liner.extent) {
    found.push("This digging record covers no cell of the site: {dig.title()}.")
  }

  if is_floor_below(dig, liner) {
    found.push("This record's floor is below the liner, so it may be a depth: {dig.title()}.")
  }

  found
}

// A record that covers none probably has the wrong coordinates.
fn covers_a_cell(dig: Dig, extent: Extent) -> Bool {
  not columns_under(dig, extent).is_empty() and not rows_under(dig, extent).is_empty()
}

// Whether the record covers cells that have a liner, and its floor is below the liner at them all.
fn is_floor_below(dig: Dig, liner: Grid) -> Bool {
  floor = dig.floor.height else return false
  columns = columns_under(dig, liner.extent)
  var has_liner = false
  for row in rows_under(dig, liner.extent) {
    for column in columns {
      base = liner.at(Cell { column, row }) else continue
      if base <= floor { return false }
      has_liner = true
    }
  }

  has_liner
}

fn columns_under(dig: Dig, extent: Extent) -> List<Int> {
  List
    .filled_by(extent.columns, column => column)
    .filter(column => dig.has_easting(extent.center_of(Cell { column, row: 0 }).east))
}

fn rows_under(dig: Dig, extent: Extent) -> List<Int> {
  List
    .filled_by(extent.rows, row => row)
    .filter(row => dig.has_northing(extent.center_of(Cell { column: 0, row }).north))
}
