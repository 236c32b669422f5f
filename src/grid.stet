// The slice of sky is a grid of square cells. Row 0 is at the bottom, and the right edge joins the
// left edge, so what blows out of one side comes back in at the other.

pub const columns = 96
pub const rows = 40
pub const cell_count = columns * rows

pub type Column = Int where 0 <= it < columns
pub type Row = Int where 0 <= it < rows
pub type Cell = Int where 0 <= it < cell_count

pub fn cell_at(column: Column, row: Row) -> Cell { row * columns + column }

pub fn wrap(column: Int) -> Column { column.floor_mod(columns) }

pub fn right_of(column: Column) -> Column {
  if column == columns - 1 { 0 } else { column + 1 }
}

pub fn left_of(column: Column) -> Column {
  if column == 0 { columns - 1 } else { column - 1 }
}

test "the edges join" {
  expect right_of(95) == 0 and left_of(0) == 95 and wrap(-1) == 95 and wrap(96) == 0
}
