// The slice of sky is a grid of square cells. Row 0 is at the bottom, and the east edge joins the
// west edge, so what blows out of one side comes back in at the other.
//
// The code's west is the left of the screen. The sun rises there, so say left and right to players.

pub const columns = 96
pub const rows = 40
pub const cell_count = columns * rows

pub type Column = Int where 0 <= it < columns
pub type Row = Int where 0 <= it < rows
pub type Cell = Int where 0 <= it < cell_count

pub fn cell_at(column: Column, row: Row) -> Cell { row * columns + column }

pub fn wrap(column: Int) -> Column { column.floor_mod(columns) }

pub fn east_of(column: Column) -> Column {
  if column == columns - 1 { 0 } else { column + 1 }
}

pub fn west_of(column: Column) -> Column {
  if column == 0 { columns - 1 } else { column - 1 }
}

test "the edges join" {
  expect east_of(95) == 0 and west_of(0) == 95 and wrap(-1) == 95 and wrap(96) == 0
}
