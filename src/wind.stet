// How the air moves. Distances are in cells, and times are in steps of the simulation.
//
// The wind is kept as its spin (vorticity) at the cells' corners. Where lighter air is beside
// heavier air, the corner between them gains spin, which lifts the one and lowers the other.
// Nothing else drives it. The spin gives a stream function, and the flow through a cell's side is
// the difference between that function's values at the side's two ends, so air never piles up
// anywhere.
import ./air
import ./grid { Column, Row, cell_at, columns, right_of, rows, left_of }
import ./ground { Terrain }

// A corner has the number of the cell above it and to its right. There's one more row of them along
// the top.
const corner_count = columns * (rows + 1)

// This is gravity, for cells of 200 m and steps of 5 s.
const lift_per_degree = 0.0041

// The share of its spin that the air loses in each step.
const drag = 0.0016

// Eddies too small for the grid even out the spin of neighboring corners, by this share in each
// step.
const viscosity = 0.1

// Waves would bounce off the top of the slice, so the rows there soak them up.
const sponge_rows = 5
const sponge_drag = 0.012

// Each step starts from the last one's stream function, so a few sweeps are enough to update it.
const sweeps = 14
const overshoot = 1.8

// How light each cell's air is. See `Parcel.lightness`.
pub type Lightness = [Int; grid.cell_count]

type Corners = [F64; corner_count]

pub type Wind { spin: Corners = [0.0; corner_count], stream: Corners = [0.0; corner_count] }

pub fn Wind.calm() -> Wind { Wind {} }

// Returns the push at the bottom left corner of a cell. If it's positive, it lifts the air to the
// corner's right and lowers the air to its left.
fn twist(lightness: Lightness, column: Column, row: Row) -> Int {
  require row >= 1

  spec right = [lightness[cell_at(column, row - 1)], lightness[cell_at(column, row)]]
  spec beside = left_of(column)
  spec left = [lightness[cell_at(beside, row - 1)], lightness[cell_at(beside, row)]]
  claim (result > 0) == (right[0] + right[1] > left[0] + left[1])
  claim (result < 0) == (right[0] + right[1] < left[0] + left[1])

  below = lightness[cell_at(column, row - 1)] - lightness[cell_at(left_of(column), row - 1)]
  above = lightness[cell_at(column, row)] - lightness[cell_at(left_of(column), row)]
  below + above
}

// Only the comparison matters: making a whole row lighter or heavier alike changes no push.
pub proof fn only_differences_push(a: Lightness, b: Lightness, change: [Int; rows]) {
  require every cell in 0..grid.cell_count { b[cell] == a[cell] + change[cell / columns] }
  claim every column in 0..columns {
    every row in 1..rows { twist(a, column, row) == twist(b, column, row) }
  }
}

// Moves the wind on by one step.
pub fn Wind.step(edit self, lightness: Lightness, terrain: Terrain) {
  var spin: Corners = [0.0; corner_count]
  for column in 0..columns {
    floor = max(terrain[column], terrain[left_of(column)])

    // Air can't cross the ground, so the stream function is the same all along it.
    for row in 1..=floor { @stream[cell_at(column, row)] = 0.0 }
    for row in floor + 1..rows {
      push = F64(twist(lightness, column, row)) * (lift_per_degree / F64(2 * air.degree))
      kept = 1.0 - drag - sponge_drag * F64(max(row - (rows - sponge_rows), 0))
      spin[cell_at(column, row)] =
        @arriving_spin(column, row) * kept + @friction(column, row) + push
    }
  }

  @spin = spin
  for _ in 0..sweeps { @sweep(terrain) }
}

fn Wind.friction(self, column: Column, row: Row) -> F64 {
  at = cell_at(column, row)
  beside = @spin[cell_at(left_of(column), row)] + @spin[cell_at(right_of(column), row)]
  viscosity * (beside + @spin[at - columns] + @spin[at + columns] - 4.0 * @spin[at])
}

// Returns the spin that the wind brings to a corner from one step upwind.
fn Wind.arriving_spin(self, column: Column, row: Row) -> F64 {
  at = cell_at(column, row)
  rightward = (@stream[at - columns] - @stream[at + columns]) / 2.0
  upward = (@stream[cell_at(right_of(column), row)] - @stream[cell_at(left_of(column), row)]) / 2.0
  (left, across) = split(F64(column) - rightward)
  (bottom, up) = split(F64(row) - upward)

  var lines = [0.0; 4]
  for line in 0..4 {
    start = (bottom - 1 + line).clamp(0, rows) * columns
    var points = [0.0; 4]
    for point in 0..4 { points[point] = @spin[start + grid.wrap(left - 1 + point)] }
    lines[line] = interpolate(points, across)
  }

  interpolate(lines, up)
}

// Returns a position's whole part and its fraction.
fn split(position: F64) -> (Int, F64) {
  whole = position.floor()
  (whole.to_int() else panic("the wind is out of control"), position - whole)
}

// Follows a cubic from the second point to the third. A straight line would smear the bubbles out.
fn interpolate(points: [F64; 4], t: F64) -> F64 {
  [a, b, c, d] = points
  b + t * (c - a + t * (2.0 * a - 5.0 * b + 4.0 * c - d + t * (3.0 * (b - c) + d - a))) / 2.0
}

// Brings the stream function closer to the one whose Laplacian is the spin. It visits the corners
// as the two colors of a chessboard, so that neither right nor left is favored.
fn Wind.sweep(edit self, terrain: Terrain) {
  for color in 0..2 {
    for column in 0..columns {
      (left, right) = (left_of(column), right_of(column))
      lowest = max(terrain[column], terrain[left]) + 1
      for row in lowest + (lowest + column + color) % 2..rows by 2 {
        at = cell_at(column, row)
        around = @stream[cell_at(left, row)]
          + @stream[cell_at(right, row)]
          + @stream[at - columns]
          + @stream[at + columns]
        @stream[at] += overshoot * ((around - @spin[at]) / 4.0 - @stream[at])
      }
    }
  }
}

// Returns the stream function at the bottom left corner of a cell, or above the top row.
pub fn Wind.stream_at(self, column: Column, row: Int) -> F64 {
  require 0 <= row <= rows

  @stream[row * columns + column]
}

// Returns the rightward and upward speeds in the middle of a cell.
pub fn Wind.velocity(self, column: Column, row: Row) -> (F64, F64) {
  right = right_of(column)
  rising = @stream_at(right, row) - @stream_at(column, row + 1)
  falling = @stream_at(column, row) - @stream_at(right, row + 1)
  ((rising + falling) / 2.0, (rising - falling) / 2.0)
}
