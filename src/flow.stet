// Carries heat and water along with the wind, without losing any.
import ./air { Air, Amount, Layer }
import ./grid { Cell, cell_at, cell_count, columns, right_of, rows, left_of }
import ./wind { Wind }

// A flow of this much would replace all of a cell's air.
const whole = 1 << 20

// A step is cut into parts so short that no cell gives up more than this share of its air in each.
const max_share = 0.5

// Cells side by side trade one part of their air for every this many that rise or sink through
// them.
const draft_per_churn = 3

// How much air enters each cell through its left side and through its floor.
type Flow { rightward: [Int; cell_count], upward: [Int; cell_count] }

// Moves the air's heat and water by one step of this wind.
pub fn carry(edit air: Air, wind: Wind) {
  claim air.water.sum() == (old air.water).sum()
  claim air.heat.sum() == (old air.heat).sum()

  parts = parts_needed(wind)
  flow = Flow.of(wind, parts)
  for _ in 0..parts {
    flow.carry(edit air.heat)
    flow.carry(edit air.water)
  }
}

fn parts_needed(wind: Wind) -> Int {
  var fastest = 0.0
  for row in 0..rows {
    for column in 0..columns {
      (rightward, upward) = wind.velocity(column, row)
      fastest = max(fastest, rightward.abs() + upward.abs())
    }
  }

  1 + ((fastest / max_share).to_int() else panic("the wind is out of control"))
}

// The stream function is rounded before the differences are taken, so that exactly as much air
// enters each cell as leaves it.
fn Flow.of(wind: Wind, parts: Int) -> Flow {
  scale = F64(whole) / F64(parts)
  stream = List.filled_by(cell_count + columns, corner => {
    value = wind.stream_at(corner % columns, corner / columns) * scale
    value.to_int() else panic("the wind is out of control")
  })

  var flow = Flow { rightward: [0; cell_count], upward: [0; cell_count] }
  for row in 0..rows {
    for column in 0..columns {
      cell = cell_at(column, row)
      flow.rightward[cell] = stream[cell] - stream[cell + columns]
      flow.upward[cell] = stream[cell_at(right_of(column), row)] - stream[cell]
    }
  }

  flow
}

fn Flow.carry(self, edit layer: Layer) {
  claim layer.sum() == (old layer).sum()

  (rightward_slopes, upward_slopes) = @slopes(layer)
  before = copy layer
  for row in 0..rows {
    for column in 0..columns {
      cell = cell_at(column, row)
      left = cell_at(left_of(column), row)
      blown = crossing(before, rightward_slopes, left, cell, @rightward[cell])
      transfer(edit layer, left, cell, blown + @churned(before, left, cell))
      if row > 0 {
        below = cell - columns
        lifted = crossing(before, upward_slopes, below, cell, @upward[cell])
        transfer(edit layer, below, cell, lifted)
      }
    }
  }
}

// Returns how much the eddies in an updraft or a downdraft move from one cell to the cell beside
// it. Without them, a storm's tower would narrow to a thread.
fn Flow.churned(self, layer: Layer, from: Cell, to: Cell) -> Int {
  draft = min(@upward[from].abs(), @upward[to].abs())
  (layer[from] - layer[to]) * draft / (whole * draft_per_churn)
}

// Returns how steeply the layer rises across each cell, rightward and upward. A cell is taken as
// level toward a side that no air crosses, since there may be earth behind it.
fn Flow.slopes(self, layer: Layer) -> ([Int; cell_count], [Int; cell_count]) {
  var rightward = [0; cell_count], upward = [0; cell_count]
  for row in 0..rows {
    for column in 0..columns {
      cell = cell_at(column, row)
      (left, right) = (cell_at(left_of(column), row), cell_at(right_of(column), row))
      if @rightward[cell] != 0 and @rightward[right] != 0 {
        rightward[cell] = slope(layer[left], layer[cell], layer[right])
      }

      if 0 < row < rows - 1 and @upward[cell] != 0 and @upward[cell + columns] != 0 {
        upward[cell] = slope(layer[cell - columns], layer[cell], layer[cell + columns])
      }
    }
  }

  (rightward, upward)
}

// The steepest slope that makes no new peak or trough (van Leer's monotonized central limiter). It
// keeps the edges of clouds crisp.
fn slope(before: Amount, here: Amount, after: Amount) -> Int {
  (first, second) = (here - before, after - here)
  if first * second <= 0 { return 0 }
  first.sign() * min((first + second).abs() / 2, 2 * min(first.abs(), second.abs()))
}

// Returns how much this flow takes from `from` to `to`. Both are negative if it goes the other way.
fn crossing(layer: Layer, slopes: [Int; cell_count], from: Cell, to: Cell, flow: Int) -> Int {
  upwind = if flow > 0 { from } else { to }
  to_edge = flow.sign() * slopes[upwind] * (whole - flow.abs()) / (2 * whole)
  (layer[upwind] + to_edge) * flow / whole
}

// Moves this amount, or the other way if it's negative. A cell can't give more than it has.
fn transfer(edit layer: Layer, from: Cell, to: Cell, amount: Int) {
  claim layer.sum() == (old layer).sum()

  moved = amount.clamp(-layer[to], layer[from])
  layer[from] -= moved
  layer[to] += moved
}
