fn after_all(works: [Work]) -> Plot {
  var plot = Plot {}
  for work in works { plot = plot.after(work) }
  plot
}

test after_all {
  [:plow_field, :raise]            => Plot { cover: :field, height: 1 }
  [:raise, :raise, :raise, :raise] => Plot { cover: :meadow, height: 3 }
  [:raise, :lower, :lower]         => Plot { cover: :meadow, height: 0 }
  [:raise, :dig_pond]              => Plot { cover: :pond, height: 0 }
  [:dig_pond, :raise]              => Plot { cover: :meadow, height: 1 }
  [:dig_pond, :sow_meadow]         => Plot { cover: :meadow, height: 0 }
}

test "a garden can't be changed" {
  expect Plot { cover: :garden }.after(each(Work.all)) == Plot { cover: :garden }
}

test "a hill slopes within its own plot, even at the edge of the sky" {
  var ground = Ground {}
  ground.plots[0] = Plot { height: 3 }
  ground.plots[15] = Plot { height: 1 }
  expect List.filled_by(14, at => ground.elevation(grid.wrap(at - 7)))
    == [0, 1, 2, 2, 2, 2, 2, 4, 5, 6, 6, 4, 2, 0]
}

test "a pond is level, whatever is beside it" (ground: Ground, column: Column) {
  expect ground.cover(column) != :pond or ground.elevation(column) == 0
}

// High hills, with four level plots from column 36 to column 59.
pub fn valley() -> Ground {
  var land = Ground { plots: [Plot { height: 3 }; plot_count] }
  for index in 6..10 { land.plots[index] = Plot {} }
  land
}
