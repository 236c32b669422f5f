// Whole days are too slow to run here, so they're in test/days.stet.
import ./ground { Plot }

fn sky_after(steps: Int, land: Ground) -> Sky {
  var sky = Sky.at_dawn(Climate {}, 1)
  for _ in 0..steps { sky.step(land) }
  sky
}

test "the morning sun starts an updraft over a dark field among meadows" {
  var land = Ground {}
  land.plots[4] = Plot { cover: :field }
  land.plots[5] = Plot { cover: :field }
  sky = sky_after(240, land)
  strongest = List
    .filled_by(grid.columns, column => sky.wind.velocity(column, 1).1)
    .find_max_by(upward => upward)
  expect strongest is some(column) and land.cover(column) == :field
  expect sky.cloud_top() is none and sky.saved_heat() > 0
}
