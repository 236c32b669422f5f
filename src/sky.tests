// Whole days are too slow to run here, so they're in test/days.stet.
import ./ground { Plot }
import ./rain { Drop }

// Returns a calm sky with this air and these drops in it.
pub fn staged(take weather: Air, drops: [Drop] = [], time: Time = 0) -> Sky {
  Sky {
    ..Sky.at_dawn(Climate {}, 1),
    time,
    clouds: weather.clouds(),
    air: weather,
    rain: rain.falling(drops),
  }
}

fn sky_after(steps: Int, land: Ground) -> Sky {
  var sky = Sky.at_dawn(Climate {}, 1)
  for _ in 0..steps { sky.step(land) }
  sky
}

test "the morning sun starts an updraft over a dark field among meadows" {
  var land = Ground {}
  land.plots[4] = Plot { cover: :field }
  land.plots[5] = Plot { cover: :field }
  sky = sky_after(240, land)
  strongest = List
    .filled_by(grid.columns, column => sky.wind.velocity(column, 1).1)
    .find_max_by(upward => upward)
  expect strongest is some(column) and land.cover(column) == :field
  expect sky.cloud_top() is none and sky.saved_heat() > 0
}

// Returns how fast a patch of the dawn air rises, after one step with this much added to each cell.
fn rise_with(heat: Int = 0, vapor: Int = 0, raindrops: Size = 0) -> F64 {
  var weather = Climate {}.dawn_air(), drops = List<Drop>()
  for row in 3..7 {
    for column in 46..50 {
      weather.heat[grid.cell_at(column, row)] += heat
      weather.water[grid.cell_at(column, row)] += vapor
      drops.grow_by(raindrops, Drop { x: column * rain.fine, y: row * rain.fine, water: air.gram })
    }
  }

  var sky = staged(weather, drops)
  sky.step(Ground {})
  sky.wind.velocity(48, 5).1
}

test "warm or damp air rises, cold or dry air sinks, and air like its neighbors stays put" {
  expect rise_with(heat: air.degree) > 0.0 and rise_with(heat: -air.degree) < 0.0
  expect rise_with(vapor: air.gram) > 0.0 and rise_with(vapor: -air.gram) < 0.0
  expect rise_with() == 0.0
}

test "rain drags its air down, and 3 grams of it are about as heavy as a degree of cold" {
  expect rise_with(heat: -air.degree * 5 / 4)
    < rise_with(raindrops: 3)
    < rise_with(heat: -air.degree * 3 / 4)
}
