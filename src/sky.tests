// Whole days are too slow to run here, so they're in test/days.stet.
import ./air { Amount, capacity, degree, gram }
import ./ground { Plot }
import ./rain { Drop, drop_in }

// Returns a calm sky with this air and these drops in it.
pub fn staged(take air: Air, drops: [Drop] = [], time: Time = 0) -> Sky {
  Sky { ..Sky.at_dawn(Climate {}, 1), time, clouds: air.clouds(), air, rain: rain.falling(drops) }
}

fn sky_after(steps: Int, land: Ground) -> Sky {
  var sky = Sky.at_dawn(Climate {}, 1)
  for _ in 0..steps { sky.step(land) }
  sky
}

test "the morning sun starts an updraft over a dark field among meadows" {
  var land = Ground {}
  land.plots[4] = Plot { cover: :field }
  land.plots[5] = Plot { cover: :field }
  sky = sky_after(240, land)
  strongest = List
    .filled_by(grid.columns, column => sky.wind.velocity(column, 1).1)
    .find_max_by(upward => upward)
  expect strongest is some(column) and land.cover(column) == :field
  expect sky.cloud_top() is none and sky.saved_heat(land) > 0
}

// Returns how fast a patch of the dawn air rises, after one step with this much added to each cell.
fn rise_with(heat: Int = 0, vapor: Int = 0, raindrops: Size = 0) -> F64 {
  var air = Climate {}.dawn_air(), drops = List<Drop>()
  for row in 3..7 {
    for column in 46..50 {
      air.heat[grid.cell_at(column, row)] += heat
      air.water[grid.cell_at(column, row)] += vapor
      drops.grow_by(raindrops, drop_in(column, row, gram))
    }
  }

  var sky = staged(air, drops)
  sky.step(Ground {})
  sky.wind.velocity(48, 5).1
}

test "warm or damp air rises, cold or dry air sinks, and air like its neighbors stays put" {
  expect rise_with(heat: degree) > 0.0 and rise_with(heat: -degree) < 0.0
  expect rise_with(vapor: gram) > 0.0 and rise_with(vapor: -gram) < 0.0
  expect rise_with() == 0.0
}

test "rain drags its air down, and 3 grams of it are about as heavy as a degree of cold" {
  expect rise_with(heat: -degree * 5 / 4)
    < rise_with(raindrops: 3)
    < rise_with(heat: -degree * 3 / 4)
}

// Returns the dawn air, with this much cloud in each cell that's picked. It's no warmer.
pub fn air_with_cloud(cloud: Amount, is_picked: fn(grid.Column, grid.Row) -> Bool) -> Air {
  var air = Climate {}.dawn_air()
  for cell in 0..cell_count {
    if is_picked(cell % grid.columns, cell / grid.columns) {
      air.water[cell] = capacity(air.parcel(cell).temperature(0)) + cloud
      air.heat[cell] -= cloud
    }
  }

  air
}

test "a hill that's raised into a rainy cloud counts the drops that it meets, and no more" {
  drops = List.filled_by(grid.columns, column => drop_in(column, 4, gram))
  var sky = staged(air_with_cloud(2 * gram, (_, row) => row == 4), drops)
  sky.step(Ground { plots: [Plot { height: 3 }; ground.plot_count] })
  expect sky.rain.gauges == [ground.plot_width; ground.plot_count]
}

test "cloud that a hill has buried doesn't shade the ground beside it" {
  var land = Ground {}
  land.plots[4] = Plot { height: 3 }

  // It's too thin to rain, so only its shade can make a difference.
  foggy = air_with_cloud(gram / 3, (column, row) => row < land.elevation(column))
  var buried = staged(foggy, time: 600), clear = staged(Climate {}.dawn_air(), time: 600)
  buried.step(land)
  clear.step(land)
  expect buried.soil == clear.soil
}

// Returns a sky with random warmth, cloud and rain everywhere below the lid, even in the earth.
pub fn unsettled(seed: Int, time: Time) -> Sky {
  var rng = random.new(seed), air = Climate {}.dawn_air(), drops = List<Drop>()
  for cell in 0..climate.lid_bottom * grid.columns {
    air.heat[cell] += rng.between(-4 * degree, 4 * degree)
    air.water[cell] += rng.between(-2 * gram, 12 * gram)
    if rng.chance(0.2) {
      drops.push(drop_in(cell % grid.columns, cell / grid.columns, gram, rain.middle))
    }
  }

  staged(air, drops, time)
}

// Returns the same sky, with the dawn air in place of whatever the hills have buried.
pub fn with_dawn_in_earth(today: Sky, land: Ground) -> Sky {
  dawn = today.climate.dawn_air()
  var air = copy today.air
  for column in 0..grid.columns {
    for row in 0..land.elevation(column) {
      cell = grid.cell_at(column, row)
      (air.heat[cell], air.water[cell]) = (dawn.heat[cell], dawn.water[cell])
    }
  }

  Sky { ..today, clouds: air.clouds(), air }
}

type Daytime = Int where 0 <= it <= sun.dusk - 3

test "what a hill has buried makes no difference to the weather" (
  land: Ground,
  seed: Int,
  time: Daytime,
) {
  var sky = unsettled(seed, time)
  var other = with_dawn_in_earth(sky, land)
  for _ in 0..3 {
    sky.step(land)
    other.step(land)
  }

  expect sky.rain.gauges == other.rain.gauges and sky.rain.drops == other.rain.drops
  expect sky.soil == other.soil and sky.wind == other.wind

  // The air above the ground is the same, and nothing has gone into the earth or come out of it.
  expect with_dawn_in_earth(sky, land).air == other.air
}

// Returns the dawn air, with this much heat added wherever the ground leaves it in the open.
pub fn warmed_above(land: Ground, heat: Int) -> Air {
  var air = Climate {}.dawn_air()
  for column in 0..grid.columns {
    for row in land.elevation(column)..climate.lid_bottom {
      air.heat[grid.cell_at(column, row)] += heat
    }
  }

  air
}

test "a cloud's shade keeps the ground below it from warming the air as much" {
  (noon, below) = (sun.dusk / 2, grid.cell_at(48, 0))
  var shaded = staged(air_with_cloud(gram / 3, (_, row) => 8 <= row < 30), time: noon)
  var sunny = staged(Climate {}.dawn_air(), time: noon)
  for _ in 0..20 {
    shaded.step(Ground {})
    sunny.step(Ground {})
  }

  dawn = Climate {}.dawn_air().heat[below]
  expect 0 < shaded.air.heat[below] - dawn < (sunny.air.heat[below] - dawn) * 3 / 4
}
