// Runs whole days of weather, from dawn to dusk, and checks that the ground decides how they go.
import /src/air
import /src/climate { Climate }
import /src/grid { Column, cell_at, columns }
import /src/ground { Ground }
import /src/sky { Sky }
import /src/sun
import ./helpers { distance, ground_of, towers, verify }

// Returns whether the air on the ground here is cold, and is spreading to both sides.
fn has_outflow(today: Sky, column: Column) -> Bool {
  today.air.heat[cell_at(column, 0)] < today.air.heat[..columns].sum() / columns - 2 * air.degree
    and today.wind.velocity(grid.wrap(column - 5), 0).0 < -0.03
    and today.wind.velocity(grid.wrap(column + 5), 0).0 > 0.03
}

fn the_lid_stops_puffs_over_a_meadow(seed: Int) {
  var today = Sky.at_dawn(Climate {}, seed), highest = 0
  while not today.is_dusk() {
    today.step(Ground {})
    if today.cloud_top() is some(top) { highest = max(highest, top) }
  }

  verify(0 < highest < climate.lid_top + 4, "the lid stops a meadow's puffs")
  verify(today.rain.gauges.sum() == 0, "a meadow gets no rain")
}

fn a_storm_starts_others(seed: Int) {
  land = ground_of("pppmffffpppmpmmp")
  var today = Sky.at_dawn(Climate {}, seed)
  while towers(today.clouds).is_empty() { step_before_dusk(edit today, land, "a tower grows") }
  first = towers(today.clouds)[0]
  verify(land.cover(first) == :field, "the first tower is over the fields")
  verify(today.time > 6 * sun.steps_per_hour, "the lid holds until noon")

  while not any column in 0..columns {
    distance(column, first) <= 6 and has_outflow(today, column)
  } {
    step_before_dusk(edit today, land, "cold air spreads from below the tower")
  }

  verify(
    towers(today.clouds).all(column => distance(column, first) <= 12),
    "the outflow comes first",
  )
  while towers(today.clouds).all(column => distance(column, first) <= 12) {
    step_before_dusk(edit today, land, "another tower grows after the outflow")
  }

  verify(today.rain.gauges[ground.plot_of(first)] > 0, "it rains below the first tower")
}

fn step_before_dusk(edit today: Sky, land: Ground, expected: Str) {
  verify(not today.is_dusk(), expected)
  today.step(land)
}

fn main() {
  for seed in 1..=2 {
    the_lid_stops_puffs_over_a_meadow(seed)
    a_storm_starts_others(seed)
  }
}
