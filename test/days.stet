// Runs whole days of weather, from dawn to dusk, and checks that the ground decides how they go.
import random
import /src/air
import /src/climate { Climate }
import /src/grid { Column, cell_at, columns }
import /src/ground { Ground, Plot, Work }
import /src/sky { Sky }
import /src/sun

fn verify(holds: Bool, rule: Str) {
  if not holds { panic("it isn't true that {rule}") }
}

// Builds the ground from a letter for each plot's cover, and a digit for its height.
fn ground_of(covers: Str, heights: Str = "0000000000000000") -> Ground {
  var land = Ground {}
  for index in 0..ground.plot_count {
    cover: ground.Cover = match covers[index] {
      'f' => :field
      'p' => :pond
      else => :meadow
    }

    land.plots[index] = Plot { cover, height: Int(heights[index] - '0') }
  }

  land
}

// Returns the columns in which cloud stands unbroken from the lid to far above it.
fn towers(today: Sky) -> List<Column> {
  List.filled_by(columns, column => grid.wrap(column)).filter(column => {
    List
      .filled_by(11, up => today.clouds[cell_at(column, climate.lid_top + up)])
      .all(cloud => cloud > 0)
  })
}

fn distance(a: Column, b: Column) -> Int { min(grid.wrap(a - b), grid.wrap(b - a)) }

// Returns whether the air on the ground here is cold, and is spreading to both sides.
fn has_outflow(today: Sky, column: Column) -> Bool {
  today.air.heat[cell_at(column, 0)] < air.mean(today.air.heat, 0) - 2 * air.degree
    and today.wind.velocity(grid.wrap(column - 5), 0).0 < -0.03
    and today.wind.velocity(grid.wrap(column + 5), 0).0 > 0.03
}

fn the_lid_stops_puffs_over_a_meadow(seed: Int) {
  var today = Sky.at_dawn(Climate {}, seed), highest = 0
  while not today.is_dusk() {
    today.step(Ground {})
    if today.cloud_top() is some(top) { highest = max(highest, top) }
  }

  verify(0 < highest < climate.lid_top + 4, "the lid stops a meadow's puffs")
  verify(today.rain.gauges.sum() == 0, "a meadow gets no rain")
}

fn a_storm_starts_others(seed: Int) {
  land = ground_of("pppmffffpppmpmmp")
  var today = Sky.at_dawn(Climate {}, seed)
  while towers(today).is_empty() { step_before_dusk(edit today, land, "a tower grows") }
  first = towers(today)[0]
  verify(land.cover(first) == :field, "the first tower is over the fields")
  verify(today.time > 6 * sun.steps_per_hour, "the lid holds until noon")

  while not any column in 0..columns {
    distance(column, first) <= 6 and has_outflow(today, column)
  } {
    step_before_dusk(edit today, land, "cold air spreads from below the tower")
  }

  verify(towers(today).all(column => distance(column, first) <= 12), "the outflow comes first")
  while towers(today).all(column => distance(column, first) <= 12) {
    step_before_dusk(edit today, land, "another tower grows after the outflow")
  }

  verify(today.rain.gauges[ground.plot_of(first)] > 0, "it rains below the first tower")
}

fn step_before_dusk(edit today: Sky, land: Ground, expected: Str) {
  verify(not today.is_dusk(), expected)
  today.step(land)
}

// Runs a day on this ground, with a random piece of work done to it every so many steps.
fn the_sky_survives(start: Ground, steps_between_works: Int) {
  var land = copy start, today = Sky.at_dawn(Climate {}, 1), rng = random.new(1)
  while not today.is_dusk() {
    if (today.time + 1) % steps_between_works == 0 {
      land.work_on(rng.below(ground.plot_count), Work.all[rng.below(Work.all.size)])
    }

    today.step(land)
    verify(
      today.air.heat.all(heat => 250 * air.degree < heat < 400 * air.degree),
      "the air stays at earthly temperatures",
    )
  }
}

fn main() {
  for seed in 1..=2 {
    the_lid_stops_puffs_over_a_meadow(seed)
    a_storm_starts_others(seed)
  }

  the_sky_survives(ground_of("ffffffffffffffff", "3333333333333333"), sun.dusk)
  the_sky_survives(ground_of("fpfpfpfpfpfpfpfp", "3030303030303030"), sun.dusk)
  the_sky_survives(ground_of("ffffppppffffpppp"), 1)
  the_sky_survives(ground_of("ffffppppffffpppp", "3333000033330000"), 100)
}
