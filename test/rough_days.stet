// Runs whole days on the wildest ground, some of it reshaped all day long.
import colors { ColorSupport }
import random
import extra/tui { Frame }
import /src/air
import /src/climate { Climate }
import /src/grid
import /src/ground { Ground, Plot, Work }
import /src/picture
import /src/runoff { Runoff }
import /src/sky { Sky }
import /src/sun
import ./helpers { ground_of, verify }

// Runs a day on this ground, with a random piece of work done to it every so many steps.
fn the_sky_survives(start: Ground, steps_between_works: Int) {
  var land = copy start, today = Sky.at_dawn(Climate {}, 1), rng = random.new(1)
  while not today.is_dusk() {
    if (today.time + 1) % steps_between_works == 0 {
      land.work_on(rng.below(ground.plot_count), Work.all[rng.below(Work.all.size)])
    }

    step_and_check(edit today, land)
  }
}

// A player who pauses can remake all of the ground between two steps, which pumps the air hardest.
fn the_sky_survives_upheavals(steps_between: Int, is_hill: fn(Int) -> Bool) {
  var land = Ground {}, today = Sky.at_dawn(Climate {}, 1)
  while not today.is_dusk() {
    if today.time % steps_between == 0 {
      for edit plot in land.plots {
        plot = if is_hill(today.time) {
          Plot { cover: :field, height: 3 }
        } else {
          Plot { cover: :pond }
        }
      }
    }

    step_and_check(edit today, land)
  }
}

fn step_and_check(edit today: Sky, land: Ground) {
  today.step(land)
  verify(
    today.air.heat.all(heat => 250 * air.degree < heat < 400 * air.degree),
    "the air stays at earthly temperatures",
  )
  verify(today.air.water.all(water => water < 40 * air.gram), "water doesn't pile up in a cell")
  for cell in 0..grid.cell_count {
    (rightward, upward) = today.wind.velocity(cell % grid.columns, cell / grid.columns)
    verify(rightward.abs() + upward.abs() < 2.5, "the wind stays below 100 m/s")
  }

  // Drawing it mustn't panic either.
  if today.time % sun.steps_per_hour == 0 {
    for support in ColorSupport.all {
      var frame = Frame.new((80, 19))
      picture.draw(edit frame, today, land, Runoff.dry(), support)
    }
  }
}

fn main() {
  the_sky_survives(ground_of("ffffffffffffffff", "3333333333333333"), sun.dusk)
  the_sky_survives(ground_of("fpfpfpfpfpfpfpfp", "3030303030303030"), sun.dusk)
  the_sky_survives(ground_of("ffffppppffffpppp"), 1)
  the_sky_survives(ground_of("ffffppppffffpppp", "3333000033330000"), 100)

  var rng = random.new(1)
  the_sky_survives_upheavals(20, _ => rng.chance(0.5))
  the_sky_survives_upheavals(3, time => time % 2 == 0)
}
