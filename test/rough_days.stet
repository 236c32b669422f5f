// Runs whole days on the wildest ground, some of it reshaped all day long.
import random
import /src/air
import /src/climate { Climate }
import /src/ground { Ground, Work }
import /src/sky { Sky }
import /src/sun
import ./helpers { ground_of, verify }

// Runs a day on this ground, with a random piece of work done to it every so many steps.
fn the_sky_survives(start: Ground, steps_between_works: Int) {
  var land = copy start, today = Sky.at_dawn(Climate {}, 1), rng = random.new(1)
  while not today.is_dusk() {
    if (today.time + 1) % steps_between_works == 0 {
      land.work_on(rng.below(ground.plot_count), Work.all[rng.below(Work.all.size)])
    }

    today.step(land)
    verify(
      today.air.heat.all(heat => 250 * air.degree < heat < 400 * air.degree),
      "the air stays at earthly temperatures",
    )
  }
}

fn main() {
  the_sky_survives(ground_of("ffffffffffffffff", "3333333333333333"), sun.dusk)
  the_sky_survives(ground_of("fpfpfpfpfpfpfpfp", "3030303030303030"), sun.dusk)
  the_sky_survives(ground_of("ffffppppffffpppp"), 1)
  the_sky_survives(ground_of("ffffppppffffpppp", "3333000033330000"), 100)
}
