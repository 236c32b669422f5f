// What sets one day apart from another: its gardens, its lid and its luck.
import random
import ./air
import ./climate { Climate }
import ./ground { Ground, PlotIndex, plot_count }

// A garden has had a drink once its gauge and its runoff come to this many drops.
pub const drink = 60

// Each plot's gauge and runoff together, which is what counts toward a garden's drink.
pub type Watering = [Size; plot_count]

pub const garden_count = 3

// How many plots the last garden is from the first. It grows day by day, until one storm can't
// reach them all.
const first_span = 3
const widest_span = 8

// On a later day, the lid may be up to this much warmer than on the first.
const max_extra_lid = air.degree / 2

pub type Number = Int where it >= 1

pub data Day { number: Number, gardens: [PlotIndex; garden_count], climate: Climate, seed: Int }

// The same game and number always give the same day.
pub fn Day.of(game_seed: Int, number: Number) -> Day {
  claim result.gardens[0] < result.gardens[1] < result.gardens[2]

  var rng = random.stream(game_seed, number)
  span = first_span + min(number - 1, widest_span - first_span)
  first = rng.between(1, plot_count - 2 - span)
  extra_lid = if number == 1 { 0 } else { rng.between(0, max_extra_lid) }
  Day {
    number,
    gardens: [first, first + rng.between(1, span - 1), first + span],
    climate: Climate { lid_warmth: Climate {}.lid_warmth + extra_lid },
    seed: rng.below(Int.max_value()),
  }
}

// Plants this day's gardens. Earlier ones go back to meadow, and the player's other work stays.
pub fn Day.plant(self, edit land: Ground) {
  for index in 0..plot_count {
    if @gardens.has(index) {
      land.plots[index] = ground.Plot { cover: :garden }
    } else if land.plots[index].cover is :garden {
      land.plots[index] = ground.Plot {}
    }
  }
}

pub fn has_had_drink(count: Size) -> Bool { count >= drink }

pub fn Day.gardens_watered(self, watering: Watering) -> Size {
  @gardens.count(plot => has_had_drink(watering[plot]))
}
