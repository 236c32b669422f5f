// A storm that holds much rain high up throws bolts. They're only for show, and change no weather.
import random
import ./grid { Column }
import ./rain { Drop }
import ./sun { Time }

// Drops at this height and above charge their cloud.
const charging_row = 22

// With fewer such drops there's no lightning, and at the most there's a bolt for each tenth flash.
const min_charge = 60
const full_charge = 400
const max_chance = 0.1

const steps_per_flash = 3

// The row that a bolt starts from.
pub const top_row = 20

// A bolt wanders down from the top of its column, by the turns that its seed gives.
pub data Bolt { column: Column, seed: Int }

pub fn bolt(drops: [Drop], time: Time) -> Bolt? {
  // The sky stands still at dusk, and a bolt would hang there.
  if time == sun.dusk { return none }

  var charges = [0; grid.columns]
  for drop in drops {
    if drop.row() >= charging_row { charges[drop.column()] += 1 }
  }

  charge = charges.sum()
  var rng = random.new(time / steps_per_flash)
  chance = max_chance * F64(min(charge, full_charge)) / F64(full_charge)
  if charge < min_charge or not rng.chance(chance) { return none }

  column = charges.find_max_by(count => count) else panic("the grid has columns")
  Bolt { column, seed: time / steps_per_flash }
}
