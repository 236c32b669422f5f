// The ground soaks up sunshine, and gives it to the air above as heat and as vapor.
import random { Rng }
import ./air { Air }
import ./grid { cell_at, columns }
import ./ground { Ground }
import ./sun { Light, Time }

// The heat that a column gets from the full sun in each step.
const full_sun = 0.09 * F64(air.degree)

// Slopes face the sun and hilltops are windy, so high ground warms the air faster.
const gain_per_row = 0.08

// The ground's heat is shared among this many cells above it.
const surface_rows = 3

// Evaporation slows once the air has room for less than this, so ponds do best beside warm fields.
const ample_thirst = F64(7 * air.gram)

pub type Soil { stored: [F64; columns] = [0.0; columns] }

pub fn Soil.cold() -> Soil { Soil {} }

pub fn Soil.soak(edit self, land: Ground, light: Light, time: Time) {
  sunshine = full_sun * sun.height(time)
  for column in 0..columns {
    elevation = land.elevation(column)
    exposure = light[cell_at(column, elevation)] * (1.0 + gain_per_row * F64(elevation))
    @stored[column] += sunshine * exposure * land.cover(column).absorbs
  }
}

// Warms and dampens the lowest air. The ground gives up its
// heat a little unevenly, which is what starts the bubbles over a plain.
pub fn Soil.release(edit self, edit air: Air, land: Ground, edit rng: Rng) {
  for column in 0..columns {
    cover = land.cover(column)
    released = @stored[column] / cover.delay * (0.5 + rng.float())
    @stored[column] -= released

    share = released / F64(surface_rows)
    elevation = land.elevation(column)
    for row in elevation..elevation + surface_rows {
      cell = cell_at(column, row)
      dryness = (F64(air.parcel(cell).thirst()) / ample_thirst).clamp(0.0, 1.0)
      air.heat[cell] += to_units(share * (1.0 - cover.wetness))
      air.water[cell] += to_units(share * cover.wetness * dryness)
    }
  }
}

fn to_units(amount: F64) -> Int { amount.round().to_int() else panic("sunshine is finite") }
