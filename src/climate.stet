// The wide sky around the slice: how warm and how damp it is at each height.
import ./air { Air, Amount, Parcel, degree }
import ./grid { Row, cell_at, columns, rows }

// The lid is the warm layer in these rows. The air in it gets sharply lighter with height.
pub const lid_bottom = 11
pub const lid_top = 14

// Above this row the air is warmer still, so a storm's top spreads out into an anvil.
const tropopause = 32

const dawn_heat = air.freezing + 21 * degree

// From the lid up, each cell trades one part in this many with the wide sky in each step. That
// mends the lid after a storm, and lets old cloud fade.
const mixing_steps = 500

pub data Climate { lid_warmth: Amount = 6 * degree }

// Returns the undisturbed air in this row.
pub fn Climate.parcel(self, row: Row) -> Parcel {
  heat = dawn_heat
    + rows_within(row, 0, lid_bottom) * degree / 2
    + rows_within(row, lid_bottom, lid_top) * @lid_warmth / (lid_top - lid_bottom)
    + rows_within(row, lid_top, tropopause) * degree * 45 / 100
    + rows_within(row, tropopause, rows) * degree * 4
  percent_humidity = if row <= lid_bottom {
    55 + 2 * row
  } else if row <= tropopause {
    55
  } else {
    20
  }

  full = air.capacity(Parcel { heat, water: 0, row }.temperature(0))
  Parcel { heat, water: full * percent_humidity / 100, row }
}

fn rows_within(row: Row, bottom: Int, top: Int) -> Int { row.clamp(bottom, top) - bottom }

pub fn Climate.dawn_air(self) -> Air {
  var sky = Air { heat: [0; grid.cell_count], water: [0; grid.cell_count] }
  for row in 0..rows {
    parcel = @parcel(row)
    for column in 0..columns {
      sky.heat[cell_at(column, row)] = parcel.heat
      sky.water[cell_at(column, row)] = parcel.water
    }
  }

  sky
}

// Mixes the upper air with the wide sky for one step.
pub fn Climate.mix_into(self, edit sky: Air) {
  for row in lid_bottom..rows {
    outside = @parcel(row)
    for column in 0..columns {
      cell = cell_at(column, row)
      sky.heat[cell] -= (sky.heat[cell] - outside.heat) / mixing_steps
      sky.water[cell] -= (sky.water[cell] - outside.water) / mixing_steps
    }
  }
}
