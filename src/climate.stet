// The wide sky around the slice: how warm and how damp it is at each height.
//
// The numbers here, and those for the ground and the rain, were tuned together by running many
// days. test/days.stet checks the kind of weather that they're meant to give.
import ./air { Air, Amount, Layer, Parcel, degree }
import ./grid { Row, cell_at, columns, rows }

// The lid is the warm layer in these rows. The air in it gets sharply lighter with height.
pub const lid_bottom = 12
pub const lid_top = 15

// Above this row the air is warmer still, so a storm's top spreads out into an anvil.
const tropopause = 32
const anvil_bottom = 28

const dawn_heat = air.freezing + degree * 265 / 10
const dawn_water = air.gram * 127 / 10

// How much the heat grows with each row.
const warming_below_lid = degree * 49 / 100
const warming_above_lid = degree * 48 / 100
const warming_above_tropopause = 5 * degree

// A cell trades one part in this many with the wide sky in each step. That mends the lid after a
// storm, and lets old cloud fade. The air below the lid keeps all that it's given.
const mixing_steps = 800
const anvil_mixing_steps = 220

// The air that sinks around a storm gets warm and dry. In so narrow a slice that would smother the
// storm at once, so it's spread over the wide sky in about this many steps.
const warmth_spreading_steps = 36
const dryness_spreading_steps = 100

pub data Climate { lid_warmth: Amount = degree * 77 / 10 }

// Returns the undisturbed air in this row.
pub fn Climate.parcel(self, row: Row) -> Parcel {
  heat = dawn_heat
    + rows_within(row, 0, lid_bottom) * warming_below_lid
    + rows_within(row, lid_bottom, lid_top) * @lid_warmth / (lid_top - lid_bottom)
    + rows_within(row, lid_top, tropopause) * warming_above_lid
    + rows_within(row, tropopause, rows) * warming_above_tropopause
  full = air.capacity(Parcel { heat, water: 0, row }.temperature(0))
  Parcel { heat, water: min(full * percent_humidity(row) / 100, dawn_water), row }
}

fn percent_humidity(row: Row) -> Int {
  if row <= lid_bottom { 93 } else if row <= tropopause { 87 } else { 20 }
}

fn rows_within(row: Row, bottom: Int, top: Int) -> Int { row.clamp(bottom, top) - bottom }

pub fn Climate.dawn_air(self) -> Air {
  var air = Air { heat: [0; grid.cell_count], water: [0; grid.cell_count] }
  for row in 0..rows {
    parcel = @parcel(row)
    for column in 0..columns {
      air.heat[cell_at(column, row)] = parcel.heat
      air.water[cell_at(column, row)] = parcel.water
    }
  }

  air
}

// Mixes the upper air with the wide sky for one step.
pub fn Climate.mix_into(self, edit air: Air, clouds: Layer) {
  for row in lid_top - 1..rows { spread_sinking_air(edit air, clouds, @parcel(row)) }
  for row in lid_bottom + 1..rows {
    outside = @parcel(row)
    steps = if row >= anvil_bottom { anvil_mixing_steps } else { mixing_steps }
    for cell in row * columns..(row + 1) * columns {
      air.heat[cell] -= (air.heat[cell] - outside.heat) / steps
      air.water[cell] -= (air.water[cell] - outside.water) / steps
    }
  }
}

// Every cell in the row loses the same heat and gains the same water. That favors cloudy cells, in
// which more water condenses and gives some of the heat back.
fn spread_sinking_air(edit air: Air, clouds: Layer, outside: Parcel) {
  row = outside.row
  warmth = max(mean(air.heat, row) + mean(clouds, row) - outside.heat, 0)
  dryness = max(outside.water - mean(air.water, row), 0)
  for cell in row * columns..(row + 1) * columns {
    air.heat[cell] -= warmth / warmth_spreading_steps
    air.water[cell] += dryness / dryness_spreading_steps
  }
}

// This is only for rows above the highest hill. Lower down, see `ground.open_mean`.
fn mean(layer: Layer, row: Row) -> Int { layer[row * columns..(row + 1) * columns].sum() / columns }
