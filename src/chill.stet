// Tells a storm's cold outflow from air that has merely been lying cool.
import ./air
import ./climate
import ./grid { Column }
import ./ground { Ground }
import ./sky { Sky }
import ./sun

// Outflow is at least this much colder than the open air in its row, and than its own cell has been
// lately.
const below_its_row = 2 * air.degree
const below_its_past = air.degree

// In each step, a cell's average moves one part in this many toward its heat.
const memory_steps = sun.steps_per_hour / 2

// The heat that each cell below the lid has had lately, on average. It's empty at dawn.
pub data RecentHeat { means: List<Int> = [] }

pub fn RecentHeat.record(edit self, weather: Sky) {
  heats = weather.air.heat[..climate.lid_bottom * grid.columns]
  if @means.is_empty() { @means = heats.map(heat => Int(heat)) }
  for cell, heat in heats { @means[cell] += (heat - @means[cell]) / memory_steps }
}

// The rain needn't land. It only shows that the cold is a storm's, and not a leveled hill's, say.
pub fn RecentHeat.shows_outflow(self, weather: Sky, land: Ground) -> Bool {
  weather.rain.drops.any(drop => {
    drop.row() < climate.lid_bottom and @is_newly_cold(drop.column(), weather, land)
  })
}

// This is about the air that's on the ground.
fn RecentHeat.is_newly_cold(self, column: Column, weather: Sky, land: Ground) -> Bool {
  row = land.elevation(column)
  heat = weather.air.heat[grid.cell_at(column, row)]
  if heat > @means[grid.cell_at(column, row)] - below_its_past { return false }

  usual = ground.open_mean(land.terrain(), row, cell => weather.air.heat[cell])
    else panic("the air on the ground is open")
  heat <= usual - below_its_row
}
