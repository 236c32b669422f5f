// The time of day, and the sunshine that gets through the clouds.
import math { pi }
import ./air { Layer }
import ./grid { Column, Row, cell_at, columns, rows }
import ./ground { Terrain }

const dawn_hour = 6
const dusk_hour = 20
pub const steps_per_hour = 240
pub const dusk = (dusk_hour - dawn_hour) * steps_per_hour

// Steps of the simulation since dawn.
pub type Time = Int where 0 <= it <= dusk

// At dawn and dusk, a ray crosses this many columns for each row that it falls.
const max_slant = 0.8

// A cell with this much cloud stops half of the light that enters it.
const halving_cloud = air.gram * 55 / 10

// The share of daylight that's scattered from the whole sky, and so reaches the deepest shade.
const skylight = 0.15

pub fn clock(time: Time) -> Text {
  minutes = time * 60 / steps_per_hour
  "{(dawn_hour + minutes / 60).zero_pad(2)}:{(minutes % 60).zero_pad(2)}"
}

// Returns how much of the day has gone, from 0 to 1.
pub fn progress(time: Time) -> F64 { F64(time) / F64(dusk) }

// Returns how high the sun is, from 0 at dawn and dusk to 1 in the middle of the day.
pub fn height(time: Time) -> F64 { (pi * progress(time)).sin() }

// The share of the sun's light that reaches each cell.
pub type Light = [F64; grid.cell_count]

// Follows the rays down from the top. The sun rises on the left, so morning shadows fall rightward.
pub fn light(clouds: Layer, terrain: Terrain, time: Time) -> Light {
  slant = max_slant * (pi * progress(time)).cos()
  var reaching: Light = [0.0; grid.cell_count], rays = [1.0; columns]
  for row in reverse 0..rows {
    drift = (slant * F64(rows - row)).round().to_int() else panic("the slant is finite")
    for ray in 0..columns {
      cell = cell_at(grid.wrap(ray + drift), row)
      reaching[cell] = skylight + (1.0 - skylight) * rays[ray]
      if not ground.is_earth(terrain, cell) {
        rays[ray] *= F64(halving_cloud) / F64(halving_cloud + clouds[cell])
      }
    }
  }

  reaching
}
