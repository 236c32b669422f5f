// What there is to see at any point of the sky, between the cells as well as in them. Positions are
// in cells, from the bottom left.
import ./air
import ./climate
import ./grid { Cell, cell_at, columns, rows }
import ./ground { Cover, Ground }
import ./sky { Sky }
import ./sun

pub data Spot {
  cloud: F32,   // grams
  rain: F32,    // grams
  light: F32,   // the share of the sun's light that gets here
  warmth: F32,  // degrees above the open air in its row
  lid: F32,     // 1 inside the lid, and 0 away from it
}

Spot is vector

pub type Scene { spots: List<Spot>, land: Ground, pub readonly time: sun.Time }

pub fn Scene.of(weather: Sky, land: Ground) -> Scene {
  // Each spot has its own cell's cloud and rain. Earth has those of the air just above the ground.
  claim result.spots.size == grid.cell_count
  claim every cell, spot in result.spots {
    shown = cell + max(land.elevation(cell % columns) - cell / columns, 0) * columns
    identical(spot.cloud, F32(weather.clouds[shown]) / F32(air.gram))
      and identical(spot.rain, F32(weather.rain.load()[shown]) / F32(air.gram))
  }

  terrain = land.terrain()
  light = sun.light(weather.clouds, terrain, weather.time)
  mean_heats =
    List.filled_by(rows, row => ground.open_mean(terrain, row, cell => cell_heat(weather, cell)))
  rain = weather.rain.load()
  lid = (
    weather.climate.parcel(climate.lid_bottom).heat,
    weather.climate.parcel(climate.lid_top).heat,
  )

  var spots = List<Spot>()
  for row in 0..rows {
    for column in 0..columns {
      // A cell of earth takes after the air above it, so that a hill has no halo.
      cell = cell_at(column, max(row, land.elevation(column)))
      heat = cell_heat(weather, cell)
      usual = mean_heats[cell / columns] else panic("the cell is open air")
      spots.push(Spot {
        cloud: F32(weather.clouds[cell]) / F32(air.gram),
        rain: F32(rain[cell]) / F32(air.gram),
        light: F32(light[cell]),
        warmth: F32(heat - usual) / F32(air.degree),
        lid: if row >= climate.lid_bottom - 2 { lid_strength(heat, lid.0, lid.1) } else { 0.0 },
      })
    }
  }

  Scene { spots, land, time: weather.time }
}

fn cell_heat(weather: Sky, cell: Cell) -> Int { weather.air.heat[cell] + weather.clouds[cell] }

// The lid is drawn wherever its air has gone, so it bulges over a bubble and tears around a storm.
fn lid_strength(heat: Int, bottom: Int, top: Int) -> F32 {
  depth = F32(heat - bottom) / F32(top - bottom)
  max(1.0 - (depth - 0.62).abs() / 0.36, 0.0)
}

pub fn Scene.spot(self, x: F32, y: F32) -> Spot {
  (left, across) = between_centers(x)
  (bottom, up) = between_centers(y)
  below = @nearest(left, bottom) * (1.0 - across) + @nearest(left + 1, bottom) * across
  above = @nearest(left, bottom + 1) * (1.0 - across) + @nearest(left + 1, bottom + 1) * across
  below * (1.0 - up) + above * up
}

// Returns what a pixel that's this tall shows, if its middle is here. The lid may be thinner than a
// pixel, so it shows if it's in any row that the pixel covers.
pub fn Scene.pixel(self, x: F32, y: F32, height: F32) -> Spot {
  var seen = @spot(x, y)
  for row in between_centers(y - height / 2.0).0 + 1..=between_centers(y + height / 2.0).0 {
    seen.lid = max(seen.lid, @spot(x, F32(row) + 0.5).lid)
  }

  seen
}

fn Scene.nearest(self, column: Int, row: Int) -> Spot {
  @spots[cell_at(grid.wrap(column), row.clamp(0, rows - 1))]
}

// Returns the last cell whose center is before this position, and how far past that center it is.
fn between_centers(position: F32) -> (Int, F32) {
  whole = (position - 0.5).floor()
  (whole.to_int_clamped(-columns, columns), position - 0.5 - whole)
}

pub fn Scene.cover(self, x: F32) -> Cover { @land.cover(x.to_int_clamped(0, columns - 1)) }

// Returns the height of the ground, with its steps smoothed into slopes.
pub fn Scene.surface(self, x: F32) -> F32 {
  if @cover(x) is :pond { return 0.0 }
  (left, across) = between_centers(x)
  F32(@land.elevation(grid.wrap(left))) * (1.0 - across)
    + F32(@land.elevation(grid.wrap(left + 1))) * across
}
