import shading
import ./air { degree }
import ./billows
import ./palette { Palette }

// A scene at noon, with this much cloud in columns 40 to 49 of rows 20 to 29.
fn scene_with_cloud(grams: F32) -> Scene {
  spots = List.filled_by(grid.cell_count, cell => {
    is_inside = 40 <= cell % columns < 50 and 20 <= cell / columns < 30
    Spot {
      cloud: if is_inside { grams } else { 0.0 },
      rain: 0.0,
      light: 1.0,
      warmth: 0.0,
      lid: 0.0,
    }
  })

  Scene { spots, land: Ground {}, time: sun.dusk / 2 }
}

test "cloud is painted in the cloudy cells, and in no others" {
  (cloudy, clear) = (scene_with_cloud(3.0), scene_with_cloud(0.0))
  colors = Palette.at(cloudy.time, 1.0, 1.0)
  for column in 30..60 {
    for row in 15..33 {
      (x, y) = (F32(column) + 0.5, F32(row) + 0.5)
      is_painted = colors.color(cloudy, x, y) != colors.color(clear, x, y)
      expect is_painted == (40 <= column < 50 and 20 <= row < 30)
    }
  }
}

test "thick cloud has lumps, and thin cloud is only a wisp" {
  middle = shading.vec2(45.0, 25.0)
  expect billows.height_on_lump(scene_with_cloud(3.0), middle) is not none
  expect billows.height_on_lump(scene_with_cloud(0.2), middle) is none
}

test "on any ground, air looks warm or cold only if it differs from the open air beside it" (
  land: Ground,
  column: grid.Column,
) {
  var air = sky.warmed_above(land, 3 * degree)
  expect Scene.of(sky.staged(air), land).spots.all(spot => spot.warmth == 0.0)

  (cell, degrees) = (cell_at(column, land.elevation(column)), each(-1, 1))
  air.heat[cell] += degrees * degree
  warmth = Scene.of(sky.staged(air), land).spots[cell].warmth
  expect 0.8 < warmth * F32(degrees) <= 1.0
}
