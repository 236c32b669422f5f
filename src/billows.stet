// The round lumps on a cloud, which are too small for the simulation. They only shape and shade
// cloud that's there, and never add any.
import shading { Vec2, vec2 }
import ./scene { Scene }

// In cells. There's one lump somewhere in each square of a lattice, which creeps upward.
const spacing: F32 = 2.7
const radius: F32 = 2.3
const rise_per_step: F32 = 0.012

// A lump is left out unless there are this many grams of cloud at its center.
const min_cloud: F32 = 0.45

// Returns where this point is on the lump that it's part of, from -1 at the lump's bottom to 1 at
// its top, or none if it's only a wisp between lumps.
pub fn height_on_lump(scene: Scene, point: Vec2) -> F32? {
  lift = vec2(0.0, F32(scene.time) * rise_per_step)
  square = (point - lift) * (1.0 / spacing)
  (left, bottom) = (square.x.floor().to_int_clamped(), square.y.floor().to_int_clamped())

  var nearest = radius, height: F32? = none
  for column in left - 1..=left + 1 {
    for row in bottom - 1..=bottom + 1 {
      center = lump_center(column, row) + lift
      distance = (point - center).length()
      if distance < nearest and scene.spot(center.x, center.y).cloud >= min_cloud {
        (nearest, height) = (distance, (point.y - center.y) / radius)
      }
    }
  }

  height
}

fn lump_center(column: Int, row: Int) -> Vec2 {
  seed = 2 * (row * 1000 + column)
  vec2(F32(column) + shading.random(seed), F32(row) + shading.random(seed + 1)) * spacing
}
