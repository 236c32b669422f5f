import ./air { degree, gram }
import ./ground { Plot }

const noon = sun.dusk / 2

// Returns the heat and the water that one plot gives to the air in 200 steps.
fn output(plot: Plot, light: F64, grams: Int = 0) -> (Int, Int) {
  var land = Ground {}, earth = Soil.cold(), rng = random.new(1)
  var air = Air { heat: [298 * degree; grid.cell_count], water: [grams * gram; grid.cell_count] }

  land.plots[0] = plot
  for _ in 0..200 {
    earth.soak(land, [light; grid.cell_count], noon)
    earth.release(edit air, land, edit rng)
  }

  cell = cell_at(2, land.elevation(2))
  (air.heat[cell] - 298 * degree, air.water[cell] - grams * gram)
}

test "fields give the most heat, and ponds the most water" {
  field = output(Plot { cover: :field }, 1.0)
  meadow = output(Plot { cover: :meadow }, 1.0)
  pond = output(Plot { cover: :pond }, 1.0)
  expect field.0 > meadow.0 > pond.0 and pond.1 > meadow.1 > field.1
}

test "shade cools a field, and a hill warms it" {
  level = output(Plot { cover: :field }, 1.0).0
  expect output(Plot { cover: :field }, 0.3).0 < level / 2
  expect output(Plot { cover: :field, height: 2 }, 1.0).0 > level
}

test "a pond doesn't evaporate into air that's already full" {
  expect output(Plot { cover: :pond }, 1.0, grams: 25).1 == 0
}

test "the ground gives dry air just the sunshine that it soaked up, as heat or as vapor" (
  land: Ground,
) {
  var earth = Soil.cold(), rng = random.new(1)
  var air = Air { heat: [310 * degree; grid.cell_count], water: [0; grid.cell_count] }
  for _ in 0..1000 { earth.soak(land, [1.0; grid.cell_count], noon) }
  (stored, held) = (earth.stored.sum(), air.heat.sum())
  earth.release(edit air, land, edit rng)

  // Each cell's heat and water are rounded to whole units.
  given = air.heat.sum() - held + air.water.sum()
  expect given > 0
  expect (stored - earth.stored.sum() - F64(given)).abs() <= F64(surface_rows * columns)
}
