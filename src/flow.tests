import ./air { degree, gram }
import ./ground { Ground, Plot }
import ./wind { Lightness }

// Returns the wind after a patch of air in the middle has been held this much warmer than the rest.
pub fn updraft(degrees: Int, land: Ground) -> Wind {
  var lightness: Lightness = [0; cell_count], stirred = Wind.calm()
  for row in 8..12 {
    for column in 46..50 { lightness[cell_at(column, row)] = degrees * degree }
  }

  for _ in 0..10 { stirred.step(lightness, land.terrain()) }
  stirred
}

fn even_air() -> Air {
  Air { heat: [300 * degree; cell_count], water: [0; cell_count] }
}

test "an updraft lifts damp air, and keeps all of its water" {
  var air = even_air()
  air.water[cell_at(48, 10)] = 10 * gram
  rising = updraft(20, Ground {})
  for _ in 0..5 { carry(edit air, rising) }
  expect air.water.sum() == 10 * gram
  expect air.water[cell_at(48, 11)] > gram and air.water[cell_at(48, 9)] == 0
}

test "even a gale leaves evenly warm air even, to a thousandth of a degree" {
  var air = even_air()
  gale = updraft(100, Ground {})
  expect parts_needed(gale) > 1
  carry(edit air, gale)
  expect air.heat.all(heat => (heat - 300 * degree).abs() < degree / 1000)
}

test "nothing is carried into a hill or out of it" {
  var land = Ground {}, air = even_air()
  land.plots[7] = Plot { height: 3 }
  for column in 0..columns {
    for row in 0..land.elevation(column) { air.water[cell_at(column, row)] = gram }
  }

  buried = copy air.water
  carry(edit air, updraft(20, land))
  expect air.water == buried
}

test slope {
  0, 10, 20  => 10
  0, 1, 100  => 2
  100, 1, 0  => -2
  0, 10, 0   => 0
  10, 10, 50 => 0
}

test "an updraft shares its water with the air on both sides" {
  var air = even_air()
  for row in 0..rows { air.water[cell_at(48, row)] = 10 * gram }
  rising = Flow { rightward: [0; cell_count], upward: [whole / 10; cell_count] }
  rising.carry(edit air.water)
  expect air.water[cell_at(47, 10)] == gram / 3 and air.water[cell_at(49, 10)] == gram / 3
}
