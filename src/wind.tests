import ./ground { Ground, Plot }

const flat = Ground {}.terrain()

// The air is layered, with one patch in the middle that differs from the rest of its rows.
fn with_patch(background_degrees: Int, patch_degrees: Int) -> Lightness {
  var lightness: Lightness = [0; grid.cell_count]
  for row in 0..rows {
    for column in 0..columns {
      is_patch = 46 <= column < 50 and 8 <= row < 12
      degrees = if is_patch { patch_degrees } else { background_degrees }
      lightness[cell_at(column, row)] = (degrees + row) * air.degree
    }
  }

  lightness
}

fn wind_after(lightness: Lightness, terrain: Terrain) -> Wind {
  var wind = Wind.calm()
  for _ in 0..5 { wind.step(lightness, terrain) }
  wind
}

test "the same air rises among colder air, and sinks among warmer air" {
  expect wind_after(with_patch(298, 300), flat).velocity(48, 10).1 > 0.01
  expect wind_after(with_patch(302, 300), flat).velocity(48, 10).1 < -0.01
}

test "air that matches its neighbors stays put, however hot it is, even beside a hill" {
  var land = Ground {}
  land.plots[3] = Plot { height: 3 }
  degrees = each(250, 300, 350)
  expect wind_after(with_patch(degrees, degrees), land.terrain()).stream.all(value => value == 0.0)
}

test "the wind is exactly the same if whole rows are warmer or colder" (
  degrees: [i8; rows],
  land: Ground,
) {
  usual = with_patch(298, 300)
  var warmed = copy usual
  for cell in 0..grid.cell_count { warmed[cell] += Int(degrees[cell / columns]) * air.degree }
  expect wind_after(warmed, land.terrain()).stream == wind_after(usual, land.terrain()).stream
}

test "a rising bubble draws air in below, spreads it above, and lowers it on both sides" {
  wind = wind_after(with_patch(298, 300), flat)
  expect wind.velocity(45, 7).0 > 0.0 and wind.velocity(50, 7).0 < 0.0
  expect wind.velocity(45, 12).0 < 0.0 and wind.velocity(50, 12).0 > 0.0
  expect wind.velocity(43, 10).1 < 0.0 and wind.velocity(52, 10).1 < 0.0
}

test "a hill that's raised in a wind has no wind inside it" {
  var wind = wind_after(with_patch(298, 300), flat), land = Ground {}
  land.plots[7] = Plot { height: 3 }
  wind.step(with_patch(298, 300), land.terrain())
  for column in 0..columns {
    for row in 0..land.elevation(column) { expect wind.velocity(column, row) == (0.0, 0.0) }
  }
}
