import ./air { gram }

const no_clouds: Layer = [0; grid.cell_count]

fn warming_above(row: Row) -> Int {
  Climate {}.parcel(row + 1).heat - Climate {}.parcel(row).heat
}

test "the dawn air is clear, and lighter in each row than in the one below" {
  expect Climate {}.dawn_air().clouds().all(cloud => cloud == 0)
  for row in 0..rows - 1 {
    expect Climate {}.parcel(row + 1).lightness(0) > Climate {}.parcel(row).lightness(0)
  }
}

test "the lid warms with height far faster than the air below it or above it" {
  expect warming_above(lid_bottom) > 3 * warming_above(lid_bottom - 1)
  expect warming_above(lid_top - 1) > 3 * warming_above(lid_top)
}

test "the wide sky mends the lid, and leaves the heat that's saved below it" {
  dawn = Climate {}.dawn_air()
  var air = copy dawn
  (low, high) = (cell_at(5, 2), cell_at(5, lid_top))
  air.heat[low] += 5 * degree
  air.heat[high] -= 5 * degree
  for _ in 0..2 * mixing_steps { Climate {}.mix_into(edit air, no_clouds) }
  expect air.heat[low] == dawn.heat[low] + 5 * degree
  expect dawn.heat[high] - degree < air.heat[high] < dawn.heat[high]
}

test "warmth that fills a row above the lid is soon spread over the wide sky" {
  dawn = Climate {}.dawn_air()
  var air = copy dawn
  for column in 0..columns { air.heat[cell_at(column, 20)] += 5 * degree }
  for _ in 0..100 { Climate {}.mix_into(edit air, no_clouds) }
  expect 0 < mean(air.heat, 20) - mean(dawn.heat, 20) < degree / 2
}

test "the wide sky gives nothing to air that's like its own" {
  dawn = Climate {}.dawn_air()
  var air = copy dawn
  Climate {}.mix_into(edit air, no_clouds)
  expect air == dawn
}

test "the wide sky slowly evens out the damp above the lid, and leaves the damp below it" {
  dawn = Climate {}.dawn_air()
  var air = copy dawn
  for (row, grams) in [(5, -1), (18, -1), (20, 1)] {
    for column in 0..columns { air.water[cell_at(column, row)] += grams * gram }
  }

  for _ in 0..100 { Climate {}.mix_into(edit air, no_clouds) }
  left = [5, 18, 20].map(row => (mean(air.water, row) - mean(dawn.water, row)) * 100 / gram)
  expect left[0] == -100 and -50 < left[1] < -20 and 80 < left[2] < 95
}
