import ./ground { Ground }

const flat = Ground {}.terrain()

test clock {
  0    => "06:00"
  1803 => "13:30"
  dusk => "20:00"
}

// Returns the columns of the ground that one cell of cloud shades.
fn shaded_columns(time: Time) -> List<Int> {
  var clouds: Layer = [0; grid.cell_count]
  clouds[cell_at(48, 10)] = air.gram
  reaching = light(clouds, flat, time)
  List.filled_by(columns, column => column).filter(column => reaching[column] < 1.0)
}

test "a cloud's shadow swings from right to left as the day goes by" {
  expect shaded_columns(0) == [56] and shaded_columns(dusk / 2) == [48]
  expect shaded_columns(dusk) == [40]
}

test "a thick cloud is lit on top, and leaves only skylight below" {
  reaching = light([2 * air.gram; grid.cell_count], flat, dusk / 2)
  expect reaching[cell_at(0, rows - 1)] == 1.0 and reaching[0].is_near(skylight, 0.001)
}
