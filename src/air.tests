fn summer_parcel(grams: Int, row: Row) -> Parcel {
  Parcel { heat: freezing + 25 * degree, water: grams * gram, row }
}

fn cloud_base(grams: Int) -> Int? {
  List.filled_by(grid.rows, row => summer_parcel(grams, row).cloud()).find_where(cloud => cloud > 0)
}

test "air holds 20 grams at 25 degrees, and none when it's bitterly cold" {
  expect capacity(freezing + 25 * degree) == 20 * gram
  expect capacity(freezing - 60 * degree) == 0
}

test "damper air turns to cloud lower down, and dry air never does" {
  expect cloud_base(21) == 0 and cloud_base(12) == 6 and cloud_base(6) == 12
  expect cloud_base(0) is none
}

test "air that's exactly full is still clear" { expect summer_parcel(20, 0).cloud() == 0 }

test "condensing warms the air, so less than the whole excess becomes cloud" {
  parcel = summer_parcel(23, 0)
  expect gram * 9 / 10 < parcel.cloud() < gram
}

test "damp air is lighter than dry air, and much lighter once it's cloudy" {
  dry = summer_parcel(0, 10).lightness(0)
  expect dry < summer_parcel(6, 10).lightness(0) < dry + 2 * degree
  cloudy = summer_parcel(14, 10)
  expect cloudy.lightness(cloudy.cloud()) > dry + 6 * degree
}

test "as in real air, 5 or 6 grams of vapor are as light as a degree of warmth" {
  warmed = summer_parcel(0, 0).lightness(0) + degree
  expect summer_parcel(5, 0).lightness(0) < warmed < summer_parcel(6, 0).lightness(0)
}

test "cloud is a load, so cloudy air is heavier than clear air that's as warm and as damp" {
  cloudy = summer_parcel(16, 12)
  cloud = cloudy.cloud()
  clear = Parcel { ..cloudy, heat: cloudy.heat + cloud, water: cloudy.water - cloud }
  expect cloud > 3 * gram and clear.cloud() == 0
  expect cloudy.lightness(cloud) == clear.lightness(0) - weight_of(cloud)
}
