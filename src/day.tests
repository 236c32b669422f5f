test "a day has its three gardens, and the rest of the ground is kept" (
  seed: Int,
  number: Number,
  before: Ground,
) {
  today = Day.of(seed, number)
  var land = copy before
  today.plant(edit land)
  expect land.plots.count(plot => plot.cover is :garden) == 3
  for index, plot in before.plots {
    if not today.gardens.has(index) and plot.cover != :garden { expect land.plots[index] == plot }
  }
}

test "the gardens get farther apart" {
  spans = [1, 2, 6, 100]
    .map(number => Day.of(5, number))
    .map(today => today.gardens[2] - today.gardens[0])
  expect spans == [3, 4, 8, 8]
}

test "only a garden's own water gives it a drink" {
  today = Day { number: 1, gardens: [2, 3, 5], climate: Climate {}, seed: 0 }
  expect today.gardens_watered([900, 900, 59, 60, 900, 61, 900, 0, 0, 0, 0, 0, 0, 0, 0, 0]) == 2
}

test "a later day's lid is at most half a degree warmer than the first's" (
  seed: Int,
  number: Number,
) {
  extra = Day.of(seed, number).climate.lid_warmth - Day.of(seed, 1).climate.lid_warmth
  expect 0 <= extra <= air.degree / 2
}
