import ./air
import ./rain { Drop }

fn App.run(edit self, beats: Int) {
  @is_paused = false
  for _ in 0..beats { @tick() }
}

test "a day that's tried again goes the same way, at either speed" {
  var app = App.new(3)
  app.run(100)
  first_try = copy app.sky.air
  app.retry_day()
  expect app.sky.time == 0 and app.is_paused and app.sky.air != first_try
  app.is_fast = true
  app.run(20)
  expect app.sky.air == first_try
}

test "the next day waits at dawn, and keeps the player's work" {
  var app = App.new(3)
  app.cursor = 0
  app.work(:dig_pond)
  app.run(2)
  app.next_day()
  app.tick()
  expect app.day.number == 2 and app.sky.time == 0 and app.ground.plots[0].cover == :pond
  expect app.day.gardens.all(plot => app.ground.plots[plot].cover == :garden)
}

// Returns a game that has this sky over this ground.
pub fn staged(weather: Sky, land: Ground, diary: Diary = Diary {}) -> App {
  App { ..App.new(1), sky: weather, ground: land, diary }
}

test "the game notices outflow on a hilltop" {
  var weather = sky.air_with_cloud(air.gram, (_, row) => row == 20)
  drop = Drop { x: 10 * rain.fine, y: 7 * rain.fine - 1, water: air.gram }
  weather.heat[drop.cell()] -= 4 * air.degree
  var app = staged(sky.staged(weather, [drop]), ground.valley(), Diary { breakthrough: 0 })
  app.run(1)
  expect app.diary.outflow == 1
}
