import ./air { degree, gram }
import ./climate { Climate }
import ./rain { Drop, drop_in }

fn App.run(edit self, beats: Int) {
  @is_paused = false
  for _ in 0..beats { @tick() }
}

test "a day that's tried again goes the same way, at either speed" {
  var app = App.new(3)
  app.run(100)
  first_try = copy app.sky.air
  app.retry_day()
  expect app.sky.time == 0 and app.is_paused and app.sky.air != first_try
  app.is_fast = true
  app.run(20)
  expect app.sky.air == first_try
}

test "the next day waits at dawn, and keeps the player's work" {
  var app = App.new(3)
  app.cursor = 0
  app.work(:dig_pond)
  app.run(2)
  app.next_day()
  app.tick()
  expect app.day.number == 2 and app.sky.time == 0 and app.ground.plots[0].cover == :pond
  expect app.day.gardens.all(plot => app.ground.plots[plot].cover == :garden)
}

// Returns a game that has this sky over this ground.
pub fn staged(weather: Sky, land: Ground, diary: Diary = Diary {}) -> App {
  App { ..App.new(1), sky: weather, ground: land, diary }
}

test "the game notices outflow on a hilltop" {
  var air = Climate {}.dawn_air()
  drop = drop_in(10, 6, gram, rain.middle)
  var lookout = Lookout {}, diary = Diary { breakthrough: 0 }
  lookout.observe(edit diary, sky.staged(air), ground.valley())
  air.heat[drop.cell()] -= 4 * degree
  var app = App { ..staged(sky.staged(air, [drop]), ground.valley(), diary), lookout }
  app.run(1)
  expect app.diary.outflow == 1
}

// Returns a game one step after this time, when so many drops have just landed on each plot. Its
// gardens should be at indexes 3, 5 and 6.
pub fn drenched(shape: Str, counts: [Size], time: sun.Time = 0) -> App {
  var drops = List<Drop>()
  for plot, count in counts {
    drops.grow_by(count, drop_in(plot * ground.plot_width + 3, 0))
  }

  var app = staged(sky.staged(Climate {}.dawn_air(), drops, time), runoff.shaped(shape))
  app.run(1)
  app
}

test "a garden has a drink once its gauge and its runoff come to 60" {
  (on_hill, in_garden, watered) = each((59, 0, 0), (60, 0, 1), (30, 29, 0), (30, 30, 1), (0, 60, 1))
  app = drenched("111g0gg", [0, 0, on_hill, in_garden])
  expect app.gardens_watered() == watered and app.sky.rain.gauges[..4] == [0, 0, on_hill, in_garden]
}

test "working the ground neither moves water that has landed nor takes it back" {
  var app = drenched("111g0gg", [0, 0, 60, 0, 500])
  for plot in [2, 4] {
    app.cursor = plot
    app.work(each(Work.all))
    app.run(1)
    expect app.runoff.gains[..7] == [0, 0, 0, 60, 0, 0, 0] and app.gardens_watered() == 1
  }
}

test "each dawn clears the runoff and the turns" {
  var app = drenched("000g1gg", [0, 0, 0, 0, 3])
  expect app.runoff.gains[..7] == [0, 0, 0, 2, 0, 1, 0]
  if each(true, false) { app.retry_day() } else { app.next_day() }
  expect runoff.is_as_at_dawn(app.runoff)
}

test "each piece of news is up for a hundred beats, at either speed" {
  diary = Diary { first_cloud: 0, breakthrough: 1 }
  var app = staged(Sky.at_dawn(Climate {}, 1), Ground {}, diary)
  app.is_fast = each(false, true)
  for piece in [news.Piece.sunshine, :puffs] {
    for _ in 0..100 {
      app.run(1)
      expect app.news.piece == piece
    }
  }

  app.run(1)
  expect app.news.piece == :breakthrough
}

test "each dawn starts the news afresh" {
  var app = drenched("000g0gg", [1])
  app.run(110)
  expect app.news == News { piece: :shower, shown_for: 500ms }
  if each(true, false) { app.retry_day() } else { app.next_day() }
  expect app.news == News {} and app.diary == Diary {} and app.lookout == Lookout {}
}
