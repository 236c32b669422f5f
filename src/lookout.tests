import extra/tui
import ./air { degree, gram }
import ./climate { Climate }
import ./grid
import ./picture
import ./rain { Drop, drop_in }
import ./runoff { Runoff }

// Returns what one look at this sky notes, over flat ground.
fn noticed_in(weather: Sky) -> Diary {
  var lookout = Lookout {}, diary = Diary {}
  lookout.observe(edit diary, weather, Ground {})
  diary
}

test "a clear sky has no milestones" { expect noticed_in(Sky.at_dawn(Climate {}, 1)) == Diary {} }

test "the first drop in a gauge is noted when it lands, even under a clear sky" {
  drops = [0.25, 0.75].map(height => drop_in(0, 0, gram, (0.0, height)))
  var weather = sky.staged(Climate {}.dawn_air(), drops)
  var lookout = Lookout {}, diary = Diary {}
  for _ in 0..5 {
    weather.step(Ground {})
    lookout.observe(edit diary, weather, Ground {})
  }

  expect weather.rain.gauges.sum() == 2 and diary == Diary { first_drop: 2 }
}

test "cold outflow is noticed in a valley that has warmed since dawn" {
  var air = sky.warmed_above(ground.valley(), 6 * degree)
  var lookout = Lookout {}, diary = Diary { breakthrough: 5 }
  lookout.observe(edit diary, sky.staged(air), ground.valley())
  air.heat[grid.cell_at(48, 0)] -= 4 * degree
  drop = drop_in(48, 0, place: rain.middle)
  lookout.observe(edit diary, sky.staged(air, [drop], time: 9), ground.valley())
  expect diary.outflow == 9
}

type Warming = Int where 0 <= it <= 10 * degree

test "on any ground, air that rain has just chilled is outflow only if it's far colder than its row" (
  land: Ground,
  column: grid.Column,
  warming: Warming,
) {
  (chill, is_outflow) = each((3 * degree, true), (degree * 3 / 2, false))
  drop = drop_in(column, land.elevation(column), place: rain.middle)
  var air = sky.warmed_above(land, warming)
  var lookout = Lookout {}, diary = Diary { breakthrough: 5 }
  lookout.observe(edit diary, sky.staged(air), land)
  air.heat[drop.cell()] -= chill
  lookout.observe(edit diary, sky.staged(air, [drop], time: 9), land)
  expect (diary.outflow is not none) == is_outflow
}

test "a puff that bulges past the lid is no breakthrough, and a tower is" {
  (top, is_free) = each((climate.lid_top + 4, false), (climate.lid_top + 10, true))
  cloudy = sky.air_with_cloud(gram, (column, row) => column == 48 and 8 <= row <= top)
  diary = noticed_in(sky.staged(cloudy, time: 9))
  expect diary.first_cloud == 9 and (diary.breakthrough is not none) == is_free
}

// Returns whether a window of 80 by 24 shows any cloud with three rows between it and the lid.
fn shows_high_cloud(weather: Sky) -> Bool {
  var frame = tui.Frame.new((80, 19))
  picture.draw(edit frame, weather, Ground {}, Runoff.dry(), :no_color)
  rows = frame.text().lines().map(row => "{row}")
  lid = rows.find_where(row => row.contains("-".repeat(20))) else panic("there's no lid")
  rows[..lid - 3].any(row => ["░", "▒", "▓", "█"].any(glyph => row.contains(glyph)))
}

type Extent = Int where 1 <= it <= 6
type Halvings = Int where 0 <= it <= 8

test "a breakthrough can be seen well above the lid, and a solid cloud up there is one" (
  left: grid.Column,
  width: Extent,
  depth: Extent,
  halvings: Halvings,
) {
  for top in climate.lid_bottom..grid.rows {
    cloudy = sky.air_with_cloud(
      gram >> halvings,
      (column, row) => grid.wrap(column - left) < width and top - depth < row <= top,
    )
    weather = sky.staged(cloudy, time: 9)
    diary = noticed_in(weather)
    if diary.breakthrough is not none { expect shows_high_cloud(weather) }
    if halvings <= 1 and min(width, depth) > 1 and top >= climate.lid_top + 10 {
      expect diary.breakthrough == 9
    }
  }
}

test "cold, rainy air isn't outflow until it reaches the ground" {
  var air = Climate {}.dawn_air()
  var lookout = Lookout {}, diary = Diary { breakthrough: 5 }
  drop = drop_in(48, 3)
  lookout.observe(edit diary, sky.staged(air), Ground {})
  air.heat[drop.cell()] -= 4 * degree
  lookout.observe(edit diary, sky.staged(air, [drop], time: 9), Ground {})
  expect diary.outflow is none
}

type Chill = Int where 3 * degree <= it <= 6 * degree
type LowRow = Int where 0 <= it < climate.lid_bottom

test "outflow is cold air that rain has just brought down, wherever that rain dries up" (
  land: Ground,
  column: grid.Column,
  chill: Chill,
  lowest_row: LowRow,
  has_been_lying: Bool,
  has_rain: Bool,
  has_cloud: Bool,
) {
  var air = Climate {}.dawn_air()
  var lookout = Lookout {}, diary = Diary { breakthrough: 5 }
  if has_cloud { air.water[grid.cell_at(column, 20)] = 20 * gram }
  lookout.observe(edit diary, sky.staged(air), land)

  air.heat[grid.cell_at(column, land.elevation(column))] -= chill
  if has_been_lying {
    calm = sky.staged(air)
    for _ in 0..sun.steps_per_hour { lookout.observe(edit diary, calm, land) }
  }

  drop = drop_in(column, max(lowest_row, land.elevation(column)), place: rain.middle)
  drops: List<Drop> = if has_rain { [drop] } else { [] }
  lookout.observe(edit diary, sky.staged(air, drops, time: 9), land)
  expect (diary.outflow is not none) == (has_rain and not has_been_lying)
}
