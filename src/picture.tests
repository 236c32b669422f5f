import ./air { Air }
import ./climate { Climate }
import ./ground { Plot }
import ./runoff { runoff_from, shaped }
import ./sun

const noon = sun.dusk / 2

fn clear_sky(time: sun.Time) -> Sky { sky.staged(Climate {}.dawn_air(), time: time) }

fn drawn(
  weather: Sky,
  size: (Int, Int),
  support: ColorSupport,
  land: Ground = Ground {},
  runoff: Runoff = Runoff.dry(),
) -> Frame {
  var frame = Frame.new(size)
  draw(edit frame, weather, land, runoff, support)
  frame
}

// Returns the color of each character's lower half, row by row.
fn backgrounds(frame: Frame) -> List<tui.Color> {
  frame.runs()
    .flat_map(row => row.flat_map(run => List.filled(run.text.char_count(), run.style.background)))
}

fn channels(color: tui.Color) -> (u8, u8, u8) {
  :rgb(red, green, blue) = color else panic("it has no color")
  (red, green, blue)
}

fn color_at(frame: Frame, column: Int, row: Int) -> (u8, u8, u8) {
  channels(backgrounds(frame)[row * frame.columns + column])
}

test "a pond is blue, a meadow is green, and a hill stands up into the sky" {
  var land = Ground {}
  land.plots[2] = Plot { cover: :pond }
  land.plots[8] = Plot { cover: :field, height: 3 }
  frame = drawn(clear_sky(0), (80, 20), :true_color, land)
  (pond, meadow) = (color_at(frame, 12, 19), color_at(frame, 22, 19))
  expect pond.2 > pond.1 > pond.0 and meadow.1 > max(meadow.0, meadow.2)
  expect color_at(frame, 42, 17).0 < 80 and color_at(frame, 22, 17).0 > 120
}

test "with no colors, the lid, the sun and the ground are drawn in characters" {
  var land = Ground {}
  land.plots[2] = Plot { cover: :pond }
  land.plots[3] = Plot { cover: :field, height: 3 }
  text = drawn(clear_sky(0), (80, 19), :no_color, land).text()
  expect text.contains("-".repeat(80)) and text.contains("**") and not text.contains("▀")
  expect text.lines()[17].contains("===")
  expect text.lines()[18].starts_with(`""""""""""~~~~~====="""""`)
}

test "the sun is on the left at 06:50, and on the right at 19:10" {
  fifty_minutes = 50 * sun.steps_per_hour / 60
  (time, is_left) = each((fifty_minutes, true), (sun.dusk - fifty_minutes, false))
  frame = drawn(clear_sky(time), (80, 19), :no_color)
  columns = frame.text().lines().filter_map(line => line.find('*'))
  expect not columns.is_empty() and columns.all(column => (column < 40) == is_left)
}

test "with 256 colors, only those are used" {
  runs = drawn(clear_sky(0), (80, 19), :ansi256).runs().flat_map(row => row)
  expect runs.all(run => run.style.background is :numbered(_))
}

test "it can be drawn at any size" {
  size = each((0, 0), (1, 1), (0, 5), (7, 0), (3, 70), (250, 2))
  expect drawn(clear_sky(0), size, each(ColorSupport.all)).rows == size.1
}

fn dawn_scene() -> Scene { Scene.of(clear_sky(0), Ground {}) }

test "a drop is drawn over the plot whose gauge will count it" {
  var marks = Marks()
  on_edge = rain.drop_in(6, 5)
  for drop in [Drop { ..on_edge, x: on_edge.x - 1 }, on_edge] {
    mark_drop(edit marks, Frame.new((80, 20)), dawn_scene(), drop)
  }

  expect marks.keys() == [(4, 16), (5, 16)]
}

test "a bolt has one stroke in each row, down to the ground, even at the edge of the sky" {
  var marks = Marks()
  bolt = Bolt { column: each(0, 48, 95), seed: each(1, 2, 3) }
  mark_bolt(edit marks, Frame.new((80, 20)), dawn_scene(), bolt)
  expect marks.keys().map(((_, row)) => row) == [9, 10, 11, 12, 13, 14, 15, 16, 17, 18]
}

// A block of cloud that's 16 cells wide and 6 high. It may go round the right edge.
data Block { left: grid.Column, bottom: grid.Row, grams: Int }

// Returns how many cells a point is from the block's nearest side. It's negative outside the block.
fn Block.depth(self, x: F64, y: F64) -> F64 {
  from_middle = (x - F64(@left + 8)).abs()
  across = min(from_middle, F64(grid.columns) - from_middle)
  min(8.0 - across, 3.0 - (y - F64(@bottom + 3)).abs())
}

// Returns the dawn air with this cloud in it. It's no warmer, so only the cloud and its shade show.
fn Block.in_air(self) -> Air {
  sky.air_with_cloud(
    @grams * air.gram,
    (column, row) => grid.wrap(column - @left) < 16 and @bottom <= row < @bottom + 6,
  )
}

fn hue(color: tui.Color) -> F64 { F64(channels(color).0) / F64(channels(color).2) }

// Returns whether each character looks like cloud, row by row.
fn cloud_seen(weather: Sky, size: (Int, Int), support: ColorSupport) -> List<Bool> {
  frame = drawn(weather, size, support)
  match support {
    :true_color => {
      // Shade only dims the blue sky, but cloud turns it white or gray.
      clear = backgrounds(drawn(clear_sky(noon), size, support))
      colors = backgrounds(frame)
      List.filled_by(colors.size, at => hue(colors[at]) > hue(clear[at]) + 0.1)
    }
    :ansi256 => backgrounds(frame).map(color => color is :numbered(153 | 231 | 244 | 251))
    :ansi16 | :no_color | :plain => frame.text()
      .lines()
      .flat_map(line => line.pad_end(size.0).char_list().map(glyph => glyph is '░'..='▓' | '█'))
  }
}

test "on any terminal, cloud is drawn where the sky has it, and nowhere else" {
  block = each(
    Block { left: 10, bottom: 4, grams: 1 },
    Block { left: 60, bottom: 18, grams: 6 },
    Block { left: 90, bottom: 26, grams: 2 },
  )
  (width, height) = each((80, 20), (48, 14), (130, 30))
  seen = cloud_seen(sky.staged(block.in_air(), time: noon), (width, height), each(ColorSupport.all))

  // The picture has 40 rows of sky and 1.2 of earth.
  row_height = 41.2 / F64(height)
  for row in 0..height - 1 {
    for column in 0..width {
      x = (F64(column) + 0.5) * 96.0 / F64(width)
      depth = [0.25, 0.75].map(down => block.depth(x, 40.0 - (F64(row) + down) * row_height))

      // A cloud's edge is soft, for half a cell on each side.
      if depth.all(cells => cells >= 0.5) { expect seen[row * width + column] }
      if depth.all(cells => cells <= -0.5) { expect not seen[row * width + column] }
    }
  }
}

test "damp air and rain aren't drawn as cloud" {
  drops = List.filled(4, rain.drop_in(20, 6, air.gram))
  full = Block { left: 10, bottom: 4, grams: 0 }.in_air()
  support = each(ColorSupport.ansi256, :ansi16, :no_color, :plain)
  expect not cloud_seen(sky.staged(full, drops, noon), (96, 40), support).has(true)
}

// Returns the column and the row of each character that's one of these.
fn places_of(glyphs: Str, frame: Frame) -> List<(Int, Int)> {
  var places = List<(Int, Int)>()
  for row, line in frame.text().lines() {
    for column, glyph in line.char_list() {
      if glyphs.char_list().has(glyph) { places.push((column, row)) }
    }
  }

  places
}

test "on any terminal, every drop in clear air is drawn where it is, and no others are" {
  in_cloud = (68, 21)
  curtain = List.filled_by(grid.columns, column => (column, 10))
  cells = [(0, 38), in_cloud, (68, 16), (95, 2)] + curtain
  drops = cells.map(((column, row)) => rain.drop_in(column, row, place: rain.middle))
  weather = sky.staged(Block { left: 60, bottom: 18, grams: 2 }.in_air(), drops, noon)
  expect places_of("╎", drawn(weather, (80, 20), each(ColorSupport.all)))
    == [(0, 0), (57, 11)] + List.filled_by(80, column => (column, 14)) + [(79, 18)]
}

test "a bolt is drawn while it flashes, and only then" {
  drops = List.filled(400, rain.drop_in(30, 25, place: rain.middle))
  is_flashing = each(true, false)
  time = List.filled_by(sun.dusk, at => lightning.bolt(drops, at) is not none).find(is_flashing)
    else panic("such a storm flashes now and then")
  frame = drawn(sky.staged(Climate {}.dawn_air(), drops, time), (80, 20), :true_color)
  expect places_of("\u{2571}\u{2572}", frame).size == if is_flashing { 10 } else { 0 }
}

test "the still air of a valley at dawn isn't drawn as cold outflow" {
  expect places_of("_", drawn(clear_sky(0), (80, 19), :no_color, ground.valley())).is_empty()
}

// Returns the colors of the pixels in the frame's first column, from the top down.
fn first_pixels(frame: Frame) -> List<tui.Color> {
  frame.runs().flat_map(row => {
    style = row[0].style
    [if row[0].text.starts_with("▀") { style.color } else { style.background }, style.background]
  })
}

test "at any height and on any terminal, the lid is drawn in its place, and so is the ground" {
  weather = clear_sky(noon)
  support = each(ColorSupport.all)
  for height in fewest_rows..=70 {
    frame = drawn(weather, (48, height), support)
    (is_lid, has_ground) = match support {
      :true_color => {
        colors = first_pixels(frame)
        (red, green, blue) = channels(colors[colors.size - 1])
        (colors.map(color => 0.9 < hue(color) < 1.2), green > red > blue)
      }
      :ansi256 => {
        colors = first_pixels(frame)
        (colors.map(color => color == :numbered(180)), colors.last() == :numbered(70))
      }
      :ansi16 | :no_color | :plain => {
        lines = frame.text().lines()
        (lines.map(line => line == "-".repeat(48)), lines.last() == `"`.repeat(48))
      }
    }

    // The lid is a little more than a third of the way up.
    first = is_lid.find(true) else panic("there's no lid in {height} rows")
    expect F64(first) / F64(is_lid.size) < 0.68 and F64(first + 1) / F64(is_lid.size) > 0.58
    expect is_lid.count(seen => seen) <= 1 + is_lid.size / 20 and has_ground
  }
}

// Returns the halves of plots that have water on them, counted from the left edge of the sky.
fn wet_halves(frame: Frame) -> List<Int> {
  Set.of(places_of("≈•", frame).map(((column, _)) => (2 * column + 1) * 16 / frame.columns))
    .keys()
    .sorted()
}

test "on any terminal, water trickles on the slopes that drops ran down, and on no others" {
  land = shaped("01321g0010")
  (count, halves) = each((0, List<Int>()), (1, [2, 4]), (2, [2, 4, 5, 7, 9]))
  size = each((48, fewest_rows), (80, 18), (131, 50))
  runoff = runoff_from(2, count, land, noon)
  expect wet_halves(drawn(clear_sky(noon), size, each(ColorSupport.all), land, runoff)) == halves
}

test "a trickle lies along the top of the ground, and leaves the sky as it was" {
  land = shaped("01321g")
  size = (each(48, 80), each(fewest_rows, 4, 18, 50))
  dry = drawn(clear_sky(noon), size, :no_color, land)
  wet = drawn(clear_sky(noon), size, :no_color, land, runoff_from(2, 2, land, noon))
  earth = places_of(`",`, dry)
  for (column, row) in places_of("≈•", wet) {
    expect earth.has((column, row)) and not earth.has((column, row - 1))
  }

  expect places_of("-", wet) == places_of("-", dry)
}

test "a trickle is gone after 5 minutes, at dusk, or once its slope is leveled" {
  (landed, now, shape, is_seen) = each(
    (noon, noon + 19, "01", true),
    (noon, noon + 20, "01", false),
    (noon, noon, "00", false),
    (noon, noon, "21", false),
    (sun.dusk - 1, sun.dusk, "01", false),
  )
  runoff = runoff_from(1, 1, shaped("01"), landed)
  frame = drawn(clear_sky(now), (80, 18), :no_color, shaped(shape), runoff)
  expect wet_halves(frame) == if is_seen { [2] } else { [] }
}

test "ripples move downhill" {
  land = shaped("03")
  runoff = runoff_from(1, 2, land, noon)
  ripples = [noon, noon + steps_per_ripple]
    .map(now => places_of("•", drawn(clear_sky(now), (96, 18), :no_color, land, runoff)))
    .map(places => places.map(place => place.0).sorted())
  expect ripples == [[6, 9], [8, 10]]
}
