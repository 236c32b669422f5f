// Draws the scene on a frame of any size.
import colors { ColorSupport }
import random
import shading { Rgb }
import extra/tui { Frame, Style }
import ./grid
import ./ground { Ground }
import ./lightning { Bolt }
import ./palette { Palette }
import ./rain { Drop }
import ./runoff { Runoff }
import ./scene { Scene }
import ./sketch
import ./sky { Sky }

// With fewer rows than this, there's no room for both the lid and the ground.
pub const fewest_rows = 3

// At least this many cells' depth of earth is shown below level ground.
const min_depth: F32 = 1.2

// A ripple takes this many steps to move down its slope by one character.
const steps_per_ripple = 4

// What's too thin for pixels is drawn over them as a character.
table Mark       | glyph: Str | color: tui.Color {
  raindrop       | "╎"        | :rgb(190, 220, 255)
  trickle        | "≈"        | :rgb(150, 220, 255)
  ripple         | "•"        | :rgb(150, 220, 255)
  bolt_leftward  | "\u{2571}" | :rgb(255, 250, 150)
  bolt_rightward | "\u{2572}" | :rgb(255, 250, 150)
}

pub fn draw(edit frame: Frame, weather: Sky, land: Ground, runoff: Runoff, support: ColorSupport) {
  if frame.columns == 0 or frame.rows == 0 { return }

  scene = Scene.of(weather, land)
  cell_width = F32(frame.columns) / F32(grid.columns)
  cell_height = 2.0 * F32(frame.rows) / F32(grid.rows)
  paints =
    Palette.at(weather.time, cell_height / cell_width, height_shown(frame) / F32(2 * frame.rows))
  var marks = marks_of(frame, scene, weather)
  mark_trickles(edit marks, frame, scene, land, runoff)
  for row in 0..frame.rows {
    for column in 0..frame.columns {
      x = across_at(frame, column)
      (upper, lower) = (height_at(frame, row, 0.25), height_at(frame, row, 0.75))
      character = match support {
        :true_color =>
          pixels(to_color(paints.color(scene, x, upper)), to_color(paints.color(scene, x, lower)))
        :ansi256 => pixels(
          sketch.ink_at(scene, paints, x, upper).pixel(scene.time),
          sketch.ink_at(scene, paints, x, lower).pixel(scene.time),
        )
        :ansi16 | :no_color | :plain =>
          lettered(sketch.ink_at(scene, paints, x, upper), sketch.ink_at(scene, paints, x, lower))
      }

      if marks.get((column, row)) is some(mark) {
        frame.put(column, row, mark.glyph, Style {
          ..character.style,
          color: mark.color,
          bold: mark != :raindrop,
        })
      } else {
        frame.put(column, row, character.glyph, character.style)
      }
    }
  }
}

data Character { glyph: Str, style: Style }

// A character holds two pixels, one above the other.
fn pixels(top: tui.Color, bottom: tui.Color) -> Character {
  if top == bottom {
    return Character { glyph: " ", style: Style { background: bottom } }
  }

  Character { glyph: "▀", style: Style { color: top, background: bottom } }
}

// A character can show only one of its two inks, and the lid is thin enough to be in either.
fn lettered(top: sketch.Ink, bottom: sketch.Ink) -> Character {
  ink = if bottom.glyph.is_blank() { top } else { bottom }
  Character { glyph: ink.glyph, style: Style { color: ink.color } }
}

fn across_at(frame: Frame, column: Int) -> F32 {
  (F32(column) + 0.5) / F32(frame.columns) * F32(grid.columns)
}

// Returns how many cells there are from the top of the frame to its bottom. A short frame shows
// more earth, so that the middle of its lowest pixel is still in the ground.
fn height_shown(frame: Frame) -> F32 {
  F32(grid.rows) + max(min_depth, F32(grid.rows) / F32(4 * frame.rows - 2))
}

// Returns the height in the scene of a point that's this share of the way down a row of the frame.
fn height_at(frame: Frame, row: Int, down: F32) -> F32 {
  F32(grid.rows) - (F32(row) + down) / F32(frame.rows) * height_shown(frame)
}

fn row_at(frame: Frame, height: F32) -> Int {
  down = (F32(grid.rows) - height) / height_shown(frame)
  (down * F32(frame.rows)).to_int_clamped(0, frame.rows - 1)
}

// Marks by their column and row in the frame.
type Marks = Map<(Int, Int), Mark>

fn marks_of(frame: Frame, scene: Scene, weather: Sky) -> Marks {
  var marks = Marks()
  for drop in weather.rain.drops { mark_drop(edit marks, frame, scene, drop) }
  if lightning.bolt(weather.rain.drops, weather.time) is some(bolt) {
    mark_bolt(edit marks, frame, scene, bolt)
  }

  marks
}

// A drop is hidden until it falls out of its cloud, and again in the character that has the ground.
fn mark_drop(edit marks: Marks, frame: Frame, scene: Scene, drop: Drop) {
  column = drop.x * frame.columns / (grid.columns * rain.fine)
  row = row_at(frame, F32(drop.y) / F32(rain.fine))
  is_clear = scene.spot(across_at(frame, column), height_at(frame, row, 0.5)).cloud < 0.5
  if is_clear and is_above_ground(frame, scene, column, row) { marks[(column, row)] = :raindrop }
}

fn mark_bolt(edit marks: Marks, frame: Frame, scene: Scene, bolt: Bolt) {
  var rng = random.new(bolt.seed), was_rightward = false
  var column = bolt.column * frame.columns / grid.columns
  var row = row_at(frame, F32(lightning.top_row))
  while is_above_ground(frame, scene, column, row) {
    // A stroke that turns back stays in its column, so that the two meet at a corner.
    is_rightward = rng.chance(0.5)
    if is_rightward == was_rightward {
      column += if is_rightward { 1 } else { -1 }
    }

    marks[(column, row)] = if is_rightward { :bolt_rightward } else { :bolt_leftward }
    was_rightward = is_rightward
    row += 1
  }
}

// A trickle takes the top character of the ground, so it never hides the lid, a cloud or a drop.
fn mark_trickles(edit marks: Marks, frame: Frame, scene: Scene, land: Ground, runoff: Runoff) {
  for column in 0..frame.columns {
    across = across_at(frame, column).to_int_clamped(0, grid.columns - 1)
    side = ground.side_of(across)
    if not runoff.is_trickling(ground.plot_of(across), side, land, scene.time) { continue }

    var row = 0
    while is_above_ground(frame, scene, column, row) { row += 1 }
    has_ripple = (column * side.step - scene.time / steps_per_ripple) % 3 == 0
    marks[(column, row)] = if has_ripple { :ripple } else { :trickle }
  }
}

fn is_above_ground(frame: Frame, scene: Scene, column: Int, row: Int) -> Bool {
  height_at(frame, row, 0.75) >= scene.surface(across_at(frame, column))
}

// Colors are rounded to steps of 4, so that fewer characters change from one frame to the next.
pub fn to_color(color: Rgb) -> tui.Color {
  :rgb(channel(color.r), channel(color.g), channel(color.b))
}

fn channel(level: F32) -> u8 { u8((level * 64.0).to_int_clamped(0, 63) * 4) }
