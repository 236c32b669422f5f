// Draws the scene on a frame of any size.
import shading { Rgb }
import extra/tui { Frame, Style }
import ./grid
import ./ground { Ground }
import ./palette { Palette }
import ./rain
import ./scene { Scene }
import ./sky { Sky }

// How many cells' depth of earth is shown below level ground.
const depth_shown: F32 = 1.2

const raindrop: tui.Color = :rgb(190, 220, 255)

// Each character is two pixels, one above the other.
pub fn draw(edit frame: Frame, weather: Sky, land: Ground) {
  view = Scene.of(weather, land)
  cell_width = F32(frame.columns) / F32(grid.columns)
  cell_height = 2.0 * F32(frame.rows) / F32(grid.rows)
  colors = Palette.at(weather.time, cell_height / cell_width)
  has_drop = characters_with_drops(frame, weather)
  for row in 0..frame.rows {
    for column in 0..frame.columns {
      x = (F32(column) + 0.5) / F32(frame.columns) * F32(grid.columns)
      upper = colors.color(view, x, height_at(frame, F32(row) + 0.25))
      lower = colors.color(view, x, height_at(frame, F32(row) + 0.75))
      (top, bottom) = (to_color(upper), to_color(lower))

      // Rain is hidden until it falls out of its cloud.
      is_clear = view.spot(x, height_at(frame, F32(row) + 0.5)).cloud < 0.5
      if has_drop[row * frame.columns + column] and is_clear {
        frame.put(column, row, "╎", Style {
          color: raindrop,
          background: to_color(upper.mix(lower, 0.5)),
        })
      } else if top == bottom {
        frame.put(column, row, " ", Style { background: bottom })
      } else {
        frame.put(column, row, "▀", Style { color: top, background: bottom })
      }
    }
  }
}

// Returns the height in the scene of a point that's this many rows down the frame.
fn height_at(frame: Frame, row: F32) -> F32 {
  F32(grid.rows) - row / F32(frame.rows) * (F32(grid.rows) + depth_shown)
}

fn characters_with_drops(frame: Frame, weather: Sky) -> List<Bool> {
  var has_drop = List.filled(frame.columns * frame.rows, false)
  if has_drop.is_empty() { return has_drop }
  for drop in weather.rain.drops {
    column = drop.x * frame.columns / (grid.columns * rain.fine)
    down = (F32(grid.rows) - F32(drop.y) / F32(rain.fine)) / (F32(grid.rows) + depth_shown)
    row = (down * F32(frame.rows)).to_int_clamped(0, frame.rows - 1)
    has_drop[row * frame.columns + column] = true
  }

  has_drop
}

// Colors are rounded to steps of 4, so that fewer characters change from one frame to the next.
pub fn to_color(color: Rgb) -> tui.Color {
  :rgb(channel(color.r), channel(color.g), channel(color.b))
}

fn channel(level: F32) -> u8 { u8((level * 64.0).to_int_clamped(0, 63) * 4) }
