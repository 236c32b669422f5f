// Plays a stormy day in a terminal with no colors, and compares each screen's picture with the sky.
import /src/air
import /src/grid
import /src/rain
import /src/sky { Sky }
import ./helpers { verify }
import ./player { Player }

// The picture is below the status line. It shows all of the sky, and 1.2 cells of earth.
const width = 80
const height = 19
const cells_per_column = F64(grid.columns) / F64(width)
const cells_per_row = (F64(grid.rows) + 1.2) / F64(height)

fn whole(position: F64) -> Int { position.floor().to_int() else panic("a position is finite") }

// Returns the cloud in each cell of the sky that this character touches.
fn clouds_behind(weather: Sky, column: Int, row: Int) -> List<Int> {
  (left, top) = (F64(column) * cells_per_column, F64(grid.rows) - F64(row) * cells_per_row)
  var clouds = List<Int>()
  for y in max(whole(top - cells_per_row), 0)..=min(whole(top), grid.rows - 1) {
    for x in whole(left)..=whole(left + cells_per_column) {
      clouds.push(weather.clouds[grid.cell_at(grid.wrap(x), y)])
    }
  }

  clouds
}

// Returns the column and the row of the character that this drop is in.
fn place_of(drop: rain.Drop) -> (Int, Int) {
  depth = F64(grid.rows) - F64(drop.y) / F64(rain.fine)
  (drop.x * width / (grid.columns * rain.fine), whole(depth / cells_per_row))
}

fn compare(screen: Str, weather: Sky) {
  rainy = Set.of(weather.rain.drops.map(drop => place_of(drop)))
  lines = screen.lines()

  // The last row has the ground in it.
  for row in 0..height - 1 {
    for column, glyph in lines[1 + row].pad_end(width).char_list() {
      clouds = clouds_behind(weather, column, row)
      is_clear = clouds.all(cloud => cloud == 0)
      is_thick = clouds.all(cloud => cloud >= air.gram)
      has_drop = rainy.has((column, row))
      match glyph {
        '░' | '▒' | '▓' | '█' => verify(not is_clear, "no cloud is drawn over clear air")
        '╎' => verify(has_drop and not is_thick, "a drop is drawn only where one can be seen")
        '\u{2571}' | '\u{2572}' => {}  // A bolt covers whatever is behind it.
        else => {
          verify(not is_thick, "thick cloud is drawn")
          verify(not (has_drop and is_clear), "a drop in clear air is drawn")
        }
      }
    }
  }
}

fn main() {
  var player = Player(1, "ppffffffpppppppp", :no_color), has_shown_storm = false
  player.press("s ")
  while not player.game.sky.is_dusk() {
    player.wait()
    compare(player.screen, player.game.sky)
    if player.screen.count("█") > 20 and player.screen.count("╎") > 20 { has_shown_storm = true }
  }

  verify(has_shown_storm, "there was a storm to compare")
}
