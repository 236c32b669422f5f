// The scene in a few flat inks, for terminals that can't mix colors. One with 256 colors shows each
// ink as a pixel, and one with fewer shows it as a character.
import shading { vec2 }
import extra/tui
import ./billows
import ./grid
import ./ground
import ./palette { Palette }
import ./scene { Scene }
import ./sun

// `by_day` and `at_twilight` are among the 256 numbered colors.
pub table Ink | by_day: u8 | at_twilight: u8 | glyph: Str | color: tui.Color {
  high_sky    | 26         | 17              | " "        | :usual
  middle_sky  | 32         | 60              | " "        | :usual
  low_sky     | 74         | 138             | " "        | :usual
  shaded_sky  | 25         | 60              | " "        | :usual
  lid         | 180        | 173             | "-"        | :yellow
  warm_air    | 152        | 181             | "."        | :red
  cold_air    | 30         | 24              | "_"        | :cyan
  sun         | 229        | 221             | "*"        | :yellow
  wisp        | 153        | 182             | "░"        | :usual
  lit_cloud   | 231        | 224             | "█"        | :usual
  dim_cloud   | 251        | 181             | "▓"        | :usual
  dark_cloud  | 244        | 96              | "▒"        | :usual
  meadow      | 70         | 64              | "\""       | :green
  field       | 94         | 58              | "="        | :yellow
  pond        | 27         | 25              | "~"        | :blue
  garden      | 169        | 132             | ","        | :magenta
}

pub fn Ink.pixel(self, time: sun.Time) -> tui.Color {
  :numbered(if sun.height(time) < 0.25 { @at_twilight } else { @by_day })
}

pub fn ink_at(scene: Scene, colors: Palette, x: F32, y: F32) -> Ink {
  if y < scene.surface(x) { return earth_ink(scene.cover(x)) }

  spot = scene.pixel(x, y, colors.pixel_height)
  if spot.cloud > 0.15 {
    height = billows.height_on_lump(scene, vec2(x, y)) else return :wisp
    light = spot.light + 0.15 * height
    return if light > 0.6 { :lit_cloud } else if light > 0.3 { :dim_cloud } else { :dark_cloud }
  }

  altitude = y / F32(grid.rows)
  if colors.distance_to_sun(x, y) < 2.2 { return :sun }
  if spot.lid > 0.55 { return :lid }
  if altitude < 0.3 and spot.warmth > 0.6 { return :warm_air }
  if altitude < 0.3 and spot.warmth < -1.5 { return :cold_air }
  if spot.light < 0.5 { return :shaded_sky }
  if altitude > 0.6 { :high_sky } else if altitude > 0.3 { :middle_sky } else { :low_sky }
}

table earth_ink(cover: ground.Cover) -> Ink {
  :meadow => :meadow
  :field  => :field
  :pond   => :pond
  :garden => :garden
}
