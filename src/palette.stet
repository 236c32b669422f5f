// The color of each point of the scene.
import shading { Rgb, rgb, saturate, smoothstep, vec2 }
import ./billows
import ./grid { columns, rows }
import ./ground { Cover }
import ./scene { Scene, Spot }
import ./sun

// These are the colors as the terminal gets them, and they're mixed that way too.
fn hex(code: Int) -> Rgb {
  rgb(F32(code >> 16), F32((code >> 8) & 255), F32(code & 255)) * (1.0 / 255.0)
}

// The colors that change between twilight and noon.
data Mood { zenith: Rgb, horizon: Rgb, sun: Rgb, lit_cloud: Rgb, shaded_cloud: Rgb, land: Rgb }

const noon = Mood {
  zenith: hex(0x1f58b8),
  horizon: hex(0x86bdea),
  sun: hex(0xfffbd8),
  lit_cloud: hex(0xffffff),
  shaded_cloud: hex(0x454d66),
  land: hex(0xffffff),
}

const twilight = Mood {
  zenith: hex(0x1c2456),
  horizon: hex(0xf0946a),
  sun: hex(0xffc870),
  lit_cloud: hex(0xffc4a0),
  shaded_cloud: hex(0x40345a),
  land: hex(0xc0a0a8),
}

const lid_haze = hex(0xffb25c)
const warm_air = hex(0xffeec4)
const cold_air = hex(0x125a8c)
const rain_gloom = hex(0x3a4866)
const subsoil = hex(0x6b5536)

pub fn cover_color(cover: Cover) -> Rgb {
  match cover {
    :meadow => hex(0x62a444)
    :field => hex(0x3d2a1e)
    :pond => hex(0x2478d4)
    :garden => hex(0xb8628e)
  }
}

pub type Palette { mood: Mood, sun_at: shading.Vec2, stretch: F32, pub readonly pixel_height: F32 }

// `stretch` is a cell's height on the screen over its width, which keeps the sun round.
// `pixel_height` is in cells.
pub fn Palette.at(time: sun.Time, stretch: F32, pixel_height: F32) -> Palette {
  height = F32(sun.height(time))
  day = smoothstep(0.0, 0.55, height)
  mood = Mood {
    zenith: twilight.zenith.mix(noon.zenith, day),
    horizon: twilight.horizon.mix(noon.horizon, day),
    sun: twilight.sun.mix(noon.sun, day),
    lit_cloud: twilight.lit_cloud.mix(noon.lit_cloud, day),
    shaded_cloud: twilight.shaded_cloud.mix(noon.shaded_cloud, day),
    land: twilight.land.mix(noon.land, day),
  }

  across = 0.05 + 0.9 * F32(sun.progress(time))
  Palette {
    mood,
    sun_at: vec2(across * F32(columns), 1.0 + height * F32(rows - 4)),
    stretch,
    pixel_height,
  }
}

pub fn Palette.distance_to_sun(self, x: F32, y: F32) -> F32 {
  vec2(x - @sun_at.x, (y - @sun_at.y) * @stretch).length()
}

pub fn Palette.color(self, scene: Scene, x: F32, y: F32) -> Rgb {
  surface = scene.surface(x)
  if y < surface { return @earth(scene, x, surface, surface - y) }

  spot = scene.pixel(x, y, @pixel_height)
  behind = @clear_air(spot, x, y)
  if spot.cloud <= 0.0 { return behind }

  opacity = smoothstep(0.0, 0.6, spot.cloud)
  match billows.height_on_lump(scene, vec2(x, y)) {
    some(height) => behind.mix(@cloud(spot, height), opacity)
    none => behind.mix(@cloud(spot, 0.0), 0.45 * opacity)
  }
}

fn Palette.earth(self, scene: Scene, x: F32, surface: F32, depth: F32) -> Rgb {
  color = cover_color(scene.cover(x)).mix(subsoil, 0.7 * smoothstep(1.2, 4.0, depth))
  color.times(@mood.land) * (0.55 + 0.45 * scene.spot(x, surface).light)
}

fn Palette.clear_air(self, spot: Spot, x: F32, y: F32) -> Rgb {
  altitude = y / F32(rows)
  from_sun = @distance_to_sun(x, y)
  glare = max(smoothstep(2.6, 1.8, from_sun), 0.45 * (-from_sun / 5.0).exp())

  // Waves ripple the warmth of the upper air, which would only distract from the bubbles.
  warmth = spot.warmth * smoothstep(0.42, 0.22, altitude)
  color = @mood.horizon
    .mix(@mood.zenith, saturate(altitude).sqrt())
    .mix(lid_haze, 0.55 * spot.lid)
    .mix(warm_air, 0.55 * saturate((warmth - 0.1) / 1.6))
    .mix(cold_air, 0.6 * smoothstep(0.5, 3.0, -warmth))
    .mix(rain_gloom, 0.6 * saturate(spot.rain / 1.5))
  (color * (0.76 + 0.24 * spot.light)).mix(@mood.sun, glare)
}

fn Palette.cloud(self, spot: Spot, height_on_lump: F32) -> Rgb {
  lit = smoothstep(0.1, 0.95, spot.light).sqrt() * 0.88 + 0.05 + 0.15 * height_on_lump
  @mood.shaded_cloud.mix(@mood.lit_cloud, saturate(lit))
}
