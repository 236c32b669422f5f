// Shows that it's a storm's cold outflow that starts the next one. Each day is run twice from its
// first tower: once as it is, and once with rain that doesn't chill the air below the lid.
import random { Rng }
import /src/air { Air, Layer }
import /src/climate { Climate }
import /src/flow
import /src/grid { Column, cell_count, columns }
import /src/ground
import /src/rain { Rain }
import /src/sky { Sky }
import /src/soil { Soil }
import /src/sun
import /src/wind { Wind }
import ./helpers { distance, ground_of, towers, verify }

// There's one block of fields, and nothing far from it that can break the lid unaided.
const land = ground_of("pppmffffpppmpmmp")

// With no outflow to cut it off, the first storm lives on, and wanders up to about this far.
const storm_reach = 24

// The game's sky can't have its chill turned off, so this puts the same parts together again. While
// `has_chill` is on, it has to match the game's sky exactly.
type Twin {
  air: Air,
  clouds: Layer,
  rng: Rng,
  time: sun.Time = 0,
  wind: Wind = Wind.calm(),
  rain: Rain = Rain.dry(),
  soil: Soil = Soil.cold(),
  has_chill: Bool = true,
}
  claim @air.has_right_clouds(@clouds)

fn Twin.step(edit self) {
  load = @rain.load()
  var lightness = [0; cell_count]
  for cell in 0..cell_count {
    lightness[cell] = @air.parcel(cell).lightness(@clouds[cell]) - air.weight_of(load[cell])
  }

  @time += 1
  @wind.step(lightness, land.terrain())
  @soil.soak(land, sun.light(@clouds, land.terrain(), @time), @time)
  @rain.form(edit @air, @clouds, land.terrain(), edit @rng)
  @soil.release(edit @air, land, edit @rng)
  flow.carry(edit @air, @wind)
  @rain.fall(@wind)
  @rain.land(land.terrain())

  unchilled = copy @air.heat
  @rain.evaporate(edit @air)
  if not @has_chill {
    for cell in 0..climate.lid_bottom * columns { @air.heat[cell] = unchilled[cell] }
  }

  Climate {}.mix_into(edit @air, @clouds)
  @clouds = @air.clouds()
}

fn step_together(edit today: Sky, edit twin: Twin, expected: Str) {
  verify(not today.is_dusk(), expected)
  today.step(land)
  twin.step()
  verify(
    twin.air == today.air and twin.rain.gauges == today.rain.gauges,
    "Twin.step does just what Sky.step does",
  )
}

fn has_far_tower(clouds: Layer, first: Column) -> Bool {
  towers(clouds).any(column => distance(column, first) > storm_reach)
}

fn only_the_outflow_starts_a_far_storm(seed: Int) {
  var today = Sky.at_dawn(Climate {}, seed)
  var twin = Twin { air: today.air, clouds: today.clouds, rng: random.new(seed) }
  while towers(today.clouds).is_empty() { step_together(edit today, edit twin, "a tower grows") }
  first = towers(today.clouds)[0]
  var mild = Twin { ..twin, has_chill: false }

  while not has_far_tower(today.clouds, first) {
    step_together(edit today, edit twin, "a storm starts far from the first")
  }

  while mild.time < sun.dusk {
    mild.step()
    verify(not has_far_tower(mild.clouds, first), "no far storm starts without the cold outflow")
  }

  verify(mild.rain.gauges[ground.plot_of(first)] > 0, "the first storm rains without its chill too")
}

fn main() {
  for seed in 1..=3 { only_the_outflow_starts_a_far_storm(seed) }
}
