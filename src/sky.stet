// One day's weather, a step at a time.
import random { Rng }
import ./air { Air, Layer }
import ./climate { Climate }
import ./flow
import ./grid { cell_count }
import ./ground { Ground }
import ./rain { Rain }
import ./soil { Soil }
import ./sun { Time }
import ./wind { Lightness, Wind }

spec data Total { water: Int }

pub type Sky {
  pub readonly climate: Climate,
  pub readonly time: Time = 0,
  pub readonly air: Air,
  pub readonly clouds: Layer,
  pub readonly wind: Wind = Wind.calm(),
  pub readonly rain: Rain = Rain.dry(),
  soil: Soil = Soil.cold(),
  rng: Rng,
  // Dawn's water, and what the ground and the wide sky have given or taken. Only proofs keep this.
  supply: ProofOnly<Total>,
}
  // Cloud is only ever where the air holds more water than its temperature allows.
  claim @air.has_right_clouds(@clouds)
  // No other water is made or lost. It's all in the air, in a falling drop or in a gauge.
  claim @air.water.sum() + @rain.all_water() == @supply.water

// The same seed and the same ground always give the same day.
pub fn Sky.at_dawn(today: Climate, seed: Int) -> Sky {
  claim result.time == 0 and result.rain.drops.is_empty()
  claim every count in result.rain.gauges { count == 0 }

  dawn = today.dawn_air()
  Sky {
    climate: today,
    air: dawn,
    clouds: dawn.clouds(),
    rng: random.new(seed),
    supply: proof_only(Total { water: dawn.water.sum() }),
  }
}

pub fn Sky.is_dusk(self) -> Bool { @time == sun.dusk }

pub fn Sky.step(edit self, land: Ground) {
  require not @is_dusk()

  claim @time == old @time + 1

  // The wind is stirred once, by how light the air really is.
  claim Wind.step.calls.size == 1
  claim before Wind.step(_, lightness, _) { lightness == (old self).lightness() }

  // Rain forms above the ground as it is now.
  claim before Rain.form(_, _, _, hills, _) { hills == land.terrain() }

  // No drop is left in the earth, where it would never be counted.
  claim every drop in @rain.drops { drop.is_aloft(land.terrain()) }

  // No drop that has landed is ever forgotten, and none is counted before it meets the ground.
  claim (old @rain.landed).is_prefix_of(@rain.landed)
  claim every drop in @rain.landed[(old @rain.landed).size..] { not drop.is_aloft(land.terrain()) }
  claim every plot in 0..ground.plot_count { @rain.gauges[plot] >= (old @rain.gauges)[plot] }

  @time += 1
  terrain = land.terrain()
  @wind.step(@lightness(), terrain)
  @soil.soak(land, sun.light(@clouds, terrain, @time), @time)
  @rain.form(edit @air, @clouds, terrain, edit @rng)
  spec before_soil = @air.water.sum()
  @soil.release(edit @air, land, edit @rng)
  spec from_soil = @air.water.sum() - before_soil
  flow.carry(edit @air, @wind)
  @rain.fall(@wind)
  @rain.land(terrain)
  @rain.evaporate(edit @air)
  spec before_mixing = @air.water.sum()
  @climate.mix_into(edit @air, @clouds)
  spec from_mixing = @air.water.sum() - before_mixing
  @clouds = @air.clouds()
  @supply = proof_only(Total { water: @supply.water + from_soil + from_mixing })
}

pub fn Sky.lightness(self) -> Lightness {
  // Each cell is weighed down by all of the rain that's in it, and by no other.
  claim every cell in 0..cell_count {
    result[cell] == @air.parcel(cell).lightness(@clouds[cell]) - air.weight_of(@rain.load()[cell])
  }

  load = @rain.load()
  var lightness: Lightness = [0; cell_count]
  for cell in 0..cell_count {
    lightness[cell] = @air.parcel(cell).lightness(@clouds[cell]) - air.weight_of(load[cell])
  }

  lightness
}

// Returns the highest row that has cloud in it.
pub fn Sky.cloud_top(self) -> Int? {
  try @clouds.find_last_where(cloud => cloud > 0) / grid.columns
}

// Returns how much the open air below the lid has gained since dawn, on average. That counts its
// vapor, whose heat a cloud gets back.
pub fn Sky.saved_heat(self, land: Ground) -> Int {
  var gained = 0, cells = 0
  for column in 0..grid.columns {
    for row in land.elevation(column)..climate.lid_bottom {
      (now, dawn) = (@air.parcel(grid.cell_at(column, row)), @climate.parcel(row))
      gained += now.heat - dawn.heat + now.water - dawn.water
      cells += 1
    }
  }

  gained / cells
}
