// The heat and the water in the air, and how much of that water is cloud.
//
// Both are whole numbers, so that moving them loses nothing. One unit of water gives off one unit
// of heat as it condenses.
import ./grid { Cell, Row, cell_count }

// A kelvin, in units of heat.
pub const degree = 10_000

// A gram of water in each kilogram of air, in units of water.
pub const gram = 25_000

pub const freezing = 273 * degree

// Air cools by this much for each row that it's lifted.
pub const cooling_per_row = 2 * degree

// Air holds no vapor at all below this.
const driest = freezing - 45 * degree

// The top of this range is far beyond any weather. It keeps the arithmetic from overflowing.
pub type Amount = Int where 0 <= it <= 5000 * degree
pub type Temperature = Int where -1000 * degree <= it <= 15_000 * degree
pub type Layer = [Amount; cell_count]

// Returns how much vapor air can hold. The curve is close to that of real air as it rises.
pub fn capacity(temperature: Temperature) -> Size {
  span = max(temperature - driest, 0) / 100
  span * span * span / 686_000
}

// Cooling air never lets it hold more, so it's cooling that makes cloud.
pub proof fn warmer_air_holds_no_less(cooler: Temperature, warmer: Temperature) {
  require cooler <= warmer
  claim capacity(cooler) <= capacity(warmer)
}

// `heat` is the temperature that the air would have at row 0 with no cloud in it, so it stays the
// same as the air rises or sinks. `water` is its vapor and its cloud together.
pub data Parcel { heat: Amount, water: Amount, row: Row }

pub fn Parcel.temperature(self, cloud: Amount) -> Temperature {
  @heat - @row * cooling_per_row + cloud
}

// Returns how much more vapor the air can take. It's negative if the air is cloudy.
pub fn Parcel.thirst(self) -> Int { capacity(@temperature(0)) - @water }

// The rule for clouds. Cloudy air holds more water than its temperature allows, and only the excess
// is cloud. All of that excess is cloud too, to the last whole unit.
pub spec fn Parcel.has_right_cloud(self, cloud: Amount) -> Bool {
  (cloud == 0 or @water - cloud >= capacity(@temperature(cloud)))
    and @water - (cloud + 1) < capacity(@temperature(cloud) + 1)
}

// Returns how much of the water is cloud. Condensing warms the air, which lets it hold more, so
// this searches for the balance.
pub fn Parcel.cloud(self) -> Amount {
  claim @has_right_cloud(result)
  claim if result > 0 { @water > capacity(@temperature(result)) }
  claim result <= @water

  excess = -@thirst()
  if excess <= 0 { return 0 }

  clear = @temperature(0)
  var enough = 0, too_much = excess + 1
  while too_much - enough > 1 {
    guess = (enough + too_much) / 2
    if @water - guess >= capacity(clear + guess) { enough = guess } else { too_much = guess }
  }

  enough
}

// Returns how light the air is, as the temperature that dry air would need to match it. Vapor is
// lighter than air, and cloud is a load. Only parcels in the same row can be compared by this.
pub fn Parcel.lightness(self, cloud: Amount) -> Int {
  @heat + cloud + (@water - cloud) / 14 - weight_of(cloud)
}

// Warming air never makes it heavier, though some of its cloud may evaporate.
pub proof fn warmer_air_is_no_heavier(cooler: Parcel, warmer: Parcel) {
  require cooler.heat <= warmer.heat, cooler.water == warmer.water, cooler.row == warmer.row
  claim cooler.lightness(cooler.cloud()) <= warmer.lightness(warmer.cloud())
}

// Returns the lightness that air loses by carrying this much liquid water.
pub fn weight_of(liquid: Amount) -> Amount {
  // As in real air, a gram weighs as much as a quarter to a third of a degree of cold.
  claim liquid * degree / (4 * gram) <= result <= liquid * degree / (3 * gram)

  liquid / 8
}

pub data Air { heat: Layer, water: Layer }

pub fn Air.parcel(self, cell: Cell) -> Parcel {
  Parcel { heat: @heat[cell], water: @water[cell], row: cell / grid.columns }
}

pub spec fn Air.has_right_clouds(self, clouds: Layer) -> Bool {
  every cell in 0..cell_count { @parcel(cell).has_right_cloud(clouds[cell]) }
}

pub fn Air.clouds(self) -> Layer {
  claim @has_right_clouds(result)

  var clouds: Layer = [0; cell_count]
  for cell in 0..cell_count { clouds[cell] = @parcel(cell).cloud() }
  clouds
}
