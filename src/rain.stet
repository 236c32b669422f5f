// Raindrops, each followed from its cloud to the ground, and the gauges that count them.
import random { Rng }
import ./air { Air, Amount, Layer }
import ./grid { Cell, Column, Row, cell_count }
import ./ground { PlotIndex, Terrain, plot_count, plot_width }
import ./wind { Wind }

// A drop's position is kept in this many parts of a cell.
pub const fine = 1024

// The water in a new drop.
const drop_water = air.gram / 2

// Cells for each step, in still air.
const fall_speed = 0.22

// Only cloud that's thicker than this can start to rain, which it does over about this many steps.
const raining_cloud = 3 * air.gram
const steps_to_start = 190

// Cloud that rain is already falling through is swept up much sooner.
const steps_to_sweep = 100

// In each step, a drop loses one part in this many of the vapor that its air has room for.
const steps_to_evaporate = 300

// Gusts too small for the grid give each drop a sideways speed of its own, which widens a shower.
const max_drift = fine / 16

type Drift = Int where -max_drift <= it <= max_drift
type Across = Int where 0 <= it < grid.columns * fine
type Up = Int where 0 <= it < grid.rows * fine

pub data Drop { x: Across, y: Up, water: Amount, drift: Drift = 0 }

pub fn Drop.column(self) -> Column { @x / fine }
pub fn Drop.row(self) -> Row { @y / fine }
pub fn Drop.cell(self) -> Cell { grid.cell_at(@column(), @row()) }

fn Drop.has_landed(self, terrain: Terrain) -> Bool { @y <= terrain[@column()] * fine }

pub spec fn Drop.is_aloft(self, terrain: Terrain) -> Bool { @y > terrain[@x / fine] * fine }

spec fn Drop.is_over(self, plot: Int) -> Bool {
  plot * plot_width * fine <= @x < (plot + 1) * plot_width * fine
}

// How many drops have landed on each plot.
pub type Gauges = [Size; plot_count]

pub type Rain {
  pub readonly drops: List<Drop> = [],
  pub readonly gauges: Gauges = [0; plot_count],
  // Each drop that has landed, as it was when it met the ground. Only proofs keep this.
  pub readonly landed: ProofOnly<List<Drop>> = proof_only([]),
}
  // Each gauge holds exactly the number of drops that have landed in its plot.
  claim every plot in 0..plot_count { @gauges[plot] == @landed.count(drop => drop.is_over(plot)) }

pub fn Rain.dry() -> Rain { Rain {} }

pub spec fn Rain.has_reached_a_gauge(self) -> Bool {
  any count in @gauges { count > 0 }
}

spec fn Rain.water(self) -> Int { @drops.sum(drop => drop.water) }

// Returns the water in the drops that are falling and in those that have landed.
pub spec fn Rain.all_water(self) -> Int { @water() + @landed.sum(drop => drop.water) }

pub spec fn Rain.water_in(self, cell: Int) -> Int {
  @drops.sum(drop => if drop.cell() == cell { drop.water } else { 0 })
}

// Returns the rain in each cell.
pub fn Rain.load(self) -> Layer {
  claim every cell in 0..cell_count { result[cell] == @water_in(cell) }

  var load: Layer = [0; cell_count]
  for drop in @drops { load[drop.cell()] += drop.water }
  load
}

// Turns some thick cloud into drops. The heat that their water gave off stays in the air.
pub fn Rain.form(edit self, edit air: Air, clouds: Layer, terrain: Terrain, edit rng: Rng) {
  proved require air.has_right_clouds(clouds)

  claim air.water.sum() + @water() == (old air.water).sum() + (old self).water()
  claim every cell in 0..cell_count { 0 <= (old air.water)[cell] - air.water[cell] <= clouds[cell] }
  claim (old @drops).is_prefix_of(@drops)
  claim @gauges == old @gauges and @landed == old @landed

  // Each new drop is a full one, and starts in a cell whose cloud gave up that much water.
  claim every drop in @drops[(old @drops).size..] {
    drop.water == (old air.water)[drop.cell()] - air.water[drop.cell()] == drop_water
  }

  // None starts inside a hill, where it would be counted without having fallen.
  claim every drop in @drops[(old @drops).size..] { drop.y >= terrain[drop.x / fine] * fine }

  load = @load()
  for cell, cloud in clouds {
    if ground.is_earth(terrain, cell) { continue }
    if cloud >= drop_water and rng.below(drop_water) < rain_rate(cloud, load[cell] > 0) {
      air.water[cell] -= drop_water
      air.heat[cell] += drop_water
      x = cell % grid.columns * fine + rng.below(fine)
      y = cell / grid.columns * fine + rng.below(fine)
      @drops.push(Drop { x, y, water: drop_water, drift: rng.between(-max_drift, max_drift) })
    }
  }
}

// Returns how much of a cell's cloud turns to rain in a step, on average.
fn rain_rate(cloud: Amount, is_raining: Bool) -> Int {
  swept = if is_raining { cloud / steps_to_sweep } else { 0 }
  max(cloud - raining_cloud, 0) / steps_to_start + swept
}

// Moves each drop by one step. A strong updraft can hold one up, or lift it.
pub fn Rain.fall(edit self, breeze: Wind) {
  claim @drops.size == (old @drops).size and @water() == (old self).water()
  claim @gauges == old @gauges and @landed == old @landed

  for edit drop in @drops {
    (rightward, upward) = breeze.velocity(drop.column(), drop.row())
    drop.x = (drop.x + drop.drift + to_fine(rightward)).floor_mod(grid.columns * fine)

    // The floor and the ceiling of the slice stop a drop.
    drop.y = (drop.y + to_fine(upward - fall_speed)).clamp(0, grid.rows * fine - 1)
  }
}

fn to_fine(cells: F64) -> Int {
  (cells * F64(fine)).to_int() else panic("the wind is out of control")
}

// Takes the drops that have reached the ground out of the sky, and counts each in its plot's gauge.
pub fn Rain.land(edit self, terrain: Terrain) {
  claim every plot in 0..plot_count {
    @gauges[plot]
      == (old @gauges)[plot]
        + (old @drops).count(drop => drop.is_over(plot) and not drop.is_aloft(terrain))
  }

  claim @drops == (old @drops).filter(drop => drop.is_aloft(terrain))
  claim @landed == old @landed + (old @drops).filter(drop => not drop.is_aloft(terrain))
  claim @all_water() == (old self).all_water()

  for drop in @drops {
    if drop.has_landed(terrain) {
      @gauges[ground.plot_of(drop.column())] += 1
      @landed = proof_only(@landed + [drop])
    }
  }

  @drops.retain(drop => not drop.has_landed(terrain))
}

// Drops shrink in dry air, and chill it. That's what makes a storm's cold outflow.
pub fn Rain.evaporate(edit self, edit air: Air) {
  claim air.water.sum() + @water() == (old air.water).sum() + (old self).water()
  claim @gauges == old @gauges and @landed == old @landed

  for edit drop in @drops {
    cell = drop.cell()
    vapor = (air.parcel(cell).thirst() / steps_to_evaporate).clamp(0, drop.water)
    drop.water -= vapor
    air.water[cell] += vapor
    air.heat[cell] -= vapor
  }

  @drops.retain(drop => drop.water > 0)
}
