import ./air { degree, gram }
import ./climate { Climate }
import ./flow
import ./ground { Ground, Plot }

const flat = Ground {}.terrain()

// A place in a cell, as shares of its width and its height from the bottom left.
pub type Place = (F64, F64)

const corner: Place = (0.0, 0.0)
pub const middle: Place = (0.5, 0.5)

// Returns a drop in this cell. Unless it's given more water, it's too light to move the air.
pub fn drop_in(column: Column, row: Row, water: Amount = 1, place: Place = corner) -> Drop {
  Drop { x: to_fine(F64(column) + place.0), y: to_fine(F64(row) + place.1), water }
}

pub fn falling(drops: [Drop]) -> Rain { Rain { drops: copy drops } }

// Returns the drops that one cell's cloud makes in 1,000 steps, if it's kept topped up.
fn drops_from(cloud: Amount) -> List<Drop> {
  var shower = Rain.dry(), rng = random.new(1), clouds: Layer = [0; cell_count]
  clouds[grid.cell_at(20, 15)] = cloud
  var air = Air { heat: [300 * degree; cell_count], water: [1000 * gram; cell_count] }
  for _ in 0..1000 { shower.form(edit air, clouds, flat, edit rng) }
  shower.drops
}

test "a thin cloud doesn't rain, and a thick one rains where it is" {
  expect drops_from(raining_cloud).is_empty()
  drops = drops_from(2 * raining_cloud)
  expect drops.size > 10 and drops.all(drop => drop.cell() == grid.cell_at(20, 15))
}

test "each drop is counted once, when it lands, in the gauge below it" {
  var shower = Rain { drops: [drop_in(0, 1), drop_in(5, 1), drop_in(6, 1), drop_in(95, 3)] }
  for step in 1..=30 {
    shower.fall(Wind.calm())
    shower.land(flat)
    expect shower.gauges.sum() == if step < 5 { 0 } else if step < 14 { 3 } else { 4 }
  }

  expect shower.gauges == [2, 1, 0, 0, 0, 0, 0, 0, 0, 0, 0, 0, 0, 0, 0, 1]
  expect shower.drops.is_empty()
}

test "a hill that's raised into the rain catches the drops that it meets" {
  var land = Ground {}, shower = Rain { drops: [drop_in(8, 3), drop_in(8, 7), drop_in(14, 3)] }
  land.plots[1] = Plot { height: 3 }
  shower.land(land.terrain())
  expect shower.gauges[1] == 1 and shower.drops == [drop_in(8, 7), drop_in(14, 3)]
}

test "a drop that dries up chills the air, and no gauge counts it" {
  dawn = Climate {}.dawn_air()
  var air = copy dawn, shower = Rain { drops: [drop_in(3, 2, drop_water)] }
  for _ in 0..200 { shower.evaporate(edit air) }
  cell = grid.cell_at(3, 2)
  expect shower.drops.is_empty() and shower.gauges.sum() == 0
  expect air.water[cell] == dawn.water[cell] + drop_water
  expect air.heat[cell] == dawn.heat[cell] - drop_water
}

fn after_falling(drop: Drop, breeze: Wind) -> Drop {
  var shower = falling([drop])
  shower.fall(breeze)
  shower.drops[0]
}

test "the wind blows a drop along, and a strong updraft lifts one" {
  rising = flow.updraft(100, Ground {})
  (left, right, inside) = (drop_in(45, 7), drop_in(50, 7), drop_in(48, 10))
  expect after_falling(left, rising).x > left.x and after_falling(right, rising).x < right.x
  expect after_falling(inside, rising).y > inside.y > after_falling(inside, Wind.calm()).y
}

test "a drop that drifts out of one side comes back in at the other" {
  last = grid.columns * fine - 1
  expect after_falling(Drop { ..drop_in(0, 5), drift: -1 }, Wind.calm()).x == last
  expect after_falling(Drop { ..drop_in(0, 5), x: last, drift: 1 }, Wind.calm()).x == 0
}
