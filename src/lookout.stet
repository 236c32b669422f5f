// How each milestone is noticed. src/news.stet decides when it's told.
import ./air { Layer }
import ./climate
import ./diary { Diary }
import ./grid { Column, cell_at }
import ./ground { Ground }
import ./sky { Sky }
import ./sun { Time }

// A puff can bulge a few rows past the lid and sink back. One that gets this high is free of it.
const free_row = climate.lid_top + 8

// A window of 80 by 24 always shows a patch of two cells by two that holds this much cloud in all.
const visible_cloud = air.gram

// Outflow is at least this much colder than the open air in its row, and than its own cell has been
// lately. The second tells it from air that has merely been lying cool.
const below_its_row = 2 * air.degree
const below_its_past = air.degree

// In each step, a cell's recent heat moves one part in this many toward its heat now.
const memory_steps = sun.steps_per_hour / 2

pub data Lookout {
  // The heat that each cell below the lid has had lately, on average. It's empty at dawn.
  recent_heat: List<Int> = [],
}

// Looks at the sky after a step, and notes any new milestone in the diary.
pub fn Lookout.observe(edit self, edit diary: Diary, weather: Sky, land: Ground) {
  claim (diary.first_drop is not none)
    == (old diary.first_drop is not none or weather.rain.has_reached_a_gauge())
  claim if diary.outflow != old diary.outflow { diary.breakthrough is not none }

  // There's no breakthrough without more than a trace of cloud far above the lid.
  claim if diary.breakthrough != old diary.breakthrough {
    any cell in cell_at(0, climate.lid_top + 8)..grid.cell_count {
      weather.clouds[cell] >= air.gram / 4
    }
  }

  // A milestone keeps the time when it was first seen.
  claim is_kept_or_new(old diary.first_cloud, diary.first_cloud, weather.time)
  claim is_kept_or_new(old diary.first_drop, diary.first_drop, weather.time)
  claim is_kept_or_new(old diary.breakthrough, diary.breakthrough, weather.time)
  claim is_kept_or_new(old diary.outflow, diary.outflow, weather.time)

  if diary.first_drop is none and weather.rain.gauges.any(count => count > 0) {
    diary.first_drop = weather.time
  }

  if diary.first_cloud is none and weather.cloud_top() is not none {
    diary.first_cloud = weather.time
  }

  if diary.breakthrough is none and sees_breakthrough(weather.clouds) {
    diary.breakthrough = weather.time
  }

  @remember_heat(weather)
  if diary.breakthrough is not none and diary.outflow is none and @sees_outflow(weather, land) {
    diary.outflow = weather.time
  }
}

spec fn is_kept_or_new(before: Time?, after: Time?, now: Time) -> Bool {
  after == before or (before is none and after == now)
}

// Returns whether a cloud that can be seen stands well clear of the lid.
fn sees_breakthrough(clouds: Layer) -> Bool {
  for row in free_row..grid.rows - 1 {
    for left in 0..grid.columns {
      right = grid.right_of(left)
      below = clouds[cell_at(left, row)] + clouds[cell_at(right, row)]
      above = clouds[cell_at(left, row + 1)] + clouds[cell_at(right, row + 1)]
      if below + above >= visible_cloud { return true }
    }
  }

  false
}

// Returns whether air on the ground is newly cold, with rain above it. The rain needn't land. It
// only shows that the cold is a storm's, and not a leveled hill's, say.
fn Lookout.sees_outflow(self, weather: Sky, land: Ground) -> Bool {
  weather.rain.drops.any(drop => {
    drop.row() < climate.lid_bottom and @is_newly_cold(drop.column(), weather, land)
  })
}

// This is about the air that's on the ground.
fn Lookout.is_newly_cold(self, column: Column, weather: Sky, land: Ground) -> Bool {
  row = land.elevation(column)
  heat = weather.air.heat[grid.cell_at(column, row)]
  if heat > @recent_heat[grid.cell_at(column, row)] - below_its_past { return false }

  usual = ground.open_mean(land.terrain(), row, cell => weather.air.heat[cell])
    else panic("the air on the ground is open")
  heat <= usual - below_its_row
}

fn Lookout.remember_heat(edit self, weather: Sky) {
  heats = weather.air.heat[..climate.lid_bottom * grid.columns]
  if @recent_heat.is_empty() { @recent_heat = heats.map(heat => Int(heat)) }
  for cell, heat in heats {
    @recent_heat[cell] += (heat - @recent_heat[cell]) / memory_steps
  }
}
