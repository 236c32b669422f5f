// Notes the day's milestones as they happen, and says at dusk how the day went.
import ./air { Layer }
import ./chill { RecentHeat }
import ./climate
import ./day
import ./grid { cell_at }
import ./ground { Ground }
import ./sky { Sky }
import ./sun { Time }

// A puff can bulge a few rows past the lid and sink back. One that gets this high is free of it.
const free_row = climate.lid_top + 8

// A window of 80 by 24 always shows a patch of two cells by two that holds this much cloud in all.
const visible_cloud = air.gram

pub data Diary {
  first_cloud: Time? = none,
  first_drop: Time? = none,
  breakthrough: Time? = none,
  outflow: Time? = none,
  recent_heat: RecentHeat = RecentHeat {},
}

pub fn Diary.observe(edit self, weather: Sky, land: Ground) {
  spec has_rained = any drops in weather.rain.gauges { drops > 0 }

  claim (@first_drop is not none) == (old @first_drop is not none or has_rained)
  claim if @outflow != old @outflow { @breakthrough is not none }

  // There's no breakthrough without more than a trace of cloud far above the lid.
  claim if @breakthrough != old @breakthrough {
    any cell in cell_at(0, climate.lid_top + 8)..grid.cell_count {
      weather.clouds[cell] >= air.gram / 4
    }
  }

  // A milestone keeps the time when it was first seen.
  claim is_kept_or_new(old @first_cloud, @first_cloud, weather.time)
  claim is_kept_or_new(old @first_drop, @first_drop, weather.time)
  claim is_kept_or_new(old @breakthrough, @breakthrough, weather.time)
  claim is_kept_or_new(old @outflow, @outflow, weather.time)

  if @first_drop is none and weather.rain.gauges.any(drops => drops > 0) {
    @first_drop = weather.time
  }

  if @first_cloud is none and weather.cloud_top() is not none { @first_cloud = weather.time }
  if @breakthrough is none and has_free_cloud(weather.clouds) { @breakthrough = weather.time }

  @recent_heat.record(weather)
  if @breakthrough is not none and @outflow is none and @recent_heat.shows_outflow(weather, land) {
    @outflow = weather.time
  }
}

spec fn is_kept_or_new(before: Time?, after: Time?, now: Time) -> Bool {
  after == before or (before is none and after == now)
}

// Returns whether a cloud that can be seen stands well clear of the lid.
fn has_free_cloud(clouds: Layer) -> Bool {
  for row in free_row..grid.rows - 1 {
    for left in 0..grid.columns {
      right = grid.right_of(left)
      below = clouds[cell_at(left, row)] + clouds[cell_at(right, row)]
      above = clouds[cell_at(left, row + 1)] + clouds[cell_at(right, row + 1)]
      if below + above >= visible_cloud { return true }
    }
  }

  false
}

// Returns a line about a day that's over, with advice if it went badly.
pub fn Diary.verdict(self, watered: Size, total_drops: Int) -> Text {
  if watered == day.garden_count { return "Every garden got a drink! Press n for the next day." }
  advice = if @breakthrough is none {
    "The lid held. Try a block of dark fields among ponds."
  } else if total_drops < day.garden_count * day.drink {
    "The storm was weak. Ponds feed it, and fields start it sooner."
  } else {
    "{watered} of {day.garden_count} got a drink. Hills can drain rain into gardens."
  }

  "{advice} Press r to retry."
}
