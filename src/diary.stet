// When each of the day's milestones happened. src/lookout.stet notices them.
import ./day
import ./sun { Time }

pub data Diary {
  first_cloud: Time? = none,
  first_drop: Time? = none,
  breakthrough: Time? = none,
  outflow: Time? = none,
}

// Returns a line about a day that's over, with advice if it went badly.
pub fn Diary.verdict(self, watered: Size, total_drops: Int) -> Text {
  if watered == day.garden_count { return "Every garden got a drink! Press n for the next day." }
  advice = if @breakthrough is none {
    "The lid held. Try a block of dark fields among ponds."
  } else if total_drops < day.garden_count * day.drink {
    "The storm was weak. Ponds feed it, and fields start it sooner."
  } else {
    "{watered} of {day.garden_count} got a drink. Hills can drain rain into gardens."
  }

  "{advice} Press r to retry."
}
