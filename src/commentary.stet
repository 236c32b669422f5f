// All the words of the line below the gauges: at dawn, while the day is under way, and at dusk.
import ./air
import ./app { App }
import ./day
import ./diary { Diary }
import ./ground { Ground }
import ./news { Piece }
import ./sky { Sky }
import ./sun { Time }

pub fn line(app: App) -> Text {
  spec has_rained = app.sky.rain.has_reached_a_gauge()
  spec is_under_way = 0 < app.sky.time < sun.dusk

  // It never contradicts the gauges about whether rain has landed.
  claim if result.starts_with("The warm lid is holding, and puffs only shade") { not has_rained }
  claim if result.starts_with("The warm lid is holding, but a shower") { has_rained }

  // While the lid holds, only the sunshine's five seconds can keep a shower untold.
  claim if is_under_way and has_rained and app.diary.breakthrough is none {
    result.starts_with("The warm lid is holding, but a shower has reached the ground.")
      or (app.news.piece is :sunshine and app.news.shown_for < 5s)
  }

  // It tells of a shower, a breakthrough or outflow just while that's the current piece.
  claim result.starts_with("The warm lid is holding, but a shower has reached the ground.")
    == (is_under_way and app.news.piece is :shower)
  claim result.starts_with("A cloud broke") == (is_under_way and app.news.piece is :breakthrough)
  claim result.starts_with("Cold outflow") == (is_under_way and app.news.piece is :outflow)

  if app.sky.is_dusk() {
    return verdict(app.diary, app.gardens_watered(), app.sky.rain.gauges.sum())
  }

  if app.sky.time > 0 {
    return news_line(app.news.piece, app.diary, app.sky, app.ground)
  }

  "Each garden (iii) wants {day.drink} drops. Lay out fields and ponds, then press Space."
}

fn news_line(piece: Piece, diary: Diary, weather: Sky, land: Ground) -> Text {
  saved = "Heat saved: {to_degrees(weather.saved_heat(land))}°"
  match piece {
    :sunshine => "Sunshine is lifting bubbles of warm, damp air. {saved}"
    :puffs => "The warm lid is holding, and puffs only shade the ground. {saved}"
    :shower => "The warm lid is holding, but a shower has reached the ground. {saved}"
    :breakthrough => "A cloud broke through the lid at {clock_at(diary.breakthrough)}!"
    :outflow => "Cold outflow hit the ground at {clock_at(diary.outflow)}. It may lift new towers as it spreads."
  }
}

fn clock_at(milestone: Time?) -> Text {
  sun.clock(milestone else panic("nothing is told before it has happened"))
}

// This rounds to whole tenths first, since a float would print a small loss as -0.0.
fn to_degrees(heat: Int) -> Text {
  tenths = (10 * heat + air.degree / 2).floor_div(air.degree)
  (F64(tenths) / 10.0).to_fixed(1)
}

// Returns a line about a day that's over, with advice if it went badly.
fn verdict(diary: Diary, watered: Size, total_drops: Int) -> Text {
  if watered == day.garden_count { return "Every garden got a drink! Press n for the next day." }
  advice = if diary.breakthrough is none {
    "The lid held. Try a block of dark fields among ponds."
  } else if total_drops < day.garden_count * day.drink {
    "The storm was weak. Ponds feed it, and fields start it sooner."
  } else {
    "{watered} of {day.garden_count} got a drink. Hills can drain rain into gardens."
  }

  "{advice} Press r to retry."
}
