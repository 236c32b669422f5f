// What the scripts expect the line below the gauges to say.

// The amount of heat saved comes after each of these three.
pub const sunshine = "Sunshine is lifting bubbles of warm, damp air. Heat saved: "
pub const puffs = "The warm lid is holding, and puffs only shade the ground. Heat saved: "
pub const shower = "The warm lid is holding, but a shower has reached the ground. Heat saved: "

pub fn breakthrough(clock: Str) -> Text { "A cloud broke through the lid at {clock}!" }

pub fn outflow(clock: Str) -> Text {
  "Cold outflow hit the ground at {clock}. It may lift new towers as it spreads."
}

pub const dawn = "Each garden (iii) wants 60 drops. Lay out fields and ponds, then press Space."
pub const all_watered = "Every garden got a drink! Press n for the next day."
pub const two_watered = "2 of 3 got a drink. Hills can drain rain into gardens. Press r to retry."

// An amount that has been cut short stays, so that its line matches none of those above.
pub fn without_heat_saved(line: Str) -> Text {
  (start, some(amount)) = line.cut_text("Heat saved: ") else return line
  if amount.ends_with("°") { "{start}Heat saved: " } else { line }
}
