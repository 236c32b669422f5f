// The page that explains the game.
import extra/term_ui as ui
import ./day

const keys = [
  ("← →", "choose a plot"),
  ("f  ===", "dark field: heats the air, and starts bubbles"),
  ("p  ~~~", "pond: dampens the air, which fuels a storm"),
  (`m  """`, "meadow: does little of either"),
  ("↑ ↓", "raise or lower a hill, which draws bubbles to it"),
  ("Space", "run or pause. You can work the ground either way"),
  ("s", "switch between slow and fast"),
  ("r", "go back to dawn, and keep the ground"),
  ("n", "go on to the next day, with new gardens"),
  ("", "(it asks first unless the day is over and won)"),
]

// Returns true when the player closes it.
pub fn show() -> Bool {
  var is_closed = false
  ui.dialog("help", "Grow an afternoon thunderhead", width: :fixed(64), gap: 1, () => {
    ui.text(
      "The amber band is a lid of warm air. Save up heat and damp below it until a cloud breaks "
        + "through. Each garden (iii) wants {day.drink} drops by dusk, and the number below each "
        + "plot is its rain gauge."
    )
    ui.text(
      "Rain runs down hills, the way that the marks < and > point. What runs into a garden is its "
        + "runoff, which shows below its gauge, as +153, and counts toward its {day.drink} drops."
    )
    ui.column(() => for (key, meaning) in keys { ui.text("{key.pad_end(8)}{meaning}") })
    ui.text("Press ? or Esc to go back.")
    if ui.is_pressed(:char('?')) or ui.is_pressed(:escape) { is_closed = true }
    if ui.is_pressed(:char('q')) { ui.quit() }
  })

  is_closed
}
