// What the screen shows, and what each key does.
import extra/term_ui as ui
import ./app { App }
import ./picture
import ./sun

const beat = 50ms

// This runs again after every key or timer, so the state changes only inside a handler.
pub fn show(edit app: App) {
  if ui.every("weather", beat) { app.tick() }

  ui.label(sun.clock(app.sky.time))
  ui.canvas((edit frame) => picture.draw(edit frame, app.sky, app.ground))
  ui.label("Plot {app.cursor + 1}: {app.ground.plots[app.cursor].title()}")
  ui.label("←→ move  f field  p pond  m meadow  ↑↓ hill  q quit")
  handle_ground_keys(edit app)
  if ui.is_pressed(:char('q')) { ui.quit() }
}

fn handle_ground_keys(edit app: App) {
  if ui.is_pressed(:left) { app.move_left() }
  if ui.is_pressed(:right) { app.move_right() }
  if ui.is_pressed(:up) { app.work(:raise) }
  if ui.is_pressed(:down) { app.work(:lower) }
  if ui.is_pressed(:char('f')) { app.work(:plow_field) }
  if ui.is_pressed(:char('p')) { app.work(:dig_pond) }
  if ui.is_pressed(:char('m')) { app.work(:sow_meadow) }
}
