// What the screen shows, and what each key does.
import extra/term_ui as ui
import ./app { App }
import ./picture
import ./strip
import ./sun

const beat = 50ms
const min_rows = 12

// This runs again after every key or timer, so the state changes only inside a handler.
pub fn show(edit app: App) {
  ui.with_size((columns, rows) => {
    // The weather waits, so that the player misses none of it.
    if columns < strip.min_width or rows < min_rows {
      return ui.text(
        "Make the window at least {strip.min_width} by {min_rows}, or press q to quit."
      )
    }

    if ui.every("weather", beat) { app.tick() }
    show_game(app, columns)
    handle_ground_keys(edit app)
  })

  if ui.is_pressed(:char('q')) { ui.quit() }
}

fn show_game(app: App, columns: Size) {
  ui.label(sun.clock(app.sky.time))
  ui.canvas((edit frame) => picture.draw(edit frame, app.sky, app.ground))
  ui.canvas(height: :fixed(1), (edit frame) => strip.draw_plots(edit frame, app.ground, app.cursor))
  readings = strip.readings(app.sky.rain.gauges, columns)
  ui.canvas(
    height: :fixed(strip.line_count(readings)),
    (edit frame) => strip.draw_gauges(edit frame, readings),
  )
  ui.label("Plot {app.cursor + 1}: {app.ground.plots[app.cursor].title()}")
  ui.label("←→ move  f field  p pond  m meadow  ↑↓ hill  q quit")
}

fn handle_ground_keys(edit app: App) {
  if ui.is_pressed(:left) { app.move_left() }
  if ui.is_pressed(:right) { app.move_right() }
  if ui.is_pressed(:up) { app.work(:raise) }
  if ui.is_pressed(:down) { app.work(:lower) }
  if ui.is_pressed(:char('f')) { app.work(:plow_field) }
  if ui.is_pressed(:char('p')) { app.work(:dig_pond) }
  if ui.is_pressed(:char('m')) { app.work(:sow_meadow) }
}
