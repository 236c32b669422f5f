// What the screen shows, and what each key does.
import colors { ColorSupport }
import extra/term_ui as ui
import extra/tui { Style }
import ./app { App, beat }
import ./commentary
import ./day
import ./help
import ./link { Link }
import ./picture
import ./question
import ./strip
import ./sun

const min_rows = 12
const keys = "←→ move  f field  p pond  m meadow  ↑↓ hill  Space run  s speed  ? help  q quit"
const short_keys = "←→ move  ↑↓ hill  Space run  ? help  q quit"

// This runs again after every key or timer, so the state changes only inside a handler.
pub fn show(edit app: App, support: ColorSupport) {
  ui.with_size((columns, rows) => {
    // The weather waits, so that the player misses none of it.
    if columns < strip.min_width or rows < min_rows {
      return ui.text(
        "Make the window at least {strip.min_width} by {min_rows}, or press q to quit."
      )
    }

    if app.is_running() and ui.every("weather", beat) and Link.admit_beat() { app.tick() }
    show_game(app, columns, rows, support)
    handle_ground_keys(edit app)
    handle_day_keys(edit app)
    if app.is_showing_help and help.show() { app.is_showing_help = false }
    if app.is_asking_to_leave { question.show(edit app) }
  })

  if ui.is_pressed(:char('q')) { ui.quit() }
}

fn show_game(app: App, columns: Size, rows: Size, support: ColorSupport) {
  status_line(app)
  ui.canvas((edit frame) => picture.draw(edit frame, app.sky, app.ground, app.runoff, support))
  ui.canvas(
    height: :fixed(1),
    (edit frame) => strip.draw_plots(edit frame, app.ground, app.watering(), app.cursor),
  )
  readings = strip.readings(app.sky.rain.gauges, app.runoff.gains, columns)
  ui.canvas(
    height: :fixed(strip.line_count(readings)),
    (edit frame) => strip.draw_gauges(edit frame, readings),
  )
  ui.text(commentary.line(app), style: Style { color: :yellow })
  if keys_that_fit(rows, strip.line_count(readings)) is some(line) {
    ui.text(line, style: Style { dim: true })
  }
}

// The keys give way to the numbers, so that the picture keeps its lid and its ground.
fn keys_that_fit(rows: Size, number_lines: Size) -> Str? {
  // The top line and the plots take a row each. The commentary may take two, and so may the keys.
  room = rows - 4 - picture.fewest_rows - number_lines
  if room >= 2 { keys } else if room == 1 { short_keys } else { none }
}

fn status_line(app: App) {
  pace = if app.sky.is_dusk() {
    "dusk"
  } else if app.is_paused {
    "paused"
  } else if app.is_fast {
    "fast"
  } else {
    ""
  }

  ui.row(gap: 2, () => {
    ui.label("Day {app.day.number}  {sun.clock(app.sky.time)} {pace.pad_end(6)}", style: Style {
      bold: true,
    })

    plot_label(app)
    ui.label("Gardens {app.gardens_watered()}/{day.garden_count}", style: Style { bold: true })
  })
}

// The cursor's brackets cover the plot's marks, so a narrow window cuts its name short, and not
// them.
fn plot_label(app: App) {
  name = "Plot {app.cursor + 1}: {app.ground.plots[app.cursor].title()}"
  marks = strip.marks(app.ground, app.cursor)
  if marks.is_empty() { return ui.label(name, width: :fill) }

  ui.row(width: :fill, gap: 1, () => {
    ui.label(name)
    ui.label(marks, width: :fixed(marks.size))
  })
}

fn handle_day_keys(edit app: App) {
  if ui.is_pressed(:char(' ')) { app.is_paused = not app.is_paused }
  if ui.is_pressed(:char('s')) { app.is_fast = not app.is_fast }
  if ui.is_pressed(:char('r')) { app.retry_day() }
  if ui.is_pressed(:char('n')) { app.ask_for_next_day() }
  if ui.is_pressed(:char('?')) { app.is_showing_help = true }
}

fn handle_ground_keys(edit app: App) {
  if ui.is_pressed(:left) { app.move_cursor(:left) }
  if ui.is_pressed(:right) { app.move_cursor(:right) }
  if ui.is_pressed(:up) { app.work(:raise) }
  if ui.is_pressed(:down) { app.work(:lower) }
  if ui.is_pressed(:char('f')) { app.work(:plow_field) }
  if ui.is_pressed(:char('p')) { app.work(:dig_pond) }
  if ui.is_pressed(:char('m')) { app.work(:sow_meadow) }
}
