// The box that asks before leaving a day that isn't won.
import extra/term_ui as ui
import extra/tui { Event }
import ./app { App }

pub fn show(edit app: App) {
  today = app.day.number
  ui.dialog("question", "Next day", width: :fit, () => {
    ui.text("Leave day {today} for good? Press y for day {today + 1}, or any other key to stay.")
    if ui.is_pressed(:char('q')) { ui.quit() }
  })

  // A dialog keeps some keys for itself, such as Tab and the arrows, so this has to go before it.
  ui.intercept_keys(event => take_answer(edit app, event))
}

// Returns false if this event is no answer, and should be handled as usual.
fn take_answer(edit app: App, event: Event) -> Bool {
  require app.is_asking_to_leave

  // Only y leaves the day. Anything else can do no more than close the question.
  claim if event is :key(:char('y'), :plain) {
    app.day.number == old app.day.number + 1
  } else {
    identical(app, (old app).with_question(not result))
  }

  match event {
    :key(:char('q'), :plain) | :key(:char('c'), :ctrl) => return false
    :key(:char('y'), :plain) => app.answer(wants_to_leave: true)
    :key(_, _) => app.answer(wants_to_leave: false)
    else => return false
  }

  true
}
