// Plays a whole first day through the real view, and reads the result off the screen.
import extra/term_ui as ui
import /src/app { App }
import /src/view
import ./helpers { verify }

fn screen_after(edit game: App, edit session: ui.Session, keys: Str) -> Text {
  session.send_keys(keys)
  session
    .render((edit provider) => with ui.View = edit provider { view.show(edit game, :true_color) })
    .text()
}

fn main() {
  var game = App.new(1), session = ui.Session.new((80, 24))

  // From plot 8, all the way around: fields beside the gardens, and ponds everywhere else.
  var keys = "", screen = ""
  for cover in "fppppppppppfffff".chars { keys.add("{cover}\x1b[C") }
  screen = screen_after(edit game, edit session, "{keys}s ")
  while not game.sky.is_dusk() {
    session.advance(50ms)
    screen = screen_after(edit game, edit session, "")
    gauges = game.sky.rain.gauges.map(drops => "{drops}").join(" ")
    verify(
      screen.lines().any(line => line.words().list().join(" ") == gauges),
      "the screen shows every gauge's count",
    )
  }

  verify(
    game.diary.first_cloud is some(puff)
      and game.diary.breakthrough is some(tower)
      and game.diary.outflow is some(outflow)
      and puff < tower < outflow,
    "the diary has a puff, a tower and its outflow",
  )
  verify(screen.contains("20:00 dusk") and screen.contains("Gardens 3/3"), "the day is won")
  verify(
    screen.contains("Every garden got a drink!") and screen.contains("✿"),
    "the gardens flower",
  )
}
