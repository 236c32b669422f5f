// Runs the real view with no terminal, for the tests of each part of the screen.
import colors { ColorSupport }
import extra/term_ui as ui
import extra/tui
import ./app { App, beat }
import ./ground
import ./view

pub const up = "\x1b[A"
pub const down = "\x1b[B"
pub const right = "\x1b[C"
pub const left = "\x1b[D"
pub const page_down = "\x1b[6~"

// This game's first gardens are away from the cursor.
const seed = 1

pub data Player { app: App, session: ui.Session, support: ColorSupport }

pub fn Player.new(
  size: (Int, Int) = (80, 24),
  support: ColorSupport = :true_color,
  take game: App = App.new(seed),
) -> Player {
  var player = Player { app: game, session: ui.Session.new(size), support }
  _ = player.frame()
  player
}

pub fn Player.frame(edit self) -> tui.Frame {
  @session.render((edit provider) => with ui.View = edit provider {
    view.show(edit @app, @support)
  })
}

pub fn Player.screen(edit self) -> Text { @frame().text() }

pub fn Player.press(edit self, keys: Str) -> Text {
  @session.send_keys(keys, uses_alt: false)
  @screen()
}

pub fn Player.wait(edit self, beats: Int) {
  for _ in 0..beats {
    @session.advance(beat)
    _ = @screen()
  }
}

// Moves the cursor to this plot, numbered as on the screen, and presses these keys there.
pub fn Player.work_on(edit self, number: Int, keys: Str) -> Text {
  @press(right.repeat((number - 1 - @app.cursor).floor_mod(ground.plot_count)) + keys)
}

pub fn screen_after(keys: Str) -> Text {
  var player = Player()
  player.press(keys)
}

// Returns the words in the box, however they're wrapped, or nothing if there's no box.
pub fn boxed(screen: Str) -> Text {
  screen.lines().filter_map(line => line.split_text("│").get(1)).map(line => line.trim()).join(" ")
}

pub fn plot_row(screen: Str) -> Text {
  screen.lines().first_where(line => line.contains("[")) else panic("there's no cursor")
}
