// Plays the game through the real view, in a window of 80 by 24, and reads the screen.
import colors { ColorSupport }
import extra/term_ui as ui
import /src/app { App }
import /src/ground
import /src/view
import ./helpers { verify }

// How the line below the gauges starts while the lid holds.
pub const shade = "The warm lid is holding, and puffs only shade the ground. Heat saved: "
pub const shower = "The warm lid is holding, but a shower has reached the ground. Heat saved: "

// The ground that README.md suggests for seed 1.
pub const first_storm = "ppfpfppfpppppppp"

pub type Player {
  pub readonly game: App,
  session: ui.Session,
  support: ColorSupport,
  pub readonly screen: Text = "",
}

// Starts a game, and presses one of these keys on each plot, from plot 1. Gardens ignore theirs.
pub fn Player.new(seed: Int, covers: Str, support: ColorSupport = :true_color) -> Player {
  var player = Player { game: App.new(seed), session: ui.Session.new((80, 24)), support }
  var keys = "\x1b[D".repeat(player.game.cursor)
  for cover in covers.chars { keys.add("{cover}\x1b[C") }
  player.press(keys)
  player
}

pub fn Player.press(edit self, keys: Str) {
  @session.send_keys(keys, uses_alt: false)
  @screen = @session
    .render((edit provider) => with ui.View = edit provider { view.show(edit @game, @support) })
    .text()

  // These hold for every screen of every day that a script plays.
  if @is_dry() {
    verify(not @line().contains("shower"), "the line has no shower while every gauge shows 0")
  } else {
    verify(not @line().contains("only shade"), "puffs do more than shade once a gauge shows rain")
  }
}

// Waits for the next screen of a running day.
pub fn Player.wait(edit self) {
  verify(@game.is_running(), "the day is running")
  @idle(beats: 1)
}

// Lets real time go by, whether or not the day is running.
pub fn Player.idle(edit self, beats: Int) {
  for _ in 0..beats {
    @session.advance(50ms)
    @press("")
  }
}

pub fn Player.wait_until(edit self, clock: Str) {
  while @clock() != clock { @wait() }
}

// Waits for as long as the line has these first words, and the whole of the heat saved.
pub fn Player.wait_while_it_says(edit self, words: Str) {
  while @line().starts_with(words) and @line().ends_with("°") { @wait() }
}

pub fn Player.verify_line(self, clock: Str, line: Str) {
  verify(
    @clock() == clock and @line() == line,
    "{clock} says `{line}`, since {@clock()} says `{@line()}`",
  )
}

fn Player.clock(self) -> Text { @screen.words().get(2) else panic("there's no clock") }

pub fn Player.gauges(self) -> List<Int> {
  counts = @row_from_bottom(2).words().filter_map(word => word.to_int())
  verify(counts.size == ground.plot_count, "the gauges are on one row")
  counts
}

pub fn Player.is_dry(self) -> Bool { @gauges().all(drops => drops == 0) }

// Returns the line below the gauges.
pub fn Player.line(self) -> Text { @row_from_bottom(1) }

fn Player.row_from_bottom(self, index: Size) -> Text {
  @screen.lines().reversed()[index].trim_end()
}
