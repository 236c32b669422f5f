// Plays the game through the real view, in a window that starts at 80 by 24, and reads the screen.
import colors { ColorSupport }
import extra/term_ui as ui
import /src/app { App }
import /src/ground
import /src/view
import ./helpers { verify }
import ./keys
import ./wording

pub type Player {
  pub readonly game: App,
  session: ui.Session,
  support: ColorSupport,
  width: Int = 80,
  pub readonly screen: Text = "",
}

// Starts a game, goes on to the dawn of this day, and lays these covers.
pub fn Player.new(
  seed: Int,
  covers: Str,
  support: ColorSupport = :true_color,
  day: Int = 1,
) -> Player {
  var player = Player { game: App.new(seed), session: ui.Session.new((80, 24)), support }
  player.press("ny".repeat(day - 1))
  player.press(keys.to_lay(covers, cursor_plot: player.game.cursor + 1))
  player
}

// Presses these keys on each of these plots, which are numbered as on the screen.
pub fn Player.work_on(edit self, plots: [Int], work: Str) {
  for plot in plots {
    @press(keys.right.repeat((plot - 1 - @game.cursor).floor_mod(ground.plot_count)) + work)
  }
}

pub fn Player.change_terminal(edit self, size: (Int, Int), support: ColorSupport) {
  @session.resize(size)
  (@width, @support) = (size.0, support)
  @press("")
}

pub fn Player.press(edit self, typed: Str) {
  @session.send_keys(typed, uses_alt: false)
  @screen = @session
    .render((edit provider) => with ui.View = edit provider { view.show(edit @game, @support) })
    .text()

  // The help covers the gauges and the line, and a window that's too narrow has neither.
  if @game.is_showing_help or @width < 48 { return }

  // These hold for all the other screens of every day that a script plays.
  if @is_dry() {
    verify(not @line().contains("shower"), "the line has no shower while every gauge shows 0")
  } else {
    verify(not @line().contains("only shade"), "puffs do more than shade once a gauge shows rain")
  }
}

// Waits for the next screen of a running day.
pub fn Player.wait(edit self) {
  verify(@game.is_running(), "the day is running")
  @idle(beats: 1)
}

// Lets real time go by, whether or not the day is running.
pub fn Player.idle(edit self, beats: Int) {
  for _ in 0..beats {
    @session.advance(50ms)
    @press("")
  }
}

pub fn Player.wait_until(edit self, clock: Str) {
  while @clock() != clock { @wait() }
}

// Waits for the line's words to change, and verifies when they did and what they are now.
pub fn Player.read_next(edit self, clock: Str, words: Str) {
  before = @words()
  while @words() == before { @wait() }
  verify(
    @clock() == clock and @words() == words,
    "{clock} brings `{words}`, since {@clock()} brings `{@line()}`",
  )
}

pub fn Player.verify_line(self, clock: Str, line: Str) {
  verify(
    @clock() == clock and @line() == line,
    "{clock} says `{line}`, since {@clock()} says `{@line()}`",
  )
}

// Plays on until dusk, which has to bring these gauges.
pub fn Player.finish_day(edit self, gauges: [Int]) {
  @wait_until("20:00")
  @verify_gauges(gauges)
}

fn Player.verify_gauges(self, gauges: [Int]) {
  verify(@gauges() == gauges, "the gauges are {gauges}, since they're {@gauges()}")
}

pub fn Player.verify_dusk(self, gauges: [Int], runoff: Str, score: Str) {
  verify(@screen.contains("20:00 dusk"), "it's dusk")
  @verify_gauges(gauges)
  verify(@runoff() == runoff, "the runoff is `{runoff}`, since it's `{@runoff()}`")
  verify(@screen.contains("Gardens {score}"), "the score is {score}")
}

pub fn Player.has_marks(self) -> Bool { @screen.contains("<") or @screen.contains(">") }

fn Player.clock(self) -> Text { @screen.words().get(2) else panic("there's no clock") }

pub fn Player.gauges(self) -> List<Int> {
  rows = @screen.lines().filter(row => has_numbers(row) and not row.contains("+"))
  verify(@width < 80 or rows.size == 1, "the gauges are on one row")
  counts = @numbers_in(rows).map(((_, word)) => word.to_int() else panic("a gauge is a number"))
  verify(counts.size == ground.plot_count, "every gauge is shown")
  counts
}

pub fn Player.drops_on(self, plots: [Int]) -> Int { plots.sum(plot => @gauges()[plot - 1]) }

// Returns each + number after the plot that it's below, as in "4:+232 6:+153".
pub fn Player.runoff(self) -> Text {
  rows = @screen.lines().filter(row => row.contains("+"))
  @numbers_in(rows).map(((plot, word)) => "{plot}:{word}").join(" ")
}

fn has_numbers(row: Str) -> Bool {
  not row.is_blank() and row.bytes.all(byte => byte is '0'..='9' | '+' | ' ')
}

// Returns the words in these rows from left to right, each with the plot that its middle is below.
fn Player.numbers_in(self, rows: [Str]) -> List<(Int, Text)> {
  var numbers = List<(Int, Text)>()
  for row in rows {
    var column = 0
    for word in row.split(' ') {
      plot = 1 + (2 * column + word.size) * ground.plot_count / (2 * @width)
      if not word.is_empty() { numbers.push((plot, "{word}")) }
      column += word.size + 1
    }
  }

  numbers.sorted()
}

pub fn Player.is_dry(self) -> Bool { @gauges().all(count => count == 0) }

// Returns the line below the gauges, however it's wrapped.
pub fn Player.line(self) -> Text {
  rows = @screen.lines()
  numbers = rows.find_last_where(row => has_numbers(row)) else panic("there are no gauges")
  keys = rows.find_last_where(row => row.starts_with("←→")) else panic("there are no keys")
  rows[numbers + 1..keys].map(row => row.trim_end()).join(" ")
}

fn Player.words(self) -> Text { wording.without_heat_saved(@line()) }
