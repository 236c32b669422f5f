// Runs the built program, PROGRAM, on a terminal of its own, which is 80 by 24 with 24-bit color.
import exec
import tasks
import extra/tui
import ./first_storm
import ./helpers { verify }
import ./wording

// A line below the gauges, without the heat saved, and when it came on the screen.
data Told { words: Text, at: MonotonicTime }

pub type Tty {
  pub readonly child: exec.Child,
  pane: tui.Pane = tui.Pane.new(80, 24, 0),
  // Whether it says where its cursor is when it's asked, as nearly every terminal does.
  replies: Bool,
  rows: List<Text> = [],
  told: List<Told> = [],
}

// Starts a game with seed 1, lays the ground for its first storm, and presses these keys.
pub fn Tty.new(keys: Str, replies: Bool) -> Tty {
  program = Env.get("PROGRAM") else panic("PROGRAM isn't set")
  options = exec.Start {
    input: :terminal,
    output: :terminal,
    rows: 24,
    columns: 80,
    settings: [
      exec.EnvVar { name: "TERM", value: "xterm-256color" },
      exec.EnvVar { name: "COLORTERM", value: "truecolor" },
    ],
    inherits: false,
    input_permit: exec.any_input(),
  }

  :started(child) = exec.start("{program} --seed 1", options) else panic("it didn't start")
  var tty = Tty { child, replies }
  while tty.rows.is_empty() { tty.read_frames() }
  tty.press("\x1b[D".repeat(7))
  for cover in first_storm.covers.chars { tty.press("{cover}\x1b[C") }
  tty.press(keys)
  tty
}

fn Tty.press(self, keys: Str) {
  stream = Exec.stream(@child, :input) else panic("it has no terminal")
  stream.add(keys.bytes)
}

// Takes some of the program's output. A test stalls the terminal just by not calling this.
fn Tty.read_frames(edit self) {
  stream = Exec.stream(@child, :input) else panic("it has no terminal")
  output = tasks.limit_waits(10s, () => stream.next()) else panic("the game has ended")
  for byte in output {
    was_updating = @pane.is_updating()
    reply = @pane.push([byte])
    if @replies and not reply.is_empty() { @press(reply) }
    if was_updating and not @pane.is_updating() { @note_frame() }
  }
}

fn Tty.note_frame(edit self) {
  @rows = @pane.frame(0).text().lines().map(row => "{row}")
  words = wording.without_heat_saved(@rows[22])
  if not (@told.last() is some(last) and last.words == words) {
    @told.push(Told { words, at: Clock.monotonic() })
  }
}

fn Tty.clock(self) -> Text { @rows[0].words().get(2) else panic("there's no clock") }

pub fn Tty.wait_until(edit self, clock: Str) {
  while @clock() < clock { @read_frames() }
}

// Stalls for this long, and verifies that the day then runs on from no later than this time.
pub fn Tty.stall(edit self, length: Duration, back_by: Str) {
  _ = tasks.sleep(length)

  // The key is typed behind the stall, so once the screen shows it, the screen has caught up.
  @press("\x1b[C")
  while not @rows[0].contains("Plot 2:") { @read_frames() }
  verify(@clock() <= back_by, "the clock is back by {back_by}, since it's {@clock()}")
}

// Plays on until dusk, and verifies that none of the first storm was missed or changed.
pub fn Tty.verify_the_rest_of_the_day(edit self) {
  @wait_until("20:00")
  [shower, breakthrough, outflow, _] = @told.last_items(4) else panic("there was no news")
  verify(
    shower.words.contains("a shower")
      and breakthrough.words.starts_with("A cloud broke")
      and outflow.words.starts_with("Cold outflow"),
    "the shower, the breakthrough and the outflow are told in that order",
  )
  verify(outflow.at - breakthrough.at >= 4s, "the breakthrough loses a second at most")
  verify(
    @rows[21].words().map(word => "{word}") == first_storm.gauges_at_dusk.map(count => "{count}"),
    "a stall changes no weather",
  )
}
