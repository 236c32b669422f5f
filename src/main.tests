// These tests run the real main on a fake terminal. Time is simulated, so waiting takes no time.
import sockets { FakeSignals }
import system { FakeEnv, FakeLog, FakeStdin, FakeStdout }
import tasks
import unix { FakeTerminal }
import extra/tui

const leave_full_screen = "\x1b[?1049l"

with Env = FakeEnv { arguments: ["--seed", "1"] },
  Log = FakeLog.new(),
  Signals = FakeSignals.new(),
  Stdin = FakeStdin { input: [], stays_open: true },
  Stdout, Console = FakeStdout.new(),
  Terminal = FakeTerminal.new()

test "q quits, and the terminal is put back" {
  // If the q were lost, the program would rightly keep running.
  run_as_written()
  Stdin.after(1s, "f")
  Stdin.after(2s, "q")
  expect main() == 0 and Terminal.mode is :normal
  expect Stdout.out.contains("dark field")
}

test "q quits from the end of the help in the smallest window" {
  run_as_written()
  (Terminal.columns, Terminal.rows) = (48, 12)
  Stdin.after(1s, "?" + "\x1b[6~".repeat(3))
  Stdin.after(2s, "q")
  expect main() == 0
}

// Returns all that's drawn while the player looks at the first few days' gardens.
fn first_days(seed: Str) -> List<u8> {
  Env.arguments = ["--seed", "{seed}"]
  Stdout.out = []
  for seconds in 1..=4 {
    Stdin.after(1s * seconds, if seconds < 4 { "ny" } else { "q" })
  }

  expect main() == 0
  copy Stdout.out
}

test "the same --seed gives the same days, and another gives others" {
  run_as_written()
  days = first_days("7")
  expect first_days("7") == days and first_days("8") != days
}

// Types these keys in one burst, and returns the screen that they leave.
fn screen_after_burst(keys: Str) -> Text {
  Stdin.after(1s, keys)
  Stdin.after(2s, "q")
  expect main() == 0
  (drawn, _) = Stdout.out.cut_bytes(leave_full_screen)
  var screen = tui.Pane.new(80, 24, 0)
  _ = screen.push(drawn)
  screen.frame(0).text()
}

test "a key that comes right after Esc still counts" {
  run_as_written()
  (keys, top_line) = each(
    ("n\x1bf", "Day 1  06:00 paused  Plot 8: dark field"),
    ("n\x1b\x1b[C", "Day 1  06:00 paused  Plot 9: meadow"),
    ("n\x1by", "Day 1  06:00 paused  Plot 8: meadow"),
    ("n\x1bny", "Day 2  06:00 paused"),
    ("?\x1bny", "Day 2  06:00 paused"),
  )
  screen = screen_after_burst(keys)
  expect screen.starts_with(top_line) and not screen.contains("Leave day")
}

test "the terminal's reply is no key, and hides none" {
  run_as_written()
  (keys, is_asking) = each(("n\x1b[2;1R", true), ("\x1b[2;1Rn", true), ("n\x1b\x1b[2;1R", false))
  expect screen_after_burst(keys).contains("Leave day") == is_asking
}

test "Ctrl-C isn't a success" {
  run_as_written()
  Stdin.after(1s, each("\x03", "n\x03"))
  expect main() == 130
}

test "the terminal is put back after SIGTERM" {
  run_as_written()  // If the signal were lost, the program would rightly keep running.
  Signals.after(1s, :term)
  _ = main()
  expect Terminal.mode is :normal and Signals.exit_signal == :term
}

test "it says so if there's no terminal" {
  Terminal.attached = false
  expect main() == 1 and Log.lines.any(line => line.contains("can't use the terminal"))
}

test "a terminal with no colors gets a sky of characters" {
  run_as_written()
  Env.vars = Map.of_pairs([("TERM", "xterm-256color"), ("NO_COLOR", "1")])
  Stdin.after(1s, "q")
  expect main() == 0
  expect Stdout.out.contains("-".repeat(80)) and not Stdout.out.contains("▀")
}

// What becomes of the game's output during a stall.
type Jam =
  | blocks    // The game's writes wait.
  | piles_up  // Buffers on the way take it all, as they do over SSH.
  | is_lost   // It never arrives, as when a session is detached.

// A terminal that stalls once. It notes the game's clock, in minutes, as each frame arrives.
type Monitor {
  start: MonotonicTime,
  end: MonotonicTime,
  jam: Jam,
  // This is none if it never says where its cursor is.
  reply_delay: Duration?,
  pane: tui.Pane = tui.Pane.new(48, 12, 0),
  clocks: List<(MonotonicTime, Int)> = [],
}

shared port Remote = Monitor { blocks_for, receive, minutes_at }

fn Monitor.is_stalled(self) -> Bool { @start <= Clock.monotonic() < @end }

fn Monitor.blocks_for(self) -> Duration? {
  if @is_stalled() and @jam is :blocks { @end - Clock.monotonic() } else { none }
}

// Returns its reply, if it has one, and how long that will take.
fn Monitor.receive(edit self, output: [u8]) -> (Duration, Text)? {
  if @is_stalled() and @jam is :is_lost { return none }
  arrival = if @is_stalled() { @end } else { Clock.monotonic() }
  reply = @pane.push(output)
  if minutes_on(@pane.frame(0).text()) is some(minutes) { @clocks.push((arrival, minutes)) }
  if reply.is_empty() { none } else { (arrival - Clock.monotonic() + try @reply_delay, reply) }
}

fn minutes_on(screen: Str) -> Int? {
  (hours, minutes) = (try screen.words().get(2)).cut(':')
  60 * try hours.to_int() + try (try minutes).to_int()
}

fn Monitor.minutes_at(self, time: MonotonicTime) -> Int {
  (@clocks.last_where(((arrival, _)) => arrival <= time) else panic("nothing was drawn")).1
}

type Cable {}

Cable is Stdout {
  forward write, flush

  fn write_unbuffered(self, output: [u8], _more_ms: Int) -> Stdout.write_unbuffered {
    if Remote.blocks_for() is some(wait) { _ = tasks.sleep(wait) }
    if Remote.receive(output) is some((delay, reply)) { Stdin.after(delay, reply) }
    :done
  }
}

type Millis = Int where 0 <= it <= 500
type Seconds = Int where 1 <= it <= 4

test "any stall costs a second of weather at most, and then the day runs on" (
  offset: Millis,
  length: Seconds,
  lag: Millis,
  jam: Jam,
  is_mute: Bool,
  is_fast: Bool,
  is_typing: Bool,
) {
  run_as_written()
  (Terminal.columns, Terminal.rows) = (48, 12)
  (from, until) = (600ms + 1ms * offset, 600ms + 1ms * offset + 1s * length)
  (start, end) = (Clock.monotonic() + from, Clock.monotonic() + until)
  Stdin.after(10ms, if is_fast { "s " } else { " " })
  if is_typing {
    for key in 0..4 * length { Stdin.after(from + 250ms * key, "\x1b[C") }
  }

  Stdin.after(until + 2s, "q")

  // If a terminal never replies, no program could notice a stall that doesn't block.
  reply_delay: Duration? = if is_mute and jam is :blocks { none } else { 1ms * lag }
  with Remote = Monitor { start, end, jam, reply_delay }, Stdout = Cable {} {
    expect main() == 0
    cost = Remote.minutes_at(end) - Remote.minutes_at(start - 1ms)
    expect cost <= if is_fast { 25 } else { 5 }
    expect Remote.minutes_at(end + 2s) > Remote.minutes_at(end)
  }
}

fn Monitor.steady(reply_delay: Duration?) -> Monitor {
  far_off = MonotonicTime.distant_future()
  Monitor { start: far_off, end: far_off, jam: :blocks, reply_delay }
}

test "the day keeps its speed on a terminal that's distant, or never replies" {
  run_as_written()
  (Terminal.columns, Terminal.rows) = (48, 12)
  Stdin.after(1s, "s ")
  Stdin.after(3025ms, "q")
  reply_delay: Duration? = each(none, some(0s), some(290ms))
  with Remote = Monitor.steady(reply_delay), Stdout = Cable {} {
    expect main() == 0 and Remote.minutes_at(Clock.monotonic()) == 6 * 60 + 50
  }
}

test "no reply is left for the shell" {
  run_as_written()
  (Terminal.columns, Terminal.rows) = (48, 12)
  Stdin.after(1s, "f")
  key: Str? = each(some("q"), some("\x03"), none)
  if key is some(typed) { Stdin.after(1100ms, typed) } else { Signals.after(1100ms, :term) }
  with Remote = Monitor.steady(300ms), Stdout = Cable {} { _ = main() }
  expect Stdin.scheduled.is_empty() and Stdin.input.is_empty()
}
