// These tests run the real main on a fake terminal. Time is simulated, so waiting takes no time.
import sockets { FakeSignals }
import system { FakeEnv, FakeLog, FakeStdin, FakeStdout }
import unix { FakeTerminal }
import extra/tui

const leave_full_screen = "\x1b[?1049l"

with Env = FakeEnv { arguments: ["--seed", "1"] },
  Log = FakeLog.new(),
  Signals = FakeSignals.new(),
  Stdin = FakeStdin { input: [], stays_open: true },
  Stdout, Console = FakeStdout.new(),
  Terminal = FakeTerminal.new()

test "q quits, and the terminal is put back" {
  // If the q were lost, the program would rightly keep running.
  run_as_written()
  Stdin.after(1s, "f")
  Stdin.after(2s, "q")
  expect main() == 0 and Terminal.mode is :normal
  expect Stdout.out.contains("dark field")
}

// Returns all that's drawn while the player looks at the first few days' gardens.
fn first_days(seed: Str) -> List<u8> {
  Env.arguments = ["--seed", "{seed}"]
  Stdout.out = []
  for seconds in 1..=4 {
    Stdin.after(1s * seconds, if seconds < 4 { "ny" } else { "q" })
  }

  expect main() == 0
  copy Stdout.out
}

test "the same --seed gives the same days, and another gives others" {
  run_as_written()
  days = first_days("7")
  expect first_days("7") == days and first_days("8") != days
}

// Types these keys in one burst, and returns the screen that they leave.
fn screen_after_burst(keys: Str) -> Text {
  Stdin.after(1s, keys)
  Stdin.after(2s, "q")
  expect main() == 0
  (drawn, _) = Stdout.out.cut_bytes(leave_full_screen)
  var screen = tui.Pane.new(80, 24, 0)
  _ = screen.push(drawn)
  screen.frame(0).text()
}

test "a key that comes right after Esc still counts" {
  run_as_written()
  (keys, top_line) = each(
    ("n\x1bf", "Day 1  06:00 paused  Plot 8: dark field"),
    ("n\x1b\x1b[C", "Day 1  06:00 paused  Plot 9: meadow"),
    ("n\x1by", "Day 1  06:00 paused  Plot 8: meadow"),
    ("n\x1bny", "Day 2  06:00 paused"),
    ("?\x1bny", "Day 2  06:00 paused"),
  )
  screen = screen_after_burst(keys)
  expect screen.starts_with(top_line) and not screen.contains("Leave day")
}

test "Ctrl-C isn't a success" {
  run_as_written()
  Stdin.after(1s, each("\x03", "n\x03"))
  expect main() == 130
}

test "the terminal is put back after SIGTERM" {
  run_as_written()  // If the signal were lost, the program would rightly keep running.
  Signals.after(1s, :term)
  _ = main()
  expect Terminal.mode is :normal and Signals.exit_signal == :term
}

test "it says so if there's no terminal" {
  Terminal.attached = false
  expect main() == 1 and Log.lines.any(line => line.contains("can't use the terminal"))
}

test "a terminal with no colors gets a sky of characters" {
  run_as_written()
  Env.vars = Map.of_pairs([("TERM", "xterm-256color"), ("NO_COLOR", "1")])
  Stdin.after(1s, "q")
  expect main() == 0
  expect Stdout.out.contains("-".repeat(80)) and not Stdout.out.contains("▀")
}
