// These tests run the real main on a fake terminal. Time is simulated, so waiting takes no time.
import sockets { FakeSignals }
import system { FakeEnv, FakeLog, FakeStdin, FakeStdout }
import unix { FakeTerminal }

with Env = FakeEnv { arguments: ["--seed", "1"] },
  Log = FakeLog.new(),
  Signals = FakeSignals.new(),
  Stdin = FakeStdin { input: [], stays_open: true },
  Stdout, Console = FakeStdout.new(),
  Terminal = FakeTerminal.new()

test "q quits, and the terminal is put back" {
  // If the q were lost, the program would rightly keep running.
  run_as_written()
  Stdin.after(1s, "f")
  Stdin.after(2s, "q")
  expect main() == 0 and Terminal.mode is :normal
  expect Stdout.out.contains("dark field")
}

// Returns all that's drawn while the player looks at the first few days' gardens.
fn first_days(seed: Str) -> List<u8> {
  Env.arguments = ["--seed", "{seed}"]
  Stdout.out = []
  for seconds in 1..=4 {
    Stdin.after(1s * seconds, if seconds < 4 { "ny" } else { "q" })
  }

  expect main() == 0
  copy Stdout.out
}

test "the same --seed gives the same days, and another gives others" {
  run_as_written()
  days = first_days("7")
  expect first_days("7") == days and first_days("8") != days
}

test "Ctrl-C isn't a success" {
  run_as_written()
  Stdin.after(1s, "\x03")
  expect main() == 130
}

test "the terminal is put back after SIGTERM" {
  run_as_written()  // If the signal were lost, the program would rightly keep running.
  Signals.after(1s, :term)
  _ = main()
  expect Terminal.mode is :normal and Signals.exit_signal == :term
}

test "it says so if there's no terminal" {
  Terminal.attached = false
  expect main() == 1 and Log.lines.any(line => line.contains("can't use the terminal"))
}

test "a terminal with no colors gets a sky of characters" {
  run_as_written()
  Env.vars = Map.of_pairs([("TERM", "xterm-256color"), ("NO_COLOR", "1")])
  Stdin.after(1s, "q")
  expect main() == 0
  expect Stdout.out.contains("-".repeat(80)) and not Stdout.out.contains("▀")
}
