// Plays the first storm in the built program, stalls it, and times its news by the real clock.
import exec
import tasks
import ./first_storm
import ./helpers { verify }
import ./keys
import ./tty { Tty, on_terminal }
import ./wording

// These are rows of the Tty's screen, on a day with no runoff.
const top_row = 0
const gauges_row = 21
const line_row = 22

// A line below the gauges, without the heat saved, and when it came on the screen.
data Told { words: Text, at: MonotonicTime }

pub type TimedStorm { pub readonly tty: Tty, told: List<Told> = [] }

// Lays the ground, and then presses these keys.
pub fn TimedStorm.new(typed: Str, replies: Bool) -> TimedStorm {
  program = Env.get("PROGRAM") else panic("PROGRAM isn't set")
  options = exec.Start {
    ..on_terminal(),
    settings: [
      exec.EnvVar { name: "TERM", value: "xterm-256color" },
      exec.EnvVar { name: "COLORTERM", value: "truecolor" },
    ],
    inherits: false,
  }

  tty = Tty(exec.start("{program} --seed 1", options), replies)
  tty.lay(first_storm.covers)
  tty.press(typed)
  TimedStorm { tty }
}

fn TimedStorm.watch(edit self) {
  for frame in @tty.read_frames() {
    words = wording.without_heat_saved(frame.lines()[line_row])
    if not (@told.last() is some(last) and last.words == words) {
      @told.push(Told { words, at: Clock.monotonic() })
    }
  }
}

fn TimedStorm.row(self, row: Int) -> Text { @tty.screen.lines()[row] }

fn TimedStorm.clock(self) -> Text { @row(top_row).words().get(2) else panic("there's no clock") }

pub fn TimedStorm.wait_until(edit self, clock: Str) {
  while @clock() < clock { @watch() }
}

// Stalls for this long, and verifies that the day then runs on from no later than this time.
pub fn TimedStorm.stall(edit self, length: Duration, back_by: Str) {
  _ = tasks.sleep(length)

  // The key is typed behind the stall, so once the screen shows it, the screen has caught up.
  @tty.press(keys.right)
  while not @row(top_row).contains("Plot 2:") { @watch() }
  verify(@clock() <= back_by, "the clock is back by {back_by}, since it's {@clock()}")
}

// Plays on until dusk, and verifies that none of the storm was missed or changed.
pub fn TimedStorm.verify_the_rest_of_the_day(edit self) {
  @wait_until("20:00")
  [shower, breakthrough, outflow, _] = @told.last_items(4) else panic("there was no news")
  verify(
    shower.words == wording.shower
      and breakthrough.words.starts_with("A cloud broke")
      and outflow.words.starts_with("Cold outflow"),
    "the shower, the breakthrough and the outflow are told in that order",
  )
  verify(outflow.at - breakthrough.at >= 4s, "the breakthrough loses a second at most")
  verify(
    @row(gauges_row).words().map(word => "{word}")
      == first_storm.gauges_at_dusk.map(count => "{count}"),
    "a stall changes no weather",
  )
}
