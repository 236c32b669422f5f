// Runs the built program, PROGRAM, on a terminal of its own, which is 80 by 24.
import exec
import tasks
import extra/tui
import ./keys

const columns = 80
const rows = 24

// Where the cursor is when a game starts, numbered as on the screen.
const starting_plot = 8

pub type Tty {
  pub readonly child: exec.Child,
  pane: tui.Pane = tui.Pane.new(columns, rows, 0),
  // Whether it says where its cursor is when it's asked, as nearly every terminal does.
  replies: Bool,
  // The last whole frame.
  pub readonly screen: Text = "",
}

// Returns the options that give a child its terminal.
pub fn on_terminal() -> exec.Start {
  exec.Start { input: :terminal, output: :terminal, rows, columns, input_permit: exec.any_input() }
}

// Waits for the first frame of a game that was started with those options.
pub fn Tty.new(take start: exec.StartResult, replies: Bool) -> Tty {
  :started(child) = take start else panic("it didn't start")
  var tty = Tty { child, replies }
  tty.wait_for("Plot {starting_plot}:")
  tty
}

// Lays these covers in a game that has just started.
pub fn Tty.lay(self, covers: Str) { @press(keys.to_lay(covers, starting_plot)) }

pub fn Tty.press(self, typed: Str) {
  stream = Exec.stream(@child, :input) else panic("it has no terminal")
  stream.add(typed.bytes)
}

fn Tty.next_output(self) -> List<u8>? {
  stream = Exec.stream(@child, :input) else panic("it has no terminal")
  tasks.limit_waits(10s, () => stream.next()) catch _ { panic("the game is stuck at {@screen}") }
}

// Takes some of the program's output, and returns the frames that it completes. A script stalls the
// terminal just by not calling this.
pub fn Tty.read_frames(edit self) -> List<Text> {
  var frames = List<Text>()
  output = @next_output() else panic("the game has ended")
  for byte in output {
    was_updating = @pane.is_updating()
    reply = @pane.push([byte])
    if @replies and not reply.is_empty() { @press(reply) }
    if was_updating and not @pane.is_updating() {
      @screen = @pane.frame(0).text()
      frames.push(@screen)
    }
  }

  frames
}

pub fn Tty.wait_for(edit self, text: Str) {
  while not @screen.contains(text) { _ = @read_frames() }
}

pub fn Tty.wait_for_end(self) -> exec.StopResult {
  // It can't end while the terminal's buffer is full.
  while @next_output() is not none {}
  exec.wait_for_end(@child)
}
