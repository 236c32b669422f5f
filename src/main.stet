// thunderhead
//
// Runs the game on the terminal until the player quits.
import cli
import io
import screen_io { ScreenIo }
import terminal
import extra/term_ui as ui
import ./app { App }
import ./link
import ./view

// Arrange fields, ponds and hills, and grow an afternoon thunderstorm.
data Options {
  seed: Int?,  // play the same days as any other game with this seed
}

Options is cli.Cli { seed as "--seed N" }

// How long the program has to finish after a signal such as SIGTERM.
const time_to_stop = 5s

// Takes over the terminal, runs the view until it ends, and then puts the terminal back.
fn run_on_screen(edit app: App) -> ui.Ending {
  support = terminal.palette(:output)

  // Otherwise Esc and a quick second key would be read as Alt, and that key would be lost.
  ui_options = ui.Options { uses_alt: false }
  (ending, received) = terminal.full_screen(time_to_stop, screen => with ScreenIo = screen.io() {
    link.watch(tap => with ScreenIo = tap {
      ui.run(edit app, ui_options, (edit draft, edit provider) => with ui.View = edit provider {
        view.show(edit draft, support)
      })
    })
  })

  // If a signal stopped the program, it exits by that signal once main has returned.
  if received is some(signal) { Signals.exit_with_signal(signal) }
  ending
}

fn main() -> u8 {
  options = cli.read<Options>("thunderhead") catch e { return cli.report(e) }
  var app = App.new(options.seed else Random.below(Int.max_value()))
  ending = run_on_screen(edit app) catch e {
    return io.report(1, "thunderhead: can't use the terminal: {e}")
  }

  match ending {
    :quit => 0
    :interrupted => 130  // as a shell reports Ctrl-C
  }
}
