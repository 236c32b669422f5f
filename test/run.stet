// Runs the built program, and checks what it prints and draws.
//
// Keep this to starting, a key or two and quitting. Test whole screens with a ui.Session.
import exec
import ./helpers { verify }
import ./keys
import ./tty { Tty, on_terminal }

fn the_options_need_no_terminal(program: Setting) {
  refused = exec.run("{program} --seed x", timeout: 10s)
  verify(
    refused.status is :exited(2)
      and refused.error == "thunderhead: --seed has to be an integer (see --help)\n".bytes,
    "a seed that isn't a number is refused",
  )
  verify(exec.output("{program} --help", timeout: 10s).contains("--seed N"), "--help lists --seed")
}

fn a_game_starts_runs_and_quits(program: Setting) {
  var tty = Tty(exec.start("{program}", on_terminal()), replies: false)

  // The first plot is never a garden.
  tty.lay("f")
  tty.press(keys.left)
  tty.wait_for("Plot 1: dark field")
  tty.press("s ")
  tty.wait_for("Day 1  07:")
  tty.press("n")
  tty.wait_for("Leave day 1 for good?")
  tty.press("q")
  verify(tty.wait_for_end() is :exited(0), "it ends cleanly")
}

fn main() {
  program = Env.get("PROGRAM") else panic("PROGRAM isn't set")
  the_options_need_no_terminal(program)
  a_game_starts_runs_and_quits(program)
}
