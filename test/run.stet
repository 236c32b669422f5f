// Types into the built program, and checks what it draws.
//
// Keep this to starting, a key or two and quitting. Test whole screens with a ui.Session.
import ./helpers { verify }
import ./keys
import ./tty { Tty }

fn main() {
  var tty = Tty(seed: none, has_true_color: false, replies: false)

  // The first plot is never a garden.
  tty.lay("f")
  tty.press(keys.left)
  tty.wait_for("Plot 1: dark field")
  tty.press("s ")
  tty.wait_for("Day 1  07:")
  tty.press("n")
  tty.wait_for("Leave day 1 for good?")
  tty.press("q")
  verify(tty.wait_for_end() is :exited(0), "it ends cleanly")
}
