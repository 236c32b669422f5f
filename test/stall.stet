// Stops taking the built program's output in the middle of a day. Longer stalls are in slow/.
import exec
import tasks
import ./helpers { verify }
import ./timed_storm { TimedStorm }

fn the_breakthrough_waits_for_the_terminal(replies: Bool) {
  var storm = TimedStorm("s ", replies)
  storm.wait_until("13:42")
  storm.stall(7s, back_by: "14:07")
  storm.verify_the_rest_of_the_day()
}

fn a_signal_ends_a_stalled_game(replies: Bool) {
  var storm = TimedStorm("s ", replies)
  storm.wait_until("06:10")
  _ = tasks.sleep(2s)
  verify(Exec.signal(storm.tty.child, :term, false) is :done, "the signal is sent")
  ending = tasks.limit_waits(20s, () => exec.wait_for_end(storm.tty.child))
  verify(ending is :killed(15), "SIGTERM ends a stalled game")
}

fn main() {
  tasks.all(
    () => the_breakthrough_waits_for_the_terminal(replies: true),
    () => the_breakthrough_waits_for_the_terminal(replies: false),
    () => a_signal_ends_a_stalled_game(replies: true),
    () => a_signal_ends_a_stalled_game(replies: false),
  )
}
