// Stalls the built program's terminal for a long time, at each speed. It takes three minutes:
//
//     stet build && PROGRAM=tmp/main stet run slow/stalls.stet
import tasks
import /test/timed_storm { TimedStorm }

fn the_storm_waits(keys: Str, from: Str, length: Duration, back_by: Str, replies: Bool) {
  var storm = TimedStorm(keys, replies)
  storm.wait_until(from)
  storm.stall(length, back_by)
  storm.verify_the_rest_of_the_day()
}

fn main() {
  tasks.all(
    () => the_storm_waits("s ", "11:25", 25s, back_by: "11:50", replies: true),
    () => the_storm_waits("s ", "11:25", 25s, back_by: "11:50", replies: false),
    () => the_storm_waits(" ", "12:45", 15s, back_by: "12:50", replies: true),
    () => the_storm_waits(" ", "12:45", 15s, back_by: "12:50", replies: false),
  )
}
