// Presses n partway through a day, at a dusk that's won and at one that's lost.
import ./first_storm
import ./helpers { verify }
import ./keys { left }
import ./player { Player }

const leave_day_1 = "Leave day 1 for good? Press y for day 2, or any other key to stay."
const leave_day_2 = "Leave day 2 for good? Press y for day 3, or any other key to stay."

fn verify_not_asking(player: Player, top_line: Str) {
  verify(player.screen.starts_with(top_line), "the top line starts with `{top_line}`")
  verify(not player.screen.contains("Leave day"), "there's no question at `{top_line}`")
}

// Presses n, thinks it over for a while, and then stays by pressing this key.
fn ask_and_stay(edit player: Player, key: Str) {
  before = copy player.screen
  player.press("n")
  asking = copy player.screen
  verify(asking.contains(leave_day_1), "n asks")
  player.idle(beats: 10)
  verify(player.screen == asking, "the clock and the gauges stand still")
  player.press(key)
  verify(player.screen == before, "staying leaves the screen as it was")
}

fn only_a_won_dusk_is_left_without_asking() {
  var player = Player(first_storm.seed, first_storm.covers)
  player.press("s ")
  player.wait_until("13:30")
  ask_and_stay(edit player, "r")
  verify_not_asking(player, "Day 1  13:30 fast")

  player.wait_until("15:00")
  verify(player.screen.contains("Gardens 3/3"), "the gardens are watered before dusk")
  ask_and_stay(edit player, "n")

  player.wait_until("20:00")
  verify(
    player.gauges() == first_storm.gauges_at_dusk,
    "dusk brings the same gauges as if the player had never asked",
  )

  player.press("n")
  verify_not_asking(player, "Day 2  06:00 paused")
  player.press("n")
  verify(player.screen.contains(leave_day_2), "a second n asks")
}

fn a_lost_dusk_asks() {
  var player = Player(4, "")
  player.press("s ")
  player.wait_until("20:00")
  verify(player.screen.contains("Gardens 0/3"), "untouched ground loses the day")
  player.press(left.repeat(player.game.cursor))
  ask_and_stay(edit player, "p")
  verify_not_asking(player, "Day 1  20:00 dusk    Plot 1: meadow")
  player.press("ny")
  verify_not_asking(player, "Day 2  06:00 paused")
}

fn main() {
  only_a_won_dusk_is_left_without_asking()
  a_lost_dusk_asks()
}
