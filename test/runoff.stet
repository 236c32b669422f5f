// Plays whole days with hills beside the gardens, and reads the runoff off the screen.
import ./first_storm
import ./helpers { verify }
import ./keys { down, up }
import ./player { Player }

fn has_trickle(player: Player) -> Bool {
  player.screen.contains("≈") or player.screen.contains("•")
}

// The ground that README.md says wins by runoff.
const hills = [3, 5, 8]
const hilly_gauges = [0, 0, 157, 222, 307, 0, 233, 524, 54, 1, 10, 14, 0, 0, 0, 0]
const hilly_runoff = "4:+232 6:+153 7:+262"

fn play_the_hills(edit player: Player) {
  var watered = 0
  while not player.game.sky.is_dusk() {
    before = player.drops_on(hills)
    verify(before > 0 or not has_trickle(player), "nothing trickles before the first drop")
    verify(before > 0 or player.runoff() == "", "there's no runoff before the first drop")
    player.wait()
    if player.drops_on(hills) > before and not player.game.sky.is_dusk() {
      verify(has_trickle(player), "water trickles while rain lands on the hills")
    }

    verify(player.game.gardens_watered() >= watered, "no garden loses its drink")
    watered = player.game.gardens_watered()
  }

  player.verify_dusk(hilly_gauges, hilly_runoff, "3/3")
}

fn hills_win_a_day_by_runoff() {
  var player = Player(first_storm.seed, first_storm.covers)
  player.work_on(hills, up)
  player.press("s ")
  play_the_hills(edit player)
  verify(player.screen.count("✿✿✿") == 3, "all three gardens are in flower")
  player.press("n")
  verify(player.screen.starts_with("Day 2  06:00 paused"), "n starts day 2 without asking")
  verify(player.runoff() == "" and not has_trickle(player), "day 2 starts with no runoff")
}

fn runoff_outlasts_its_hills_but_not_a_retry() {
  var player = Player(first_storm.seed, first_storm.covers)
  player.work_on(hills, up)
  player.press("s ")
  player.wait_until("20:00")
  player.work_on(hills, down)
  verify(not player.has_marks(), "the marks go with the hills")
  player.verify_dusk(hilly_gauges, hilly_runoff, "3/3")

  player.work_on(hills, up)
  player.press("r")
  verify(player.runoff() == "" and not has_trickle(player), "a retry clears the runoff")
  player.change_terminal((48, 12), :no_color)
  player.press("s ")
  play_the_hills(edit player)
  verify(player.screen.contains("~~~~~~"), "the ground is in view in the smallest window")
}

fn flat_ground_has_no_runoff() {
  var player = Player(first_storm.seed, first_storm.covers)
  player.press("s ")
  while not player.game.sky.is_dusk() {
    player.wait()
    verify(not player.has_marks() and not has_trickle(player), "flat ground doesn't drain")
    verify(player.runoff() == "", "flat ground has no runoff")
  }

  player.verify_dusk(first_storm.gauges_at_dusk, "", "3/3")
}

fn main() {
  hills_win_a_day_by_runoff()
  runoff_outlasts_its_hills_but_not_a_retry()
  flat_ground_has_no_runoff()
}
