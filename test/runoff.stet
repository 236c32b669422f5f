// Plays whole days on hills, steps, terraces and flat ground, and reads the runoff off the screen.
import ./first_storm
import ./helpers { verify }
import ./keys { down, up }
import ./player { Player }
import ./wording { two_watered }

fn has_trickle(player: Player) -> Bool {
  player.screen.contains("≈") or player.screen.contains("•")
}

// With the first storm's fields raised once, the garden in plot 6 gets only runoff.
const hills = [3, 5, 8]
const hilly_gauges = [0, 0, 157, 222, 307, 0, 233, 524, 54, 1, 10, 14, 0, 0, 0, 0]
const hilly_runoff = "4:+232 6:+153 7:+262"

fn play_the_hills(edit player: Player) {
  var watered = 0
  while not player.game.sky.is_dusk() {
    before = player.drops_on(hills)
    verify(before > 0 or not has_trickle(player), "nothing trickles before the first drop")
    verify(before > 0 or player.runoff() == "", "there's no runoff before the first drop")
    player.wait()
    if player.drops_on(hills) > before and not player.game.sky.is_dusk() {
      verify(has_trickle(player), "water trickles while rain lands on the hills")
    }

    verify(player.game.gardens_watered() >= watered, "no garden loses its drink")
    watered = player.game.gardens_watered()
  }

  player.verify_dusk(hilly_gauges, hilly_runoff, "3/3")
}

fn hills_win_a_day_by_runoff() {
  var player = Player(first_storm.seed, first_storm.covers)
  player.work_on(hills, up)
  player.press("s ")
  play_the_hills(edit player)
  verify(player.screen.count("✿✿✿") == 3, "all three gardens are in flower")
  player.press("n")
  verify(player.screen.starts_with("Day 2  06:00 paused"), "n starts day 2 without asking")
  verify(player.runoff() == "" and not has_trickle(player), "day 2 starts with no runoff")
}

fn runoff_outlasts_its_hills_but_not_a_retry() {
  var player = Player(first_storm.seed, first_storm.covers)
  player.work_on(hills, up)
  player.press("s ")
  player.wait_until("20:00")
  player.work_on(hills, down)
  verify(not player.has_marks(), "the marks go with the hills")
  player.verify_dusk(hilly_gauges, hilly_runoff, "3/3")

  player.work_on(hills, up)
  player.press("r")
  verify(player.runoff() == "" and not has_trickle(player), "a retry clears the runoff")
  player.change_terminal((48, 12), :no_color)
  player.press("s ")
  play_the_hills(edit player)
  verify(player.screen.contains("~~~~~~"), "the ground is in view in the smallest window")
}

fn flat_ground_has_no_runoff() {
  var player = Player(first_storm.seed, first_storm.covers)
  player.press("s ")
  while not player.game.sky.is_dusk() {
    player.wait()
    verify(not player.has_marks() and not has_trickle(player), "flat ground doesn't drain")
    verify(player.runoff() == "", "flat ground has no runoff")
  }

  player.verify_dusk(first_storm.gauges_at_dusk, "", "3/3")
}

fn water_runs_down_steps_and_round_the_edge() {
  var player = Player(2, "fppfpfpfppppppff", day: 3)
  player.work_on([15, 15, 15, 16, 16, 1], up)
  player.press("s ")
  player.wait_until("20:00")
  player.verify_dusk([51, 0, 157, 327, 109, 0, 0, 0, 0, 0, 0, 0, 0, 0, 255, 329], "2:+507", "2/3")
  player.verify_line("20:00", two_watered)
  player.press("n")
  verify(player.screen.contains("Leave day 3 for good?"), "n asks")
}

fn water_stops_on_a_terrace_or_in_a_hollow() {
  var player = Player(1, "ppfpfppfffpppppp")
  player.work_on([8, 9, 10, 10], up)
  player.press("s ")
  player.wait_until("20:00")
  player.verify_dusk([0, 0, 48, 20, 0, 0, 1, 12, 79, 711, 96, 2, 0, 0, 0, 0], "7:+12", "0/3")

  player.work_on([8], up)
  player.press("r ")
  player.wait_until("20:00")
  player.verify_dusk([0, 0, 0, 0, 3, 5, 0, 253, 336, 551, 9, 142, 219, 9, 0, 0], "7:+127", "1/3")
}

fn a_level_hilltop_drains_only_outward() {
  var player = Player(2, "ppppfpffpfppfpfp", day: 6)
  player.work_on([5, 7, 8, 10, 13, 15], up + up)
  player.press("s ")
  player.wait_until("20:00")
  player.verify_dusk(
    [0, 0, 0, 0, 0, 0, 42, 241, 52, 72, 0, 1, 315, 0, 0, 0],
    "6:+42 9:+277 14:+157",
    "2/3",
  )
}

fn a_late_hill_drains_only_what_lands_on_it_later() {
  gauges = [0, 0, 60, 86, 126, 65, 0, 0, 85, 277, 50, 2, 2, 24, 200, 32]
  var player = Player(1, "pppfpfppfppfpppp", day: 4)
  player.press("s ")
  player.wait_until("20:00")
  player.verify_dusk(gauges, "", "2/3")
  player.work_on([9, 12], up)
  verify(player.has_marks(), "hills that are raised at dusk have marks")
  player.verify_dusk(gauges, "", "2/3")

  player.work_on([9, 12], down)
  player.press("r ")
  player.wait_until("15:00")
  player.press(" ")
  before = player.drops_on([9])
  player.work_on([9], up)
  player.press(" ")
  while not player.game.sky.is_dusk() {
    player.wait()
    half = (player.drops_on([9]) - before) / 2
    verify(player.runoff() == if half == 0 { "" } else { "10:+{half}" }, "garden 10 gets half")
  }

  verify(before > 0 and player.runoff() != "", "it rained on plot 9 both before and after")
}

fn main() {
  hills_win_a_day_by_runoff()
  runoff_outlasts_its_hills_but_not_a_retry()
  flat_ground_has_no_runoff()
  water_runs_down_steps_and_round_the_edge()
  water_stops_on_a_terrace_or_in_a_hollow()
  a_level_hilltop_drains_only_outward()
  a_late_hill_drains_only_what_lands_on_it_later()
}
