// Plays whole days on steps, terraces and hills that are raised late, and reads where the rain
// went.
import ./helpers { verify }
import ./keys { down, up }
import ./player { Player }
import ./wording { two_watered }

fn water_runs_down_steps_and_round_the_edge() {
  var player = Player(2, "fppfpfpfppppppff", day: 3)
  player.work_on([15, 15, 15, 16, 16, 1], up)
  player.press("s ")
  player.wait_until("20:00")
  player.verify_dusk([51, 0, 157, 327, 109, 0, 0, 0, 0, 0, 0, 0, 0, 0, 255, 329], "2:+507", "2/3")
  player.verify_line("20:00", two_watered)
  player.press("n")
  verify(player.screen.contains("Leave day 3 for good?"), "n asks")
}

fn water_stops_on_a_terrace_or_in_a_hollow() {
  var player = Player(1, "ppfpfppfffpppppp")
  player.work_on([8, 9, 10, 10], up)
  player.press("s ")
  player.wait_until("20:00")
  player.verify_dusk([0, 0, 48, 20, 0, 0, 1, 12, 79, 711, 96, 2, 0, 0, 0, 0], "7:+12", "0/3")

  player.work_on([8], up)
  player.press("r ")
  player.wait_until("20:00")
  player.verify_dusk([0, 0, 0, 0, 3, 5, 0, 253, 336, 551, 9, 142, 219, 9, 0, 0], "7:+127", "1/3")
}

fn a_late_hill_drains_only_what_lands_on_it_later() {
  gauges = [0, 0, 60, 86, 126, 65, 0, 0, 85, 277, 50, 2, 2, 24, 200, 32]
  var player = Player(1, "pppfpfppfppfpppp", day: 4)
  player.press("s ")
  player.wait_until("20:00")
  player.verify_dusk(gauges, "", "2/3")
  player.work_on([9, 12], up)
  verify(player.has_marks(), "hills that are raised at dusk have marks")
  player.verify_dusk(gauges, "", "2/3")

  player.work_on([9, 12], down)
  player.press("r ")
  player.wait_until("15:00")
  player.press(" ")
  before = player.drops_on([9])
  player.work_on([9], up)
  player.press(" ")
  while not player.game.sky.is_dusk() {
    player.wait()
    half = (player.drops_on([9]) - before) / 2
    verify(player.runoff() == if half == 0 { "" } else { "10:+{half}" }, "garden 10 gets half")
  }

  verify(before > 0 and player.runoff() != "", "it rained on plot 9 both before and after")
}

fn main() {
  water_runs_down_steps_and_round_the_edge()
  water_stops_on_a_terrace_or_in_a_hollow()
  a_late_hill_drains_only_what_lands_on_it_later()
}
