// Plays days on which it's easy to mistake the breakthrough or the outflow, and reads the news.
import ./helpers { verify }
import ./player { Player, breakthrough, first_storm, outflow, shower, up }

// Starts a game at the dawn of this day, and lays these covers.
fn on_day(seed: Int, day: Int, covers: Str) -> Player {
  var player = Player(seed, "")
  player.press("ny".repeat(day - 1))
  player.lay(covers)
  player
}

fn verify_gauges_at_dusk(edit player: Player, gauges: [Int]) {
  player.wait_until("20:00")
  verify(player.gauges() == gauges, "the gauges are {gauges}, since they're {player.gauges()}")
}

fn a_wisp_that_cannot_be_seen_is_no_breakthrough() {
  var player = on_day(290, 4, "ppppppppppppppmp")
  player.work_on([15], up)
  player.press(" ")
  for clock in ["14:40", "15:33", "16:33"] {
    player.wait_until(clock)
    verify(player.line().starts_with(shower), "the lid is holding at {clock}")
  }

  player.read_timed(breakthrough, "17:15", "17:30")
  verify_gauges_at_dusk(edit player, [0, 18, 98, 87, 29, 25, 55, 3, 12, 6, 1, 29, 107, 45, 206, 3])
}

fn the_first_tower_is_told_on_flat_ground_too() {
  var player = on_day(3177, 3, "pppmpppppppppppm")
  player.press(" ")
  player.read_timed(breakthrough, "16:10", "16:25")
  player.read_timed(outflow, "16:18", "16:38")
  verify_gauges_at_dusk(edit player, [
    114, 104, 0, 136, 107, 18, 0, 57, 172, 182, 9, 75, 148, 1, 1, 25,
  ])
}

fn an_outflow_is_news_though_its_rain_dries_up() {
  var player = on_day(1020, 3, "fffffffffffffmmf")
  player.press(" ")
  player.read_timed(breakthrough, "14:36", "14:56")
  player.read_timed(outflow, "16:15", "16:45")
  verify_gauges_at_dusk(edit player, [0; 16])
  player.verify_line(
    "20:00",
    "The storm was weak. Ponds feed it, and fields start it sooner. Press r to retry.",
  )
}

fn a_cool_hollow_is_no_outflow() {
  var player = Player(85, "ppppppfpfppfpfpp")
  player.work_on([7, 9, 12, 14], up + up)
  player.press(" ")
  player.read_timed(breakthrough, "15:53", "16:13")
  told = player.line()
  player.wait_until("18:15")
  player.verify_line("18:15", told)
  verify_gauges_at_dusk(edit player, [0, 0, 0, 0, 0, 0, 85, 0, 67, 0, 0, 28, 1, 241, 12, 0])
}

fn an_outflow_on_a_hill_is_told() {
  var player = Player(1, first_storm)
  player.work_on([3, 5, 8], up)
  player.press(" ")
  player.read_timed(breakthrough, "13:31", "13:51")
  player.read_timed(outflow, "13:50", "14:10")
  player.wait_until("20:00")
  verify(player.runoff().words().has("6:+153"), "the garden in plot 6 ends with +153")
}

fn main() {
  a_cool_hollow_is_no_outflow()
  an_outflow_on_a_hill_is_told()
  a_wisp_that_cannot_be_seen_is_no_breakthrough()
  the_first_tower_is_told_on_flat_ground_too()
  an_outflow_is_news_though_its_rain_dries_up()
}
