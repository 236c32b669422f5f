// Plays days whose milestones come close together, and reads each piece of news.
import ./helpers { verify }
import ./keys { up }
import ./player { Player }
import ./wording { breakthrough, outflow, puffs, shower, sunshine, two_watered }

const three_fields = "pppppppfpfppfppp"

fn a_breakthrough_goes_before_its_outflow() {
  var player = Player(7, three_fields)
  player.press(" ")
  player.wait_until("11:00")
  player.read_next("12:04", shower)
  player.read_next("12:32", breakthrough("12:32"))
  player.read_next("12:57", outflow("12:35"))
}

fn a_drop_just_after_the_breakthrough_is_no_shower() {
  var player = Player(1, "pppfpfppfppfpppp", day: 4)
  player.press(" ")
  player.wait_until("11:00")
  player.read_next("12:50", breakthrough("12:50"))
  while player.is_dry() { player.wait() }
  player.verify_line("12:53", breakthrough("12:50"))
  player.read_next("13:15", outflow("13:00"))
}

fn dusk_drops_what_was_waiting() {
  var player = Player(3, three_fields)
  player.work_on([8, 10, 13], up + up)
  player.press("s ")
  player.read_next("06:01", sunshine)
  player.read_next("08:06", puffs)
  player.read_next("16:22", shower)
  player.read_next("18:27", breakthrough("17:02"))
  player.read_next("20:00", two_watered)
  verify(player.game.diary.outflow is not none, "there was an outflow to tell")
}

// Five seconds would keep them up until 13:36, below gauges that show rain.
fn the_first_drop_cuts_the_puffs_short() {
  var player = Player(3, "pppppppppppppppp")
  player.press("s ")
  player.read_next("06:01", sunshine)
  player.read_next("11:31", puffs)
  player.read_next("13:06", shower)
  player.read_next("15:11", breakthrough("14:15"))
}

fn main() {
  a_breakthrough_goes_before_its_outflow()
  a_drop_just_after_the_breakthrough_is_no_shower()
  dusk_drops_what_was_waiting()
  the_first_drop_cuts_the_puffs_short()
}
