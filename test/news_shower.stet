// Plays days whose rain comes early, late or never, and checks when the line tells of puffs and
// when of a shower.
import ./first_storm
import ./helpers { verify }
import ./player { Player }
import ./wording { all_watered, breakthrough, outflow, puffs, shower, sunshine }

fn puffs_only_shade_a_meadow() {
  var player = Player(1, "")
  player.press(" ")
  player.read_next("06:00", sunshine)
  player.read_next("12:06", puffs)
  player.verify_line("12:06", "{puffs}1.4°")
  player.read_next(
    "20:00",
    "The lid held. Try a block of dark fields among ponds. Press r to retry.",
  )
  verify(player.is_dry(), "a meadow gets no rain")
}

fn a_shower_is_news_from_its_first_drop() {
  var player = Player(first_storm.seed, first_storm.covers)
  player.press(" ")
  player.wait_until("11:00")
  verify(player.is_dry(), "the morning is dry")
  player.verify_line("11:00", "{puffs}1.4°")

  while player.is_dry() {
    verify(player.line().starts_with(puffs), "puffs only shade the ground until a drop lands")
    player.wait()
  }

  verify(player.gauges()[3] == 1, "the first drop lands in plot 4")
  player.verify_line("11:52", "{shower}1.5°")

  player.read_next("12:57", breakthrough("12:57"))
  player.wait_until("13:00")
  player.verify_line("13:00", breakthrough("12:57"))

  player.finish_day(first_storm.gauges_at_dusk)
  player.verify_line("20:00", all_watered)
}

fn ponds_alone_make_a_shower() {
  var player = Player(3, "pppppppppppppppp")
  player.press(" ")
  player.wait_until("13:00")
  verify(player.is_dry() and player.line().starts_with(puffs), "the ponds are dry at 13:00")
  while player.is_dry() { player.wait() }
  player.verify_line("13:06", "{shower}2.5°")
  player.read_next("14:15", breakthrough("14:15"))
}

// Five seconds would keep them up until 13:36, below gauges that show rain.
fn the_first_drop_cuts_the_puffs_short() {
  var player = Player(3, "pppppppppppppppp")
  player.press("s ")
  player.read_next("06:01", sunshine)
  player.read_next("11:31", puffs)
  player.read_next("13:06", shower)
  player.read_next("15:11", breakthrough("14:15"))
}

fn rain_after_a_breakthrough_is_no_shower() {
  var player = Player(1, "ffffffffffffffff")
  player.press(" ")
  player.wait_until("12:00")
  verify(player.line().starts_with(puffs), "the lid holds at noon")
  player.read_next("12:27", breakthrough("12:27"))
  while player.is_dry() { player.wait() }
  player.verify_line("17:05", outflow("13:01"))
}

fn a_drop_just_after_the_breakthrough_is_no_shower() {
  var player = Player(1, "pppfpfppfppfpppp", day: 4)
  player.press(" ")
  player.wait_until("11:00")
  player.read_next("12:50", breakthrough("12:50"))
  while player.is_dry() { player.wait() }
  player.verify_line("12:53", breakthrough("12:50"))
  player.read_next("13:15", outflow("13:00"))
}

fn main() {
  puffs_only_shade_a_meadow()
  a_shower_is_news_from_its_first_drop()
  ponds_alone_make_a_shower()
  the_first_drop_cuts_the_puffs_short()
  rain_after_a_breakthrough_is_no_shower()
  a_drop_just_after_the_breakthrough_is_no_shower()
}
