// Plays days whose rain comes early, never or late, and reads the news.
import ./helpers { verify }
import ./player { Player }
import ./wording { breakthrough, outflow, puffs, shower, sunshine }

fn ponds_alone_make_a_shower() {
  var player = Player(3, "pppppppppppppppp")
  player.press(" ")
  player.wait_until("13:00")
  verify(player.is_dry() and player.line().starts_with(puffs), "the ponds are dry at 13:00")
  while player.is_dry() { player.wait() }
  player.verify_line("13:06", "{shower}2.5°")
  player.read_next("14:15", breakthrough("14:15"))
}

fn puffs_only_shade_a_meadow() {
  var player = Player(1, "")
  player.press(" ")
  player.read_next("06:00", sunshine)
  player.read_next("12:06", puffs)
  player.verify_line("12:06", "{puffs}1.4°")
  player.read_next(
    "20:00",
    "The lid held. Try a block of dark fields among ponds. Press r to retry.",
  )
  verify(player.is_dry(), "a meadow gets no rain")
}

fn rain_after_a_breakthrough_is_no_shower() {
  var player = Player(1, "ffffffffffffffff")
  player.press(" ")
  player.wait_until("12:00")
  verify(player.line().starts_with(puffs), "the lid holds at noon")
  player.read_next("12:27", breakthrough("12:27"))
  while player.is_dry() { player.wait() }
  player.verify_line("17:05", outflow("13:01"))
}

fn main() {
  ponds_alone_make_a_shower()
  puffs_only_shade_a_meadow()
  rain_after_a_breakthrough_is_no_shower()
}
