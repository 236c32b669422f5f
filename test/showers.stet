// Plays days whose rain comes early, never or late, and reads the news.
import ./helpers { verify }
import ./player { Player, shade, shower }

fn ponds_alone_make_a_shower() {
  var player = Player(3, "pppppppppppppppp")
  player.press(" ")
  player.wait_until("13:00")
  verify(player.is_dry() and player.line().starts_with(shade), "the ponds are dry at 13:00")
  while player.is_dry() { player.wait() }
  player.verify_line("13:06", "{shower}2.5°")
  player.wait_while_it_says(shower)
  player.verify_line("14:15", "A cloud broke through the lid at 14:15!")
}

fn puffs_only_shade_a_meadow() {
  var player = Player(1, "")
  player.press(" ")
  player.wait_until("12:00")
  player.wait_while_it_says("Sunshine is lifting")
  player.verify_line("12:06", "{shade}1.4°")
  player.wait_while_it_says(shade)
  verify(player.is_dry(), "a meadow gets no rain")
  player.verify_line(
    "20:00",
    "The lid held. Try a block of dark fields among ponds. Press r to retry.",
  )
}

fn rain_after_a_breakthrough_is_no_shower() {
  var player = Player(1, "ffffffffffffffff")
  player.press(" ")
  player.wait_until("12:00")
  player.wait_while_it_says(shade)
  player.verify_line("12:27", "A cloud broke through the lid at 12:27!")
  while player.is_dry() { player.wait() }
  player.verify_line(
    "17:05",
    "Cold outflow hit the ground at 13:01. It may lift new towers as it spreads.",
  )
}

fn main() {
  ponds_alone_make_a_shower()
  puffs_only_shade_a_meadow()
  rain_after_a_breakthrough_is_no_shower()
}
