// Plays the first storm, whose shower comes before its breakthrough, and reads the news.
import ./helpers { verify }
import ./player { Player, first_storm, shade, shower }

fn a_shower_is_news_from_its_first_drop() {
  var player = Player(1, first_storm)
  player.press(" ")
  player.wait_until("11:00")
  verify(player.is_dry(), "the morning is dry")
  player.verify_line("11:00", "{shade}1.4°")

  while player.is_dry() {
    verify(player.line().starts_with(shade), "puffs only shade the ground until a drop lands")
    player.wait()
  }

  verify(player.gauges()[3] == 1, "the first drop lands in plot 4")
  player.verify_line("11:52", "{shower}1.5°")

  player.wait_while_it_says(shower)
  player.verify_line("12:57", "A cloud broke through the lid at 12:57!")
  player.wait_until("13:00")
  player.verify_line("13:00", "A cloud broke through the lid at 12:57!")

  player.wait_until("20:00")
  player.verify_line("20:00", "Every garden got a drink! Press n for the next day.")
  verify(
    player.gauges() == [0, 12, 85, 98, 16, 108, 232, 168, 19, 0, 8, 74, 19, 0, 18, 17],
    "the same seed and work give the same gauges",
  )
}

fn a_new_dawn_forgets_the_shower() {
  var player = Player(1, first_storm)
  player.press(" ")
  player.wait_until("11:00")
  first_try = copy player.screen
  player.wait_until("12:30")
  verify(player.line().starts_with(shower), "there's a shower to forget")
  player.press("r ")
  player.wait_until("11:00")
  verify(player.screen == first_try, "trying the day again forgets the shower")

  player.wait_until("12:30")
  player.press("ny ")
  player.wait()
  player.wait_while_it_says("Sunshine is lifting")
  verify(player.is_dry() and player.line().starts_with(shade), "the next day forgets the shower")
}

fn main() {
  a_shower_is_news_from_its_first_drop()
  a_new_dawn_forgets_the_shower()
}
