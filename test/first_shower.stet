// Plays the first storm, whose shower comes before its breakthrough, and reads the news.
import ./first_storm
import ./helpers { verify }
import ./player { Player }
import ./wording { all_watered, breakthrough, puffs, shower, sunshine }

fn a_shower_is_news_from_its_first_drop() {
  var player = Player(first_storm.seed, first_storm.covers)
  player.press(" ")
  player.wait_until("11:00")
  verify(player.is_dry(), "the morning is dry")
  player.verify_line("11:00", "{puffs}1.4°")

  while player.is_dry() {
    verify(player.line().starts_with(puffs), "puffs only shade the ground until a drop lands")
    player.wait()
  }

  verify(player.gauges()[3] == 1, "the first drop lands in plot 4")
  player.verify_line("11:52", "{shower}1.5°")

  player.read_next("12:57", breakthrough("12:57"))
  player.wait_until("13:00")
  player.verify_line("13:00", breakthrough("12:57"))

  player.finish_day(first_storm.gauges_at_dusk)
  player.verify_line("20:00", all_watered)
}

fn a_new_dawn_forgets_the_shower() {
  var player = Player(first_storm.seed, first_storm.covers)
  player.press(" ")
  player.wait_until("11:00")
  first_try = copy player.screen
  player.wait_until("12:30")
  verify(player.line().starts_with(shower), "there's a shower to forget")
  player.press("r ")
  player.wait_until("11:00")
  verify(player.screen == first_try, "trying the day again forgets the shower")

  player.wait_until("12:30")
  player.press("ny ")
  player.read_next("06:00", sunshine)
  player.read_next("09:15", puffs)
  verify(player.is_dry(), "the next day forgets the shower")
}

fn main() {
  a_shower_is_news_from_its_first_drop()
  a_new_dawn_forgets_the_shower()
}
