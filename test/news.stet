// Plays the first storm at both speeds and with interruptions, and reads each piece of news.
import ./first_storm
import ./helpers { verify }
import ./player { Player }
import ./wording { all_watered, breakthrough, dawn, outflow, puffs, shower, sunshine }

const beats_in_ten_seconds = 200

fn fast_day_until_the_shower() -> Player {
  var player = Player(first_storm.seed, first_storm.covers)
  player.press("s ")
  read_the_fast_morning(edit player)
  player
}

fn read_the_fast_morning(edit player: Player) {
  player.read_next("06:01", sunshine)
  player.read_next("09:15", puffs)
  player.read_next("11:52", shower)
}

fn read_the_fast_afternoon(edit player: Player) {
  player.read_next("13:57", breakthrough("12:57"))
  player.read_next("16:02", outflow("13:53"))
  player.read_next("20:00", all_watered)
  player.verify_dusk(first_storm.gauges_at_dusk, "", "3/3")
}

fn fast_news_waits_its_turn() {
  var player = fast_day_until_the_shower()
  (line, gauges) = (player.line(), player.gauges())
  player.wait_until("13:55")
  verify(player.line().starts_with(shower) and player.line() != line, "the heat saved keeps up")
  verify(player.gauges() != gauges, "the gauges keep up")
  read_the_fast_afternoon(edit player)
}

fn slow_news_need_not_wait() {
  var player = Player(first_storm.seed, first_storm.covers)
  player.press(" ")
  player.read_next("06:00", sunshine)
  player.read_next("09:14", puffs)
  player.read_next("11:52", shower)
  player.read_next("12:57", breakthrough("12:57"))
  player.read_next("13:53", outflow("13:53"))
}

fn the_seconds_count_only_while_the_weather_runs() {
  var player = fast_day_until_the_shower()
  player.wait_until("13:00")
  for key in [" ", "?", "n"] {
    player.press(key)
    player.idle(beats_in_ten_seconds)
    player.press(key)
  }

  read_the_fast_afternoon(edit player)
}

fn a_mix_of_speeds_adds_up() {
  var player = fast_day_until_the_shower()
  player.wait_until("12:52")
  player.press("s")
  player.read_next("13:05", breakthrough("12:57"))
  player.read_next("13:53", outflow("13:53"))
}

fn a_retry_drops_what_was_waiting() {
  var player = fast_day_until_the_shower()
  player.wait_until("13:00")
  player.press("r")
  player.verify_line("06:00", dawn)
  player.press(" ")
  read_the_fast_morning(edit player)
  read_the_fast_afternoon(edit player)
}

fn main() {
  fast_news_waits_its_turn()
  slow_news_need_not_wait()
  the_seconds_count_only_while_the_weather_runs()
  a_mix_of_speeds_adds_up()
  a_retry_drops_what_was_waiting()
}
