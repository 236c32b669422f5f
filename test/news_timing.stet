// Checks that each piece of news waits its turn and gets its five seconds, and that dusk and dawn
// drop whatever is waiting.
import ./first_storm
import ./helpers { verify }
import ./keys { up }
import ./player { Player }
import ./wording { all_watered, breakthrough, dawn, outflow, puffs, shower, sunshine, two_watered }

const beats_per_second = 20
const three_fields = "pppppppfpfppfppp"

fn fast_day_until_the_shower() -> Player {
  var player = Player(first_storm.seed, first_storm.covers)
  player.press("s ")
  read_the_fast_morning(edit player)
  player
}

fn read_the_fast_morning(edit player: Player) {
  player.read_next("06:01", sunshine)
  player.read_next("09:15", puffs)
  player.read_next("11:52", shower)
}

fn read_the_fast_afternoon(edit player: Player) {
  player.read_next("13:57", breakthrough("12:57"))
  player.read_next("16:02", outflow("13:53"))
  player.read_next("20:00", all_watered)
  player.verify_dusk(first_storm.gauges_at_dusk, "", "3/3")
}

fn fast_news_waits_its_turn() {
  var player = fast_day_until_the_shower()
  (line, gauges) = (player.line(), player.gauges())
  player.wait_until("13:55")
  verify(player.line().starts_with(shower) and player.line() != line, "the heat saved keeps up")
  verify(player.gauges() != gauges, "the gauges keep up")
  read_the_fast_afternoon(edit player)
}

fn slow_news_need_not_wait() {
  var player = Player(first_storm.seed, first_storm.covers)
  player.press(" ")
  player.read_next("06:00", sunshine)
  player.read_next("09:14", puffs)
  player.read_next("11:52", shower)
  player.read_next("12:57", breakthrough("12:57"))
  player.read_next("13:53", outflow("13:53"))
}

fn a_mix_of_speeds_adds_up() {
  var player = fast_day_until_the_shower()
  player.wait_until("12:52")
  player.press("s")
  player.read_next("13:05", breakthrough("12:57"))
  player.read_next("13:53", outflow("13:53"))
}

fn the_seconds_count_only_while_the_weather_runs() {
  var player = fast_day_until_the_shower()
  player.wait_until("13:00")
  for key in [" ", "?", "n"] {
    player.press(key)
    player.idle(10 * beats_per_second)
    player.press(key)
  }

  read_the_fast_afternoon(edit player)
}

fn the_news_waits_in_a_window_that_is_too_small() {
  var player = fast_day_until_the_shower()
  player.wait_until("13:00")
  player.change_terminal((30, 8), :true_color)
  player.idle(5 * beats_per_second)
  player.change_terminal((120, 40), :true_color)
  verify(
    player.screen.starts_with("Day 1  13:00 fast") and player.line().starts_with(shower),
    "the day runs on from 13:00, with the shower on the line",
  )
  read_the_fast_afternoon(edit player)
}

fn a_breakthrough_goes_before_its_outflow() {
  var player = Player(7, three_fields)
  player.press(" ")
  player.wait_until("11:00")
  player.read_next("12:04", shower)
  player.read_next("12:32", breakthrough("12:32"))
  player.read_next("12:57", outflow("12:35"))
}

fn dusk_drops_what_was_waiting() {
  var player = Player(3, three_fields)
  player.work_on([8, 10, 13], up + up)
  player.press("s ")
  player.read_next("06:01", sunshine)
  player.read_next("08:06", puffs)
  player.read_next("16:22", shower)
  player.read_next("18:27", breakthrough("17:02"))
  player.read_next("20:00", two_watered)
  verify(player.game.diary.outflow is not none, "there was an outflow to tell")
}

fn a_retry_drops_what_was_waiting() {
  var player = fast_day_until_the_shower()
  player.wait_until("13:00")
  player.press("r")
  player.verify_line("06:00", dawn)
  player.press(" ")
  read_the_fast_morning(edit player)
  read_the_fast_afternoon(edit player)
}

fn a_new_dawn_forgets_the_shower() {
  var player = Player(first_storm.seed, first_storm.covers)
  player.press(" ")
  player.wait_until("11:00")
  first_try = copy player.screen
  player.wait_until("12:30")
  verify(player.line().starts_with(shower), "there's a shower to forget")
  player.press("r ")
  player.wait_until("11:00")
  verify(player.screen == first_try, "trying the day again forgets the shower")

  player.wait_until("12:30")
  player.press("ny ")
  player.read_next("06:00", sunshine)
  player.read_next("09:15", puffs)
  verify(player.is_dry(), "the next day forgets the shower")
}

fn main() {
  fast_news_waits_its_turn()
  slow_news_need_not_wait()
  a_mix_of_speeds_adds_up()
  the_seconds_count_only_while_the_weather_runs()
  the_news_waits_in_a_window_that_is_too_small()
  a_breakthrough_goes_before_its_outflow()
  dusk_drops_what_was_waiting()
  a_retry_drops_what_was_waiting()
  a_new_dawn_forgets_the_shower()
}
