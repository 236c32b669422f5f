// Plays whole first days through the real view, and reads the result off the screen.
import ./first_storm
import ./helpers { verify }
import ./keys { right }
import ./player { Player }

fn prepared_ground_wins_the_day() {
  // Fields beside the gardens, and ponds everywhere else.
  var player = Player(1, "ppffffffpppppppp")
  player.press("s ")
  while not player.game.sky.is_dusk() {
    player.wait()
    verify(
      player.gauges() == player.game.sky.rain.gauges.map(count => Int(count)),
      "the screen shows every gauge's count",
    )
  }

  (diary, screen) = (player.game.diary, player.screen)
  verify(
    diary.first_cloud is some(puff)
      and diary.breakthrough is some(tower)
      and diary.outflow is some(outflow)
      and puff < tower < outflow,
    "the diary has a puff, a tower and its outflow",
  )
  verify(screen.contains("20:00 dusk") and screen.contains("Gardens 3/3"), "the day is won")
  verify(
    screen.contains("Every garden got a drink!") and screen.contains("✿"),
    "the gardens flower",
  )
}

fn the_example_in_the_readme_runs_as_shown() {
  var player = Player(first_storm.seed, "")
  player.work_on([8], "f" + "{right}p".repeat(10) + "{right}f{right}{right}f" + "s ")
  player.finish_day(first_storm.gauges_at_dusk)
  verify(player.screen.count("✿✿✿") == 3, "all three gardens are in flower")
}

fn dusk_stands_still_until_a_retry() {
  var player = Player(first_storm.seed, first_storm.covers)
  dawn = copy player.screen
  player.press("s ")
  player.finish_day(first_storm.gauges_at_dusk)
  dusk = copy player.screen
  for _ in 0..2 {
    player.press(" ")
    player.idle(beats: 2)
    verify(player.screen == dusk, "Space changes nothing at dusk")
  }

  player.press("r")
  screen = player.screen
  verify(screen.starts_with("Day 1  06:00 paused") and screen == dawn, "r brings the same dawn")
  verify(
    screen.contains("Gardens 0/3") and not screen.contains("✿") and player.is_dry(),
    "r clears the score, the flowers and the gauges",
  )
}

fn main() {
  prepared_ground_wins_the_day()
  the_example_in_the_readme_runs_as_shown()
  dusk_stands_still_until_a_retry()
}
