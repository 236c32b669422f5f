// Plays days on which it's easy to miss the outflow, or to take other cold air for it.
import ./first_storm
import ./helpers { verify }
import ./keys { up }
import ./player { Player }
import ./wording { breakthrough, outflow, puffs, shower, sunshine }

fn an_outflow_is_news_though_its_rain_dries_up() {
  var player = Player(1020, "fffffffffffffmmf", day: 3)
  player.press(" ")
  player.read_next("06:00", sunshine)
  player.read_next("09:14", puffs)
  player.read_next("14:51", breakthrough("14:51"))
  player.read_next("16:26", outflow("16:26"))
  player.finish_day([0; 16])
  player.verify_line(
    "20:00",
    "The storm was weak. Ponds feed it, and fields start it sooner. Press r to retry.",
  )
}

fn an_outflow_on_a_hill_is_told() {
  var player = Player(first_storm.seed, first_storm.covers)
  player.work_on([3, 5, 8], up)
  player.press(" ")
  player.read_next("06:00", sunshine)
  player.read_next("08:32", puffs)
  player.read_next("12:32", shower)
  player.read_next("13:44", breakthrough("13:44"))
  player.read_next("14:09", outflow("14:00"))
  player.wait_until("20:00")
  verify(player.runoff().words().has("6:+153"), "the garden in plot 6 ends with +153")
}

fn a_cool_hollow_is_no_outflow() {
  var player = Player(85, "ppppppfpfppfpfpp")
  player.work_on([7, 9, 12, 14], up + up)
  player.press(" ")
  player.read_next("06:00", sunshine)
  player.read_next("07:44", puffs)
  player.read_next("16:05", shower)
  player.read_next("16:30", breakthrough("16:05"))

  // Nothing is told at 17:45, when a drop falls into air that has lain cool over plot 13 since
  // 16:05.
  player.read_next("18:30", outflow("18:30"))
  player.finish_day([0, 0, 0, 0, 0, 0, 85, 0, 67, 0, 0, 28, 1, 241, 12, 0])
}

fn main() {
  an_outflow_is_news_though_its_rain_dries_up()
  an_outflow_on_a_hill_is_told()
  a_cool_hollow_is_no_outflow()
}
