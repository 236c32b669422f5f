// Plays a whole first day through the real view, and reads the result off the screen.
import ./helpers { verify }
import ./player { Player }

fn main() {
  // Fields beside the gardens, and ponds everywhere else.
  var player = Player(1, "ppffffffpppppppp")
  player.press("s ")
  while not player.game.sky.is_dusk() {
    player.wait()
    verify(
      player.gauges() == player.game.sky.rain.gauges.map(drops => Int(drops)),
      "the screen shows every gauge's count",
    )
  }

  (diary, screen) = (player.game.diary, player.screen)
  verify(
    diary.first_cloud is some(puff)
      and diary.breakthrough is some(tower)
      and diary.outflow is some(outflow)
      and puff < tower < outflow,
    "the diary has a puff, a tower and its outflow",
  )
  verify(screen.contains("20:00 dusk") and screen.contains("Gardens 3/3"), "the day is won")
  verify(
    screen.contains("Every garden got a drink!") and screen.contains("✿"),
    "the gardens flower",
  )
}
