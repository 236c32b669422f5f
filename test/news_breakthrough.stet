// Plays days on which it's easy to tell of a breakthrough too soon.
import ./keys { up }
import ./player { Player }
import ./wording { breakthrough, outflow, puffs, shower, sunshine }

fn a_wisp_that_cannot_be_seen_is_no_breakthrough() {
  var player = Player(290, "ppppppppppppppmp", day: 4)
  player.work_on([15], up)
  player.press(" ")
  player.read_next("06:00", sunshine)
  player.read_next("10:55", puffs)
  player.read_next("12:52", shower)

  // The wisp is above the lid at 14:33, nearly three hours before the tower.
  player.read_next("17:25", breakthrough("17:25"))
  player.finish_day([0, 18, 98, 87, 29, 25, 55, 3, 12, 6, 1, 29, 107, 45, 206, 3])
}

fn the_first_tower_is_told_on_flat_ground_too() {
  var player = Player(3177, "pppmpppppppppppm", day: 3)
  player.press(" ")
  player.read_next("06:00", sunshine)
  player.read_next("11:38", puffs)
  player.read_next("13:15", shower)
  player.read_next("16:19", breakthrough("16:19"))
  player.read_next("16:44", outflow("16:28"))
  player.finish_day([114, 104, 0, 136, 107, 18, 0, 57, 172, 182, 9, 75, 148, 1, 1, 25])
}

fn main() {
  a_wisp_that_cannot_be_seen_is_no_breakthrough()
  the_first_tower_is_told_on_flat_ground_too()
}
