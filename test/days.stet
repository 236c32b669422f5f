// Runs whole days of weather, from dawn to dusk, and checks that the ground decides how they go.
import /src/climate { Climate }
import /src/ground { Ground, Plot }
import /src/sky { Sky }

// Builds the ground from a letter for each plot's cover, and a digit for its height.
fn ground_of(covers: Str, heights: Str) -> Ground {
  var land = Ground {}
  for index in 0..ground.plot_count {
    cover: ground.Cover = match covers[index] {
      'f' => :field
      'p' => :pond
      else => :meadow
    }

    land.plots[index] = Plot { cover, height: Int(heights[index] - '0') }
  }

  land
}

fn highest_cloud(land: Ground) -> Int {
  var today = Sky.at_dawn(Climate {}, 1), highest = 0
  while not today.is_dusk() {
    today.step(land)
    if today.cloud_top() is some(top) { highest = max(highest, top) }
  }

  highest
}

fn verify(holds: Bool, rule: Str) {
  if not holds { panic("it isn't true that {rule}") }
}

fn main() {
  verify(0 < highest_cloud(Ground {}) < climate.lid_top + 4, "the lid stops a meadow's puffs")
  prepared = ground_of("mmppfffffppmmmmm", "0000012100000000")
  verify(highest_cloud(prepared) >= 30, "prepared ground builds a tower")
}
