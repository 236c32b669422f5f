// What the scripts share.
import /src/ground { Ground, Plot }

pub fn verify(holds: Bool, rule: Str) {
  if not holds { panic("it isn't true that {rule}") }
}

// Builds the ground from a letter for each plot's cover, and a digit for its height.
pub fn ground_of(covers: Str, heights: Str = "0000000000000000") -> Ground {
  var land = Ground {}
  for index in 0..ground.plot_count {
    cover: ground.Cover = match covers[index] {
      'f' => :field
      'p' => :pond
      else => :meadow
    }

    land.plots[index] = Plot { cover, height: Int(heights[index] - '0') }
  }

  land
}
