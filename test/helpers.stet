// What the scripts share.
import /src/air { Layer }
import /src/climate
import /src/grid { Column, cell_at, columns }
import /src/ground { Ground, Plot }

pub fn verify(holds: Bool, rule: Str) {
  if not holds { panic("it isn't true that {rule}") }
}

// Builds the ground from a letter for each plot's cover, and a digit for its height.
pub fn ground_of(covers: Str, heights: Str = "0000000000000000") -> Ground {
  var land = Ground {}
  for index in 0..ground.plot_count {
    cover: ground.Cover = match covers[index] {
      'f' => :field
      'p' => :pond
      else => :meadow
    }

    land.plots[index] = Plot { cover, height: Int(heights[index] - '0') }
  }

  land
}

// Returns the columns in which cloud stands unbroken from the lid to far above it.
pub fn towers(clouds: Layer) -> List<Column> {
  List.filled_by(columns, column => grid.wrap(column)).filter(column => {
    List.filled_by(11, up => clouds[cell_at(column, climate.lid_top + up)]).all(cloud => cloud > 0)
  })
}

pub fn distance(a: Column, b: Column) -> Int { min(grid.wrap(a - b), grid.wrap(b - a)) }
