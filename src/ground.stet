// The land below the sky: a row of plots, each with a cover and a height.
import ./grid { Cell, Column, Row }

pub const plot_count = 16
pub const plot_width = grid.columns / plot_count
const max_height = 3
const rows_per_height = 2

pub type PlotIndex = Int where 0 <= it < plot_count
pub type Height = Int where 0 <= it <= max_height

// How many rows of a column are earth.
pub type Elevation = Int where 0 <= it <= max_height * rows_per_height

// `absorbs` is the share of sunshine that a cover soaks up, `wetness` is the share of that which it
// spends on evaporating water, and `delay` is about how many steps it keeps its heat for.
pub table Cover | title: Str   | absorbs: F64 | wetness: F64 | delay: F64 {
  meadow        | "meadow"     | 0.25         | 0.27         | 120.0
  field         | "dark field" | 1.0          | 0.09         | 200.0
  pond          | "pond"       | 0.85         | 0.95         | 400.0
  garden        | "garden"     | 0.25         | 0.27         | 120.0
}

// Water doesn't stay on a hill, and it never runs out of a garden.
pub data Plot { cover: Cover = :meadow, height: Height = 0 }
  where cover is :meadow | :field or height == 0

// What the player can do to a plot.
pub type Work = sow_meadow | plow_field | dig_pond | raise | lower

// Returns the plot as this work leaves it.
pub fn Plot.after(self, work: Work) -> Plot {
  // No work makes or destroys a garden.
  claim (result.cover == :garden) == (@cover == :garden)

  if @cover == :garden { return self }
  match work {
    :sow_meadow => Plot { cover: :meadow, height: @height }
    :plow_field => Plot { cover: :field, height: @height }
    :dig_pond => Plot { cover: :pond, height: 0 }
    :raise => Plot {
      cover: if @cover == :pond { :meadow } else { @cover },
      height: min(@height + 1, max_height),
    }
    :lower => Plot { cover: @cover, height: max(@height - 1, 0) }
  }
}

pub fn Plot.title(self) -> Text {
  match @height {
    0 => "{@cover.title}"
    1 => "{@cover.title} on a low hill"
    2 => "{@cover.title} on a hill"
    else => "{@cover.title} on a high hill"
  }
}

pub data Ground { plots: [Plot; plot_count] = [Plot {}; plot_count] }

pub fn plot_of(column: Column) -> PlotIndex { column / plot_width }

pub table Side | step: Int {
  left         | -1
  right        | 1
}

// Returns the half of its plot that this column is in.
pub fn side_of(column: Column) -> Side {
  if column % plot_width < plot_width / 2 { :left } else { :right }
}

pub fn neighbor(index: PlotIndex, side: Side) -> PlotIndex {
  (index + side.step).floor_mod(plot_count)
}

// Returns whether water can run off this side of a plot.
pub fn Ground.drains(self, index: PlotIndex, side: Side) -> Bool {
  @plots[neighbor(index, side)].height < @plots[index].height
}

pub fn Ground.work_on(edit self, index: PlotIndex, work: Work) {
  @plots[index] = @plots[index].after(work)
}

pub fn Ground.cover(self, column: Column) -> Cover { @plots[plot_of(column)].cover }

// A hill slopes down to a lower neighbor within its own plot, so that a pond beside it stays level.
pub fn Ground.elevation(self, column: Column) -> Elevation {
  index = plot_of(column)
  offset = column % plot_width
  side = side_of(column)
  from_edge = if side is :left { offset + 1 } else { plot_width - offset }

  top = @plots[index].height * rows_per_height
  foot = min(@plots[neighbor(index, side)].height * rows_per_height, top)
  foot + ((top - foot) * from_edge).ceil_div(plot_width / 2)
}

pub type Terrain = [Elevation; grid.columns]

pub fn Ground.terrain(self) -> Terrain {
  var terrain: Terrain = [0; grid.columns]
  for column in 0..grid.columns { terrain[column] = @elevation(column) }
  terrain
}

// A cell of earth keeps the air that its hill buried, which has no effect until the hill is
// lowered.
pub fn is_earth(terrain: Terrain, cell: Cell) -> Bool {
  cell / grid.columns < terrain[cell % grid.columns]
}

// Returns the average of a value over the open air in this row, or none if it's all earth.
pub fn open_mean(terrain: Terrain, row: Row, value: fn(Cell) -> Int) -> Int? {
  var total = 0, count = 0
  for column in 0..grid.columns {
    cell = grid.cell_at(column, row)
    if not is_earth(terrain, cell) {
      total += value(cell)
      count += 1
    }
  }

  total.checked_div(count)
}
