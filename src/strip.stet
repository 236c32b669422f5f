// The rows below the picture: each plot's symbol and marks, the cursor, the gauges and the runoff.
import shading
import extra/tui { Frame, Style }
import ./day { Watering }
import ./ground { Cover, Ground, PlotIndex, Side, plot_count }
import ./palette
import ./picture
import ./rain { Gauges }
import ./runoff { Gains }

// Each plot needs room for its symbol and the cursor's brackets.
pub const min_width = 3 * plot_count

table symbol(cover: Cover, has_had_drink: Bool) -> Str {
  :meadow | _     => "\""
  :field  | _     => "="
  :pond   | _     => "~"
  :garden | false => "i"
  :garden | true  => "✿"
}

table mark(side: Side) -> Str {
  :left  => "<"
  :right => ">"
}

// Returns a mark for each way that this plot drains.
pub fn marks(land: Ground, index: PlotIndex) -> Text {
  Side.all.filter(side => land.drains(index, side)).map(side => mark(side)).join("")
}

// Returns the first character whose center is in this plot, which is where the picture starts it.
fn start_of(plot: Int, width: Size) -> Int {
  (2 * plot * width + plot_count - 1) / (2 * plot_count)
}

pub fn draw_plots(edit frame: Frame, land: Ground, watering: Watering, cursor: PlotIndex) {
  for index, plot in land.plots {
    (start, end) = (start_of(index, frame.columns), start_of(index + 1, frame.columns))
    color = palette.cover_color(plot.cover)
    style = Style {
      color: picture.to_color(color.mix(shading.white, 0.45)),
      background: picture.to_color(color * 0.6),
    }

    for column in start..end {
      is_edge = column == start or column == end - 1
      frame.put(
        column,
        0,
        if is_edge { " " } else { symbol(plot.cover, day.has_had_drink(watering[index])) },
        style,
      )
    }

    if land.drains(index, :left) { frame.put(start, 0, mark(:left), style) }
    if land.drains(index, :right) { frame.put(end - 1, 0, mark(:right), style) }
    if index == cursor {
      bracket = Style { color: :yellow, bold: true, reverse: true }
      frame.put(start, 0, "[", bracket)
      frame.put(end - 1, 0, "]", bracket)
    }
  }
}

// Where a number is written.
pub data Reading { text: Text, column: Int, line: Size }

// Places every gauge, and below them all, the runoff of each garden that has some.
pub fn readings(gauges: Gauges, gains: Gains, width: Size) -> List<Reading> {
  counts = place(gauges.map(count => "{count}"), width, first_line: 0)
  pluses = gains.map(gain => if gain == 0 { "" } else { "+{gain}" })
  counts + place(pluses, width, first_line: line_count(counts))
}

// Centers each number below its plot. One that would touch its neighbor goes on a lower line, so
// that no number is ever cut short or run into another.
fn place(numbers: [Text], width: Size, first_line: Size) -> List<Reading> {
  var placed = List<Reading>(), line_ends = List<Int>()
  for plot, text in numbers {
    if text.is_empty() { continue }
    centered = (start_of(plot, width) + start_of(plot + 1, width) - text.size) / 2
    column = max(min(centered, width - text.size), 0)
    line = line_ends.find_where(end => end < column) else line_ends.size
    line_ends.grow_to(line + 1, 0)
    line_ends[line] = column + text.size
    placed.push(Reading { text, column, line: first_line + line })
  }

  placed
}

pub fn line_count(placed: [Reading]) -> Size {
  1 + (placed.map(reading => reading.line).max() else 0)
}

pub fn draw_gauges(edit frame: Frame, placed: [Reading]) {
  for reading in placed {
    style = if reading.text == "0" {
      Style { dim: true }
    } else {
      Style { color: :cyan, bold: true }
    }

    frame.put(reading.column, reading.line, reading.text, style)
  }
}
