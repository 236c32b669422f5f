import ./climate { Climate }
import ./ground { Plot }

fn drawn(size: (Int, Int), land: Ground) -> Frame {
  var frame = Frame.new(size)
  draw(edit frame, Sky.at_dawn(Climate {}, 1), land)
  frame
}

// Returns the color of a character's lower half.
fn color_at(frame: Frame, column: Int, row: Int) -> (u8, u8, u8) {
  styles = frame.runs()[row].flat_map(run => List.filled(run.text.char_count(), run.style))
  :rgb(red, green, blue) = styles[column].background else panic("it has no color")
  (red, green, blue)
}

test "a pond is blue, a meadow is green, and a hill stands up into the sky" {
  var land = Ground {}
  land.plots[2] = Plot { cover: :pond }
  land.plots[8] = Plot { cover: :field, height: 3 }
  frame = drawn((80, 20), land)
  (pond, meadow) = (color_at(frame, 12, 19), color_at(frame, 22, 19))
  expect pond.2 > pond.1 > pond.0 and meadow.1 > max(meadow.0, meadow.2)
  expect color_at(frame, 42, 17).0 < 80 and color_at(frame, 22, 17).0 > 120
}

test "it can be drawn at any size" {
  size = each((0, 0), (1, 1), (0, 5), (7, 0), (3, 70), (250, 2))
  expect drawn(size, Ground {}).rows == size.1
}
