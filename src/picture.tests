import ./climate { Climate }
import ./ground { Plot }

fn drawn(size: (Int, Int), land: Ground, support: ColorSupport = :true_color) -> Frame {
  var frame = Frame.new(size)
  draw(edit frame, Sky.at_dawn(Climate {}, 1), land, support)
  frame
}

// Returns the color of a character's lower half.
fn color_at(frame: Frame, column: Int, row: Int) -> (u8, u8, u8) {
  styles = frame.runs()[row].flat_map(run => List.filled(run.text.char_count(), run.style))
  :rgb(red, green, blue) = styles[column].background else panic("it has no color")
  (red, green, blue)
}

test "a pond is blue, a meadow is green, and a hill stands up into the sky" {
  var land = Ground {}
  land.plots[2] = Plot { cover: :pond }
  land.plots[8] = Plot { cover: :field, height: 3 }
  frame = drawn((80, 20), land)
  (pond, meadow) = (color_at(frame, 12, 19), color_at(frame, 22, 19))
  expect pond.2 > pond.1 > pond.0 and meadow.1 > max(meadow.0, meadow.2)
  expect color_at(frame, 42, 17).0 < 80 and color_at(frame, 22, 17).0 > 120
}

test "with no colors, the lid, the sun and the ground are drawn in characters" {
  var land = Ground {}
  land.plots[2] = Plot { cover: :pond }
  land.plots[3] = Plot { cover: :field, height: 3 }
  text = drawn((80, 19), land, :no_color).text()
  expect text.contains("-".repeat(80)) and text.contains("**") and not text.contains("▀")
  expect text.lines()[17].contains("===")
  expect text.lines()[18].starts_with(`""""""""""~~~~~====="""""`)
}

test "with 256 colors, only those are used" {
  runs = drawn((80, 19), Ground {}, :ansi256).runs().flat_map(row => row)
  expect runs.all(run => run.style.background is :numbered(_))
}

test "it can be drawn at any size" {
  size = each((0, 0), (1, 1), (0, 5), (7, 0), (3, 70), (250, 2))
  expect drawn(size, Ground {}, each(ColorSupport.all)).rows == size.1
}

fn dawn_scene() -> Scene { Scene.of(Sky.at_dawn(Climate {}, 1), Ground {}) }

test "a drop is drawn over the plot whose gauge will count it" {
  var marks = Marks()
  for x in [6 * rain.fine - 1, 6 * rain.fine] {
    mark_drop(edit marks, Frame.new((80, 20)), dawn_scene(), Drop { x, y: 5 * rain.fine, water: 1 })
  }

  expect marks.keys() == [(4, 16), (5, 16)]
}

test "a bolt has one stroke in each row, down to the ground, even at the edge of the sky" {
  var marks = Marks()
  bolt = Bolt { column: each(0, 48, 95), seed: each(1, 2, 3) }
  mark_bolt(edit marks, Frame.new((80, 20)), dawn_scene(), bolt)
  expect marks.keys().map(((_, row)) => row) == [9, 10, 11, 12, 13, 14, 15, 16, 17, 18]
}
