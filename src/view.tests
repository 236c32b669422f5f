// A Session runs the view with no terminal.

const up = "\x1b[A"
const down = "\x1b[B"
const right = "\x1b[C"
const left = "\x1b[D"

// Returns the text on the screen after these keys are typed.
fn screen_after(keys: Str) -> Text {
  var app = App.new(), session = ui.Session.new((80, 24))
  session.send_keys(keys)
  frame = session.render((edit provider) => with ui.View = edit provider { show(edit app) })
  frame.text()
}

test "the keys change the plot under the cursor" {
  expect screen_after("").contains("Plot 8: meadow")
  expect screen_after("p").contains("Plot 8: pond")
  expect screen_after("pm").contains("Plot 8: meadow")
  expect screen_after("f{up}{up}{down}").contains("Plot 8: dark field on a low hill")
  expect screen_after("f{right}").contains("Plot 9: meadow")
}

test "the cursor wraps around the edges" {
  expect screen_after(left.repeat(8)).contains("Plot 16:")
  expect screen_after(right.repeat(9)).contains("Plot 1:")
}

test "a window that's too small says so, and q still works" {
  var app = App.new(), session = ui.Session.new(each((47, 24), (80, 11)))
  frame = session.render((edit provider) => with ui.View = edit provider { show(edit app) })
  expect frame.text().contains("at least 48 by 12")
  session.send_keys("q")
  _ = session.render((edit provider) => with ui.View = edit provider { show(edit app) })
  expect session.has_quit()
}
