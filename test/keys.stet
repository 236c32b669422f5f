// What the scripts type.
pub const up = "\x1b[A"
pub const down = "\x1b[B"
pub const right = "\x1b[C"
pub const left = "\x1b[D"

// Returns the keys that go back to plot 1, and then press one of these on each plot in turn.
// Gardens ignore theirs.
pub fn to_lay(covers: Str, cursor_plot: Int) -> Text {
  var keys = left.repeat(cursor_plot - 1)
  for cover in covers.chars { keys.add("{cover}{right}") }
  keys
}
