import ./app
import ./ground { Plot }
import ./player { Player, plot_row, up }

type Width = Int where min_width <= it <= 300

const no_gains: Gains = [0; plot_count]

fn gauge_lines(gauges: Gauges, width: Size, gains: Gains = no_gains) -> List<Text> {
  placed = readings(gauges, gains, width)
  var frame = Frame.new((width, line_count(placed)))
  draw_gauges(edit frame, placed)
  frame.text().lines().map(line => "{line.trim_end()}")
}

test "the plots have their symbols, and the cursor has brackets" {
  var frame = Frame.new((80, 1)), land = Ground {}
  land.plots[1] = Plot { cover: :field }
  land.plots[2] = Plot { cover: :pond }
  draw_plots(edit frame, land, [0; plot_count], 1)
  expect frame.text().starts_with(` """ [===] ~~~  """ `)
}

test "a plot is marked at each edge that it drains over, even at the edge of the sky" {
  var frame = Frame.new((48, 1)), land = Ground {}
  for (index, height) in [(15, 3), (0, 2), (1, 2), (2, 1), (3, 3)] {
    land.plots[index] = Plot { height }
  }

  draw_plots(edit frame, land, [0; plot_count], 4)
  expect frame.text().starts_with(` "  "> " <">["] " `) and frame.text().ends_with(` " <">`)
}

test "a garden flowers once it has had a drink" {
  var frame = Frame.new((80, 1)), watering: Watering = [0; plot_count]
  (watering[0], watering[1]) = (59, 60)
  draw_plots(edit frame, Ground { plots: [Plot { cover: :garden }; plot_count] }, watering, 9)
  expect frame.text().starts_with(" iii  ✿✿✿  iii ")
}

test "each gauge is below its plot" {
  expect gauge_lines([0, 7, 42, 365, 1024, 9999, 0, 0, 0, 0, 0, 0, 0, 0, 0, 12], 80)
    == ["  0    7   42   365 1024 9999   0    0    0    0    0    0    0    0    0   12"]
}

test "numbers that don't fit side by side take turns" {
  expect gauge_lines([1000, 2000, 300, 0, 0, 0, 0, 0, 0, 0, 0, 0, 0, 0, 0, 4000], 48) == [
    "1000  300 0  0  0  0  0  0  0  0  0  0  0  0",
    "  2000                                      4000",
  ]
}

test "every gauge can be read in full" (gauges: Gauges, width: Width) {
  lines = gauge_lines(gauges, width)
  shown = lines.flat_map(line => line.words().map(word => word.to_int() else -1))
  expect shown.sorted() == gauges.map(count => Int(count)).sorted()
  for plot, reading in readings(gauges, no_gains, width) {
    expect lines[reading.line][reading.column..].starts_with("{gauges[plot]}")
    expect reading.column < start_of(plot + 1, width)
    expect reading.column + reading.text.size > start_of(plot, width)
  }
}

test "a garden's runoff is below its gauge" {
  gauges: Gauges = [0, 0, 157, 222, 307, 0, 233, 524, 54, 1, 10, 14, 0, 0, 0, 0]
  gains: Gains = [0, 0, 0, 232, 0, 153, 262, 0, 0, 0, 0, 0, 0, 0, 0, 0]
  expect gauge_lines(gauges, 80, gains) == [
    "  0    0   157  222  307   0   233  524  54    1   10   14    0    0    0    0",
    "               +232      +153 +262",
  ]
  expect gauge_lines(gauges, 48, gains) == [
    " 0  0 157   307 0 233   54  1 10 14  0  0  0  0",
    "         222         524",
    "        +232  +153",
    "                 +262",
  ]
}

test "all runoff can be read in full, and leaves the gauges as they were" (
  gauges: Gauges,
  gains: Gains,
  width: Width,
) {
  (above, lines) = (gauge_lines(gauges, width), gauge_lines(gauges, width, gains))
  expect lines[..above.size] == above and not lines.has("")
  shown = lines[above.size..].flat_map(line => line.words().map(word => "{word}"))
  expect shown.sorted() == gains.filter(gain => gain > 0).map(gain => "+{gain}").sorted()
}

test "the smallest window shows every gauge in full, even after a deluge" {
  counts: List<Size> = List.filled_by(ground.plot_count, plot => 1000 + plot)
  var player = Player((48, 12), game: app.drenched("", counts))
  shown = player.screen().words().filter_map(word => word.to_int())
  expect shown.filter(number => number >= 1000).sorted() == counts
}

test "the marks follow the work at once, and the top line has those that the cursor covers" {
  var player = Player()
  for number in 1..=ground.plot_count {
    _ = player.work_on(number, if number is 3 | 5 | 8 { "f{up}" } else { "p" })
  }

  ponds = " ~~~ ".repeat(6) + "[~~~]"
  expect plot_row(player.screen()) == " ~~~  ~~~ <===> iii <===> iii  iii <===> ~~~ {ponds}"
  expect player.screen().contains("Plot 16: pond  ") and not player.screen().contains("+")
  expect player.work_on(5, "").contains("Plot 5: dark field on a low hill <>  ")
  expect plot_row(player.screen()).starts_with(" ~~~  ~~~ <===> iii [===] iii ")

  expect player.work_on(9, up).contains("Plot 9: meadow on a low hill >  ")
  expect player.work_on(8, "").contains("Plot 8: dark field on a low hill <  ")
  expect plot_row(player.work_on(16, "")).ends_with(`iii <===  """>` + ponds)
  _ = player.work_on(9, "p")
  expect plot_row(player.work_on(16, "")).ends_with("iii <===> ~~~ {ponds}")
}

test "the top line keeps a plot's marks and the score in any window that the game fits" {
  var player = Player((each(48, 49, 60, 70, 71, 72), 12))
  top = player.work_on(16, "f{up}{up}{up}").lines()[0]
  expect top.starts_with("Day 1  06:00 paused  Plot 16: ") and top.ends_with("  Gardens 0/3")
  expect top.contains("… <>  ") or top.contains("dark field on a high hill <>  ")
}
