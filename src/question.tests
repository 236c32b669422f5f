import ./ground
import ./player { Player, boxed, right, screen_after, up }

pub fn question_for(today: Int, next: Int) -> Text {
  "Leave day {today} for good? Press y for day {next}, or any other key to stay."
}

// Returns the plots that have a garden, numbered as on the screen.
fn Player.gardens(self) -> List<Int> {
  List
    .filled_by(ground.plot_count, index => index + 1)
    .filter(number => @app.ground.plots[number - 1].cover is :garden)
}

test "n asks at dawn, and only then does y start the next day" {
  var player = Player()
  dawn = player.screen()
  expect player.press("y") == dawn
  asking = player.press("n")
  expect boxed(asking) == question_for(1, 2) and asking.starts_with("Day 1  06:00 paused")
  next = player.press("y")
  expect boxed(next) == "" and next.starts_with("Day 2  06:00 paused")
  expect player.gardens() == [6, 9, 10]
}

test "the next day's gardens replace their plots, and the cursor and the speed stay" {
  var player = Player()
  expect player.press("{right}f{up}{up}").contains("Plot 9: dark field on a hill <>")
  dawn = player.press("sny")
  expect dawn.starts_with("Day 2  06:00 paused  Plot 9: garden")
  expect not dawn.contains("<") and not dawn.contains(">")
  expect [4, 7].all(number => player.app.ground.plots[number - 1].cover is :meadow)
  expect player.press("f") == dawn and player.press(up) == dawn
  _ = player.press(" ")
  player.wait(4)
  expect player.screen().starts_with("Day 2  06:05 fast")
}

test "any other key closes the question, and does nothing else" {
  key = each("f", up, right, " ", "s", "r", "?", "n", "x", "\r", "\x1b", "\t", "Y", "\x19", "\x1a")
  var player = Player()
  dawn = player.screen()
  _ = player.press("n")
  expect player.press(key) == dawn and not player.session.has_quit()
  _ = player.press(" ")
  player.wait(4)
  expect player.app.sky.time == 4
}

test "the weather waits for an answer, and then goes on as it was" {
  (keys_before, steps_per_beat) = each((" ", 1), ("s ", 5), ("s", 0))
  var player = Player()
  _ = player.press(keys_before)
  player.wait(1)
  asking = player.press("n")
  player.wait(3)
  expect player.screen() == asking and player.app.sky.time == steps_per_beat
  _ = player.press("r")
  player.wait(1)
  expect player.app.sky.time == 2 * steps_per_beat
}

test "q and Ctrl-C quit at the question" {
  var player = Player()
  _ = player.press("n" + each("q", "\x03"))
  expect player.session.has_quit() and player.app.day.number == 1
}

test "a click or a pasted y is no answer" {
  expect screen_after("n" + each("\x1b[<0;5;5M", "\x1b[200~y\x1b[201~")) == screen_after("n")
}

test "keys that come in one burst count in order" {
  var player = Player()
  expect player.press("nynyny").starts_with("Day 4 ") and player.gardens() == [5, 10, 11]
  stayed = screen_after("nnnnf")
  expect stayed.starts_with("Day 1  06:00 paused  Plot 8: dark field") and boxed(stayed) == ""
}

test "the whole question can be read in any window that the game fits" {
  var player = Player((each(48, 49, 69, 70, 200), each(12, 13, 60)))
  expect boxed(player.press("n")) == question_for(1, 2)
  expect boxed(player.press("yn".repeat(9))) == question_for(10, 11)
}

test "the question outlasts a window that's too small" {
  var player = Player((48, 12))
  asking = player.press("n")
  player.session.resize((30, 8))
  expect player.press(each("y", "x")).starts_with("Make the window")
  player.session.resize((48, 12))
  expect player.screen() == asking
  _ = player.press("q")
  expect player.session.has_quit()
}
