import ./player { Player, boxed, page_down, screen_after }

test "the help holds the weather and the ground until it's closed" {
  var player = Player()
  expect player.press(" ?f").contains("pond: dampens the air")
  player.wait(3)
  expect player.press("?").contains("Plot 8: meadow") and player.app.sky.time == 0
  player.wait(3)
  expect player.screen().contains("Sunshine is lifting bubbles")
}

test "the help says when n asks, and still fits in 80 by 24" {
  words = boxed(screen_after("?"))
  expect words.contains("asks first unless the day is over and won")
  expect words.ends_with("Press ? or Esc to go back.")
}

test "the help scrolls in the smallest window, and q quits from it" {
  var player = Player((48, 12))
  expect not player.press("?").contains("Press ? or Esc to go back.")
  expect player.press(page_down.repeat(3)).contains("Press ? or Esc to go back.")
  _ = player.press("q")
  expect player.session.has_quit()
}

test "the help explains runoff, the marks and the + number" {
  words = boxed(screen_after("?"))
  expect ["runoff", "< and >", "+153"].all(topic => words.contains(topic))
}

test "n and y do nothing while the help is open" {
  expect screen_after("?ny") == screen_after("?")
  expect screen_after("?ny?") == screen_after("")
}
