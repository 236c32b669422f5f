// The keys and the layout. The help, the question, the strip and the line have tests of their own.
import ./ground { Ground }
import ./player { Player, boxed, down, left, plot_row, right, screen_after, up }
import ./sky

test "the keys change the plot under the cursor" {
  expect screen_after("").contains("Plot 8: meadow")
  expect screen_after("p").contains("Plot 8: pond")
  expect screen_after("pm").contains("Plot 8: meadow")
  expect screen_after("f{up}{up}{down}").contains("Plot 8: dark field on a low hill")
  expect screen_after("f{right}").contains("Plot 9: meadow")
}

test "the cursor wraps around the edges" {
  expect screen_after(left.repeat(8)).contains("Plot 16:")
  expect screen_after(right.repeat(9)).contains("Plot 1:")
}

test "a window that's too small says so, the weather waits, and q still works" {
  var player = Player(each((47, 24), (80, 11)))
  player.app.is_paused = false
  player.wait(3)
  expect player.screen().contains("at least 48 by 12") and player.app.sky.time == 0
  _ = player.press("q")
  expect player.session.has_quit()
}

test "Space starts and pauses the day, s speeds it up, and r and n go to a dawn" {
  var player = Player()
  player.wait(4)
  expect player.press(" ").contains("06:00")
  player.wait(4)
  expect player.press("s").contains("06:01")
  player.wait(4)
  expect player.press(" ").contains("06:06 paused")
  player.wait(4)
  expect player.screen().contains("06:06 paused")
  expect player.press("r").contains("Day 1  06:00 paused")
  expect player.press("ny").contains("Day 2  06:00 paused")
}

test "no keys or sizes break the screen" (choices: List<u8>, width: u8, height: u8) {
  var player = Player((Int(width) / 2, Int(height) / 8))
  for choice in choices.first_items(12) {
    var events = player.session.active_events()

    // The session doesn't list the keys that are intercepted.
    events.push(:key(:char('y'), :plain))
    player.session.send_event(events[choice % events.size])
    player.wait(1)
    expect player.app.ground.plots.count(plot => plot.cover is :garden) == 3
  }
}

test "what a hill has buried makes no difference to the screen" (land: Ground, luck: Int) {
  weather = sky.unsettled(luck, time: 1000)
  var player = Player(game: app.staged(weather, land))
  var twin = Player(game: app.staged(sky.with_dawn_in_earth(weather, land), land))
  expect player.frame().runs() == twin.frame().runs()
}

test "the lid can be seen in a window of 80 by 26" {
  var player = Player((80, 26), :no_color)
  expect player.screen().contains("-".repeat(80))
}

test "the ground can be seen in the smallest window" {
  var player = Player((48, 12), :no_color)
  expect player.screen().contains(`"""""""""`)
}

table Stroke | keys: Str {
  next       | "n"
  yes        | "y"
  help       | "?"
  escape     | "\x1b"
  field      | "f"
  move       | "\x1b[C"
  space      | " "
  retry      | "r"
}

type Strokes = List<Stroke> where it.size <= 16
type Showing = game | help | question

test "a burst of keys does just what it would without the questions that were turned down" (
  strokes: Strokes,
) {
  var showing = Showing.game, today = 1, kept = ""
  for stroke in strokes {
    match (showing, stroke) {
      (:question, :yes) => {
        (showing, today) = (:game, today + 1)
        kept.add("ny")
      }
      (:question, _) | (:help, :help | :escape) => showing = :game
      (:help, _) | (:game, :yes | :escape) => {}
      (:game, :next) => showing = :question
      (:game, :help) => showing = :help
      (:game, _) => kept.add(stroke.keys)
    }
  }

  if showing is :question { kept.add("n") }
  if showing is :help { kept.add("?") }
  var player = Player(), twin = Player()
  expect player.press(strokes.map(stroke => stroke.keys).join("")) == twin.press(kept)
  expect player.app.day.number == today and player.app.is_paused == twin.app.is_paused
  expect player.app.is_asking_to_leave == (showing is :question)
}

test "the flowers, the score, the dusk line and n all count the runoff" {
  (on_hill, is_won) = each((20, true), (19, false))
  game = app.drenched("000g1gg1", [0, 0, 0, 50, on_hill, 50, 59, 2], time: sun.dusk - 1)
  var player = Player(game: game)
  dusk = player.screen()
  expect plot_row(dusk).count("✿✿✿") == if is_won { 3 } else { 2 }
  expect dusk.contains(if is_won { "Gardens 3/3" } else { "Gardens 2/3" })
  expect dusk.contains("Every garden got a drink!") == is_won
  expect boxed(player.press("n")) == if is_won { "" } else { question.question_for(1, 2) }
  expect player.app.day.number == if is_won { 2 } else { 1 }
}

test "a cramped window shows every number, the lid and the ground, and then what keys it can" {
  (least, last_line) = each(
    (2, "Space run  s speed  ? help  q quit"),
    (300, short_keys),
    (2000, short_keys),
    (10_000, "for the next\nday."),
  )
  counts: List<Size> =
    List.filled_by(ground.plot_count, plot => if plot < 8 { least + 2 * plot } else { 0 })
  game = app.drenched("001g1gg1", counts, time: sun.dusk - 1)
  gains = [least + 6, least / 2 + 4, least / 2 + 7].map(gain => "+{gain}")
  for size in [(48, 12), (48, 13), (49, 12), (55, 12), (64, 12), (78, 12), (80, 12), (80, 24)] {
    var player = Player(size, :no_color, game)
    screen = player.screen()
    words = screen.words().map(word => "{word}")
    expect words.filter(word => word.starts_with("+")).sorted() == gains.sorted()
    expect counts.all(count => words.has("{count}"))
    expect screen.contains("-".repeat(size.0)) and screen.contains(`"`.repeat(size.0 / 2 - 1))
    expect words.join(" ").contains(commentary.line(game))
    if size == (48, 12) { expect screen.ends_with(last_line) }
    if size.1 == 24 { expect screen.ends_with(keys) }
  }
}

test "the news gains no time while paused, behind a box or in a window that's too small" {
  (keys_pressed, size) = each((" ", (80, 24)), ("?", (80, 24)), ("n", (80, 24)), ("", (47, 24)))
  var player = Player()
  _ = player.press(" ")
  player.wait(3)
  player.session.resize(size)
  _ = player.press(keys_pressed)
  player.wait(5)
  expect player.app.news.shown_for == 100ms
}
