// A Session runs the view with no terminal.
import extra/tui
import ./ground { Ground }
import ./sky

const up = "\x1b[A"
const down = "\x1b[B"
const right = "\x1b[C"
const left = "\x1b[D"
const page_down = "\x1b[6~"

// This game's first gardens are away from the cursor.
const seed = 1

type Player { app: App, session: ui.Session }

fn Player.new(size: (Int, Int) = (80, 24)) -> Player {
  var player = Player { app: App.new(seed), session: ui.Session.new(size) }
  _ = player.screen()
  player
}

fn Player.screen(edit self) -> Text {
  @session
    .render((edit provider) => with ui.View = edit provider { show(edit @app, :true_color) })
    .text()
}

fn Player.press(edit self, keys: Str) -> Text {
  @session.send_keys(keys, uses_alt: false)
  @screen()
}

fn Player.wait(edit self, beats: Int) {
  for _ in 0..beats {
    @session.advance(beat)
    _ = @screen()
  }
}

fn screen_after(keys: Str) -> Text {
  var player = Player()
  player.press(keys)
}

test "the keys change the plot under the cursor" {
  expect screen_after("").contains("Plot 8: meadow")
  expect screen_after("p").contains("Plot 8: pond")
  expect screen_after("pm").contains("Plot 8: meadow")
  expect screen_after("f{up}{up}{down}").contains("Plot 8: dark field on a low hill")
  expect screen_after("f{right}").contains("Plot 9: meadow")
}

test "the cursor wraps around the edges" {
  expect screen_after(left.repeat(8)).contains("Plot 16:")
  expect screen_after(right.repeat(9)).contains("Plot 1:")
}

test "a window that's too small says so, the weather waits, and q still works" {
  var player = Player(each((47, 24), (80, 11)))
  player.app.is_paused = false
  player.wait(3)
  expect player.screen().contains("at least 48 by 12") and player.app.sky.time == 0
  _ = player.press("q")
  expect player.session.has_quit()
}

test "Space starts and pauses the day, s speeds it up, and r and n go to a dawn" {
  var player = Player()
  player.wait(4)
  expect player.press(" ").contains("06:00")
  player.wait(4)
  expect player.press("s").contains("06:01")
  player.wait(4)
  expect player.press(" ").contains("06:06 paused")
  player.wait(4)
  expect player.screen().contains("06:06 paused")
  expect player.press("r").contains("Day 1  06:00 paused")
  expect player.press("ny").contains("Day 2  06:00 paused")
}

test "the help holds the weather and the ground until it's closed" {
  var player = Player()
  expect player.press(" ?f").contains("pond: dampens the air")
  player.wait(3)
  expect player.press("?").contains("Plot 8: meadow") and player.app.sky.time == 0
  player.wait(3)
  expect player.screen().contains("Sunshine is lifting bubbles")
}

test "no keys or sizes break the screen" (choices: List<u8>, width: u8, height: u8) {
  var player = Player((Int(width) / 2, Int(height) / 8))
  for choice in choices.first_items(12) {
    var events = player.session.active_events()

    // The session doesn't list the keys that are intercepted.
    events.push(:key(:char('y'), :plain))
    player.session.send_event(events[choice % events.size])
    player.wait(1)
    expect player.app.ground.plots.count(plot => plot.cover is :garden) == 3
  }
}

fn drawn(weather: sky.Sky, land: Ground) -> List<List<tui.Run>> {
  var game = app.staged(weather, land), session = ui.Session.new((80, 24))
  session
    .render((edit provider) => with ui.View = edit provider { show(edit game, :true_color) })
    .runs()
}

test "what a hill has buried makes no difference to the screen" (land: Ground, luck: Int) {
  weather = sky.unsettled(luck, time: 1000)
  expect drawn(weather, land) == drawn(sky.with_dawn_in_earth(weather, land), land)
}

fn dawn_without_colors(size: (Int, Int)) -> Text { without_colors(App.new(seed), size) }

fn without_colors(take game: App, size: (Int, Int)) -> Text {
  var session = ui.Session.new(size)
  session
    .render((edit provider) => with ui.View = edit provider { show(edit game, :no_color) })
    .text()
}

test "the lid can be seen in a window of 80 by 26" {
  expect dawn_without_colors((80, 26)).contains("-".repeat(80))
}

test "the ground can be seen in the smallest window" {
  expect dawn_without_colors((48, 12)).contains(`"""""""""`)
}

test "the smallest window shows every gauge in full, even after a deluge" {
  counts: List<Size> = List.filled_by(ground.plot_count, plot => 1000 + plot)
  var player = Player((48, 12))
  player.app = app.drenched("", counts)
  shown = player.screen().words().filter_map(word => word.to_int())
  expect shown.filter(number => number >= 1000).sorted() == counts
}

fn question_for(today: Int, next: Int) -> Text {
  "Leave day {today} for good? Press y for day {next}, or any other key to stay."
}

// Returns the words in the box, however they're wrapped, or nothing if there's no box.
fn boxed(screen: Str) -> Text {
  screen.lines().filter_map(line => line.split_text("│").get(1)).map(line => line.trim()).join(" ")
}

// Returns the plots that have a garden, numbered as on the screen.
fn Player.gardens(self) -> List<Int> {
  List
    .filled_by(ground.plot_count, index => index + 1)
    .filter(number => @app.ground.plots[number - 1].cover is :garden)
}

test "n asks at dawn, and only then does y start the next day" {
  var player = Player()
  dawn = player.screen()
  expect player.press("y") == dawn
  asking = player.press("n")
  expect boxed(asking) == question_for(1, 2) and asking.starts_with("Day 1  06:00 paused")
  next = player.press("y")
  expect boxed(next) == "" and next.starts_with("Day 2  06:00 paused")
  expect player.gardens() == [6, 9, 10]
}

test "the next day's gardens replace their plots, and the cursor and the speed stay" {
  var player = Player()
  expect player.press("{right}f{up}{up}").contains("Plot 9: dark field on a hill <>")
  dawn = player.press("sny")
  expect dawn.starts_with("Day 2  06:00 paused  Plot 9: garden")
  expect not dawn.contains("<") and not dawn.contains(">")
  expect [4, 7].all(number => player.app.ground.plots[number - 1].cover is :meadow)
  expect player.press("f") == dawn and player.press(up) == dawn
  _ = player.press(" ")
  player.wait(4)
  expect player.screen().starts_with("Day 2  06:05 fast")
}

test "any other key closes the question, and does nothing else" {
  key = each("f", up, right, " ", "s", "r", "?", "n", "x", "\r", "\x1b", "\t", "Y", "\x19", "\x1a")
  var player = Player()
  dawn = player.screen()
  _ = player.press("n")
  expect player.press(key) == dawn and not player.session.has_quit()
  _ = player.press(" ")
  player.wait(4)
  expect player.app.sky.time == 4
}

test "the weather waits for an answer, and then goes on as it was" {
  (keys_before, steps_per_beat) = each((" ", 1), ("s ", 5), ("s", 0))
  var player = Player()
  _ = player.press(keys_before)
  player.wait(1)
  asking = player.press("n")
  player.wait(3)
  expect player.screen() == asking and player.app.sky.time == steps_per_beat
  _ = player.press("r")
  player.wait(1)
  expect player.app.sky.time == 2 * steps_per_beat
}

test "q and Ctrl-C quit at the question" {
  var player = Player()
  _ = player.press("n" + each("q", "\x03"))
  expect player.session.has_quit() and player.app.day.number == 1
}

test "a click or a pasted y is no answer" {
  expect screen_after("n" + each("\x1b[<0;5;5M", "\x1b[200~y\x1b[201~")) == screen_after("n")
}

test "keys that come in one burst count in order" {
  var player = Player()
  expect player.press("nynyny").starts_with("Day 4 ") and player.gardens() == [5, 10, 11]
  stayed = screen_after("nnnnf")
  expect stayed.starts_with("Day 1  06:00 paused  Plot 8: dark field") and boxed(stayed) == ""
}

test "the whole question can be read in any window that the game fits" {
  var player = Player((each(48, 49, 69, 70, 200), each(12, 13, 60)))
  expect boxed(player.press("n")) == question_for(1, 2)
  expect boxed(player.press("yn".repeat(9))) == question_for(10, 11)
}

test "the question outlasts a window that's too small" {
  var player = Player((48, 12))
  asking = player.press("n")
  player.session.resize((30, 8))
  expect player.press(each("y", "x")).starts_with("Make the window")
  player.session.resize((48, 12))
  expect player.screen() == asking
  _ = player.press("q")
  expect player.session.has_quit()
}

test "the help says when n asks, and still fits in 80 by 24" {
  words = boxed(screen_after("?"))
  expect words.contains("asks first unless the day is over and won")
  expect words.ends_with("Press ? or Esc to go back.")
}

test "the help scrolls in the smallest window, and q quits from it" {
  var player = Player((48, 12))
  expect not player.press("?").contains("Press ? or Esc to go back.")
  expect player.press(page_down.repeat(3)).contains("Press ? or Esc to go back.")
  _ = player.press("q")
  expect player.session.has_quit()
}

test "the help explains runoff, the marks and the + number" {
  words = boxed(screen_after("?"))
  expect ["runoff", "< and >", "+153"].all(topic => words.contains(topic))
}

test "n and y do nothing while the help is open" {
  expect screen_after("?ny") == screen_after("?")
  expect screen_after("?ny?") == screen_after("")
}

table Stroke | keys: Str {
  next       | "n"
  yes        | "y"
  help       | "?"
  escape     | "\x1b"
  field      | "f"
  move       | "\x1b[C"
  space      | " "
  retry      | "r"
}

type Strokes = List<Stroke> where it.size <= 16
type Showing = game | help | question

test "a burst of keys does just what it would without the questions that were turned down" (
  strokes: Strokes,
) {
  var showing = Showing.game, today = 1, kept = ""
  for stroke in strokes {
    match (showing, stroke) {
      (:question, :yes) => {
        (showing, today) = (:game, today + 1)
        kept.add("ny")
      }
      (:question, _) | (:help, :help | :escape) => showing = :game
      (:help, _) | (:game, :yes | :escape) => {}
      (:game, :next) => showing = :question
      (:game, :help) => showing = :help
      (:game, _) => kept.add(stroke.keys)
    }
  }

  if showing is :question { kept.add("n") }
  if showing is :help { kept.add("?") }
  var player = Player(), twin = Player()
  expect player.press(strokes.map(stroke => stroke.keys).join("")) == twin.press(kept)
  expect player.app.day.number == today and player.app.is_paused == twin.app.is_paused
  expect player.app.is_asking_to_leave == (showing is :question)
}

// Moves the cursor to this plot, numbered as on the screen, and presses these keys there.
fn Player.work_on(edit self, number: Int, keys: Str) -> Text {
  @press(right.repeat((number - 1 - @app.cursor).floor_mod(ground.plot_count)) + keys)
}

fn plot_row(screen: Str) -> Text {
  screen.lines().first_where(line => line.contains("[")) else panic("there's no cursor")
}

test "the marks follow the work at once, and the top line has those that the cursor covers" {
  var player = Player()
  for number in 1..=ground.plot_count {
    _ = player.work_on(number, if number is 3 | 5 | 8 { "f{up}" } else { "p" })
  }

  ponds = " ~~~ ".repeat(6) + "[~~~]"
  expect plot_row(player.screen()) == " ~~~  ~~~ <===> iii <===> iii  iii <===> ~~~ {ponds}"
  expect player.screen().contains("Plot 16: pond  ") and not player.screen().contains("+")
  expect player.work_on(5, "").contains("Plot 5: dark field on a low hill <>  ")
  expect plot_row(player.screen()).starts_with(" ~~~  ~~~ <===> iii [===] iii ")

  expect player.work_on(9, up).contains("Plot 9: meadow on a low hill >  ")
  expect player.work_on(8, "").contains("Plot 8: dark field on a low hill <  ")
  expect plot_row(player.work_on(16, "")).ends_with(`iii <===  """>` + ponds)
  _ = player.work_on(9, "p")
  expect plot_row(player.work_on(16, "")).ends_with("iii <===> ~~~ {ponds}")
}

test "the top line keeps a plot's marks and the score in any window that the game fits" {
  var player = Player((each(48, 49, 60, 70, 71, 72), 12))
  top = player.work_on(16, "f{up}{up}{up}").lines()[0]
  expect top.starts_with("Day 1  06:00 paused  Plot 16: ") and top.ends_with("  Gardens 0/3")
  expect top.contains("… <>  ") or top.contains("dark field on a high hill <>  ")
}

test "the flowers, the score, the dusk line and n all count the runoff" {
  (on_hill, is_won) = each((20, true), (19, false))
  var player = Player()
  player.app = app.drenched("000g1gg1", [0, 0, 0, 50, on_hill, 50, 59, 2], time: sun.dusk - 1)
  dusk = player.screen()
  expect plot_row(dusk).count("✿✿✿") == if is_won { 3 } else { 2 }
  expect dusk.contains(if is_won { "Gardens 3/3" } else { "Gardens 2/3" })
  expect dusk.contains("Every garden got a drink!") == is_won
  expect boxed(player.press("n")) == if is_won { "" } else { question_for(1, 2) }
  expect player.app.day.number == if is_won { 2 } else { 1 }
}

test "a cramped window shows every number, the lid and the ground, and then what keys it can" {
  (least, last_line) = each(
    (2, "Space run  s speed  ? help  q quit"),
    (300, short_keys),
    (2000, short_keys),
    (10_000, "for the next\nday."),
  )
  counts: List<Size> =
    List.filled_by(ground.plot_count, plot => if plot < 8 { least + 2 * plot } else { 0 })
  game = app.drenched("001g1gg1", counts, time: sun.dusk - 1)
  gains = [least + 6, least / 2 + 4, least / 2 + 7].map(drops => "+{drops}")
  for size in [(48, 12), (48, 13), (49, 12), (55, 12), (64, 12), (78, 12), (80, 12), (80, 24)] {
    screen = without_colors(game, size)
    words = screen.words().map(word => "{word}")
    expect words.filter(word => word.starts_with("+")).sorted() == gains.sorted()
    expect counts.all(count => words.has("{count}"))
    expect screen.contains("-".repeat(size.0)) and screen.contains(`"`.repeat(size.0 / 2 - 1))
    expect words.join(" ").contains(commentary.line(game))
    if size == (48, 12) { expect screen.ends_with(last_line) }
    if size.1 == 24 { expect screen.ends_with(keys) }
  }
}

test "the news gains no time while paused, behind a box or in a window that's too small" {
  (keys_pressed, size) = each((" ", (80, 24)), ("?", (80, 24)), ("n", (80, 24)), ("", (47, 24)))
  var player = Player()
  _ = player.press(" ")
  player.wait(3)
  player.session.resize(size)
  _ = player.press(keys_pressed)
  player.wait(5)
  expect player.app.news.shown_for == 100ms
}
