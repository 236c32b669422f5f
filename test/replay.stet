// Plays a stormy day twice, with the same work at the same times, and compares how the two went.
// It pins no numbers, so it holds however the weather is tuned.
import /src/app { App }
import /src/ground
import /src/sun
import ./helpers { verify }

// Does this work on each of these plots. Gardens ignore it.
fn work_on(edit game: App, plots: [ground.PlotIndex], work: ground.Work) {
  for plot in plots {
    game.cursor = plot
    game.work(work)
  }
}

fn run_until(edit game: App, hours_after_dawn: Int) {
  game.is_paused = false
  while game.sky.time < hours_after_dawn * sun.steps_per_hour { game.tick() }
}

fn leave_day(edit game: App) {
  game.ask_for_next_day()
  game.answer(wants_to_leave: true)
}

// Plays from dawn to dusk, and has a hill up from 11:00 to 15:00.
fn play(edit game: App) {
  work_on(edit game, [0, 1, 2, 3, 8, 9, 10, 11, 12, 13, 14, 15], :dig_pond)
  work_on(edit game, [4, 5, 6, 7], :plow_field)
  run_until(edit game, 5)
  work_on(edit game, [5, 6, 7], :raise)
  run_until(edit game, 9)
  work_on(edit game, [5, 6, 7], :lower)
  run_until(edit game, 14)
}

fn main() {
  var slow = App.new(2)
  leave_day(edit slow)
  play(edit slow)
  verify(slow.sky.rain.gauges.sum() > 0 and slow.diary.breakthrough is not none, "it's stormy")

  // This player spends some time on the first day, and makes a false start on the second.
  var fast = App.new(2)
  fast.is_fast = true
  run_until(edit fast, 1)
  leave_day(edit fast)
  run_until(edit fast, 1)
  fast.retry_day()
  play(edit fast)

  verify(fast.sky.rain.gauges == slow.sky.rain.gauges, "the gauges are the same at either speed")
  verify(fast.diary == slow.diary, "the milestones are the same at either speed")
  verify(fast.lookout == slow.lookout, "the recent heat is the same at either speed")
}
