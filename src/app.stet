// The state of the game, and what the player can do to it. It knows nothing about the screen.
import ./day { Day, Watering }
import ./diary { Diary }
import ./ground { Ground, PlotIndex, Side, Work, plot_count }
import ./lookout { Lookout }
import ./news { News }
import ./runoff { Runoff }
import ./sky { Sky }
import ./sun

pub const beat = 50ms
const fast_steps_per_beat = 5

pub type App {
  pub readonly seed: Int,
  pub readonly day: Day,
  pub readonly sky: Sky,
  pub readonly ground: Ground,
  pub readonly runoff: Runoff = Runoff.dry(),
  pub readonly lookout: Lookout = Lookout {},
  pub readonly diary: Diary = Diary {},
  pub readonly news: News = News {},
  pub cursor: PlotIndex = 7,
  // Each day waits at dawn, so that the player can arrange the ground.
  pub is_paused: Bool = true,
  pub is_fast: Bool = false,
  pub is_showing_help: Bool = false,
  pub readonly is_asking_to_leave: Bool = false,
}
  // Only a new dawn makes the gauges forget a drop.
  claim every method except [retry_day] {
    if @day.number == old @day.number { (old @sky.rain.landed).is_prefix_of(@sky.rain.landed) }
  }
  // Each drop that a gauge has counted has run off or stayed, just once.
  claim every plot in 0..plot_count { @runoff.trips_from(plot) == @sky.rain.gauges[plot] }
  // Until the next dawn, water that has landed is never moved, and no garden loses its drink.
  claim every method except [retry_day] {
    if @day.number == old @day.number {
      (old @runoff.trips).is_prefix_of(@runoff.trips)
        and (every plot in 0..plot_count {
          @sky.rain.gauges[plot] >= (old @sky).rain.gauges[plot]
            and @runoff.gains[plot] >= (old @runoff).gains[plot]
        })
    }
  }
  // The only ways out of a day are to ask for the next one, and to answer the question.
  claim every method except [ask_for_next_day, answer, next_day] { @day == old @day }
  // The diary is up to date with the gauges, and the piece on the screen is news by that diary.
  claim (@diary.first_drop is not none) == @sky.rain.has_reached_a_gauge()
  claim (@diary.first_cloud else 0) <= @sky.time and (@diary.first_drop else 0) <= @sky.time
  claim if @diary.outflow is not none { @diary.breakthrough is not none }
  claim @news.piece.is_news(@diary)
  // Rain that first lands with the breakthrough, or after it, is no shower.
  claim if @news.piece is :shower and @diary.breakthrough is some(breakthrough) {
    @diary.first_drop is some(landing) and landing < breakthrough
  }
  // Nothing waits behind a piece that has had its five seconds.
  claim every piece: news.Piece {
    if @news.keeps_waiting(piece, @diary) { @news.shown_for < 5s }
  }
  // The outflow is never told before its breakthrough has been.
  claim every method {
    if @news.piece is :outflow { old @news.piece is :breakthrough | :outflow }
  }
  // Only a beat or a new dawn changes the news.
  claim every method except [tick, retry_day] {
    if @day.number == old @day.number { @news == old @news }
  }

pub fn App.new(seed: Int) -> App {
  first = Day.of(seed, 1)
  var land = Ground {}
  first.plant(edit land)
  App { seed, day: first, sky: Sky.at_dawn(first.climate, first.seed), ground: land }
}

spec fn App.watering_of(self, plot: PlotIndex) -> Int {
  @sky.rain.gauges[plot] + @runoff.gains[plot]
}

pub fn App.move_cursor(edit self, side: Side) { @cursor = ground.neighbor(@cursor, side) }

pub fn App.work(edit self, work: Work) { @ground.work_on(@cursor, work) }

pub fn App.is_running(self) -> Bool {
  not @is_paused and not @is_showing_help and not @is_asking_to_leave and not @sky.is_dusk()
}

// Lets one beat of real time go by.
pub fn App.tick(edit self) {
  claim if not (old self).is_running() { identical(self, old self) }
  claim if old @is_asking_to_leave { identical(self, old self) }

  // Each drop runs off over the ground as it is when it lands.
  claim @ground == old @ground
  claim every trip in @runoff.trips[(old @runoff.trips).size..] { trip.land == @ground }

  // Each piece gets five seconds, unless it's the puffs and a gauge shows rain.
  claim if @news.piece != old @news.piece {
    old @news.shown_for + beat >= 5s
      or (old @news.piece is :puffs and @sky.rain.has_reached_a_gauge())
  }

  // Those seconds are the beats that the weather has run since the piece came up.
  claim if @news.piece != old @news.piece {
    @news.shown_for == 0s
  } else if (old self).is_running() and old @sky.time > 0 {
    @news.shown_for == old @news.shown_for + beat
  } else {
    @news.shown_for == old @news.shown_for
  }

  if not @is_running() { return }

  // Dawn's line is still up during the day's first beat.
  news_shown_for = if @sky.time == 0 { 0s } else { beat }
  steps = if @is_fast { fast_steps_per_beat } else { 1 }
  for _ in 0..steps {
    invariant @news.piece.is_news(@diary)
      or (@news.piece is :puffs and @diary.first_drop is not none)

    if not @sky.is_dusk() {
      gauges = @sky.rain.gauges
      @sky.step(@ground)
      @runoff.drain(gauges, @sky.rain.gauges, @ground, @sky.time)
      @lookout.observe(edit @diary, @sky, @ground)
    }
  }

  // The screen is drawn once for each beat, so the news goes by beats and not by steps.
  @news.advance(news_shown_for, @diary)
}

// Goes back to this day's dawn, with the ground as it is now.
pub fn App.retry_day(edit self) {
  // Nothing of the last try is left to change how this one goes.
  claim identical(@sky, Sky.at_dawn(@day.climate, @day.seed)) and @runoff.trips.is_empty()
  claim @lookout == Lookout {} and @diary == Diary {} and @news == News {}
  claim @seed == old @seed and @day == old @day and @ground == old @ground

  @sky = Sky.at_dawn(@day.climate, @day.seed)
  @runoff = Runoff.dry()
  @lookout = Lookout {}
  @diary = Diary {}
  @news = News {}
  @is_paused = true
}

// The same game in every other way, with the question open or closed.
pub spec fn App.with_question(self, is_open: Bool) -> App {
  App { ..self, is_asking_to_leave: is_open }
}

// No key goes back to an earlier day, so this only opens a question unless the day is over and won.
pub fn App.ask_for_next_day(edit self) {
  spec is_won = (old @sky).time == sun.dusk
    and (every plot in (old @day).gardens { (old self).watering_of(plot) >= day.drink })

  claim if is_won {
    @day.number == old @day.number + 1 and @is_asking_to_leave == old @is_asking_to_leave
  }

  claim if not is_won { identical(self, (old self).with_question(true)) }

  if @sky.is_dusk() and @gardens_watered() == day.garden_count {
    @next_day()
  } else {
    @is_asking_to_leave = true
  }
}

// Closes that question.
pub fn App.answer(edit self, wants_to_leave: Bool) {
  require @is_asking_to_leave

  claim if wants_to_leave {
    @day.number == old @day.number + 1 and not @is_asking_to_leave
  }

  claim if not wants_to_leave { identical(self, (old self).with_question(false)) }

  @is_asking_to_leave = false
  if wants_to_leave { @next_day() }
}

fn App.next_day(edit self) {
  // How the earlier days went makes no difference to the new one's gardens or its dawn.
  claim @seed == old @seed and @day == Day.of(@seed, old @day.number + 1)
  claim identical(@sky, Sky.at_dawn(@day.climate, @day.seed)) and @runoff.trips.is_empty()
  claim @lookout == Lookout {} and @diary == Diary {} and @news == News {}

  @day = Day.of(@seed, @day.number + 1)
  @day.plant(edit @ground)
  @retry_day()
}

pub fn App.watering(self) -> Watering {
  claim every plot in 0..plot_count { result[plot] == @watering_of(plot) }

  var watering: Watering = @sky.rain.gauges
  for plot, gain in @runoff.gains { watering[plot] += gain }
  watering
}

pub fn App.gardens_watered(self) -> Size {
  claim result == @day.gardens.count(plot => @watering_of(plot) >= 60)

  @day.gardens_watered(@watering())
}
