// Where each drop goes once its gauge has counted it. None of this changes the weather.
import ./ground { Ground, PlotIndex, Side, plot_count }
import ./rain { Gauges }
import ./sun { Time }

// A slope is still seen to be wet for this many steps after a drop has run down it.
const steps_to_dry = sun.steps_per_hour / 12

// One drop's way from the plot where it landed to the one where it stopped, over this ground.
pub spec data Trip { start: Int, end: Int, land: Ground }

spec fn height(land: Ground, plot: Int) -> Int { land.plots[plot.floor_mod(plot_count)].height }

spec fn is_peak(land: Ground, plot: Int) -> Bool {
  height(land, plot - 1) < height(land, plot) and height(land, plot + 1) < height(land, plot)
}

// Returns where a drop stops, if it goes on this way while the next plot is lower still.
spec fn foot(land: Ground, plot: Int, step: Int) -> Int {
  decreases height(land, plot)

  next = (plot + step).floor_mod(plot_count)
  if height(land, next) < height(land, plot) { foot(land, next, step) } else { plot }
}

// Returns whether the next drop to land on this peak goes left.
spec fn is_turn_to_go_left(earlier: [Trip], plot: Int) -> Bool {
  earlier.count(trip => trip.start == plot and is_peak(trip.land, plot)) % 2 == 0
}

spec fn destination(earlier: [Trip], land: Ground, plot: Int) -> Int {
  goes_left = if is_peak(land, plot) {
    is_turn_to_go_left(earlier, plot)
  } else {
    height(land, plot - 1) < height(land, plot)
  }

  foot(land, plot, if goes_left { -1 } else { 1 })
}

// How many drops have run into each garden. It's 0 for every other plot.
pub type Gains = [Size; plot_count]

pub type Runoff {
  pub readonly gains: Gains = [0; plot_count],
  // The way that each plot's next drop will go, if it could go either.
  turns: [Side; plot_count] = [Side.left; plot_count],
  // When a drop last ran off each side of each plot. This is only for show.
  last_runs: Map<(PlotIndex, Side), Time> = Map(),
  // A trip for each drop that has landed today, even if it stayed. Only proofs keep this.
  pub readonly trips: ProofOnly<List<Trip>> = proof_only([]),
}
  // A garden's runoff is exactly the drops that landed elsewhere and stopped in it.
  claim every plot in 0..plot_count {
    @gains[plot] == @trips.count(trip => {
      trip.start != plot and trip.end == plot and trip.land.plots[plot].cover is :garden
    })
  }
  // Every drop stopped where the ground and its plot's turn sent it.
  claim every at, trip in @trips { trip.end == destination(@trips[..at], trip.land, trip.start) }
  claim every plot in 0..plot_count { (@turns[plot] is :left) == is_turn_to_go_left(@trips, plot) }

pub fn Runoff.dry() -> Runoff {
  claim result.trips.is_empty() and result.gains.all(gain => gain == 0)

  Runoff {}
}

pub spec fn Runoff.trips_from(self, plot: Int) -> Int { @trips.count(trip => trip.start == plot) }

// Runs off every drop that the gauges have gained.
pub fn Runoff.drain(edit self, before: Gauges, after: Gauges, land: Ground, time: Time) {
  proved require every plot in 0..plot_count { before[plot] <= after[plot] }

  claim every plot in 0..plot_count {
    @trips_from(plot) == (old self).trips_from(plot) + after[plot] - before[plot]
  }

  claim (old @trips).is_prefix_of(@trips)
  claim every trip in @trips[(old @trips).size..] { trip.land == land }
  claim every plot in 0..plot_count { @gains[plot] >= (old @gains)[plot] }

  for plot in 0..plot_count {
    for _ in before[plot]..after[plot] { @follow_drop(plot, land, time) }
  }
}

fn Runoff.follow_drop(edit self, start: PlotIndex, land: Ground, time: Time) {
  claim terminates
  claim @trips == old @trips + [Trip { start, end: destination(old @trips, land, start), land }]

  // No drop waters two gardens, or one twice. One that lands in a garden is already in its gauge.
  claim every plot in 0..plot_count { @gains[plot] >= (old @gains)[plot] }
  claim @gains.sum() <= (old @gains).sum() + 1
  claim if land.plots[start].cover is :garden { @gains == old @gains }

  var plot = start
  if choose_side(start, land, edit @turns[start]) is some(side) {
    while land.drains(plot, side) {
      invariant foot(land, plot, side.step) == foot(land, start, side.step)
      decreases land.plots[plot].height

      @last_runs[(plot, side)] = time
      plot = ground.neighbor(plot, side)
    }

    if land.plots[plot].cover is :garden { @gains[plot] += 1 }
  }

  @trips = proof_only(@trips + [Trip { start, end: plot, land }])
}

// Returns the way that a drop leaves the plot where it landed, or none if it stays.
fn choose_side(plot: PlotIndex, land: Ground, edit turn: Side) -> Side? {
  match (land.drains(plot, :left), land.drains(plot, :right)) {
    (false, false) => none
    (true, false) => :left
    (false, true) => :right
    (true, true) => replace(edit turn, if turn is :left { :right } else { :left })
  }
}

// Returns whether water is seen running off this side of a plot.
pub fn Runoff.is_trickling(self, plot: PlotIndex, side: Side, land: Ground, now: Time) -> Bool {
  // The day stands still at dusk, and a trickle would stay for good.
  if now == sun.dusk or not land.drains(plot, side) { return false }
  @last_runs.get((plot, side)) is some(time) and now - time < steps_to_dry
}
