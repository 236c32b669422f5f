// Where each drop goes once its gauge has counted it. None of this changes the weather.
import ./ground { Ground, PlotIndex, Side, plot_count }
import ./sun { Time }

// A slope is still seen to be wet for this many steps after a drop has run down it.
const steps_to_dry = sun.steps_per_hour / 12

pub type Runoff {
  // The drops that have run into each garden today.
  pub readonly drops: [Size; plot_count] = [0; plot_count],
  // The way that each plot's next drop will go, if it could go either.
  turns: [Side; plot_count] = [Side.west; plot_count],
  // When a drop last ran off each side of each plot. This is only for show.
  last_runs: Map<(PlotIndex, Side), Time> = Map(),
}

pub fn Runoff.dry() -> Runoff { Runoff {} }

// Runs off every drop that the gauges have gained.
pub fn Runoff.drain(
  edit self,
  before: [Size; plot_count],
  after: [Size; plot_count],
  land: Ground,
  time: Time,
) {
  for plot in 0..plot_count {
    for _ in before[plot]..after[plot] { @follow_drop(plot, land, time) }
  }
}

fn Runoff.follow_drop(edit self, start: PlotIndex, land: Ground, time: Time) {
  side = @choose_side(start, land) else return
  var plot = start
  while land.drains(plot, side) {
    @last_runs[(plot, side)] = time
    plot = ground.neighbor(plot, side)
  }

  if land.plots[plot].cover is :garden { @drops[plot] += 1 }
}

// Returns the way that a drop leaves the plot where it landed, or none if it stays.
fn Runoff.choose_side(edit self, plot: PlotIndex, land: Ground) -> Side? {
  match (land.drains(plot, :west), land.drains(plot, :east)) {
    (false, false) => none
    (true, false) => :west
    (false, true) => :east
    (true, true) => replace(edit @turns[plot], if @turns[plot] is :west { :east } else { :west })
  }
}

// Returns whether water is seen running off this side of a plot.
pub fn Runoff.is_trickling(self, plot: PlotIndex, side: Side, land: Ground, now: Time) -> Bool {
  // The day stands still at dusk, and a trickle would stay for good.
  if now == sun.dusk or not land.drains(plot, side) { return false }
  @last_runs.get((plot, side)) is some(time) and now - time < steps_to_dry
}
