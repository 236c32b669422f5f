// Where each drop goes once its gauge has counted it. None of this changes the weather.
import ./ground { Ground, PlotIndex, Side, plot_count }

pub type Runoff {
  // The drops that have run into each garden today.
  pub readonly drops: [Size; plot_count] = [0; plot_count],
  // The way that each plot's next drop will go, if it could go either.
  turns: [Side; plot_count] = [Side.west; plot_count],
}

pub fn Runoff.dry() -> Runoff { Runoff {} }

// Runs off every drop that the gauges have gained.
pub fn Runoff.drain(
  edit self,
  before: [Size; plot_count],
  after: [Size; plot_count],
  land: Ground,
) {
  for plot in 0..plot_count {
    for _ in before[plot]..after[plot] { @follow_drop(plot, land) }
  }
}

fn Runoff.follow_drop(edit self, start: PlotIndex, land: Ground) {
  side = @choose_side(start, land) else return
  var plot = start
  while land.drains(plot, side) { plot = ground.neighbor(plot, side) }
  if land.plots[plot].cover is :garden { @drops[plot] += 1 }
}

// Returns the way that a drop leaves the plot where it landed, or none if it stays.
fn Runoff.choose_side(edit self, plot: PlotIndex, land: Ground) -> Side? {
  match (land.drains(plot, :west), land.drains(plot, :east)) {
    (false, false) => none
    (true, false) => :west
    (false, true) => :east
    (true, true) => replace(edit @turns[plot], if @turns[plot] is :west { :east } else { :west })
  }
}
