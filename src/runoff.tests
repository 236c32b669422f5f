import ./ground { Plot, Work }

// Builds the ground from a digit for each plot's height, or a g for a garden. The rest is flat.
pub fn shaped(shape: Str) -> Ground {
  var land = Ground {}
  for index, letter in shape.bytes {
    land.plots[index] = if letter == 'g' {
      Plot { cover: :garden }
    } else {
      Plot { height: Int(letter - '0') }
    }
  }

  land
}

fn Runoff.rain_on(edit self, plot: PlotIndex, count: Size, land: Ground, time: Time = 0) {
  var gauges: Gauges = [5; plot_count]
  gauges[plot] += count
  @drain([5; plot_count], gauges, land, time)
}

// Returns the runoff of so many drops that land on this plot at this time.
pub fn runoff_from(plot: PlotIndex, count: Size, land: Ground, time: Time = 0) -> Runoff {
  var runoff = Runoff.dry()
  runoff.rain_on(plot, count, land, time)
  runoff
}

pub fn is_as_at_dawn(runoff: Runoff) -> Bool {
  runoff.gains.sum() == 0
    and runoff.turns.all(side => side is :left)
    and runoff.last_runs.is_empty()
}

// Returns each garden's runoff, from left to right, after 7 drops land on this plot.
fn after_shower(shape: Str, plot: PlotIndex) -> List<Size> {
  runoff = runoff_from(plot, 7, shaped(shape))
  List.filled_by(shape.size, at => at).filter(at => shape[at] == 'g').map(at => runoff.gains[at])
}

test after_shower {
  "g0g", 1               => [0, 0]
  "g1g", 0               => [0, 0]
  "g1g", 1               => [4, 3]
  "g11g", 1              => [7, 0]
  "g11g", 2              => [0, 7]
  "g12g", 1              => [7, 0]
  "g23g", 2              => [4, 3]
  "g123g", 3             => [4, 3]
  "g112g", 3             => [0, 3]
  "g010g", 2             => [0, 0]
  "g212g", 2             => [0, 0]
  "g212g", 1             => [4, 0]
  "gg1gg", 2             => [0, 4, 3, 0]
  "1g00000000000032", 14 => [3]
  "200000000000000g", 0  => [4]
}

test "each plot keeps its own turn, which only a drop that could go either way advances" {
  var runoff = Runoff.dry()
  runoff.rain_on(1, 1, shaped("g1g1g"))
  runoff.rain_on(3, 1, shaped("g1g1g"))
  expect runoff.gains[..5] == [1, 0, 1, 0, 0]

  // These stay, go the only way that they can, or pass over the plot.
  (plot, shape) = each((1, "g0"), (1, "01111"), (1, "11000"), (2, "01200"))
  runoff.rain_on(plot, 1, shaped(shape))
  runoff.rain_on(1, 1, shaped("g1g1g"))
  expect runoff.gains[..5] == [1, 0, 2, 0, 0]
}

// A slow version of the rules that README.md and NOTES.md give. It shares no code with Runoff.
type Model { gains: List<Int> = List.filled(16, 0), forks: List<Int> = [] }

fn Model.land_drop(edit self, start: Int, land: Ground) {
  // The ground is laid out three times, so that plots 16 and 1 are neighbors.
  heights = List.filled_by(48, at => land.plots[at % 16].height)
  var at = 16 + start, ways = [-1, 1].filter(way => heights[16 + start + way] < heights[16 + start])
  if ways.size == 2 {
    ways = [ways[@forks.count(plot => plot == start) % 2]]
    @forks.push(start)
  }

  for way in ways {
    while heights[at + way] < heights[at] { at += way }
    if land.plots[at % 16].cover is :garden { @gains[at % 16] += 1 }
  }
}

// These few plots are on both sides of the edge of the sky, so that steps often meet.
type Near = Int where -3 <= it <= 3
type Few = Int where 1 <= it <= 3
type Step = shower(Near, Few) | work(Near, Work)

test "runoff agrees with a slow model, however the ground is worked" (steps: List<Step>) {
  var land = shaped(each("21g000000000g123", "g121000000000g13", "1g3g0000000000g2"))
  var runoff = Runoff.dry(), model = Model {}
  for step in steps {
    match step {
      :work(near, work) => land.work_on(near.floor_mod(16), work)
      :shower(near, count) => {
        runoff.rain_on(near.floor_mod(16), count, land)
        for _ in 0..count { model.land_drop(near.floor_mod(16), land) }
      }
    }

    expect runoff.gains.map(gain => Int(gain)) == model.gains
  }
}
