// Returns how many beats run, up to a hundred, while frames go out and nothing comes back.
fn Traffic.beats_unheard(edit self) -> Int {
  var beats = 0
  while beats < 100 and @admit_beat() {
    _ = @start_frame()
    @end_frame()
    beats += 1
  }

  beats
}

test "a reply counts wherever it's split, and among keys" {
  var traffic = Traffic {}
  expect traffic.beats_unheard() == 100
  input = "f\x1b{Probe.even.reply}p"
  split = each(0..input.size)
  traffic.hear(input[..split])
  traffic.hear(input[split..])
  expect traffic.beats_unheard() == 8
}

test "a second reply to one probe doesn't confirm the next" {
  var traffic = Traffic {}
  _ = traffic.beats_unheard()
  for (probe, beats) in [(Probe.even, 8), (:even, 0), (:odd, 8), (:odd, 0), (:even, 8)] {
    traffic.hear(probe.reply)
    expect traffic.beats_unheard() == beats
  }
}
