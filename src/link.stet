// Watches the link to the terminal, so that the weather can wait while that's stalled.
//
// term_ui keeps its timers going behind a write that blocks, and a write doesn't block at all until
// every buffer on the way is full. So a frame also carries a probe, which asks the terminal where
// its cursor is. The reply shows that the frame has arrived.
import screen_io { ScreenIo }
import tasks

// The weather runs for this many beats behind a probe. A stall can swallow those behind two probes,
// and four between them while no frame differs from the last, which is still under a second.
const patience = 7

// A reply that takes this long may have been lost.
const reply_timeout = 1s

// Probes take turns between two places, so that a second reply to one can't confirm the next. A
// reply about the first row would read as F3.
table Probe | request: Str       | reply: Str {
  even      | "\x1b[2;1H\x1b[6n" | "\x1b[2;1R"
  odd       | "\x1b[2;2H\x1b[6n" | "\x1b[2;2R"
}

pub shared port Link = Traffic {
  admit_beat,
  start_frame,
  end_frame,
  hear,
  awaits_reply,
  overdue_probe,
}

default Link = Traffic {}

pub type Traffic {
  is_writing: Bool = false,
  probe: Probe = :even,
  // This is none while no probe is out.
  beats_behind_probe: Size? = none,
  // A terminal that has never replied may not know how, so only its writes are waited for.
  has_replied: Bool = false,
  // The end of the input so far, which may be the start of a reply.
  tail: List<u8> = [],
}

// Returns whether the weather may run for another beat, and if so counts it.
pub fn Traffic.admit_beat(edit self) -> Bool {
  if @is_writing or @overdue_probe() is not none { return false }
  if edit @beats_behind_probe is some(beats) { beats += 1 }
  true
}

// Returns what to send after the frame. Only one probe is out at a time.
fn Traffic.start_frame(edit self) -> Text {
  @is_writing = true
  if @beats_behind_probe is not none { return "" }
  @beats_behind_probe = 0
  @probe.request
}

fn Traffic.end_frame(edit self) { @is_writing = false }

fn Traffic.hear(edit self, input: [u8]) {
  @tail.extend(input)
  if @tail.contains(@probe.reply) {
    @probe = if @probe is :even { :odd } else { :even }
    (@beats_behind_probe, @has_replied) = (none, true)
  }

  @tail = copy @tail.last_items(@probe.reply.size - 1)
}

fn Traffic.awaits_reply(self) -> Bool { @has_replied and @beats_behind_probe is not none }

fn Traffic.overdue_probe(self) -> Probe? {
  if @has_replied and @beats_behind_probe == patience { @probe } else { none }
}

// Stands between term_ui and the terminal.
pub type Tap {}

pub Tap is ScreenIo {
  forward size, palette, is_full_screen, hold, release, write, wait_for_resize

  fn draw(self, text: Str) -> ScreenIo.draw {
    outcome = ScreenIo.draw(text + Link.start_frame())
    Link.end_frame()
    outcome
  }

  fn read(self, max_bytes: Size) -> ScreenIo.read {
    loop {
      outcome = ScreenIo.read(max_bytes)
      :bytes(input) = outcome else return outcome
      Link.hear(input)

      // term_ui ignores a reply, but would paint the whole sky again for it.
      if not Probe.all.any(probe => input == probe.reply.bytes) { return outcome }
    }
  }

  fn suspend(self) -> ScreenIo.suspend {
    collect_reply()
    ScreenIo.suspend()
  }
}

// Runs a user interface, and keeps Link up to date with what it draws and reads.
pub fn watch<R>(run: fn(Tap) -> R) -> R {
  ending = tasks.cancel_when(() => run(Tap {}), repeat_overdue_probes)
  collect_reply()
  ending
}

// Otherwise one lost reply would stop the day for good.
fn repeat_overdue_probes() {
  while tasks.sleep(reply_timeout) is :woke {
    if Link.overdue_probe() is some(probe) { _ = ScreenIo.draw(probe.request) }
  }
}

// A reply that's left unread would be typed into the player's shell.
fn collect_reply() {
  tasks.uncanceled(reply_timeout, () => {
    while Link.awaits_reply() {
      match ScreenIo.read(1) {
        :bytes(input) => Link.hear(input)
        :closed | :timed_out | :canceled | :malformed => return
      }
    }
  })
}
