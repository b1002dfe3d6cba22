// Times a minute of copies for rollback, one for each frame, of a timeline that has one timer left.

import nestedclocks { Timeline }
import ./common { restore, save, timed }

fn make_copies(timeline: Timeline<Int>) {
  for _ in 0..3600 {
    var copied = copy timeline
    if copied.advance(1s).size != 1 { panic("the copy lost its timer") }
  }
}

fn after_busy_moment(timers: Int, clocks: Int) -> Timeline<Int> {
  var timeline = Timeline<Int>.new()
  top = timeline.add_clock(timeline.real_clock)
  for _ in 0..clocks { _ = timeline.add_clock(top) }
  _ = timeline.remove_clock(top)
  for item in 0..timers { _ = timeline.set_timer(timeline.real_clock, 1s, item) }
  _ = timeline.advance(1s)
  _ = timeline.set_timer(timeline.real_clock, 1s, 0)
  timeline
}

// The copies before restoring take many seconds, so they're only timed if there's an argument.
fn main() {
  for (timers, clocks) in [(0, 0), (1_000_000, 0), (0, 300_000)] {
    timeline = after_busy_moment(timers, clocks)
    name = "after {timers} timers and {clocks} clocks"
    if not Env.args().is_empty() { _ = timed(name, () => make_copies(timeline)) }
    restored = restore(save(timeline))
    (_, taken) = timed("{name}, restored", () => make_copies(restored))

    // They take a few milliseconds.
    if taken > 1s { panic("restoring didn't make them quick") }
  }
}
