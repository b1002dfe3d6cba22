// Times a minute of copies for rollback, one for each frame, of a timeline that has one timer left.

import nestedclocks { Timeline }

fn time_copies(name: Str, timeline: Timeline<Int>) -> Duration {
  start = Clock.monotonic()
  for _ in 0..3600 {
    var copied = copy timeline
    if copied.advance(1s).size != 1 { panic("the copy lost its timer") }
  }

  taken = Clock.monotonic() - start
  Console.print("{name}: {taken.ms()} ms")
  taken
}

fn after_busy_moment(timers: Int, clocks: Int) -> Timeline<Int> {
  var timeline = Timeline<Int>.new()
  top = timeline.add_clock(timeline.real_clock)
  for _ in 0..clocks { _ = timeline.add_clock(top) }
  _ = timeline.remove_clock(top)
  for item in 0..timers { _ = timeline.set_timer(timeline.real_clock, 1s, item) }
  _ = timeline.advance(1s)
  _ = timeline.set_timer(timeline.real_clock, 1s, 0)
  timeline
}

// The copies before restoring take many seconds, so they're only timed if there's an argument.
fn main() {
  for (timers, clocks) in [(0, 0), (1_000_000, 0), (0, 300_000)] {
    timeline = after_busy_moment(timers, clocks)
    name = "after {timers} timers and {clocks} clocks"
    if not Env.args().is_empty() { _ = time_copies(name, timeline) }
    restored = Timeline<Int>.restore(timeline.save(item => "{item}"), text => text.to_int())

    // They take a few milliseconds.
    if time_copies("{name}, restored", restored) > 1s { panic("restoring didn't make them quick") }
  }
}
