// A program that counts time in video frames.

import nestedclocks { AsTime, Time, Timeline }

data Frames { count: Int }

Frames is AsTime {
  fn as_time(self) -> Time { Time.seconds(1001, 30_000).times(@count) }
}

fn play(edit timeline: Timeline<Int>) {
  // A program that has a claim also has to prove the package's, for its own types.
  claim not timeline.now.value().is_below((old timeline).now.value())

  first = timeline.set_timer(timeline.real_clock, Frames { count: 30 }, 1)
  _ = timeline.set_timer_at(timeline.real_clock, Frames { count: 6 }, 2)
  _ = timeline.restart(first, Frames { count: 3 })
  if timeline.release_next(Frames { count: 4 }) is some(due) {
    Console.print("{due.item} at {due.real_time}")
  }

  for due in timeline.advance(Frames { count: 30 }) {
    Console.print("{due.item} at {due.real_time}")
  }
}

fn main() {
  var timeline = Timeline<Int>.new()
  play(edit timeline)
  Console.print("now {timeline.now}")
}
