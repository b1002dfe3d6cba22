// A program that gives several kinds of time of its own to every call that takes one. It also has
// `stet prove` prove all the claims of those calls for each kind.

import nestedclocks { AsTime, Time, Timeline }

data Samples { count: Int, rate: Int } where rate >= 1

Samples is AsTime {
  fn as_time(self) -> Time { Time.seconds(@count, @rate) }
}

data Timecode { seconds: Int, frames: Int }

Timecode is AsTime {
  fn as_time(self) -> Time {
    Time.seconds(@seconds).add(Time.seconds(1001, 30_000).times(@frames))
  }
}

type Wait = instant | ticks(Int) | exactly(Time)

Wait is AsTime {
  fn as_time(self) -> Time {
    match self {
      :instant => Time.of(0s)
      :ticks(count) => Time.seconds(1, 7).times(count)
      :exactly(time) => time
    }
  }
}

data Phrase { beats: List<Int> }

Phrase is AsTime {
  fn as_time(self) -> Time {
    var total = Time.of(0s)
    for beat in @beats { total = total.add(Time.seconds(beat, 3)) }
    total
  }
}

fn use_everywhere(edit timeline: Timeline<Int>, time: any AsTime) {
  // A program that has a claim also has to prove the package's, for its own types.
  claim not timeline.now.value().is_below((old timeline).now.value())

  first = timeline.set_timer(timeline.real_clock, time, 1)
  _ = timeline.set_timer_at(timeline.real_clock, time, 2)
  _ = timeline.restart(first, time)
  next = timeline.release_next(time)?.item else 0
  rest = timeline.advance(time).map(due => due.item)
  once = timeline.now.sub(time)
  thrice = timeline.now.add(time).in_units(time, :floor) else 0
  Console.print("{next} {rest} {once} {once.compare(time)} {thrice}")
}

fn try_out(time: any AsTime) {
  var timeline = Timeline<Int>.new()
  use_everywhere(edit timeline, time)
}

fn main() {
  try_out(Samples { count: 12_000, rate: 48_000 })
  try_out(Timecode { seconds: 1, frames: 3 })
  try_out(Wait.ticks(2))
  try_out(Phrase { beats: [1, 3] })
}
