// What the benchmarks share.

import nestedclocks { ClockId, RestoreProblem, Speed, Time, Timeline }
import random

pub const frame = Time.seconds(1, 60)

// Runs `work`, and prints how long that took. Returns its result and that time.
pub fn timed<T, E>(name: Str, work: fn() -> T fails E) -> (T, Duration) fails E {
  start = Clock.monotonic()
  done = work()
  taken = Clock.monotonic() - start
  Console.print("{name}: {taken.ms()} ms")
  _ = Stdout.flush()
  (done, taken)
}

// Makes a tree in which each clock has ten children.
pub fn add_tree(edit timeline: Timeline<Int>, edit rng: random.Rng, size: Int) -> List<ClockId> {
  var clocks: List<ClockId> = [timeline.add_clock(timeline.real_clock)]
  for at in 1..size {
    speed = Speed.of(1 + rng.below(8), 1 + rng.below(8))
    clocks.push(timeline.add_clock(clocks[(at - 1) / 10], speed))
  }

  clocks
}

pub fn save(timeline: Timeline<Int>) -> Text { timeline.save(item => "{item}") }

pub fn restore(text: Str) -> Timeline<Int> fails RestoreProblem {
  Timeline<Int>.restore(text, item => item.to_int())
}
