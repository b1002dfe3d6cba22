// Saves and restores at full size, and prints how long that takes.

import nestedclocks { Speed, Timeline }
import random
import ./common { add_tree, restore, save, timed }

// The loads take a few seconds at most. This only catches a cost that grows too fast.
const time_limit = 60s

fn round_trip(name: Str, timeline: Timeline<Int>) -> Timeline<Int> {
  (text, saving) = timed("saving {name}", () => save(timeline))
  (restored, restoring) = timed("restoring its {text.size} bytes", () => restore(text))
  if saving + restoring > time_limit { panic("that took too long") }
  if save(restored) != text { panic("saving again gave different text") }
  restored
}

fn check_releases(edit original: Timeline<Int>, edit restored: Timeline<Int>, count: Int) {
  for _ in 0..count {
    until = original.next_due() else panic("a timer was lost")
    if restored.release_next(until) != original.release_next(until) {
      panic("they went different ways")
    }
  }
}

fn many_timers() {
  var timeline = Timeline<Int>.new(), rng = random.new(1)
  clocks = add_tree(edit timeline, edit rng, 10_000)
  _ = timeline.advance(1s)
  for item in 0..1_000_000 {
    _ = timeline.set_timer(clocks[rng.below(clocks.size)], rng.below(60_000) * 1ms, item)
  }

  var restored = round_trip("a million timers on 10,000 clocks", timeline)
  check_releases(edit timeline, edit restored, 100_000)
}

// Each clock is moved beneath one that was added after it, and each timer is due before all those
// that were set earlier. So restoring them in the order of their ids would climb the whole chain.
fn deep_chain(speed: Speed, timers: Int) {
  var timeline = Timeline<Int>.new()
  chain = List.filled_by(5000, _ => timeline.add_clock(timeline.real_clock, speed))
  for item in 0..timers {
    _ = timeline.set_timer(chain[0], 1h + (timers - item) * 1ms, item)
  }

  for at in 1..chain.size { timeline.set_parent(chain[at - 1], chain[at]) }
  _ = timeline.advance(1s)
  var restored = round_trip("a chain of 5,000 clocks at speed {speed}", timeline)
  if restored.reading(chain[0]) != timeline.reading(chain[0]) { panic("a reading changed") }
  check_releases(edit timeline, edit restored, 1)
}

fn long_history() {
  var timeline = Timeline<Int>.new()
  for item in 0..1_000_000 {
    clock = timeline.add_clock(timeline.real_clock)
    _ = timeline.set_timer(clock, 0s, item)
    _ = timeline.advance(0s)
    _ = timeline.remove_clock(clock)
  }

  if save(timeline).size >= 1000 { panic("the save grew with what has gone") }
  _ = round_trip("a million clocks and timers that have gone", timeline)
}

// The ids are far apart, and all end in the same 32 bits.
fn written_chain(size: Int, top_parent: Int) -> Text {
  var text = "nestedclocks save 1\nnow 1s\nnext clock-{(size + 1) << 32} timer-0\n"
  for at in 1..=size {
    parent = if at == size { top_parent } else { at + 1 }
    text.add("clock-{at << 32} beneath clock-{parent << 32} speed 1 unpaused offset 0s\n")
  }

  text + "end"
}

fn written_by_hand() {
  _ = round_trip("a chain of 300,000 clocks", restore(written_chain(300_000, top_parent: 0)))
  _ = restore(written_chain(300_000, top_parent: 1)) catch :damaged(:not_one_tree) { return }
  panic("a loop was restored")
}

fn main() {
  many_timers()
  deep_chain(Speed.of(1), timers: 1_000_000)
  deep_chain(Speed.of(2, 3), timers: 100_000)
  deep_chain(Speed.of(1, 10.pow(18)), timers: 1000)
  long_history()
  written_by_hand()
}
