// Times the package on large loads, and checks that the timers of each come out in order.

import nestedclocks { Speed, Timeline }
import random
import ./common { add_tree, timed }

fn drain(edit timeline: Timeline<Int>, expected: Int) {
  var released = 0
  while timeline.next_due() is some(next) {
    if next.compare(timeline.now) < 0 { panic("a timer is out of order") }
    released += timeline.advance(next.sub(timeline.now)).size
  }

  if released != expected { panic("a timer was lost or released twice") }
}

fn many_timers() {
  var timeline = Timeline<Int>.new(), rng = random.new(1)
  clocks = add_tree(edit timeline, edit rng, 10_000)
  for item in 0..1_000_000 {
    _ = timeline.set_timer(clocks[rng.below(clocks.size)], rng.below(60_000) * 1ms, item)
  }

  drain(edit timeline, 1_000_000)
}

fn deep_chain() {
  var timeline = Timeline<Int>.new()
  top = timeline.add_clock(timeline.real_clock)
  var clock = top
  for item in 0..3000 {
    clock = timeline.add_clock(clock, if item % 2 == 0 { Speed.of(2, 3) } else { Speed.of(3, 2) })
    _ = timeline.set_timer(clock, 1s, item)
  }

  drain(edit timeline, 3000)
  _ = timeline.remove_clock(top)
}

fn main() {
  _ = timed("a million timers on 10,000 clocks", () => many_timers())
  _ = timed("a chain of 3,000 clocks", () => deep_chain())
}
