// Times the package on large loads, and checks that the timers of each come out in order.

import nestedclocks { ClockId, Speed, Time, Timeline }
import random

const frame = Time.seconds(1, 60)

// Makes a tree in which each clock has ten children.
fn add_tree(edit timeline: Timeline<Int>, edit rng: random.Rng, size: Int) -> List<ClockId> {
  var clocks: List<ClockId> = [timeline.add_clock(timeline.real_clock)]
  for at in 1..size {
    speed = Speed.of(1 + rng.below(8), 1 + rng.below(8))
    clocks.push(timeline.add_clock(clocks[(at - 1) / 10], speed))
  }

  clocks
}

fn drain(edit timeline: Timeline<Int>, expected: Int) {
  var released = 0
  while timeline.next_due() is some(next) {
    if next.compare(timeline.now) < 0 { panic("a timer is out of order") }
    released += timeline.advance(next.sub(timeline.now)).size
  }

  if released != expected { panic("a timer was lost or released twice") }
}

fn many_timers() {
  var timeline = Timeline<Int>.new(), rng = random.new(1)
  clocks = add_tree(edit timeline, edit rng, 10_000)
  for item in 0..1_000_000 {
    _ = timeline.set_timer(clocks[rng.below(clocks.size)], rng.below(60_000) * 1ms, item)
  }

  drain(edit timeline, 1_000_000)
}

// A hundred timers repeat, and one clock's speed is changed at each frame. With `at_timers`, it's
// changed at each release instead. Those instants have ever longer denominators.
fn changing_speeds(frames: Int, at_timers: Bool) {
  var timeline = Timeline<Int>.new(), rng = random.new(2)
  clocks = add_tree(edit timeline, edit rng, 100)
  for item, clock in clocks { _ = timeline.set_timer(clock, 1s, item) }
  for _ in 0..frames {
    frame_end = timeline.now.add(frame)
    while timeline.release_next(frame_end) is some(due) {
      _ = timeline.set_timer(due.clock, 1s, due.item)
      if at_timers { change_a_speed(edit timeline, edit rng, clocks) }
    }

    if not at_timers { change_a_speed(edit timeline, edit rng, clocks) }
  }

  drain(edit timeline, clocks.size)
}

fn change_a_speed(edit timeline: Timeline<Int>, edit rng: random.Rng, clocks: [ClockId]) {
  timeline.set_speed(clocks[rng.below(clocks.size)], Speed.of(50 + rng.below(101), 100))
}

// A timer in the world starts slow motion, and one on the real clock ends it. Two speeds are enough
// to make the times grow.
fn bullet_time(releases: Int) {
  var timeline = Timeline<Int>.new()
  world = timeline.add_clock(timeline.real_clock)
  _ = timeline.set_timer(world, 1s, 0)
  _ = timeline.set_timer(timeline.real_clock, 1700ms, 1)
  for _ in 0..releases {
    due = timeline.release_next(timeline.now.add(1h)) else panic("a timer was lost")
    (speed, delay) = if due.clock == world { (Speed.of(3, 10), 1s) } else { (Speed.of(1), 1700ms) }
    timeline.set_speed(world, speed)
    _ = timeline.set_timer(due.clock, delay, due.item)
  }

  drain(edit timeline, 2)
}

fn deep_chain() {
  var timeline = Timeline<Int>.new()
  top = timeline.add_clock(timeline.real_clock)
  var clock = top
  for item in 0..3000 {
    clock = timeline.add_clock(clock, if item % 2 == 0 { Speed.of(2, 3) } else { Speed.of(3, 2) })
    _ = timeline.set_timer(clock, 1s, item)
  }

  drain(edit timeline, 3000)
  _ = timeline.remove_clock(top)
}

fn timed<E>(name: Str, load: fn() fails E) fails E {
  start = Clock.monotonic()
  load()
  Console.print("{name}: {(Clock.monotonic() - start).ms()} ms")
  _ = Stdout.flush()
}

fn main() {
  timed("a million timers on 10,000 clocks", () => many_timers())
  timed("a chain of 3,000 clocks", () => deep_chain())
  timed(
    "an hour with a new speed at each frame",
    () => changing_speeds(60 * 3600, at_timers: false),
  )
  timed("a minute with a new speed at each timer", () => changing_speeds(60 * 60, at_timers: true))
  for releases in [10_000, 40_000] {
    timed("{releases} timers that switch between two speeds", () => bullet_time(releases))
  }
}
