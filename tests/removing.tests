import nestedclocks { ClockId, Speed, Time, Timeline }
import ./helpers { run, saved }

test "a canceled timer gives back its item, once, and is never released" {
  var timeline = Timeline<Text>.new()
  clock = timeline.add_clock(timeline.real_clock)
  a = timeline.set_timer(clock, 1s, "a")
  b = timeline.set_timer(clock, 2s, "b")
  expect timeline.cancel(a) == "a"
  _ = timeline.set_timer(clock, 3s, "c")
  expect timeline.cancel(a) is none
  expect run(edit timeline, 5s) == "b@2s c@3s"
  expect timeline.cancel(b) is none
}

test "the time that's left is on the timer's own clock" {
  var timeline = Timeline<Text>.new()
  clock = timeline.add_clock(timeline.real_clock, Speed.of(1, 2))
  timer = timeline.set_timer(clock, 3s, "a")
  expect run(edit timeline, 2s) == "" and timeline.time_left(timer) == Time.of(2s)
  expect run(edit timeline, 4s) == "a@6s" and timeline.time_left(timer) is none
}

test "removing a clock removes all that's beneath it, and gives back the items" {
  var timeline = Timeline<Text>.new()
  level = timeline.add_clock(timeline.real_clock)
  enemy = timeline.add_clock(level)
  asleep = timeline.add_clock(enemy)
  timeline.pause(asleep)
  _ = timeline.set_timer(asleep, 3s, "a")
  _ = timeline.set_timer(level, 2s, "b")
  c = timeline.set_timer(enemy, 1s, "c")
  _ = timeline.set_timer(timeline.real_clock, 4s, "kept")
  expect timeline.remove_clock(level) == ["a", "b", "c"]
  expect timeline.cancel(c) is none
  expect run(edit timeline, 5s) == "kept@4s"
  expect timeline.remove_clock(timeline.real_clock) fails :real_clock_is_fixed
}

test "a removed clock's id doesn't lead to a clock that's added later" {
  var timeline = Timeline<Text>.new()
  gone = timeline.add_clock(timeline.real_clock)
  _ = timeline.remove_clock(gone)
  later = timeline.add_clock(timeline.real_clock)
  expect timeline.reading(gone) fails :no_such_clock
  expect timeline.set_parent(later, gone) fails :no_such_clock
  expect timeline.remove_clock(gone) fails :no_such_clock
}

test "no clock's id is given out twice, however often its place is reused" {
  var timeline = Timeline<Text>.new(), seen = Set<ClockId>()
  for _ in 0..70_000 {
    clock = timeline.add_clock(timeline.real_clock)
    expect not seen.has(clock)
    seen.add(clock)
    _ = timeline.remove_clock(clock)
  }
}

test "a new clock's id doesn't depend on which clocks were removed" {
  var timeline = Timeline<Text>.new()
  clocks = List.filled_by(3, _ => timeline.add_clock(timeline.real_clock))
  var thinned = copy timeline
  _ = thinned.remove_clock(clocks[each(0..3)])
  expect thinned.add_clock(thinned.real_clock) == timeline.add_clock(timeline.real_clock)
}

test "a call on a removed clock that's wrong in a second way too is refused for one reason" {
  var timeline = Timeline<Text>.new()
  gone = timeline.add_clock(timeline.real_clock)
  _ = timeline.remove_clock(gone)
  before = saved(timeline)
  expect timeline.set_timer(gone, -1s, "no") fails :in_the_past
  expect timeline.set_timer_at(gone, -1s, "no") fails :no_such_clock
  expect timeline.set_parent(timeline.real_clock, gone) fails :real_clock_is_fixed
  expect saved(timeline) == before
}
