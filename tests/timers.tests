import nestedclocks { Due, Speed, Time, Timeline }
import ./helpers { run }

test "timers on different clocks come out by their real due times" {
  var timeline = Timeline<Text>.new()
  slow = timeline.add_clock(timeline.real_clock, Speed.of(1, 2))
  fast = timeline.add_clock(slow, Speed.of(6))
  _ = timeline.set_timer(slow, 1s, "slow")
  _ = timeline.set_timer(timeline.real_clock, 1.5s, "real")
  _ = timeline.set_timer(fast, 4s, "fast")
  _ = timeline.set_timer_at(fast, 30s, "later")
  expect timeline.next_due() == Time.seconds(4, 3)
  expect run(edit timeline, 3s) == "fast@4/3s real@1.5s slow@2s"
  expect run(edit timeline, 1h) == "later@10s"
  expect timeline.next_due() is none
}

test "a timer is released at its due time, and not the least bit sooner" {
  var timeline = Timeline<Text>.new()
  fast = timeline.add_clock(timeline.real_clock, Speed.of(3))
  timer = timeline.set_timer(fast, 1s, "a")
  instant = Time.seconds(1, Int.max_value())
  expect timeline.advance(Time.seconds(1, 3).sub(instant)).is_empty()
  expect timeline.advance(instant) == [
    Due<Text> {
      item: "a",
      timer,
      clock: fast,
      reading: Time.of(1s),
      real_time: Time.seconds(1, 3),
    },
  ]
}

test "timers that are due together come out in the order they were set" {
  var timeline = Timeline<Text>.new()
  third = timeline.add_clock(timeline.real_clock, Speed.of(1, 3))
  whole = timeline.add_clock(third, Speed.of(3))
  _ = timeline.set_timer(whole, 1s, "a")
  _ = timeline.set_timer(timeline.real_clock, 1s, "b")
  _ = timeline.set_timer(third, Time.seconds(1, 3), "c")
  _ = timeline.set_timer(whole, 1s, "d")
  expect run(edit timeline, 1s) == "a@1s b@1s c@1s d@1s"
}

test "a difference that's far too small for a float still decides the order" {
  var timeline = Timeline<Text>.new()
  n = Int.max_value()
  faster = timeline.add_clock(timeline.real_clock, Speed.of(n, n - 1))
  barely_slower = timeline.add_clock(faster, Speed.of(n - 2, n - 1))
  _ = timeline.set_timer(barely_slower, 1s, "second")
  _ = timeline.set_timer(timeline.real_clock, 1s, "first")
  expect timeline.advance(2s).map(due => due.item) == ["first", "second"]
}

test "a timer that's set again each time it's released doesn't drift" {
  var timeline = Timeline<Text>.new()
  clock = timeline.add_clock(timeline.real_clock, Speed.of(7, 3))
  _ = timeline.set_timer(clock, 100ms, "beat")
  var beats = 0
  while timeline.release_next(5m) is some(due) {
    beats += 1
    expect timeline.now == Time.seconds(3 * beats, 70) and timeline.reading(clock) == due.reading
    _ = timeline.set_timer(clock, 100ms, due.item)
  }

  expect beats == 7000 and timeline.now == Time.of(5m)
}

test "a timer can be set for the present, but not for the past" {
  var timeline = Timeline<Text>.new()
  clock = timeline.add_clock(timeline.real_clock, Speed.of(2))
  _ = timeline.advance(1s)
  expect timeline.set_timer(clock, -1us, "no") fails :in_the_past
  expect timeline.set_timer_at(clock, 2s - 1us, "no") fails :in_the_past
  _ = timeline.set_timer(clock, 0s, "a")
  _ = timeline.set_timer_at(clock, 2s, "b")
  expect timeline.release_next(1s - 1us) fails :in_the_past
  expect run(edit timeline, 0s) == "a@1s b@1s"
}

test "a time that's in the past by the least bit is refused" {
  var timeline = Timeline<Text>.new()
  clock = timeline.add_clock(timeline.real_clock, Speed.of(2))
  _ = timeline.advance(1s)
  back = Time.seconds(-1, each(2_000_000, Int.max_value()))
  expect timeline.advance(back) fails :in_the_past
  expect timeline.release_next(back.add(1s)) fails :in_the_past
  expect timeline.set_timer(clock, back, "no") fails :in_the_past
  expect timeline.set_timer_at(clock, back.add(2s), "no") fails :in_the_past
  expect timeline.now == Time.of(1s) and timeline.next_due() is none
}
