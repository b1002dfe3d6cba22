import nestedclocks { Speed, Time, Timeline }
import ./helpers { run }

test "pausing a clock stops everything beneath it, and nothing else" {
  var timeline = Timeline<Text>.new()
  world = timeline.add_clock(timeline.real_clock)
  hero = timeline.add_clock(world, Speed.of(2))
  menu = timeline.add_clock(timeline.real_clock)
  _ = timeline.set_timer(hero, 4s, "hero")
  _ = timeline.set_timer(menu, 5s, "menu")
  expect run(edit timeline, 1s) == ""
  timeline.pause(world)
  expect timeline.is_paused(world) and not timeline.is_paused(hero)
  expect not timeline.is_running(hero) and timeline.is_running(menu)
  expect run(edit timeline, 10s) == "menu@5s"
  expect timeline.reading(hero) == Time.of(2s) and timeline.next_due() is none
  timeline.resume(world)
  expect run(edit timeline, 10s) == "hero@12s"
}

test "each clock has its own pause, and pauses aren't counted" {
  var timeline = Timeline<Text>.new()
  outer = timeline.add_clock(timeline.real_clock)
  inner = timeline.add_clock(outer)
  for clock in [outer, outer, inner] { timeline.pause(clock) }
  timeline.resume(outer)
  expect timeline.is_running(outer) and not timeline.is_running(inner)
}

test "a new speed applies from now on, without a jump" {
  var timeline = Timeline<Text>.new()
  clock = timeline.add_clock(timeline.real_clock, Speed.of(1, 3))
  _ = timeline.set_timer(clock, 1s, "a")
  expect run(edit timeline, 1s) == ""
  timeline.set_speed(clock, Speed.of(4))
  expect timeline.reading(clock) == Time.seconds(1, 3)
  expect run(edit timeline, 1s) == "a@7/6s"
}

test "a paused clock keeps a new speed for when it's resumed" {
  var timeline = Timeline<Text>.new()
  clock = timeline.add_clock(timeline.real_clock)
  _ = timeline.set_timer(clock, 1s, "a")
  timeline.pause(clock)
  timeline.set_speed(clock, Speed.of(2))
  expect run(edit timeline, 5s) == ""
  timeline.resume(clock)
  expect run(edit timeline, 5s) == "a@5.5s"
}

test "a clock at speed zero holds even a timer that's due now" {
  var timeline = Timeline<Text>.new()
  clock = timeline.add_clock(timeline.real_clock, Speed.of(0))
  _ = timeline.set_timer(clock, 0s, "a")
  expect run(edit timeline, 5s) == ""
  expect not timeline.is_running(clock) and not timeline.is_paused(clock)
  timeline.set_speed(clock, Speed.of(1))
  expect run(edit timeline, 0s) == "a@5s"
}

test "a pause made when one timer is released holds another that's due at the same instant" {
  var timeline = Timeline<Text>.new()
  clock = timeline.add_clock(timeline.real_clock)
  for name in ["a", "b"] { _ = timeline.set_timer(clock, 1s, name) }
  expect timeline.release_next(5s)?.item == "a"
  timeline.pause(clock)
  expect timeline.release_next(5s) is none and timeline.reading(clock) == Time.of(1s)
  timeline.resume(clock)
  expect run(edit timeline, 1s) == "b@5s"
}

test "the real clock keeps its pace" {
  var timeline = Timeline<Text>.new()
  expect timeline.pause(timeline.real_clock) fails :real_clock_is_fixed
  expect timeline.set_speed(timeline.real_clock, Speed.of(2)) fails :real_clock_is_fixed
}
