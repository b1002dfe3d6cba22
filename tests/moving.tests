import nestedclocks { Speed, Time, Timeline }
import ./helpers { run }

test "a clock that's moved keeps its reading, and brings along all that's beneath it" {
  var timeline = Timeline<Text>.new()
  slow = timeline.add_clock(timeline.real_clock, Speed.of(1, 4))
  fast = timeline.add_clock(timeline.real_clock, Speed.of(3))
  hero = timeline.add_clock(slow, Speed.of(2))
  sword = timeline.add_clock(hero)
  _ = timeline.set_timer(sword, 4s, "sword")
  _ = timeline.set_timer(slow, 3s, "slow")
  expect run(edit timeline, 2s) == ""
  timeline.set_parent(hero, fast)
  expect timeline.parent(hero) == fast and timeline.speed(hero) == Speed.of(2)
  expect timeline.reading(hero) == Time.of(1s) and timeline.reading(sword) == Time.of(1s)
  expect run(edit timeline, 1m) == "sword@2.5s slow@12s"
}

test "a clock stops while it's beneath a paused one, and runs again when it's moved out" {
  var timeline = Timeline<Text>.new()
  frozen = timeline.add_clock(timeline.real_clock)
  timeline.pause(frozen)
  clock = timeline.add_clock(timeline.real_clock)
  _ = timeline.set_timer(clock, 2s, "a")
  expect run(edit timeline, 1s) == ""
  timeline.set_parent(clock, frozen)
  expect run(edit timeline, 10s) == ""
  timeline.set_parent(clock, timeline.real_clock)
  expect run(edit timeline, 10s) == "a@12s"
}

test "the clocks can't be made into a loop" {
  var timeline = Timeline<Text>.new()
  top = timeline.add_clock(timeline.real_clock)
  middle = timeline.add_clock(top)
  bottom = timeline.add_clock(middle)
  expect timeline.set_parent(top, each(top, middle, bottom)) fails :beneath_itself
  expect timeline.set_parent(timeline.real_clock, top) fails :real_clock_is_fixed
  expect timeline.parent(top) == timeline.real_clock
}

test "a child can become its parent's parent" {
  var timeline = Timeline<Text>.new()
  a = timeline.add_clock(timeline.real_clock, Speed.of(2))
  b = timeline.add_clock(a, Speed.of(3))
  _ = timeline.set_timer(b, Time.seconds(15, 2), "b")
  _ = timeline.set_timer(a, 5s, "a")
  expect run(edit timeline, 1s) == ""
  timeline.set_parent(b, timeline.real_clock)
  timeline.set_parent(a, b)
  expect timeline.reading(a) == Time.of(2s) and timeline.reading(b) == Time.of(6s)
  expect run(edit timeline, 1s) == "b@1.5s a@1.5s"
  expect timeline.reading(a) == Time.of(8s) and timeline.reading(b) == Time.of(9s)
}
