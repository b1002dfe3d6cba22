// Restarting a timer. test/large_restarts.py has the watchdog that's restarted a million times.

import nestedclocks { Speed, Time, Timeline }
import ./helpers { restored, run, saved, timer_id }

test "a restarted timer waits for its new delay, and keeps its id" {
  var timeline = Timeline<Text>.new()
  buff = timeline.set_timer(timeline.real_clock, 10s, "buff")
  expect run(edit timeline, 6s) == ""
  expect timeline.restart(buff, 10s) and timeline.time_left(buff) == Time.of(10s)
  expect run(edit timeline, 4s) == ""
  released = timeline.advance(100s)
  expect released.map(due => "{due.item}@{due.real_time}") == ["buff@16s"]
  expect released[0].timer == buff
}

test "a restart's delay is on the timer's own clock, and may end sooner" {
  var timeline = Timeline<Text>.new()
  world = timeline.add_clock(timeline.real_clock, Speed.of(1, 4))
  hero = timeline.add_clock(world, Speed.of(3))
  cooldown = timeline.set_timer(hero, 3s, "cooldown")
  _ = timeline.set_timer(timeline.real_clock, 2s, "bell")
  expect run(edit timeline, 1s) == ""
  expect timeline.restart(cooldown, Time.seconds(1, 2))
  expect timeline.next_due() == Time.seconds(5, 3)
  released = timeline.advance(4s)
  expect released.map(due => "{due.item}@{due.real_time}") == ["cooldown@5/3s", "bell@2s"]
  expect released[0].clock == hero and released[0].reading == Time.seconds(5, 4)
}

test "a timer counts as set at its restart, even if its due time is the same, and a save keeps that" {
  var timeline = Timeline<Text>.new()
  fast = timeline.add_clock(timeline.real_clock, Speed.of(2))
  a = timeline.set_timer(timeline.real_clock, 1s, "a")
  _ = timeline.set_timer(fast, 2s, "b")
  _ = timeline.set_timer(timeline.real_clock, 1s, "c")
  expect timeline.restart(a, 1s)
  if each(false, true) { timeline = restored(saved(timeline)) }
  _ = timeline.set_timer(timeline.real_clock, 1s, "d")
  expect run(edit timeline, 1s) == "b@1s c@1s a@1s d@1s"
}

test "a new turn reaches the clocks above, even if nothing else changes" {
  var timeline = Timeline<Text>.new()
  inner = timeline.add_clock(timeline.add_clock(timeline.real_clock))
  a = timeline.set_timer(inner, 1s, "a")
  _ = timeline.set_timer(timeline.real_clock, 1s, "b")
  expect timeline.restart(a, 1s)
  expect run(edit timeline, 1s) == "b@1s a@1s"
}

test "a timer that's due can be restarted until it has come out, and not after" {
  var timeline = Timeline<Text>.new()
  x = timeline.set_timer(timeline.real_clock, 1s, "x")
  y = timeline.set_timer(timeline.real_clock, 1s, "y")
  _ = timeline.set_timer(timeline.real_clock, 1s, "z")
  expect timeline.release_next(1h)?.item == "x"
  expect timeline.restart(y, 0s)
  before = saved(timeline)
  expect not timeline.restart(x, 0s)
  expect saved(timeline) == before
  expect run(edit timeline, 0s) == "z@1s y@1s"
}

test "a timer that's restarted on a paused clock waits until that's resumed" {
  var timeline = Timeline<Text>.new()
  clock = timeline.add_clock(timeline.real_clock)
  timer = timeline.set_timer(clock, 5s, "t")
  expect run(edit timeline, 1s) == ""
  timeline.pause(clock)
  expect timeline.restart(timer, 0s)
  expect run(edit timeline, 10s) == ""
  timeline.resume(clock)
  expect run(edit timeline, 0s) == "t@11s" and timeline.reading(clock) == Time.of(1s)
}

test "a restarted timer's first id cancels it, and a negative delay is refused even if it's gone" {
  var timeline = Timeline<Text>.new()
  p = timeline.set_timer(timeline.real_clock, 1s, "p")
  _ = timeline.set_timer(timeline.real_clock, 1s, "q")
  r = timeline.set_timer(timeline.real_clock, 1s, "r")
  expect timeline.restart(r, 2s)
  expect timeline.cancel(r) == "r"
  expect not timeline.restart(r, 2s)
  back = Time.seconds(-1, 1_000_000_000)
  expect timeline.restart(p, back) fails :in_the_past
  expect timeline.restart(r, back) fails :in_the_past
  expect run(edit timeline, 5s) == "p@1s q@1s"
}

test "remove_clock returns a timer as if it were set at its restart, and a save keeps that" {
  var timeline = Timeline<Text>.new()
  clock = timeline.add_clock(timeline.real_clock)
  m = timeline.set_timer(clock, 1s, "m")
  _ = timeline.set_timer(clock, 2s, "n")
  _ = timeline.set_timer(clock, 3s, "o")
  expect timeline.restart(m, Time.seconds(1, 2))
  if each(false, true) { timeline = restored(saved(timeline)) }
  expect timeline.remove_clock(clock) == ["n", "o", "m"]
  expect not timeline.restart(m, 1s)
}

test "a restart uses up an id, as canceling and setting would, and that id refers to no timer" {
  var timeline = Timeline<Text>.new()
  first = timeline.set_timer(timeline.real_clock, 1s, "a")
  expect timeline.restart(first, 2s)
  expect saved(timeline).lines()[2..]
    == ["next clock-1 timer-2", `timer-0 on clock-0 at 2s turn 1 "a"`, "end"]
  skipped = timer_id("timer-1")
  expect timeline.time_left(skipped) is none and timeline.cancel(skipped) is none
  expect not timeline.restart(skipped, 0s)
  expect "{timeline.set_timer(timeline.real_clock, 1s, "b")}" == "timer-2"
}

test "a restart doesn't reach an earlier copy" {
  var original = Timeline<Text>.new()
  a = original.set_timer(original.real_clock, 1s, "a")
  _ = original.set_timer(original.real_clock, 1s, "b")
  var copied = copy original
  expect original.restart(a, 1s)
  expect "{original.set_timer(original.real_clock, 1s, "c")}" == "timer-3"
  expect "{copied.set_timer(copied.real_clock, 1s, "c")}" == "timer-2"
  expect run(edit original, 1s) == "b@1s a@1s c@1s"
  expect run(edit copied, 1s) == "a@1s b@1s c@1s"
}
