// What a save holds.

import nestedclocks { Speed, Time, Timeline }
import ./helpers { run, saved, slow_motion }

test "a save names its version, and holds real time, every clock and every waiting timer" {
  expect saved(slow_motion()) == """
    nestedclocks save 1
    now 1s
    next clock-3 timer-2
    clock-1 beneath clock-0 speed 1/4 unpaused offset 0s
    clock-2 beneath clock-1 speed 3 unpaused offset 0s
    timer-0 on clock-1 at 1s "explosion"
    timer-1 on clock-2 at 1s "dodge"
    end
    """
}

test "a save lists what's left by id, with each item on one line" {
  var timeline = Timeline<Text>.new()
  clocks = List.filled_by(3, _ => timeline.add_clock(timeline.real_clock))
  for clock in clocks { _ = timeline.set_timer(clock, 2s, "a\n\"b\"") }
  _ = timeline.remove_clock(clocks[0])
  _ = timeline.advance(1s)
  timeline.pause(clocks[1])
  timeline.set_parent(clocks[1], clocks[2])
  timeline.set_speed(clocks[2], Speed.of(4, 3))
  expect saved(timeline).lines()[2..] == [
    "next clock-4 timer-3",
    "clock-2 beneath clock-3 speed 1 paused offset 1s",
    "clock-3 beneath clock-0 speed 4/3 unpaused offset -1/3s",
    `timer-1 on clock-2 at 2s "a\n\"b\""`,
    `timer-2 on clock-3 at 2s "a\n\"b\""`,
    "end",
  ]
}

test "a save doesn't grow with clocks and timers that have gone, even if they were all there at once" {
  var timeline = Timeline<Text>.new()
  clocks = List.filled_by(5000, _ => timeline.add_clock(timeline.real_clock))
  for clock in clocks { _ = timeline.set_timer(clock, 1s, "a") }
  for clock in clocks { _ = timeline.remove_clock(clock) }
  expect saved(timeline) == "nestedclocks save 1\nnow 0s\nnext clock-5001 timer-5000\nend"
}

type Unwritable { item: Text }

test "a failure to write an item reaches the caller, and the timeline goes on" {
  var timeline = slow_motion()
  expect timeline.save(item => if item == "dodge" {
    fail Unwritable { item }
  } else {
    item
  }) fails Unwritable { item: "dodge" }

  expect run(edit timeline, 3s) == "dodge@4/3s explosion@4s"
}
