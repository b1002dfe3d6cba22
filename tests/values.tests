// Ways in which a program will want to hold the package's values.

import nestedclocks { ClockId, Problem, Speed, Time, TimerId, Timeline }
import ./helpers { run }

unique type Voucher { worth: Int }

test "an item needn't be one that can be copied" {
  var timeline = Timeline<Voucher>.new()
  clock = timeline.add_clock(timeline.real_clock)
  _ = timeline.set_timer(clock, 1s, Voucher { worth: 1 })
  second = timeline.set_timer(clock, 2s, Voucher { worth: 2 })
  _ = timeline.set_timer(clock, 3s, Voucher { worth: 3 })
  expect timeline.advance(1s).map(due => due.item.worth) == [1]
  expect timeline.restart(second, 5s)
  expect timeline.cancel(second)?.worth == 2
  expect timeline.remove_clock(clock).map(voucher => voucher.worth) == [3]
}

test "ids can be a map's keys" {
  var timeline = Timeline<Text>.new(), clocks = Map<ClockId, Int>(), timers = Map<TimerId, Int>()
  clock = timeline.add_clock(timeline.real_clock)
  clocks[clock] = 1
  timers[timeline.set_timer(clock, 1s, "a")] = 2
  due = timeline.release_next(1s) else panic("it's due")
  expect clocks.get(due.clock) == 1 and timers.get(due.timer) == 2
}

test "a copy of a timeline goes its own way, as for a rollback" {
  var timeline = Timeline<Text>.new()
  clock = timeline.add_clock(timeline.real_clock)
  _ = timeline.set_timer(clock, 1s, "a")
  var saved = copy timeline
  timeline.set_speed(clock, Speed.of(2))
  expect run(edit timeline, 5s) == "a@500ms" and run(edit saved, 5s) == "a@1s"
}

test "a timer can be much further off than a Duration reaches" {
  var timeline = Timeline<Text>.new()
  crawl = timeline.add_clock(timeline.real_clock, Speed.of(1, Int.max_value()))
  far = Time.seconds(Int.max_value())
  _ = timeline.set_timer(crawl, far, "a")
  expect run(edit timeline, far.times(Int.max_value()).sub(1us)) == ""
  expect run(edit timeline, 1us) == "a@85070591730234615847396907784232501249s"
}

test "a refused call's reason can be shown to a person" {
  expect Problem.all.map(problem => "{problem}") == [
    "that clock isn't in the timeline",
    "that time has already passed",
    "the real clock can't be changed",
    "a clock can't be moved beneath itself",
  ]
}
