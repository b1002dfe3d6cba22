// A restored timeline goes on as the original would have.

import nestedclocks { ClockId, Speed, Time, TimerId, Timeline }
import ./helpers { clock_id, restored, run, saved, slow_motion, timer_id }

test "a restored timeline stands where the saved one stood" {
  var original = slow_motion()
  save = saved(original)
  var timeline = restored(save)
  (world, hero, dodge) = (clock_id("clock-1"), clock_id("clock-2"), timer_id("timer-1"))
  expect timeline.now == Time.of(1s) and timeline.real_clock == original.real_clock
  expect timeline.reading(world) == Time.seconds(1, 4)
    and timeline.reading(hero) == Time.seconds(3, 4)
  expect timeline.time_left(dodge) == Time.seconds(1, 4)
  expect saved(timeline) == save
  expect run(edit timeline, 3s) == "dodge@4/3s explosion@4s"
  expect run(edit original, 3s) == "dodge@4/3s explosion@4s"
}

test "a save between two timers that are due together keeps the order of ties" {
  var original = Timeline<Text>.new()
  a = original.add_clock(original.real_clock, Speed.of(2))
  b = original.add_clock(original.real_clock, Speed.of(1, 3))
  _ = original.set_timer(b, Time.seconds(1, 3), "x")
  _ = original.set_timer(a, 2s, "y")
  _ = original.set_timer(original.real_clock, 1s, "z")
  expect original.release_next(1h)?.item == "x" and original.now == Time.of(1s)
  var timeline = restored(saved(original))
  _ = timeline.set_timer(b, 0s, "w")
  expect run(edit timeline, 0s) == "y@1s z@1s w@1s"
}

test "each pause is kept, and so is a parent that was added after its child" {
  var original = Timeline<Text>.new()
  p = original.add_clock(original.real_clock)
  c = original.add_clock(p, Speed.of(1, 2))
  q = original.add_clock(original.real_clock, Speed.of(2))
  _ = original.set_timer(c, 1s, "t")
  _ = original.advance(1s)
  original.pause(c)
  original.pause(p)
  original.set_parent(p, q)
  var timeline = restored(saved(original))
  timeline.resume(p)
  expect run(edit timeline, 1s) == ""
  expect timeline.reading(q) == Time.of(4s) and timeline.reading(p) == Time.of(3s)
  expect timeline.reading(c) == Time.seconds(1, 2)
  timeline.resume(c)
  expect run(edit timeline, 1s) == "t@2.5s"
}

test "a timer whose clock was paused at its due instant still waits" {
  var original = Timeline<Text>.new()
  clock = original.add_clock(original.real_clock)
  _ = original.set_timer(clock, 0s, "a")
  original.pause(clock)
  var timeline = restored(saved(original))
  expect run(edit timeline, 1s) == ""
  timeline.resume(clock)
  expect run(edit timeline, 0s) == "a@1s"
}

test "speed 0 isn't a pause, also across a save" {
  var original = Timeline<Text>.new()
  c = original.add_clock(original.real_clock, Speed.of(2))
  x = original.set_timer(c, 3s, "x")
  _ = original.advance(1s)
  original.set_speed(c, Speed.of(0))
  save = saved(original)
  expect save.lines()[3] == "clock-1 beneath clock-0 speed 0 unpaused offset 2s"
  var timeline = restored(save)
  expect not timeline.is_paused(c) and not timeline.is_running(c) and timeline.next_due() is none
  timeline.resume(c)
  expect run(edit timeline, 4s) == "" and timeline.time_left(x) == Time.of(1s)
  timeline.set_speed(c, Speed.of(1, 3))
  expect timeline.advance(4s).map(due => "{due.item}@{due.real_time} reads {due.reading}")
    == ["x@8s reads 3s"]
}

fn add_a_hundred(edit timeline: Timeline<Text>) -> List<(ClockId, TimerId)> {
  List.filled_by(100, _ => {
    clock = timeline.add_clock(timeline.real_clock)
    (clock, timeline.set_timer(clock, 1s, "new"))
  })
}

test "ids that are read back mean what they did, and new ones are those of the original" {
  var original = Timeline<Text>.new()
  a = original.add_clock(original.real_clock)
  b = original.add_clock(original.real_clock)
  keep = original.set_timer(a, 1s, "keep")
  drop = original.set_timer(a, 1s, "drop")
  _ = original.remove_clock(b)
  _ = original.cancel(drop)
  var timeline = restored(saved(original))
  expect add_a_hundred(edit timeline) == add_a_hundred(edit original)
  expect timeline.reading(clock_id("{a}")) == Time.of(0s)
  expect timeline.reading(clock_id("{b}")) fails :no_such_clock
  expect timeline.cancel(timer_id("{drop}")) is none
  expect timeline.cancel(timer_id("{keep}")) == "keep"
}

test "nothing is rounded, in a time of 7,200 digits" {
  var original = Timeline<Text>.new()
  var last = original.real_clock
  for _ in 0..400 { last = original.add_clock(last, Speed.of(1, 10.pow(18))) }
  _ = original.advance(1s)
  power = "1" + "0".repeat(7200)
  tiny = original.reading(last)
  expect "{tiny}" == "1/{power}s"
  expect restored(saved(original)).reading(last) == tiny
  original.set_parent(last, original.real_clock)
  original.set_speed(last, Speed.of(1))
  _ = original.set_timer_at(last, 1s, "a")
  var timeline = restored(saved(original))
  due = Time.of(2s).sub(tiny)
  expect timeline.advance(1s).map(released => released.real_time) == [due]
  expect Time.read("{due}") == due and Time.read("{due.times(-1)}") == due.times(-1)
}

test "items come back unchanged, and one that can't be read is refused by its timer" {
  var original = Timeline<Text>.new()
  items: List<Text> = ["", "a\nb\"c\\", "é⏰"]
  timers = items.map(item => original.set_timer(original.real_clock, 1s, item))
  save = saved(original)
  var timeline = restored(save)
  expect timeline.advance(1s).map(due => due.item) == items
  expect Timeline<Text>.restore(save, text => if text == "é⏰" {
    none
  } else {
    text
  }) fails :unreadable_item(timer) and timer == timers[2]
}

unique type Voucher { worth: Int }

test "an item that can't be copied can still be saved" {
  var original = Timeline<Voucher>.new()
  _ = original.set_timer(original.real_clock, 1s, Voucher { worth: 5 })
  save = original.save(voucher => "{voucher.worth}")
  var timeline = Timeline<Voucher>.restore(save, text => Voucher { worth: try text.to_int() })
  expect timeline.advance(1s).map(due => due.item.worth) == [5]
}
