// A program that makes every public call, with an item that can't be copied and a writer that can
// fail. test/callers.py checks that none is left out.

import nestedclocks { ClockId, Speed, Time, TimerId, Timeline }

unique type Voucher { worth: Int }

data Worthless { worth: Int }

fn write_voucher(voucher: Voucher) -> Text {
  if voucher.worth <= 0 { fail Worthless { worth: voucher.worth } }
  "{voucher.worth}"
}

fn run_timeline() {
  var timeline = Timeline<Voucher>.new()
  world = timeline.add_clock(timeline.real_clock, Speed.of(1, 2))
  hero = timeline.add_clock(timeline.real_clock)
  timeline.set_parent(hero, world)
  timeline.set_speed(hero, Speed.of(3))
  timeline.pause(world)
  Console.print("{timeline.is_paused(hero)} {timeline.is_running(hero)} {timeline.speed(hero)}")
  timeline.resume(world)

  first = timeline.set_timer(hero, 5s, Voucher { worth: 1 })
  _ = timeline.set_timer_at(world, 1s, Voucher { worth: 2 })
  third = timeline.set_timer(world, 9s, Voucher { worth: 3 })
  _ = timeline.set_timer(hero, 9s, Voucher { worth: 4 })
  expect_that(timeline.restart(first, 1s) and timeline.cancel(third)?.worth == 3)
  expect_that(timeline.time_left(first) == Time.of(1s) and timeline.parent(hero) == world)
  expect_that(timeline.next_due() == Time.seconds(2, 3))
  expect_that(ClockId.read("{hero}") == hero and TimerId.read("{first}") == first)

  save = timeline.save(write_voucher)
  var restored = Timeline<Voucher>.restore(save, text => Voucher { worth: try text.to_int() })
  while restored.release_next(1s) is some(due) { Console.print("{due.item.worth} {due.real_time}") }
  for due in restored.advance(1s) { Console.print("{due.item.worth} {due.real_time}") }
  Console.print("{restored.reading(hero)} {restored.remove_clock(world).map(item => item.worth)}")
}

fn use_numbers() {
  time = Time.seconds(1, 3).times(2).add(1s).sub(Time.seconds(1, 6))
  expect_that(time.compare(1500ms) == 0)
  expect_that(time.to_duration(:floor) == 1500ms and time.in_units(1s, :ceiling) == 2)
  expect_that(time.float_seconds() == 1.5)
  expect_that(Time.read("{time}") == time and Speed.read("1/4") == Speed.of(1, 4))
}

fn expect_that(is_right: Bool) {
  if not is_right { panic("a call gave the wrong answer") }
}

fn main() {
  run_timeline()
  use_numbers()
}
