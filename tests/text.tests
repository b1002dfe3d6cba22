// Ids, times and speeds as text, for a program's own data.

import json { Json }
import nestedclocks { ClockId, Divisor, Numerator, Speed, Time, TimerId, Timeline }

test "ids are read back from their text, and one kind isn't taken for the other" {
  var timeline = Timeline<Text>.new()
  clock = timeline.add_clock(timeline.real_clock)
  timer = timeline.set_timer(clock, 1s, "a")
  expect "{timeline.real_clock} {clock} {timer}" == "clock-0 clock-1 timer-0"
  expect ClockId.read("{clock}") == clock and TimerId.read("{timer}") == timer
  expect ClockId.read("{timer}") is none and TimerId.read("{clock}") is none
}

test "an id's number is plain digits that fit in an Int" {
  number = each("", "-1", "+1", "1.0", " 1", "1 ", "9223372036854775808")
  expect ClockId.read("clock-{number}") is none and TimerId.read("timer-{number}") is none
}

test "any speed is read back from its text" (top: Numerator, bottom: Divisor) {
  speed = Speed.of(top, bottom)
  expect Speed.read("{speed}") == speed
}

test "any Duration is read back from its text" (duration: Duration) {
  expect Time.read("{Time.of(duration)}") == Time.of(duration)
}

test "text that's no id, time or speed is refused" {
  text = each("soon", "", "s", "ms", "-", "-s", "é⏰")
  expect Time.read(text) is none and Speed.read(text) is none
  expect ClockId.read(text) is none and TimerId.read(text) is none
}

test "a number that's badly written is neither a time nor a speed" {
  number = each(
    "1/0",
    "0/0",
    "1/-2",
    "--1",
    "+1",
    "1/",
    "/2",
    "1/2/3",
    "1.",
    ".5",
    "1.-5",
    "1.5/2",
    "1e3",
    " 1",
    "1 ",
  )
  expect Time.read("{number}s") is none and Speed.read(number) is none
}

test "a time needs its unit, and a speed has none" {
  expect Time.read("1") is none and Speed.read("1s") is none
}

test "a speed is one that Speed.of can make" {
  expect Speed.read(each("-1", "-1/4", "9223372036854775808", "1/9223372036854775808")) is none
}

test "a number that's written another way is still equal to itself" {
  expect Time.read(each("2/8s", "0.250s", "500/2ms", "0250ms")) == Time.of(250ms)
  expect Time.read(each("-0s", "0/7s")) == Time.of(0s)
  expect Speed.read(each("0.25", "100000000000000000000/400000000000000000000")) == Speed.of(1, 4)
}

data Spell { clock: ClockId, timer: TimerId, cast_at: Time, haste: Speed }

Spell is Json

test "ids, times and speeds can be fields of a program's own JSON" {
  var timeline = Timeline<Text>.new()
  clock = timeline.add_clock(timeline.real_clock)
  timer = timeline.set_timer(clock, 1s, "a")
  spell = Spell { clock, timer, cast_at: Time.seconds(1, 3), haste: Speed.of(3, 2) }
  text = json.encode(spell)
  expect text == `{"clock":"clock-1","timer":"timer-0","cast_at":"1/3s","haste":"3/2"}`
  expect json.try_decode<Spell>(text) == spell
}
