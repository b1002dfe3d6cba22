expect Time.seconds(1, 4) == Time.of(250ms)
expect Time.seconds(1, 60).times(60) == Time.of(1s)
expect Time.seconds(1, 3).add(Time.seconds(2, 3)).sub(250ms) == Time.of(750ms)
expect Time.seconds(1, 3).compare(333_333us) == 1 and Time.seconds(1, 3).compare(333_334us) == -1
expect Time.seconds(3, 2).float_seconds() == 1.5
expect Speed.of(2, 8) == Speed.of(1, 4) and "{Speed.of(2, 8)} {Speed.of(3)}" == "1/4 3"

test "a time is rounded only when the caller asks, and the way that they ask" {
  third = Time.seconds(1, 3)
  expect third.to_duration(:floor) == 333_333us and third.to_duration(:ceiling) == 333_334us
  expect Time.seconds(Int.max_value()).to_duration(:floor) is none
  expect Time.of((1 << 60) * 1us).add(1us).to_duration(:floor) is none
}

test "a time can be counted in frames" {
  frame = Time.seconds(1001, 30_000)
  expect Time.of(1m).in_units(frame, :floor) == 1798
    and Time.of(1m).in_units(frame, :ceiling) == 1799
  expect frame.times(1798).in_units(frame, each(Round.all)) == 1798
  expect frame.in_units(each(0s, -1s), :floor) is none
}

test "a time is shown exactly" {
  expect "{Time.of(1.5s)} {Time.of(-20ms)} {Time.of(1s + 1us)}" == "1.5s -20ms 1.000001s"
  expect "{Time.seconds(1001, 30_000)}" == "1001/30000s"
  expect "{Time.seconds(Int.max_value())}" == "9223372036854775807s"
}

test "a Duration comes back as it went in" (duration: Duration, rounding: Round) {
  expect Time.of(duration).to_duration(rounding) == duration
}
