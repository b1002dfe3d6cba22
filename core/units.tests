expect Time.seconds(1, 4) == Time.of(250ms)
expect Time.seconds(1, 60).times(60) == Time.of(1s)
expect Time.seconds(1, 3).add(Time.seconds(2, 3)).sub(250ms) == Time.of(750ms)
expect Time.seconds(1, 3).compare(333_333us) == 1 and Time.seconds(1, 3).compare(333_334us) == -1
expect Time.seconds(3, 2).float_seconds() == 1.5
expect Speed.of(2, 8) == Speed.of(1, 4) and "{Speed.of(2, 8)} {Speed.of(3)}" == "1/4 3"

test "a time is rounded only when the caller asks, and the way that they ask" {
  third = Time.seconds(1, 3)
  expect third.to_duration(:floor) == 333_333us and third.to_duration(:ceiling) == 333_334us
  expect Time.seconds(Int.max_value()).to_duration(:floor) is none
  expect Time.of((1 << 60) * 1us).add(1us).to_duration(:floor) is none
}

test "a time can be counted in frames" {
  frame = Time.seconds(1001, 30_000)
  expect Time.of(1m).in_units(frame, :floor) == 1798
    and Time.of(1m).in_units(frame, :ceiling) == 1799
  expect frame.times(1798).in_units(frame, each(Round.all)) == 1798
  expect frame.in_units(each(0s, -1s), :floor) is none
}

test "a time is shown exactly" {
  expect "{Time.of(1.5s)} {Time.of(-20ms)} {Time.of(1s + 1us)}" == "1.5s -20ms 1.000001s"
  expect "{Time.seconds(1001, 30_000)}" == "1001/30000s"
  expect "{Time.seconds(Int.max_value())}" == "9223372036854775807s"
}

test "a Duration comes back as it went in" (duration: Duration, rounding: Round) {
  expect Time.of(duration).to_duration(rounding) == duration
}

test "a long exact time of ordinary size still rounds, and prints in full" {
  tiny = Time.seconds(1, Int.max_value()).sub(Time.seconds(1, Int.max_value() - 1))
  long = Time.of(1.5s).add(tiny)
  expect long.float_seconds() == 1.5 and long.times(-1).float_seconds() == -1.5
  expect long.to_duration(:floor) == 1.5s - 1us and long.to_duration(:ceiling) == 1.5s
  expect long.in_units(500ms, :floor) == 2 and long.in_units(500ms, :half_even) == 3
  expect "{tiny}" == "-1/85070591730234615838173535747377725442s"
}

test "a time has a float unless that would be infinite" {
  var time = Time.seconds(1)
  for _ in 0..33 { time = time.times(1 << 31) }
  expect time.float_seconds() == F64(2).powi(1023)
  expect time.times(2).float_seconds() is none
}

// Both numbers are exact as floats, so dividing them rounds only once.
test "a time's float is the nearest one" (top: i32, bottom: u32) {
  divisor = Int(bottom) + 1
  expect Time.seconds(top, divisor).float_seconds() == F64(top) / F64(divisor)
}

test "rounding gives an answer right up to the ends of its range" {
  sign = each(1, -1)
  longest = sign * (1 << 60) * 1us
  expect Time.of(longest).to_duration(:floor) == longest
  most = sign * Int.max_value()
  expect Time.seconds(most).in_units(1s, :floor) == most
  expect Time.seconds(most).times(2).in_units(1s, :floor) is none
}

test "a unit can be shorter than a microsecond" {
  expect Time.of(1ms).in_units(Time.seconds(1, 1_000_000_000), each(Round.all)) == 1_000_000
}
