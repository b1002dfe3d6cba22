expect Time.seconds(1, 4) == Time.of(250ms)
expect Time.seconds(1, 60).times(60) == Time.of(1s)
expect Time.seconds(1, 3).add(Time.seconds(2, 3)).sub(250ms) == Time.of(750ms)
expect Time.seconds(1, 3).compare(333_333us) == 1 and Time.seconds(1, 3).compare(333_334us) == -1
expect Time.seconds(3, 2).float_seconds() == 1.5
expect Speed.of(2, 8) == Speed.of(1, 4) and "{Speed.of(2, 8)} {Speed.of(3)}" == "1/4 3"

test "a time is rounded only when the caller asks, and the way that they ask" {
  third = Time.seconds(1, 3)
  expect third.to_duration(:floor) == 333_333us and third.to_duration(:ceiling) == 333_334us
  expect Time.seconds(Int.max_value()).to_duration(:floor) is none
  expect Time.of((1 << 60) * 1us).add(1us).to_duration(:floor) is none
}

test "a time can be counted in frames" {
  frame = Time.seconds(1001, 30_000)
  expect Time.of(1m).in_units(frame, :floor) == 1798
    and Time.of(1m).in_units(frame, :ceiling) == 1799
  expect frame.times(1798).in_units(frame, each(Round.all)) == 1798
  expect frame.in_units(each(0s, -1s), :floor) is none
}

test "a time is shown exactly" {
  expect "{Time.of(1.5s)} {Time.of(-20ms)} {Time.of(1s + 1us)}" == "1.5s -20ms 1.000001s"
  expect "{Time.seconds(1001, 30_000)}" == "1001/30000s"
  expect "{Time.seconds(Int.max_value())}" == "9223372036854775807s"
}

test "a Duration comes back as it went in" (duration: Duration, rounding: Round) {
  expect Time.of(duration).to_duration(rounding) == duration
}

test "a long exact time of ordinary size still rounds, and prints in full" {
  tiny = Time.seconds(1, Int.max_value()).sub(Time.seconds(1, Int.max_value() - 1))
  long = Time.of(1.5s).add(tiny)
  expect long.float_seconds() == 1.5 and long.times(-1).float_seconds() == -1.5
  expect long.to_duration(:floor) == 1.5s - 1us and long.to_duration(:ceiling) == 1.5s
  expect long.in_units(500ms, :floor) == 2 and long.in_units(500ms, :half_even) == 3
  expect "{tiny}" == "-1/85070591730234615838173535747377725442s"
}

test "a time has a float unless that would be infinite" {
  var time = Time.seconds(1)
  for _ in 0..33 { time = time.times(1 << 31) }
  expect time.float_seconds() == F64(2).powi(1023)
  expect time.times(2).float_seconds() is none
}

// Both numbers are exact as floats, so dividing them rounds only once.
test "a time's float is the nearest one" (top: i32, bottom: u32) {
  divisor = Int(bottom) + 1
  expect Time.seconds(top, divisor).float_seconds() == F64(top) / F64(divisor)
}

test "rounding gives an answer right up to the ends of its range" {
  sign = each(1, -1)
  longest = sign * (1 << 60) * 1us
  expect Time.of(longest).to_duration(:floor) == longest
  most = sign * Int.max_value()
  expect Time.seconds(most).in_units(1s, :floor) == most
  expect Time.seconds(most).times(2).in_units(1s, :floor) is none
}

test "a unit can be shorter than a microsecond" {
  expect Time.of(1ms).in_units(Time.seconds(1, 1_000_000_000), each(Round.all)) == 1_000_000
}

// A whole number of microseconds plus a product of fractions, so that a time can be long, tiny or
// the least bit off a Duration.
data Recipe { base: Duration, factors: List<(Int, Divisor)> }

fn Recipe.time(self) -> Time {
  var extra = Ratio.whole(1)
  for (top, bottom) in @factors.first_items(20) { extra = extra.mul(Ratio.of(top, bottom)) }
  Time.of(@base).add(Time { micros: extra })
}

const tiniest = List.filled(20, (1, Divisor(Int.max_value())))

const hard_times: List<Recipe> = [
  Recipe { base: 1.5s, factors: tiniest },
  Recipe { base: -1.5s, factors: tiniest },
  Recipe { base: 0s, factors: tiniest },
  // Its float is subnormal.
  Recipe { base: 0s, factors: copy tiniest[..16] + [(1, 1 << 20)] },
  // Rounding its two terms to floats, and then dividing, gives the wrong one.
  Recipe { base: 0s, factors: [((1 << 53) + 1, 3), (1_000_000, 7)] },
]

fn power_of_two(exponent: Int) -> Ratio {
  var power = Ratio.whole(1)
  for _ in 0..exponent.abs() {
    power = power.mul(if exponent > 0 { Ratio.whole(2) } else { Ratio.of(1, 2) })
  }

  power
}

// The exact value of the positive float that has these bits.
fn value_of_bits(bits: Int) -> Ratio {
  (exponent, fraction) = (bits >> 52, bits & ((1 << 52) - 1))
  significand = if exponent == 0 { fraction } else { fraction + (1 << 52) }
  Ratio.whole(significand).mul(power_of_two(max(exponent, 1) - 1075))
}

fn expect_nearest_float(time: Time) {
  sign = if time.micros.sign() < 0 { -1 } else { 1 }
  twice = time.micros.mul(Ratio.of(2 * sign, 1_000_000))
  float = time.float_seconds() else {
    expect twice.compare(power_of_two(1025).sub(power_of_two(971))) >= 0
    return
  }

  expect float * F64(sign) >= 0.0
  bits = Int(float.abs().bits())
  value = value_of_bits(bits)
  expect twice.compare(value.add(value_of_bits(bits + 1))) <= 0
  if bits > 0 {
    expect twice.compare(value.add(value_of_bits(bits - 1))) >= 0
  }
}

// Reads a number such as "-1.25" or "1/3".
fn read_number(text: Str) -> Ratio {
  if text.strip_prefix("-") is some(rest) { return Ratio.whole(0).sub(read_number(rest)) }
  if text.cut('/') is (top, some(bottom)) { return read_number(top).div(read_number(bottom)) }
  var number = Ratio.whole(0)
  for byte in text.replace(".", "").bytes {
    digit = byte.to_digit(10) else panic("that isn't a number")
    number = number.mul(Ratio.whole(10)).add(Ratio.whole(digit))
  }

  number.div(Ratio.whole(10.pow((text.cut('.').1 else "").size)))
}

fn expect_exact_text(time: Time) {
  text = "{time}"
  (number, micros) = if text.strip_suffix("ms") is some(ms) {
    (ms, 1000)
  } else {
    (text.strip_suffix("s") else panic("it has no unit"), 1_000_000)
  }

  expect read_number(number).mul(Ratio.whole(micros)) == time.micros
}

test "any time prints exactly, and no float is nearer to it than its own" (recipe: Recipe) {
  expect_exact_text(recipe.time())
  expect_nearest_float(recipe.time())
}

test "a time that's tiny, or hard for a float to round, prints exactly and has the nearest float" {
  time = hard_times[each(0..hard_times.size)].time()
  expect_exact_text(time)
  expect_nearest_float(time)
}

test "any speed prints exactly" (top: Numerator, bottom: Divisor) {
  expect read_number("{Speed.of(top, bottom)}") == Ratio.of(top, bottom)
}

test "any time is read back from its text" (recipe: Recipe) {
  time = recipe.time()
  expect Time.read("{time}") == time
}

test "a time of either sign with more digits than big reads by default is read back from its text" {
  var micros = Ratio.whole(each(1, -1))
  for _ in 0..400 {
    micros = micros.mul(Ratio.of(999_999_999_999_999_989, 10.pow(18)))
  }

  time = Time { micros }
  expect "{time}".size > 14_000 and Time.read("{time}") == time
}
