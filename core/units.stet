// The exact numbers that callers pass and get back: times and speeds.

import ./fraction { Fraction, rounds_alike }
import ./ratio { Divisor, Ratio }

// An exact length of time, or a clock's reading, which is the length of time since it read zero.
//
// It counts microseconds, as a Duration does, so that most times are whole numbers.
pub type Time { internal micros: Ratio }

pub Time is Equal

// What can be given as a time: a Time, or a Duration such as `250ms`.
pub trait AsTime { as_time(self) -> Time }

pub Time is AsTime {
  fn as_time(self) -> Time {
    claim result == self

    self
  }
}

pub Duration is AsTime {
  fn as_time(self) -> Time {
    claim result.value().equals(Fraction { top: @micros(), bottom: 1 })

    Time.of(self)
  }
}

const second = Ratio.whole(1s.micros())
const millisecond = Ratio.whole(1ms.micros())

pub fn Time.of(duration: Duration) -> Time {
  claim result.value().equals(Fraction { top: duration.micros(), bottom: 1 })

  Time { micros: Ratio.whole(duration.micros()) }
}

// Returns a fraction of seconds. One frame of NTSC video is `Time.seconds(1001, 30_000)`.
pub fn Time.seconds(numerator: Int, denominator: Divisor = 1) -> Time {
  claim result.value().equals(Fraction { top: numerator * 1_000_000, bottom: denominator })

  Time { micros: Ratio.of(numerator, denominator).mul(second) }
}

pub fn Time.add(self, other: any AsTime) -> Time {
  claim result.value().equals(@value().plus(other.as_time().value()))

  Time { micros: @micros.add(other.as_time().micros) }
}

pub fn Time.sub(self, other: any AsTime) -> Time {
  claim result.value().equals(@value().minus(other.as_time().value()))

  Time { micros: @micros.sub(other.as_time().micros) }
}

pub fn Time.times(self, count: Int) -> Time {
  claim result.value().equals(@value().times(Fraction { top: count, bottom: 1 }))

  Time { micros: @micros.mul(Ratio.whole(count)) }
}

// Returns -1, 0 or 1, as this time is less than, equal to or greater than the other.
pub fn Time.compare(self, other: any AsTime) -> Int {
  claim -1 <= result <= 1
  claim (result < 0) == @value().is_below(other.as_time().value())
  claim (result == 0) == @value().equals(other.as_time().value())

  @micros.compare(other.as_time().micros)
}

// Rounds to whole microseconds. Returns none if the result is outside a Duration's range.
pub fn Time.to_duration(self, rounding: Round) -> Duration? {
  claim if result is some(duration) { @value().rounds_to(duration.micros(), rounding) }
  claim every duration: Duration {
    if @value().rounds_to(duration.micros(), rounding) { result == duration }
  }

  Duration.checked_from_micros(try @micros.to_int(rounding))
}

// Says how many `unit`s this time is, as for a frame's or a sample's number. Returns none if that
// doesn't fit in an Int, or if the unit isn't positive.
pub fn Time.in_units(self, unit: any AsTime, rounding: Round) -> Int? {
  claim if result is some(count) {
    unit.as_time().value().top > 0
      and @value().over(unit.as_time().value()).rounds_to(count, rounding)
  }

  claim if unit.as_time().value().top > 0 {
    every count in Int.min_value()..=Int.max_value() {
      if @value().over(unit.as_time().value()).rounds_to(count, rounding) { result == count }
    }
  }

  length = unit.as_time().micros
  if length.sign() <= 0 { return none }
  units = @micros.div(length)
  proof rounds_alike(units.value(), @value().over(length.value()), rounding)
  units.to_int(rounding)
}

// Returns the nearest float, for drawing or animating, or none if that would be infinite.
pub fn Time.float_seconds(self) -> F64? { @micros.div(second).to_float() }

// A time is shown exactly: as a Duration if it is one, and otherwise as a fraction, such as `1/3s`.
pub Time is Shown {
  fn text(self) -> Text {
    if @to_duration(:floor) is some(duration) and Time.of(duration) == self { return "{duration}" }
    "{@micros.div(second)}s"
  }
}

pub Time is FromText {
  // Reads a time back exactly from the text that it's shown as. Returns none for text that isn't
  // one.
  fn read(text: Str) -> Time? {
    if text.strip_suffix("ms") is some(count) {
      return Time { micros: (try Ratio.read(count)).mul(millisecond) }
    }

    Time { micros: (try Ratio.read(try text.strip_suffix("s"))).mul(second) }
  }
}

// The number of microseconds, for claims.
pub spec fn Time.value(self) -> Fraction { @micros.value() }

// How fast a clock runs, as a ratio of its parent's pace.
pub type Speed { internal ratio: Ratio } where ratio.sign() >= 0

pub Speed is Equal

pub type Numerator = Int where it >= 0

// `Speed.of(1, 4)` is slow motion, and `Speed.of(2)` is twice as fast as the parent.
pub fn Speed.of(numerator: Numerator, denominator: Divisor = 1) -> Speed {
  claim result.value().equals(Fraction { top: numerator, bottom: denominator })

  Speed { ratio: Ratio.of(numerator, denominator) }
}

pub Speed is Shown {
  fn text(self) -> Text { "{@ratio}" }
}

pub Speed is FromText {
  // Reads a speed back from the text that it's shown as. Returns none for text that isn't one, or
  // for a number that `Speed.of` can't make.
  fn read(text: Str) -> Speed? {
    ratio = try Ratio.read(text)
    if ratio.sign() < 0 or not ratio.is_small() { return none }
    Speed { ratio }
  }
}

// The ratio, for claims.
pub spec fn Speed.value(self) -> Fraction { @ratio.value() }

// Whether it's 1, for claims.
pub spec fn Speed.is_normal(self) -> Bool { @value().top == @value().bottom }
