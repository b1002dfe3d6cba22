// How one clock's reading follows its parent's.

import ./fraction { Fraction, compares_alike }
import ./ratio { Ratio }
import ./units { Speed, Time }

// The clock reads `offset + rate * parent's reading`. Nothing here changes as time passes, so there
// is nothing in which an error could build up.
pub type Dial {
  internal readonly offset: Ratio,
  pub readonly speed: Speed,
  pub readonly is_paused: Bool,
}

// Returns the dial that shows `reading` when its parent reads `parent`. Every change to a clock
// makes a new dial from the clock's present reading, which is why that reading never jumps.
pub fn Dial.new(reading: Time, parent: Time, speed: Speed, is_paused: Bool) -> Dial {
  claim result.shows(parent.value()).equals(reading.value())
  claim result.speed == speed and result.is_paused == is_paused

  offset = if is_paused {
    reading.micros
  } else {
    reading.micros.sub(speed.ratio.mul(parent.micros))
  }

  Dial { offset, speed, is_paused }
}

// Returns the dial that has this `offset_time`.
pub fn Dial.from_offset(offset: Time, speed: Speed, is_paused: Bool) -> Dial {
  Dial { offset: offset.micros, speed, is_paused }
}

// What the clock reads when its parent reads zero.
pub fn Dial.offset_time(self) -> Time { Time { micros: @offset } }

// Whether the clock moves when its parent does.
pub fn Dial.is_running(self) -> Bool { not @is_paused and @speed.ratio.sign() > 0 }

pub fn Dial.reading_at(self, parent: Time) -> Time {
  claim result.value().equals(@shows(parent.value()))

  Time { micros: if @is_paused { @offset } else { @offset.add(@speed.ratio.mul(parent.micros)) } }
}

// Returns what the parent reads when this clock gets to `reading`, or none if it isn't running.
pub fn Dial.parent_at(self, reading: Time) -> Time? {
  claim (result is none) == (@rate().top == 0)
  claim if result is some(parent) { @shows(parent.value()).equals(reading.value()) }

  if not @is_running() { return none }
  Time { micros: reading.micros.sub(@offset).div(@speed.ratio) }
}

pub spec fn Dial.rate(self) -> Fraction {
  if @is_paused { Fraction { top: 0, bottom: 1 } } else { @speed.ratio.value() }
}

pub spec fn Dial.shows(self, parent: Fraction) -> Fraction {
  @offset.value().plus(@rate().times(parent))
}

// A clock that runs keeps its parent's readings in order, and one that doesn't shows them all
// alike.
pub proof fn shows_in_order(dial: Dial, a: Fraction, b: Fraction) {
  claim dial.shows(a).equals(dial.shows(b)) == (dial.rate().top == 0 or a.equals(b))
  claim dial.shows(a).is_below(dial.shows(b)) == (dial.rate().top > 0 and a.is_below(b))

  (x, y) = (dial.shows(a), dial.shows(b))
  scale = dial.offset.value().bottom * dial.offset.value().bottom * dial.rate().bottom
  prove scale > 0 and dial.rate().top >= 0
  prove x.top * y.bottom - y.top * x.bottom
    == scale * dial.rate().top * (a.top * b.bottom - b.top * a.bottom)
}

// A deadline that's put in the parent's time is neither early nor late: the parent is before, at or
// past it just when this clock is before, at or past the original. No other proof needs this. A
// Timeline's claims say it up to the deadline, since they never let a clock get past one.
pub proof fn deadline_is_on_time(dial: Dial, due: Time, parent: Time) {
  claim if dial.parent_at(due) returns found and dial.reading_at(parent) returns reading {
    if found is some(parent_due) {
      parent.compare(parent_due) == reading.compare(due)
    } else {
      not dial.is_running()
    }
  }

  if dial.parent_at(due) is some(parent_due) {
    shown = dial.shows(parent.value())
    shows_in_order(dial, parent.value(), parent_due.value())
    compares_alike(dial.shows(parent_due.value()), due.value(), shown)
    compares_alike(dial.reading_at(parent).value(), shown, due.value())
  }
}

// What a dial shows doesn't depend on how its parent's reading is written.
pub proof fn shows_alike(dial: Dial, parent: Fraction, alike: Fraction, shown: Fraction) {
  require parent.equals(alike), shown.equals(dial.shows(parent))

  claim shown.equals(dial.shows(alike))
}
