// Laws about a clock and its parent. Each is a function that makes the real calls, and is only here
// for its proof.

import ./dial { Dial, shows_in_order }
import ./fraction { Fraction, compares_alike, offset_cancels, subtracts_alike }
import ./units { Speed, Time }

// Whatever a clock's new speed, pause or parent, its reading doesn't jump.
pub fn never_jumps(reading: Time, parent: Time, speed: Speed, is_paused: Bool) -> Bool {
  claim result

  dial = Dial(reading, parent, speed, is_paused)
  after = dial.reading_at(parent)
  after.compare(reading) == 0
}

// A clock stands still just when it's paused, has no speed, or its parent stands still.
pub fn stands_still(dial: Dial, start: Time, end: Time) -> Bool {
  claim result
    == (dial.is_paused or dial.speed.value().top == 0 or start.value().equals(end.value()))

  first = dial.reading_at(start)
  last = dial.reading_at(end)
  proof shows_in_order(dial, start.value(), end.value())
  first.compare(last) == 0
}

// Unless it's paused, it moves by exactly its speed times what its parent moves.
pub fn keeps_pace(dial: Dial, start: Time, end: Time) -> (Time, Time) {
  spec expected = dial.speed.ratio.value().times(end.value().minus(start.value()))

  claim if not dial.is_paused { result.1.value().minus(result.0.value()).equals(expected) }

  first = dial.reading_at(start)
  last = dial.reading_at(end)
  spec from = dial.shows(start.value())
  spec to = dial.shows(end.value())
  proof offset_cancels(dial.offset.value(), dial.rate(), start.value(), end.value())
  proof subtracts_alike(last.value(), to, first.value(), from)
  (first, last)
}

// A deadline that's put in the parent's time is neither early nor late: the parent is before, at or
// past it just when this clock is before, at or past the original.
pub fn is_on_time(dial: Dial, due: Time, parent: Time) -> Bool {
  claim result

  parent_due = dial.parent_at(due) else return not dial.is_running()
  reading = dial.reading_at(parent)
  proof shows_in_order(dial, parent.value(), parent_due.value())
  proof compares_alike(dial.shows(parent_due.value()), due.value(), dial.shows(parent.value()))
  proof compares_alike(reading.value(), dial.shows(parent.value()), due.value())
  parent.compare(parent_due).sign() == reading.compare(due).sign()
}
