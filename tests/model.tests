// A slow, plain version of the package, written from the spec. It shares no code with the real one.
// It stores every clock's reading and adds to it as time passes, and searches all the timers for
// the next.

import big { Integer }

// The bottom is positive.
pub data Fraction { top: Integer, bottom: Integer }

pub fn Fraction.new(top: Int, bottom: Int = 1) -> Fraction {
  Fraction { top: Integer.from_int(top), bottom: Integer.from_int(bottom) }
}

fn lowest_terms(top: Integer, bottom: Integer) -> Fraction {
  common = top.magnitude.gcd(bottom.magnitude).to_integer()
  Fraction {
    top: top.div_rounded(common, :down) else panic("zero"),
    bottom: bottom.div_rounded(common, :down) else panic("zero"),
  }
}

pub fn Fraction.plus(self, other: Fraction) -> Fraction {
  lowest_terms(@top.mul(other.bottom).add(other.top.mul(@bottom)), @bottom.mul(other.bottom))
}

pub fn Fraction.minus(self, other: Fraction) -> Fraction { @plus(other.times(Fraction(-1))) }

fn Fraction.times(self, other: Fraction) -> Fraction {
  lowest_terms(@top.mul(other.top), @bottom.mul(other.bottom))
}

fn Fraction.over(self, other: Fraction) -> Fraction {
  @times(Fraction { top: other.bottom, bottom: other.top })
}

pub fn Fraction.is_below(self, other: Fraction) -> Bool { @minus(other).top.negative }

// As in "3" or "1/4".
pub fn Fraction.written(self) -> Text {
  least = lowest_terms(@top, @bottom)
  if least.bottom.to_int() == 1 { "{least.top}" } else { "{least.top}/{least.bottom}" }
}

pub data ModelClock {
  parent: Int?,
  speed: Fraction,
  reading: Fraction = Fraction(0),
  is_paused: Bool = false,
  is_removed: Bool = false,
}

pub data ModelTimer { item: Int, clock: Int, due: Fraction }

// Clock 0 is real time. The timers are in the order they were set.
pub data Model {
  clocks: List<ModelClock> = [ModelClock { parent: none, speed: Fraction(1) }],
  timers: List<ModelTimer> = [],
}

pub fn Model.now(self) -> Fraction { @clocks[0].reading }

// How fast a clock moves against real time.
pub fn Model.rate(self, clock: Int) -> Fraction {
  parent = @clocks[clock].parent else return Fraction(1)
  if @clocks[clock].is_paused { Fraction(0) } else { @clocks[clock].speed.times(@rate(parent)) }
}

pub fn Model.is_at_or_beneath(self, clock: Int, top: Int) -> Bool {
  clock == top or (@clocks[clock].parent is some(parent) and @is_at_or_beneath(parent, top))
}

// Returns the position of the timer that's due first, and its real due time.
pub fn Model.next(self) -> (Int, Fraction)? {
  var best: (Int, Fraction)? = none
  for at, timer in @timers {
    rate = @rate(timer.clock)
    if rate.top.is_zero() { continue }
    due = @now().plus(timer.due.minus(@clocks[timer.clock].reading).over(rate))
    if best is some((_, earliest)) and not due.is_below(earliest) { continue }
    best = (at, due)
  }

  best
}

pub fn Model.release_next(edit self, until: Fraction) -> ModelTimer? {
  if @next() is some((at, due)) and not until.is_below(due) {
    @run_to(due)
    return @timers.remove(at)
  }

  @run_to(until)
  none
}

fn Model.run_to(edit self, until: Fraction) {
  elapsed = until.minus(@now())
  for clock in 0..@clocks.size {
    @clocks[clock].reading = @clocks[clock].reading.plus(elapsed.times(@rate(clock)))
  }
}

pub fn Model.is_lawful(self) -> Bool {
  for start, clock in @clocks {
    var top = start
    for _ in @clocks { top = @clocks[top].parent else top }
    if top != 0 or clock.reading.top.negative { return false }
  }

  @timers.all(timer => not timer.due.is_below(@clocks[timer.clock].reading))
}

// Writes a save as README.md describes it, for a model from which nothing has been removed.
pub fn Model.written(self) -> Text {
  var text = "nestedclocks save 1\nnow {@now().written()}s\n"
  text.add("next clock-{@clocks.size} timer-{@timers.size}\n")
  for at, clock in @clocks {
    parent = clock.parent else continue
    (pause, rate) = if clock.is_paused {
      ("paused", Fraction(0))
    } else {
      ("unpaused", clock.speed)
    }

    offset = clock.reading.minus(rate.times(@clocks[parent].reading))
    text.add("clock-{at} beneath clock-{parent} speed {clock.speed.written()} ")
    text.add("{pause} offset {offset.written()}s\n")
  }

  for timer in @timers {
    text.add(
      "timer-{timer.item} on clock-{timer.clock} at {timer.due.written()}s \"{timer.item}\"\n"
    )
  }

  text + "end"
}

// Cancels the timer that holds this item, and sets it again. Returns false if it isn't waiting.
pub fn Model.restart(edit self, item: Int, delay: Fraction) -> Bool {
  at = @timers.find_where(timer => timer.item == item) else return false
  clock = @timers.remove(at).clock
  @timers.push(ModelTimer { item, clock, due: @clocks[clock].reading.plus(delay) })
  true
}

pub fn Model.remove_clock(edit self, top: Int) -> List<Int> {
  for clock in 0..@clocks.size {
    if @is_at_or_beneath(clock, top) { @clocks[clock].is_removed = true }
  }

  items = @timers.filter(timer => @clocks[timer.clock].is_removed).map(timer => timer.item)
  @timers.retain(timer => not items.has(timer.item))
  items
}
