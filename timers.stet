// Setting, restarting and canceling a timeline's timers.
// nestedclocks.stet says why a call that takes a time has a `_with_time` method.

part of nestedclocks

// Sets a timer for when `delay` has passed on this clock.
pub fn Timeline.set_timer(edit self, clock: ClockId, delay: any AsTime, take item: Item) -> TimerId
    fails Problem {
  claim succeeds == ((old self).has(clock) and delay.as_time().value().top >= 0)
  claim if fails problem { (old self).bars_setting(clock, delay.as_time(), problem) }
  claim if succeeds {
    @has_added(old self, result, item) and @waits_for(result, clock, delay.as_time())
  }

  @set_timer_with_time(clock, delay.as_time(), item)
}

fn Timeline.set_timer_with_time(edit self, clock: ClockId, delay: Time, take item: Item) -> TimerId
    fails Problem {
  claim succeeds == ((old self).has(clock) and delay.value().top >= 0)
  claim if fails problem { (old self).bars_setting(clock, delay, problem) }
  claim if succeeds {
    @has_added(old self, result, item) and @waits_for(result, clock, delay)
  }

  if delay.compare(0s) < 0 { fail Problem.in_the_past }
  id = @find(clock)
  @add_timer(id, @reading_after(id, delay), item)
}

// Sets a timer for when this clock reads `reading`.
pub fn Timeline.set_timer_at(
  edit self,
  clock: ClockId,
  reading: any AsTime,
  take item: Item,
) -> TimerId fails Problem {
  claim succeeds == ((old self).has(clock) and not (old self).has_passed(clock, reading.as_time()))
  claim if fails {
    if (old self).has(clock) { fails :in_the_past } else { fails :no_such_clock }
  }

  claim if succeeds {
    @has_added(old self, result, item) and @waits_until(result, clock, reading.as_time())
  }

  @set_timer_at_with_time(clock, reading.as_time(), item)
}

fn Timeline.set_timer_at_with_time(
  edit self,
  clock: ClockId,
  reading: Time,
  take item: Item,
) -> TimerId fails Problem {
  claim succeeds == ((old self).has(clock) and not (old self).has_passed(clock, reading))
  claim if fails {
    if (old self).has(clock) { fails :in_the_past } else { fails :no_such_clock }
  }

  claim if succeeds {
    @has_added(old self, result, item) and @waits_until(result, clock, reading)
  }

  id = @find(clock)
  if @tree.reading(id, @now).compare(reading) > 0 { fail Problem.in_the_past }
  @add_timer(id, reading, item)
}

// Makes a timer wait until `delay` has passed on its own clock, counted from now. It keeps its id
// and its item, and counts as set now. Returns false, and changes nothing, if it's no longer
// waiting.
pub fn Timeline.restart(edit self, timer: TimerId, delay: any AsTime) -> Bool fails Problem {
  claim if delay.as_time().value().top >= 0 { succeeds } else { fails :in_the_past }
  claim if succeeds { result == ((old self).waiting(timer) is not none) }
  claim if succeeds and result { @has_restarted(old self, timer, delay.as_time()) }
  claim if succeeds and not result { identical(self, old self) }

  @restart_with_time(timer, delay.as_time())
}

fn Timeline.restart_with_time(edit self, timer: TimerId, delay: Time) -> Bool fails Problem {
  claim if delay.value().top >= 0 { succeeds } else { fails :in_the_past }
  claim if succeeds { result == ((old self).waiting(timer) is not none) }
  claim if succeeds and result { @has_restarted(old self, timer, delay) }
  claim if succeeds and not result { identical(self, old self) }

  if delay.compare(0s) < 0 { fail Problem.in_the_past }
  found = @timers.get(timer.serial) else return false
  (clock, ticket) = (found.clock, found.ticket)
  due = @reading_after(clock, delay)
  turn = @next_turn
  @next_turn += 1
  @tree.change_timer(clock, ticket, Deadline { due, turn, serial: timer.serial })
  true
}

// Cancels a timer and returns its item, or returns none if it's no longer waiting.
pub fn Timeline.cancel(edit self, timer: TimerId) -> Item? {
  claim if result is some(item) {
    (old self).holds(timer, item)
  } else {
    (old self).waiting(timer) is none
  }

  claim @has_dropped(old self, timer)

  if not @timers.has(timer.serial) { return none }
  (removed, _) = @remove_timer(timer.serial)
  removed.item
}

// Returns how much more has to pass on a timer's own clock, or none if it's no longer waiting.
pub fn Timeline.time_left(self, timer: TimerId) -> Time? {
  claim if @waiting(timer) is some(set) {
    result is some(left) and left.value().equals(set.due.value().minus(@reads(set.clock)))
  } else {
    result is none
  }

  found = try @timers.get(timer.serial)
  due = @tree.deadline(proof_only(timer.serial), found.clock, found.ticket).due
  reading = @tree.reading(found.clock, @now)
  spec exact = @tree.shape.reading(found.clock, @now.value())
  left = due.sub(reading)
  proof subtracts_alike(due.value(), due.value(), reading.value(), exact)
  left
}

// Returns what a clock will read when `delay` has passed on it.
fn Timeline.reading_after(self, clock: NodeId, delay: Time) -> Time {
  proved require @tree.shape.has(clock), delay.value().top >= 0

  spec exact = @tree.shape.reading(clock, @now.value())

  claim result.value().equals(exact.plus(delay.value())) and not result.value().is_below(exact)

  reading = @tree.reading(clock, @now)
  due = reading.add(delay)
  proof adds_alike(reading.value(), exact, delay.value(), due.value())
  due
}

fn Timeline.add_timer(edit self, clock: NodeId, take due: Time, take item: Item) -> TimerId {
  proved require @tree.shape.has(clock)
  proved require not due.value().is_below(@tree.shape.reading(clock, @now.value()))

  claim @has_added(old self, result, item), @waits_until(result, @clock_at(clock), due)

  serial = @next_turn
  @next_turn += 1
  ticket = @tree.add_timer(clock, Deadline { due, turn: serial, serial })
  @timers[serial] = Timer { item, clock, ticket }
  TimerId { serial }
}

// Takes a waiting timer out of the timeline. Returns it, and the reading that it was set for.
fn Timeline.remove_timer(edit self, serial: Int) -> (Timer<Item>, Time) {
  proved require @timers.has(serial)

  claim @has_dropped(old self, TimerId { serial }), @timers.size < old @timers.size
  claim (old self).holds(TimerId { serial }, result.0.item)
  claim (old @tree).alarms.get(serial) is some(alarm)
    and alarm.clock == result.0.clock
    and alarm.due == result.1

  timer = take_timer(edit @timers, serial)
  reading = @tree.remove_timer(proof_only(serial), timer.clock, timer.ticket)
  (timer, reading)
}

fn take_timer<Item: Owned>(edit timers: Map<Int, Timer<Item>>, serial: Int) -> Timer<Item> {
  proved require timers.has(serial)

  timers.swap_remove(serial) else ruled_out()
}
