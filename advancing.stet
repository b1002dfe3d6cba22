// Letting real time pass, and releasing the timers that come due.
// nestedclocks.stet says why a call that takes a time has a `_with_time` method.

part of nestedclocks

// Returns the real time at which the next timer is due, or none if no running clock has a timer.
pub fn Timeline.next_due(self) -> Time? {
  claim if result is some(time) {
    @tree.has_none_overdue(time.value()) and not @tree.has_none_due(time.value())
  } else {
    every timer: TimerId { not @tree.is_coming(timer.serial) }
  }

  proof running_skips_nothing(@tree, @now.value(), @now.value())
  @tree.first()?.due
}

// Lets real time pass, and returns the timers that came due, in order. To change anything at the
// instant that a timer is due, use `release_next`.
pub fn Timeline.advance(edit self, elapsed: any AsTime) -> List<Due<Item>> fails Problem {
  claim if elapsed.as_time().value().top >= 0 { succeeds } else { fails :in_the_past }
  claim if succeeds {
    @keeps_pace_since(old self) and @keeps_pauses_since(old self)
  }

  claim if succeeds { @has_advanced(old self, elapsed.as_time(), result) }

  @advance_with_time(elapsed.as_time())
}

fn Timeline.advance_with_time(edit self, elapsed: Time) -> List<Due<Item>> fails Problem {
  claim if elapsed.value().top >= 0 { succeeds } else { fails :in_the_past }
  claim if succeeds {
    @keeps_pace_since(old self) and @keeps_pauses_since(old self)
  }

  claim if succeeds { @has_advanced(old self, elapsed, result) }

  if elapsed.compare(0s) < 0 { fail Problem.in_the_past }
  until = @now.add(elapsed)
  proof adds_alike(@now.value(), @now.value(), elapsed.value(), until.value())
  var released = List<Due<Item>>()
  loop {
    decreases @timers.size
    invariant @has_released(old self, released)

    // The order holds because time stands at the last release, and no timer due then has an earlier
    // turn.
    invariant (old self).is_in_order(released)
    invariant if released.last() is some(last) {
      last.real_time == @now and @has_none_before((old self).turn(last.timer))
    }

    spec before = self
    next = @step_toward(until)
    due = take next else break
    prove before.has(due.clock)
      and before.tree.alarms.get(due.timer.serial)?.clock == @node(due.clock)
    proof reads_in_order(@tree.shape, @node(due.clock), before.now.value(), @now.value())
    proof compares_alike(@reads(due.clock), due.reading.value(), before.reads(due.clock))
    prove (old self).was_due(due)
    released.push(due)
  }

  proof clocks_follow(self, old self)
  released
}

// Lets real time pass until the next timer is due, and returns that timer. If none is due by the
// real time `until`, it stops there and returns none.
pub fn Timeline.release_next(edit self, until: any AsTime) -> Due<Item>? fails Problem {
  claim if (old self).is_after(until.as_time()) { fails :in_the_past } else { succeeds }
  claim if succeeds {
    @keeps_pace_since(old self) and @keeps_pauses_since(old self)
  }

  claim if succeeds { @has_stepped(old self, until.as_time(), result) }

  @release_next_with_time(until.as_time())
}

fn Timeline.release_next_with_time(edit self, until: Time) -> Due<Item>? fails Problem {
  claim if (old self).is_after(until) { fails :in_the_past } else { succeeds }
  claim if succeeds {
    @keeps_pace_since(old self) and @keeps_pauses_since(old self)
  }

  claim if succeeds { @has_stepped(old self, until, result) }

  if @now.compare(until) > 0 { fail Problem.in_the_past }
  due = @step_toward(until)
  proof clocks_follow(self, old self)
  due
}

fn Timeline.step_toward(edit self, until: Time) -> Due<Item>? {
  proved require not @is_after(until)

  claim if result is some(due) {
    (old @tree).alarms.get(due.timer.serial)?.clock == @roster.node(due.clock)
  }

  claim @has_stepped(old self, until, result)
  claim if result is not none { @timers.size < old @timers.size }

  proof running_skips_nothing(@tree, @now.value(), until.value())
  if @tree.first() is some(first) and first.due.compare(until) <= 0 {
    proof if @tree.alarms.get(first.serial) is some(alarm) {
      a_pause_stops_the_clock(self, @clock_at(alarm.clock))
    }

    @now = first.due
    return @release(first.serial)
  }

  @now = until
  none
}

// Releases a timer that's due now.
fn Timeline.release(edit self, serial: Int) -> Due<Item> {
  proved require @timers.has(serial)

  claim @has_dropped(old self, result.timer), (old self).holds(result.timer, result.item)
  claim (old self).waiting(result.timer) is some(was)
    and was.clock == result.clock
    and was.due == result.reading
  claim (old @tree).alarms.get(serial)?.clock == @roster.node(result.clock)
  claim result.timer.serial == serial and result.real_time == @now
  claim @timers.size < old @timers.size

  (removed, reading) = @remove_timer(serial)
  clock = @id_of(removed.clock)
  Due { item: removed.item, timer: TimerId { serial }, clock, reading, real_time: @now }
}
