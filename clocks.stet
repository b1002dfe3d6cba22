// Adding, changing and removing a timeline's clocks, and asking about them.

part of nestedclocks

// Adds a running clock that reads zero now.
pub fn Timeline.add_clock(edit self, parent: ClockId, speed: Speed = Speed.of(1)) -> ClockId
    fails Problem {
  claim if (old self).has(parent) { succeeds } else { fails :no_such_clock }
  claim if succeeds {
    not (old self).has(result)
      and @is_changed(old self, result, Setting { parent, speed, is_paused: false })
  }

  claim if succeeds { @reads(result).top == 0 and result.serial == old @next_clock }

  above = @find(parent)
  dial = @dial_under(above, clock: none, speed: speed, is_paused: false)
  spec kept = dial
  clock = ClockId { serial: @next_clock }
  @next_clock += 1
  id = @tree.add(above, dial)
  @roster.add(clock, id)
  proof relinking_keeps_readings(@tree.shape, old @tree.shape, id, @now.value())
  proof change_skips_nothing(@tree, old @tree, @now.value())
  proof shows_alike(kept, (old self).reads(parent), @reads(parent), Fraction { top: 0, bottom: 1 })
  clock
}

pub fn Timeline.reading(self, clock: ClockId) -> Time fails Problem {
  claim if @has(clock) { succeeds } else { fails :no_such_clock }
  claim if succeeds { result.value().equals(@reads(clock)) }

  @tree.reading(@find(clock), @now)
}

// Returns none for the real clock.
pub fn Timeline.parent(self, clock: ClockId) -> ClockId? fails Problem {
  claim if @has(clock) { succeeds } else { fails :no_such_clock }
  claim if succeeds { result == @setting(clock)?.parent }

  @id_of(try @tree.parent(@find(clock)))
}

// Returns the clock's own speed, which it keeps while it's paused.
pub fn Timeline.speed(self, clock: ClockId) -> Speed fails Problem {
  claim if @has(clock) { succeeds } else { fails :no_such_clock }
  claim if @setting(clock) is some(setting) { succeeds and result == setting.speed }
  claim if clock == @real_clock { succeeds and result.is_normal() }

  @tree.dial(@find(clock)).speed
}

// Whether this clock itself has been paused. See also `is_running`.
pub fn Timeline.is_paused(self, clock: ClockId) -> Bool fails Problem {
  claim if @has(clock) { succeeds } else { fails :no_such_clock }
  claim if @setting(clock) is some(setting) { succeeds and result == setting.is_paused }
  claim if clock == @real_clock { succeeds and not result }

  @tree.dial(@find(clock)).is_paused
}

// Whether the clock moves with real time: neither it nor any clock above it is paused or at
// speed 0.
pub fn Timeline.is_running(self, clock: ClockId) -> Bool fails Problem {
  claim if @has(clock) { succeeds } else { fails :no_such_clock }
  claim if succeeds { result == @runs(clock) }

  @tree.is_running(@find(clock))
}

// Stops a clock and everything beneath it. Pauses aren't counted, so one `resume` undoes them all.
pub fn Timeline.pause(edit self, clock: ClockId) fails Problem {
  claim if (old self).setting(clock) is some(was) {
    succeeds and @is_changed(old self, clock, Setting { ..was, is_paused: true })
  } else {
    fails problem and (old self).bars_changing(clock, problem)
  }

  @set_pace(clock, @speed(clock), is_paused: true)
}

// Undoes this clock's own pause. A clock beneath it that was paused itself stays paused.
pub fn Timeline.resume(edit self, clock: ClockId) fails Problem {
  claim if (old self).setting(clock) is some(was) {
    succeeds and @is_changed(old self, clock, Setting { ..was, is_paused: false })
  } else {
    fails problem and (old self).bars_changing(clock, problem)
  }

  @set_pace(clock, @speed(clock), is_paused: false)
}

// Changes a clock's speed from now on. If it's paused, it stays paused.
pub fn Timeline.set_speed(edit self, clock: ClockId, speed: Speed) fails Problem {
  claim if (old self).setting(clock) is some(was) {
    succeeds and @is_changed(old self, clock, Setting { ..was, speed })
  } else {
    fails problem and (old self).bars_changing(clock, problem)
  }

  @set_pace(clock, speed, @is_paused(clock))
}

// Moves a clock, with its timers and all that's beneath it. It keeps its reading, its pause and its
// speed, which is now a ratio of the new parent's pace.
pub fn Timeline.set_parent(edit self, clock: ClockId, parent: ClockId) fails Problem {
  claim succeeds
    == ((old self).setting(clock) is not none
      and (old self).has(parent)
      and not (old self).is_within(parent, clock))
  claim if fails problem {
    (old self).bars_changing(clock, problem)
      or (problem is :no_such_clock and not (old self).has(parent))
      or (problem is :beneath_itself and (old self).is_within(parent, clock))
  }

  claim if succeeds and (old self).setting(clock) is some(was) {
    @is_changed(old self, clock, Setting { ..was, parent })
  }

  if clock == @real_clock { fail Problem.real_clock_is_fixed }
  (id, above) = (@find(clock), @find(parent))
  if @tree.is_within(above, id) { fail Problem.beneath_itself }
  dial = @dial_under(above, id, @speed(clock), @is_paused(clock))
  @tree.move(id, above, dial)
  proof relinking_keeps_readings(@tree.shape, old @tree.shape, id, @now.value())
  proof change_skips_nothing(@tree, old @tree, @now.value())
}

// Removes a clock and all that's beneath it. Returns the items of the timers that were waiting
// there, in the order they were set or last restarted.
pub fn Timeline.remove_clock(edit self, clock: ClockId) -> List<Item> fails Problem {
  claim succeeds == ((old self).setting(clock) is not none)
  claim if fails problem { (old self).bars_changing(clock, problem) }
  claim if succeeds { @is_pruned(old self, clock) }
  claim if succeeds {
    every timer: TimerId {
      if (old self).waiting(timer) is some(was) and (old self).is_within(was.clock, clock) {
        @waiting(timer) is none
      } else {
        @keeps(old self, timer)
      }
    }
  }

  claim if succeeds {
    any serials: List<Int> { (old self).lists_items_within(clock, serials, result) }
  }

  if clock == @real_clock { fail Problem.real_clock_is_fixed }
  top = @find(clock)
  (nodes, serials) = @tree.remove(top)
  @roster.remove(nodes)
  proof pruning_keeps_readings(@tree.shape, old @tree.shape, top, @now.value())
  proof change_skips_nothing(@tree, old @tree, @now.value())
  var items = List<Item>()
  for at, serial in serials {
    invariant every other: Int {
      identical(
        @timers.get(other),
        if serials[..at].has(other) { none } else { (old @timers).get(other) },
      )
    }

    invariant items.size == at and every done in 0..at {
      (old self).holds(TimerId { serial: serials[done] }, items[done])
    }

    items.push(take_timer(edit @timers, serial).item)
  }

  items
}

fn Timeline.set_pace(edit self, clock: ClockId, speed: Speed, is_paused: Bool) fails Problem {
  claim if (old self).setting(clock) is some(was) {
    succeeds and @is_changed(old self, clock, Setting { ..was, speed, is_paused })
  } else {
    fails problem and (old self).bars_changing(clock, problem)
  }

  claim @reads_as(old self)
  claim @has_timers_of(old self)

  id = @find(clock)
  parent = @tree.parent(id) else fail Problem.real_clock_is_fixed
  @tree.set_dial(id, @dial_under(parent, id, speed, is_paused))
  proof relinking_keeps_readings(@tree.shape, old @tree.shape, id, @now.value())
  proof change_skips_nothing(@tree, old @tree, @now.value())
}

// Returns the dial with which a clock goes on from its present reading, if it's put beneath
// `parent`. `clock` is none for a new one, which reads zero.
fn Timeline.dial_under(
  self,
  parent: NodeId,
  clock: NodeId?,
  speed: Speed,
  is_paused: Bool,
) -> Dial {
  proved require @tree.shape.has(parent), @tree.shape.has(clock else parent)

  spec exact = @tree.shape.reading(parent, @now.value())

  claim if clock is some(id) {
    @tree.shape.reading(id, @now.value()).equals(result.shows(exact))
  } else {
    result.shows(exact).top == 0
  }

  claim result.speed == speed and result.is_paused == is_paused

  above = @tree.reading(parent, @now)
  reading = match clock {
    none => Time.of(0s)
    // This saves climbing the tree a second time.
    some(id) if @tree.parent(id) == parent => @tree.dial(id).reading_at(above)
    some(id) => @tree.reading(id, @now)
  }

  dial = Dial(reading, above, speed, is_paused)
  proof if clock is some(id) and @tree.parent(id) == parent {
    shows_alike(@tree.dial(id), above.value(), exact, reading.value())
  }

  proof shows_alike(dial, above.value(), exact, reading.value())
  dial
}

fn Timeline.find(self, clock: ClockId) -> NodeId {
  @roster.node(clock) else fail Problem.no_such_clock
}

fn Timeline.id_of(self, node: NodeId) -> ClockId {
  proved require @tree.shape.has(node)

  claim @roster.clock(node) == result and @roster.node(result) == node

  @roster.clock(node) else ruled_out()
}
