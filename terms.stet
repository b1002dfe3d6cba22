// The terms that a Timeline's claims are written in. None of this is compiled.
// core/shape.stet says what a clock reads, and proofs/tree.stet when a timer is due.

part of nestedclocks

// Whether the roster has just the tree's clocks, and their ids have all been given out.
spec fn names_every_clock(roster: Roster, tree: Tree, next_clock: Int) -> Bool {
  every node: NodeId {
    if roster.clock(node) is some(clock) {
      tree.shape.has(node) and clock.serial < next_clock
    } else {
      not tree.shape.has(node)
    }
  }
}

// Whether `timers` has just the tree's timers, and their ids have all been given out.
spec fn places_every_timer<Item: Owned>(
  timers: Map<Int, Timer<Item>>,
  tree: Tree,
  next_turn: Int,
) -> Bool {
  every serial: Int {
    match (timers.get(serial), tree.alarms.get(serial)) {
      (some(timer), some(alarm)) =>
        timer.clock == alarm.clock and timer.ticket == alarm.ticket and serial < next_turn
      (none, none) => true
      else => false
    }
  }
}

// Whether each timer has a turn of its own, and those have all been given out.
spec fn gives_every_turn(tree: Tree, next_turn: Int) -> Bool {
  tree.has_distinct_turns() and every serial: Int {
    if tree.alarms.get(serial) is some(alarm) { alarm.turn < next_turn }
  }
}

spec fn Timeline.has(self, clock: ClockId) -> Bool { @roster.node(clock) is not none }

// A clock's node in the tree, and a node's clock. These only mean something if it's in the
// timeline.
spec fn Timeline.node(self, clock: ClockId) -> NodeId { @roster.node(clock) else @tree.root }

spec fn Timeline.clock_at(self, node: NodeId) -> ClockId { @roster.clock(node) else @real_clock }

spec fn Timeline.is_within(self, clock: ClockId, top: ClockId) -> Bool {
  @has(clock) and @has(top) and @tree.shape.is_within(@node(clock), @node(top))
}

// Whether a clock moves with real time.
spec fn Timeline.runs(self, clock: ClockId) -> Bool { @tree.shape.is_running(@node(clock)) }

// What a clock reads now.
spec fn Timeline.reads(self, clock: ClockId) -> Fraction {
  @tree.shape.reading(@node(clock), @now.value())
}

// Whether a clock has gone past this reading.
spec fn Timeline.has_passed(self, clock: ClockId, reading: Time) -> Bool {
  reading.value().is_below(@reads(clock))
}

// Whether real time has gone past `time`.
spec fn Timeline.is_after(self, time: Time) -> Bool { time.value().is_below(@now.value()) }

// What a caller can choose about a clock.
spec data Setting { parent: ClockId, speed: Speed, is_paused: Bool }

// Returns none for the real clock, and for one that isn't in the timeline.
spec fn Timeline.setting(self, clock: ClockId) -> Setting? {
  link = try @tree.shape.link(@node(clock))
  Setting { parent: @clock_at(link.parent), speed: link.dial.speed, is_paused: link.dial.is_paused }
}

// Whether `problem` is a true reason why this clock can't be changed or removed.
spec fn Timeline.bars_changing(self, clock: ClockId, problem: Problem) -> Bool {
  (problem is :real_clock_is_fixed and clock == @real_clock)
    or (problem is :no_such_clock and not @has(clock))
}

// Whether the clocks are those of `before`, except that one has this setting.
spec fn Timeline.is_changed(
  self,
  before: Timeline<Item>,
  clock: ClockId,
  setting: Setting,
) -> Bool {
  @setting(clock) == setting
    and @tree.shape.link(@node(clock)) is some(link)
    and @tree.shape.is_relinked(before.tree.shape, @node(clock), link)
    and (not before.has(clock) or @node(clock) == before.node(clock))
    and every other: ClockId {
      other == clock or @roster.node(other) == before.roster.node(other)
    }
}

// Whether the clocks are those of `before`, without `top` and all that was beneath it.
spec fn Timeline.is_pruned(self, before: Timeline<Item>, top: ClockId) -> Bool {
  @tree.shape.is_pruned(before.tree.shape, before.node(top)) and every clock: ClockId {
    @roster.node(clock)
      == if before.is_within(clock, top) { none } else { before.roster.node(clock) }
  }
}

// A timer's Alarm in the caller's terms: its clock, the reading that it waits for, and its place in
// the order that timers were set or last restarted.
spec data Waiting { clock: ClockId, due: Time, turn: Int }

// Returns none if the timer isn't waiting.
spec fn Timeline.waiting(self, timer: TimerId) -> Waiting? {
  alarm = try @tree.alarms.get(timer.serial)
  Waiting { clock: @clock_at(alarm.clock), due: alarm.due, turn: alarm.turn }
}

// This only means something if the timer is waiting.
spec fn Timeline.turn(self, timer: TimerId) -> Int { @tree.turn(timer.serial) }

// Whether a timer is waiting on this clock, with exactly `delay` left.
spec fn Timeline.waits_for(self, timer: TimerId, clock: ClockId, delay: Time) -> Bool {
  @waiting(timer) is some(set)
    and set.clock == clock
    and set.due.value().equals(@reads(clock).plus(delay.value()))
}

// Whether a timer is waiting for this reading of this clock, and has never been restarted.
spec fn Timeline.waits_until(self, timer: TimerId, clock: ClockId, reading: Time) -> Bool {
  @waiting(timer) == Waiting { clock, due: reading, turn: timer.serial }
}

// Whether `problem` is a true reason why a timer can't be set with this delay.
spec fn Timeline.bars_setting(self, clock: ClockId, delay: Time, problem: Problem) -> Bool {
  (problem is :no_such_clock and not @has(clock))
    or (problem is :in_the_past and delay.value().top < 0)
}

// Whether a timer counts as set after every other that's waiting.
spec fn Timeline.is_set_last(self, timer: TimerId) -> Bool {
  every other: TimerId {
    other == timer or @waiting(other) is none or @turn(other) < @turn(timer)
  }
}

spec fn Timeline.holds(self, timer: TimerId, item: Item) -> Bool {
  @timers.get(timer.serial) is some(found) and identical(found.item, item)
}

// Whether a timer, with its item, is as it was in `before`.
spec fn Timeline.keeps(self, before: Timeline<Item>, timer: TimerId) -> Bool {
  @waiting(timer) == before.waiting(timer)
    and identical(@timers.get(timer.serial), before.timers.get(timer.serial))
}

spec fn Timeline.has_timers_of(self, before: Timeline<Item>) -> Bool {
  identical(@timers, before.timers) and identical(@tree.alarms, before.tree.alarms)
}

// Whether the timers are those of `before`, and one more, which has the next id and holds `item`.
spec fn Timeline.has_added(self, before: Timeline<Item>, timer: TimerId, item: Item) -> Bool {
  timer.serial == before.next_turn
    and @holds(timer, item)
    and @is_set_last(timer)
    and every other: TimerId { other == timer or @keeps(before, other) }
}

// Whether the timers are those of `before`, except that this one counts as set last, and has
// `delay` left on the same clock.
spec fn Timeline.has_restarted(self, before: Timeline<Item>, timer: TimerId, delay: Time) -> Bool {
  before.waiting(timer) is some(was)
    and @waits_for(timer, was.clock, delay)
    and @is_set_last(timer)
    and identical(@timers, before.timers)
    and every other: TimerId { other == timer or @keeps(before, other) }
}

// Whether the timers are those of `before`, without this one.
spec fn Timeline.has_dropped(self, before: Timeline<Item>, timer: TimerId) -> Bool {
  @waiting(timer) is none and every other: TimerId { other == timer or @keeps(before, other) }
}

// Whether `serials` are the timers at and beneath a clock, in order, and `items` are their items.
spec fn Timeline.lists_items_within(self, clock: ClockId, serials: [Int], items: [Item]) -> Bool {
  items.size == serials.size
    and (every serial: Int {
      serials.has(serial) == @tree.has_timer_within(serial, @node(clock))
    })
    and @tree.are_in_turn(serials)
    and every at, serial in serials { @holds(TimerId { serial }, items[at]) }
}

// Whether time has run on from `before` by `elapsed`, and `released` are the timers that came due.
spec fn Timeline.has_advanced(
  self,
  before: Timeline<Item>,
  elapsed: Time,
  released: [Due<Item>],
) -> Bool {
  // It went the whole way, and left no timer that's due.
  @now.value().equals(before.now.value().plus(elapsed.value()))
    and @tree.has_none_due(@now.value())
    // Each timer came out once, at its exact time and in order, and the rest are as they were.
    and @has_released(before, released)
    and before.is_in_order(released)
    and @next_turn == before.next_turn
    // None came out early.
    and if released.last() is some(last) { not @now.value().is_below(last.real_time.value()) }
}

// Whether time has run from `before` to the next timer and released it, or else run to `until`
// because no timer is due by then.
spec fn Timeline.has_stepped(
  self,
  before: Timeline<Item>,
  until: Time,
  released: Due<Item>?,
) -> Bool {
  @next_turn == before.next_turn
    and if released is some(due) {
      before.was_due(due)
        and @now == due.real_time
        and not until.value().is_below(@now.value())
        and @has_dropped(before, due.timer)
        and @has_none_before(before.turn(due.timer))
    } else {
      @now == until and @has_timers_of(before) and @tree.has_none_due(@now.value())
    }
}

// Whether `due` is a timer that's waiting here, on a clock that isn't under a pause, and has the
// exact real time at which that clock gets to it.
spec fn Timeline.was_due(self, due: Due<Item>) -> Bool {
  @waiting(due.timer) == Waiting { clock: due.clock, due: due.reading, turn: @turn(due.timer) }
    and @holds(due.timer, due.item)
    and @tree.is_due_at(due.timer.serial, due.real_time.value())
    and not @is_under_a_pause(due.clock)
}

// Whether every timer that's due now has a later turn than this.
spec fn Timeline.has_none_before(self, turn: Int) -> Bool {
  every other: TimerId {
    if @tree.alarms.get(other.serial) is some(alarm) and @tree.shape.is_running(alarm.clock) {
      @tree.shape.reading(alarm.clock, @now.value()).is_below(alarm.due.value())
        or turn < alarm.turn
    }
  }
}

// Whether the timers are those of `before`, without `released`, which were each due.
spec fn Timeline.has_released(self, before: Timeline<Item>, released: [Due<Item>]) -> Bool {
  (every due in released { before.was_due(due) and @waiting(due.timer) is none })
    and (every j in 0..released.size {
      every i in 0..j { released[i].timer != released[j].timer }
    })
    and every timer: TimerId {
      @keeps(before, timer) or any due in released { due.timer == timer }
    }
}

// Whether timers that were released from this timeline came out in order.
spec fn Timeline.is_in_order(self, released: [Due<Item>]) -> Bool {
  every at in 1..released.size { @comes_before(released[at - 1], released[at]) }
}

// Timers go by their real times, and then in the order they were set or last restarted.
spec fn Timeline.comes_before(self, a: Due<Item>, b: Due<Item>) -> Bool {
  a.real_time.value().is_below(b.real_time.value())
    or (a.real_time.value().equals(b.real_time.value()) and @turn(a.timer) < @turn(b.timer))
}

// Whether real time, and every clock that's in both, reads what it did in `before`.
spec fn Timeline.reads_as(self, before: Timeline<Item>) -> Bool {
  @now == before.now and @tree.shape.reads_as(before.tree.shape, @now.value())
}

// Whether each clock that isn't paused has moved by exactly its speed times what its parent has.
spec fn Timeline.keeps_pace_since(self, before: Timeline<Item>) -> Bool {
  every clock: ClockId {
    if @setting(clock) is some(setting) and not setting.is_paused {
      parent_moved = @reads(setting.parent).minus(before.reads(setting.parent))
      @reads(clock).minus(before.reads(clock)).equals(setting.speed.value().times(parent_moved))
    }
  }
}

// Whether every clock that's under a pause has stood still.
spec fn Timeline.keeps_pauses_since(self, before: Timeline<Item>) -> Bool {
  every clock: ClockId {
    if @is_under_a_pause(clock) { @reads(clock).equals(before.reads(clock)) }
  }
}

// Whether a clock is paused, or is anywhere beneath one that is.
spec fn Timeline.is_under_a_pause(self, clock: ClockId) -> Bool {
  any top: ClockId { @is_within(clock, top) and @setting(top)?.is_paused == true }
}
