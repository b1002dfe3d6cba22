// What a Tree keeps true, and what follows from that. None of this is compiled.

part of tree

pub spec fn Tree.is_valid(self) -> Bool {
  @is_consistent() and every id: NodeId { @is_up_to_date(id) }
}

// What holds even partway through a change, before the queues above it have been updated.
spec fn Tree.is_consistent(self) -> Bool {
  @matches_shape() and @holds_every_timer() and @holds_every_ticket() and @holds_nothing_else()
}

// The clocks, their parents and their dials are those of `shape`, and the root's dial runs at
// speed 1.
spec fn Tree.matches_shape(self) -> Bool {
  @shape.root == @root
    and (@clocks.get(@root) is some(top) and top.dial.speed.is_normal() and not top.dial.is_paused)
    and (every id: NodeId { @clocks.has(id) == @shape.has(id) })
    and (every id: NodeId { @children.owner_of(id) == @shape.link(id)?.parent })
    and every id: NodeId {
      if @shape.link(id) is some(link) { @clocks.get(id) is some(node) and node.dial == link.dial }
    }
}

// Each timer has its own deadline in its clock's queue.
spec fn Tree.holds_every_timer(self) -> Bool {
  every serial: Int {
    if @alarms.get(serial) is some(alarm) {
      @held(alarm.clock, alarm.ticket) == Deadline { due: alarm.due, turn: alarm.turn, serial }
        and @senders.get((alarm.clock, alarm.ticket)) is none
    }
  }
}

// Each clock with a ticket has its own deadline in its parent's queue.
spec fn Tree.holds_every_ticket(self) -> Bool {
  every id: NodeId {
    if @ticket(id) is some(ticket) {
      @shape.link(id) is some(link)
        and @held(link.parent, ticket) is not none
        and @senders.get((link.parent, ticket)) == id
    }
  }
}

// Every deadline is one of those two kinds.
spec fn Tree.holds_nothing_else(self) -> Bool {
  every id: NodeId {
    every ticket: Ticket {
      if @held(id, ticket) is some(deadline) {
        if @senders.get((id, ticket)) is some(child) {
          @shape.link(child)?.parent == id and @ticket(child) == ticket
        } else {
          @alarms.get(deadline.serial)
            == Alarm { clock: id, ticket, due: deadline.due, turn: deadline.turn }
        }
      }
    }
  }
}

// Whether a clock's deadline in its parent's queue stands for the first in its own.
spec fn Tree.is_up_to_date(self, id: NodeId) -> Bool {
  link = @shape.link(id) else return true
  sent = if @ticket(id) is some(ticket) { @held(link.parent, ticket) } else { none }
  stands_for(sent, @front(id), link.dial)
}

// Whether `sent` is `first` in the parent's time, or is none because the clock has nothing coming.
spec fn stands_for(sent: Deadline?, first: Deadline?, dial: Dial) -> Bool {
  opaque

  if first is some(own) and dial.rate().top > 0 {
    sent is some(deadline)
      and deadline.serial == own.serial
      and deadline.turn == own.turn
      and dial.shows(deadline.due.value()).equals(own.due.value())
  } else {
    sent is none
  }
}

spec fn Tree.held(self, id: NodeId, ticket: Ticket) -> Deadline? {
  (try @clocks.get(id)).queue.held(ticket)
}

spec fn Tree.front(self, id: NodeId) -> Deadline? { (try @clocks.get(id)).queue.front() }

pub spec fn Tree.next(self) -> Deadline? { @front(@root) }

spec fn Tree.ticket(self, id: NodeId) -> Ticket? { (try @clocks.get(id)).ticket }

spec fn Tree.means_the_same_as(self, other: Tree) -> Bool {
  identical(@shape, other.shape) and identical(@alarms, other.alarms)
}

// Whether this timer is waiting on `clock`, with this ticket in its queue.
pub spec fn Tree.has_timer_at(self, serial: Int, clock: NodeId, ticket: Ticket) -> Bool {
  @alarms.get(serial) is some(alarm) and alarm.clock == clock and alarm.ticket == ticket
}

// Whether this timer is waiting on `top`, or on a clock beneath it.
pub spec fn Tree.has_timer_within(self, serial: Int, top: NodeId) -> Bool {
  @alarms.get(serial) is some(alarm) and @shape.is_within(alarm.clock, top)
}

// The same, and it has this turn.
spec fn Tree.has_turn_within(self, turn: Int, serial: Int, top: NodeId) -> Bool {
  @has_timer_within(serial, top) and @turn(serial) == turn
}

// This only means something if the timer is waiting.
pub spec fn Tree.turn(self, serial: Int) -> Int { @alarms.get(serial)?.turn else 0 }

// Whether no two timers have the same turn.
pub spec fn Tree.has_distinct_turns(self) -> Bool {
  every serial: Int {
    every other: Int {
      if @alarms.get(serial) is some(alarm) and @alarms.get(other) is some(rival) {
        serial == other or alarm.turn != rival.turn
      }
    }
  }
}

// Whether each of these timers has a later turn than the one before it.
pub spec fn Tree.are_in_turn(self, serials: [Int]) -> Bool {
  every at in 1..serials.size { @turn(serials[at - 1]) < @turn(serials[at]) }
}

// Whether this timer is waiting on a clock that's running.
pub spec fn Tree.is_coming(self, serial: Int) -> Bool {
  @alarms.get(serial) is some(alarm) and @shape.is_running(alarm.clock)
}

// Whether this timer is coming, and its clock gets to it at exactly the real time `now`.
pub spec fn Tree.is_due_at(self, serial: Int, now: Fraction) -> Bool {
  @is_coming(serial)
    and @alarms.get(serial) is some(alarm)
    and @shape.reading(alarm.clock, now).equals(alarm.due.value())
}

// Whether this timer comes no sooner than `first`, which is in real time.
pub spec fn Tree.is_no_sooner_than(self, serial: Int, first: Deadline) -> Bool {
  @alarms.get(serial) is some(alarm)
    and is_no_later(
      @shape.reading(alarm.clock, first.due.value()),
      first.turn,
      alarm.due.value(),
      alarm.turn,
    )
}

// Whether no clock has gone past one of its timers, at the real time `now`.
pub spec fn Tree.has_none_overdue(self, now: Fraction) -> Bool {
  every serial: Int {
    if @alarms.get(serial) is some(alarm) {
      not alarm.due.value().is_below(@shape.reading(alarm.clock, now))
    }
  }
}

// The same, of one clock's own timers.
spec fn Tree.has_none_overdue_on(self, id: NodeId, now: Fraction) -> Bool {
  opaque

  every serial: Int {
    if @alarms.get(serial) is some(alarm) and alarm.clock == id {
      not alarm.due.value().is_below(@shape.reading(id, now))
    }
  }
}

// Whether each of `readings` is what its clock reads at the real time `now`.
spec fn Tree.has_readings(self, readings: Map<NodeId, Time>, now: Time) -> Bool {
  every id: NodeId {
    if readings.get(id) is some(reading) { reading.value().equals(@shape.reading(id, now.value())) }
  }
}

// Whether no running clock has got to one of its timers, at the real time `now`.
pub spec fn Tree.has_none_due(self, now: Fraction) -> Bool {
  every serial: Int {
    if @alarms.get(serial) is some(alarm) and @shape.is_running(alarm.clock) {
      @shape.reading(alarm.clock, now).is_below(alarm.due.value())
    }
  }
}

// Compares two times, and then the turns of their timers.
spec fn is_no_later(time: Fraction, turn: Int, other: Fraction, other_turn: Int) -> Bool {
  time.is_below(other) or (time.equals(other) and turn <= other_turn)
}

// Whether the queues at and beneath `top` only name timers that are there.
spec fn Tree.queues_are_within(self, top: NodeId) -> Bool {
  every id: NodeId {
    every ticket: Ticket {
      if @shape.is_within(id, top) and @held(id, ticket) is some(deadline) {
        @has_turn_within(deadline.turn, deadline.serial, top)
      }
    }
  }
}

// A change that keeps the readings makes no timer overdue.
pub proof fn change_skips_nothing(after: Tree, before: Tree, now: Fraction) {
  require after.is_valid(), before.is_valid(), before.has_none_overdue(now)
  require after.shape.reads_as(before.shape, now)
  require every serial: Int {
    after.alarms.get(serial) is none or after.alarms.get(serial) == before.alarms.get(serial)
  }

  claim after.has_none_overdue(now)
}

// Nor does running on to any time up to the first deadline, which is never in the past.
pub proof fn running_skips_nothing(tree: Tree, now: Fraction, until: Fraction) {
  require tree.is_valid(), tree.has_none_overdue(now)

  claim if tree.next() is some(first) {
    not first.due.value().is_below(now) and tree.has_none_overdue(first.due.value())
  }

  claim if tree.next() is none
      or (tree.next() is some(first) and until.is_below(first.due.value())) {
    tree.has_none_overdue(until) and tree.has_none_due(until)
  }

  first_is_next(tree)
  if tree.next() is some(first) {
    due = first.due.value()
    if tree.alarms.get(first.serial) is some(alarm) {
      reads_in_order(tree.shape, alarm.clock, due, now)
    }

    prove every serial: Int {
      if tree.alarms.get(serial) is some(alarm) {
        not alarm.due.value().is_below(tree.shape.reading(alarm.clock, due))
      }
    } by {
      timer_waits(tree, serial, now, due)
    }
  }

  if tree.next() is none or (tree.next() is some(first) and until.is_below(first.due.value())) {
    prove every serial: Int {
      if tree.alarms.get(serial) is some(alarm) {
        reading = tree.shape.reading(alarm.clock, until)
        not alarm.due.value().is_below(reading)
          and if tree.shape.is_running(alarm.clock) { reading.is_below(alarm.due.value()) }
      }
    } by {
      timer_waits(tree, serial, now, until)
      if tree.alarms.get(serial) is some(alarm) and tree.next() is some(first) {
        reads_in_order(tree.shape, alarm.clock, until, first.due.value())
      }
    }
  }
}

// A clock that hasn't passed the first deadline in its queue hasn't passed any of its timers.
proof fn first_speaks_for_all(tree: Tree, id: NodeId, reading: Fraction, now: Fraction) {
  require tree.is_valid(), reading.equals(tree.shape.reading(id, now))
  require if tree.front(id) is some(first) { not first.due.value().is_below(reading) }

  claim tree.has_none_overdue_on(id, now)

  prove every serial: Int {
    if tree.alarms.get(serial) is some(alarm) and alarm.clock == id {
      not alarm.due.value().is_below(tree.shape.reading(id, now))
    }
  } by {
    if tree.alarms.get(serial) is some(alarm) and tree.clocks.get(id) is some(node) {
      front_is_first(node.queue, alarm.ticket)
      compares_alike(reading, tree.shape.reading(id, now), alarm.due.value())
    }
  }
}

proof fn no_clock_has_one_overdue(tree: Tree, ids: [NodeId], now: Fraction) {
  require tree.is_valid(),
    every id: NodeId {
      if tree.shape.has(id) { ids.has(id) }
    }

  require every id in ids { tree.has_none_overdue_on(id, now) }

  claim tree.has_none_overdue(now)

  prove every serial: Int {
    if tree.alarms.get(serial) is some(alarm) {
      ids.has(alarm.clock) and tree.has_none_overdue_on(alarm.clock, now)
    }
  }
}

// A timer on a clock that has stopped never becomes overdue.
proof fn timer_waits(tree: Tree, serial: Int, now: Fraction, later: Fraction) {
  require tree.has_none_overdue(now)

  claim if tree.alarms.get(serial) is some(alarm) and not tree.shape.is_running(alarm.clock) {
    not alarm.due.value().is_below(tree.shape.reading(alarm.clock, later))
  }

  if tree.alarms.get(serial) is some(alarm) and not tree.shape.is_running(alarm.clock) {
    reads_in_order(tree.shape, alarm.clock, now, later)
    compares_alike(
      tree.shape.reading(alarm.clock, now),
      tree.shape.reading(alarm.clock, later),
      alarm.due.value(),
    )
  }
}

// The root's first deadline is that of the next timer of all.
proof fn first_is_next(tree: Tree) {
  require tree.is_valid()

  claim if tree.front(tree.root) is some(first) {
    tree.is_due_at(first.serial, first.due.value()) and tree.turn(first.serial) == first.turn
  }

  claim every serial: Int {
    if tree.is_coming(serial) {
      tree.front(tree.root) is some(first) and tree.is_no_sooner_than(serial, first)
    }
  }

  if tree.front(tree.root) is some(first) { front_is_a_timer(tree, tree.root, first.due.value()) }
  prove every serial: Int {
    if tree.is_coming(serial) {
      tree.front(tree.root) is some(first) and tree.is_no_sooner_than(serial, first)
    }
  } by {
    if tree.alarms.get(serial) is some(alarm) { root_is_no_later(tree, alarm.clock, alarm.ticket) }
  }
}

// Going down: a running clock's first deadline stands for a timer that's due at the same instant.
proof fn front_is_a_timer(tree: Tree, id: NodeId, now: Fraction) {
  require tree.is_valid(), tree.shape.is_running(id)
  decreases tree.shape.highest_rank() - tree.shape.rank(id)

  claim if tree.front(id) is some(first) and tree.shape.reading(id, now).equals(first.due.value()) {
    tree.is_due_at(first.serial, now) and tree.turn(first.serial) == first.turn
  }

  if tree.clocks.get(id) is some(node)
      and node.queue.entries.first() is some(entry)
      and tree.shape.reading(id, now).equals(entry.deadline.due.value()) {
    prove tree.held(id, entry.ticket) == entry.deadline
    if tree.senders.get((id, entry.ticket)) is some(child) {
      prove tree.is_up_to_date(child)
      if tree.shape.link(child) is some(link) and tree.front(child) is some(own) {
        shows_alike(
          link.dial,
          entry.deadline.due.value(),
          tree.shape.reading(id, now),
          own.due.value(),
        )
        front_is_a_timer(tree, child, now)
      }
    }
  }
}

// Going up: no deadline of a running clock comes before the root's first.
proof fn root_is_no_later(tree: Tree, id: NodeId, ticket: Ticket) {
  require tree.is_valid(), tree.shape.is_running(id)
  decreases tree.shape.rank(id)

  claim if tree.held(id, ticket) is some(deadline) {
    tree.front(tree.root) is some(first)
      and is_no_later(
        tree.shape.reading(id, first.due.value()),
        first.turn,
        deadline.due.value(),
        deadline.turn,
      )
  }

  if tree.clocks.get(id) is some(node) and tree.held(id, ticket) is some(deadline) {
    front_is_first(node.queue, ticket)
    prove tree.is_up_to_date(id)
    if tree.shape.link(id) is some(link) and node.ticket is some(above) {
      root_is_no_later(tree, link.parent, above)
      if tree.front(tree.root) is some(first)
          and tree.front(id) is some(own)
          and tree.held(link.parent, above) is some(sent) {
        parent_reading = tree.shape.reading(link.parent, first.due.value())
        reading = link.dial.shows(parent_reading)
        shows_in_order(link.dial, parent_reading, sent.due.value())
        compares_alike(link.dial.shows(sent.due.value()), own.due.value(), reading)
        order_is_transitive(reading, own.due.value(), deadline.due.value())
      }
    }
  }
}

proof fn queues_stay_within(tree: Tree, top: NodeId) {
  require tree.is_valid()

  claim tree.queues_are_within(top)

  prove every id: NodeId {
    every ticket: Ticket {
      if tree.shape.is_within(id, top) and tree.held(id, ticket) is some(deadline) {
        tree.has_turn_within(deadline.turn, deadline.serial, top)
      }
    }
  } by {
    stays_within(tree, top, id, ticket)
  }
}

proof fn stays_within(tree: Tree, top: NodeId, id: NodeId, ticket: Ticket) {
  require tree.is_valid()
  decreases tree.shape.highest_rank() - tree.shape.rank(id)

  claim if tree.shape.is_within(id, top) and tree.held(id, ticket) is some(deadline) {
    tree.has_turn_within(deadline.turn, deadline.serial, top)
  }

  if tree.held(id, ticket) is not none and tree.senders.get((id, ticket)) is some(child) {
    prove tree.is_up_to_date(child)
    if tree.clocks.get(child) is some(node) and node.queue.entries.first() is some(entry) {
      stays_within(tree, top, child, entry.ticket)
    }
  }
}

proof fn none_is_left(shape: Shape, top: NodeId, clocks: IdMap<Node>, id: NodeId) {
  require shape.is_within(id, top), not clocks.has(top)
  require every other: NodeId {
    if shape.is_within(other, top) and clocks.has(other) and shape.link(other) is some(link) {
      clocks.has(link.parent)
    }
  }

  decreases shape.rank(id)

  claim not clocks.has(id)

  if id != top and shape.link(id) is some(link) { none_is_left(shape, top, clocks, link.parent) }
}
