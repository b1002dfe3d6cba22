// What a Tree keeps true, and what follows from that. None of this is compiled.

part of tree

pub spec fn Tree.is_valid(self) -> Bool {
  @is_consistent() and every id: NodeId { @is_up_to_date(id) }
}

// What holds even partway through a change, before the queues above it have been updated.
spec fn Tree.is_consistent(self) -> Bool {
  @is_linked() and @holds_every_timer() and @holds_every_ticket() and @holds_nothing_else()
}

// The clocks, their parents and their dials are those of `shape`.
spec fn Tree.is_linked(self) -> Bool {
  @shape.root == @root
    and (every id: NodeId { @clocks.has(id) == @shape.has(id) })
    and (every id: NodeId { @children.owner_of(id) == @shape.link(id)?.parent })
    and every id: NodeId {
      if @shape.link(id) is some(link) { @clocks.get(id) is some(node) and node.dial == link.dial }
    }
}

// Each timer has its own deadline in its clock's queue.
spec fn Tree.holds_every_timer(self) -> Bool {
  every serial: Int {
    if @alarms.get(serial) is some(alarm) {
      @held(alarm.clock, alarm.ticket) == Deadline { due: alarm.due, serial }
        and @senders.get((alarm.clock, alarm.ticket)) is none
    }
  }
}

// Each clock with a ticket has its own deadline in its parent's queue.
spec fn Tree.holds_every_ticket(self) -> Bool {
  every id: NodeId {
    if @ticket(id) is some(ticket) {
      @shape.link(id) is some(link)
        and @held(link.parent, ticket) is not none
        and @senders.get((link.parent, ticket)) == id
    }
  }
}

// Every deadline is one of those two kinds.
spec fn Tree.holds_nothing_else(self) -> Bool {
  every id: NodeId {
    every ticket: Ticket {
      if @held(id, ticket) is some(deadline) {
        if @senders.get((id, ticket)) is some(child) {
          @shape.link(child)?.parent == id and @ticket(child) == ticket
        } else {
          @alarms.get(deadline.serial) == Alarm { clock: id, ticket, due: deadline.due }
        }
      }
    }
  }
}

// Whether a clock's deadline in its parent's queue stands for the first in its own.
spec fn Tree.is_up_to_date(self, id: NodeId) -> Bool {
  link = @shape.link(id) else return true
  sent = if @ticket(id) is some(ticket) { @held(link.parent, ticket) } else { none }
  stands_for(sent, @front(id), link.dial)
}

// Whether `sent` is `first` in the parent's time, or is none because the clock has nothing coming.
spec fn stands_for(sent: Deadline?, first: Deadline?, dial: Dial) -> Bool {
  opaque

  if first is some(own) and dial.rate().top > 0 {
    sent is some(deadline)
      and deadline.serial == own.serial
      and dial.shows(deadline.due.value()).equals(own.due.value())
  } else {
    sent is none
  }
}

spec fn Tree.held(self, id: NodeId, ticket: Ticket) -> Deadline? {
  (try @clocks.get(id)).queue.held(ticket)
}

spec fn Tree.front(self, id: NodeId) -> Deadline? { (try @clocks.get(id)).queue.front() }

spec fn Tree.ticket(self, id: NodeId) -> Ticket? { (try @clocks.get(id)).ticket }

spec fn Tree.means_the_same_as(self, other: Tree) -> Bool {
  identical(@shape, other.shape) and identical(@alarms, other.alarms)
}

// Whether this timer is waiting on `top`, or on a clock beneath it.
pub spec fn Tree.has_timer_within(self, serial: Int, top: NodeId) -> Bool {
  @alarms.get(serial) is some(alarm) and @shape.is_within(alarm.clock, top)
}

// Whether the queues at and beneath `top` only name timers that are there.
spec fn Tree.queues_are_within(self, top: NodeId) -> Bool {
  every id: NodeId {
    every ticket: Ticket {
      if @shape.is_within(id, top) and @held(id, ticket) is some(deadline) {
        @has_timer_within(deadline.serial, top)
      }
    }
  }
}

proof fn queues_stay_within(tree: Tree, top: NodeId) {
  require tree.is_valid()

  claim tree.queues_are_within(top)

  prove every id: NodeId {
    every ticket: Ticket {
      if tree.shape.is_within(id, top) and tree.held(id, ticket) is some(deadline) {
        tree.has_timer_within(deadline.serial, top)
      }
    }
  } by {
    stays_within(tree, top, id, ticket)
  }
}

proof fn stays_within(tree: Tree, top: NodeId, id: NodeId, ticket: Ticket) {
  require tree.is_valid()
  decreases tree.shape.highest_rank() - tree.shape.rank(id)

  claim if tree.shape.is_within(id, top) and tree.held(id, ticket) is some(deadline) {
    tree.has_timer_within(deadline.serial, top)
  }

  if tree.held(id, ticket) is not none and tree.senders.get((id, ticket)) is some(child) {
    prove tree.is_up_to_date(child)
    if tree.clocks.get(child) is some(node) and node.queue.entries.first() is some(entry) {
      prove tree.held(child, entry.ticket) == entry.deadline
      stays_within(tree, top, child, entry.ticket)
    }
  }
}

proof fn none_is_left(shape: Shape, top: NodeId, clocks: IdMap<Node>, id: NodeId) {
  require shape.is_within(id, top), not clocks.has(top)
  require every other: NodeId {
    if shape.is_within(other, top) and clocks.has(other) and shape.link(other) is some(link) {
      clocks.has(link.parent)
    }
  }

  decreases shape.rank(id)

  claim not clocks.has(id)

  if id != top and shape.link(id) is some(link) { none_is_left(shape, top, clocks, link.parent) }
}
