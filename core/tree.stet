// The clocks and their queues of deadlines. It knows a timer only by its serial number.
//
// Each clock has a queue of deadlines, in its own time: one for each of its timers, and one for the
// first timer beneath each running child. So the root's queue begins with the next timer of all,
// and a change to a clock only touches the queues above it, however much is beneath it.

import idmap { Groups, Id, IdMap }
import ./dial { Dial, shows_alike }
import ./queue { Deadline, Queue, Ticket }
import ./shape { Link, Shape }
import ./units { Speed, Time }

// `ticket` is for this clock's deadline in its parent's queue, if it has one there.
pub type Node { dial: Dial, queue: Queue = Queue(), ticket: Ticket? = none }

pub type NodeId = Id<Node>

// The root reads real time. `shape` is what the claims are about, and `is_valid` ties it to the
// rest.
pub type Tree {
  pub readonly root: NodeId,
  clocks: IdMap<Node>,
  children: Groups<Node, Node>,
  pub readonly shape: ProofOnly<Shape>,
}

pub fn Tree.new() -> Tree {
  claim result.is_valid()
  claim every id: NodeId { result.shape.has(id) == (id == result.root) }

  zero = Time.of(0s)
  var clocks = IdMap<Node>.new()
  root = clocks.add(Node { dial: Dial(zero, zero, Speed.of(1), is_paused: false) })
  Tree { root, clocks, children: Groups.new(), shape: proof_only(Shape.new(root)) }
}

pub fn Tree.has(self, id: NodeId) -> Bool {
  proved require @is_valid()

  claim result == @shape.has(id)

  @clocks.has(id)
}

pub fn Tree.parent(self, id: NodeId) -> NodeId? {
  proved require @is_valid()

  claim result == @shape.link(id)?.parent

  @children.owner_of(id)
}

pub fn Tree.dial(self, id: NodeId) -> read Dial {
  proved require @is_valid()

  claim if @shape.link(id) is some(link) { result == link.dial }

  @clocks.at(id).dial
}

// Returns what a clock reads at the real time `now`.
pub fn Tree.reading(self, id: NodeId, now: Time) -> Time {
  proved require @is_valid(), @shape.has(id)

  claim result.value().equals(@shape.reading(id, now.value()))

  path = @path_up(id)
  var reading = now
  for at, step in reverse path {
    invariant reading.value().equals(@shape.reading(path.get(at) else @root, now.value()))

    spec above = reading.value()
    dial = @clocks.at(step).dial
    reading = dial.reading_at(reading)
    spec exact = @shape.reading(@shape.link(step)?.parent else @root, now.value())
    proof shows_alike(dial, above, exact, reading.value())
  }

  reading
}

pub fn Tree.is_running(self, id: NodeId) -> Bool {
  proved require @is_valid(), @shape.has(id)

  claim result == @shape.is_running(id)

  @path_up(id).all(step => @clocks.at(step).dial.is_running())
}

// Whether a clock is `top` or is beneath it. `top` isn't the root.
pub fn Tree.is_within(self, id: NodeId, top: NodeId) -> Bool {
  proved require @is_valid(), @shape.has(id), top != @root

  claim result == @shape.is_within(id, top)

  @path_up(id).has(top)
}

// Returns the next timer of all, and when it's due in real time.
pub fn Tree.first(self) -> read Deadline? { @clocks.at(@root).queue.first() }

// Returns when a timer is due on its own clock.
pub fn Tree.due(self, clock: NodeId, ticket: Ticket) -> read Time {
  @clocks.at(clock).queue.get(ticket).due
}

pub fn Tree.add(edit self, parent: NodeId, take dial: Dial) -> NodeId {
  proved require @is_valid(), @shape.has(parent)

  claim @is_valid(), not (old @shape).has(result)
  claim @shape.is_relinked(old @shape, result, Link { parent, dial })

  spec link = Link { parent, dial }
  id = @clocks.add(Node { dial })
  @shape = proof_only(@shape.with_link(id, link))
  @children.put(parent, id)
  id
}

pub fn Tree.set_dial(edit self, id: NodeId, take dial: Dial) {
  proved require @is_valid(), @shape.link(id) is not none

  claim @is_valid()
  claim (old @shape).link(id) is some(link)
    and @shape.is_relinked(old @shape, id, Link { parent: link.parent, dial })

  @shape =
    proof_only(@shape.with_link(id, Link { parent: @shape.link(id)?.parent else @root, dial }))
  @clocks.at(id).dial = dial
  @update_above(id)
}

pub fn Tree.move(edit self, id: NodeId, parent: NodeId, take dial: Dial) {
  proved require @is_valid(), @shape.link(id) is not none
  proved require @shape.has(parent), not @shape.is_within(parent, id)

  claim @is_valid(), @shape.is_relinked(old @shape, id, Link { parent, dial })

  former_parent = @withdraw(id)
  @shape = proof_only(@shape.with_link(id, Link { parent, dial }))
  @clocks.at(id).dial = dial
  @children.put(parent, id)
  @update_above(former_parent)
  @update_above(id)
}

// Removes a clock and all that's beneath it. Returns the timers that were there, in order.
pub fn Tree.remove(edit self, top: NodeId) -> List<Int> {
  proved require @is_valid(), @shape.link(top) is not none

  claim @is_valid(), @shape.is_pruned(old @shape, top)

  parent = @withdraw(top)
  var serials = @prune(top)
  @update_above(parent)

  // The first timer beneath a clock is in its parent's queue too.
  serials.sort()
  serials.dedup()
  serials
}

pub fn Tree.add_timer(edit self, clock: NodeId, take deadline: Deadline) -> Ticket {
  proved require @is_valid(), @shape.has(clock)

  claim @is_valid(), identical(@shape, old @shape)

  ticket = @clocks.at(clock).queue.add(deadline)
  @update_above(clock)
  ticket
}

pub fn Tree.remove_timer(edit self, clock: NodeId, ticket: Ticket) -> Deadline {
  proved require @is_valid()

  claim @is_valid(), identical(@shape, old @shape)

  deadline = @clocks.at(clock).queue.remove(ticket)
  @update_above(clock)
  deadline
}

// Takes a clock's deadline out of its parent's queue, and returns the parent.
fn Tree.withdraw(edit self, id: NodeId) -> NodeId {
  proved require @is_valid()

  claim @is_valid(), identical(@shape, old @shape), @shape.link(id)?.parent == result

  parent = @children.owner_of(id) else panic("only the root has no parent")
  if @clocks.at(id).ticket.take() is some(ticket) { _ = @clocks.at(parent).queue.remove(ticket) }
  parent
}

// Drops a clock and all that's beneath it, and returns the serial numbers in their queues.
fn Tree.prune(edit self, top: NodeId) -> List<Int> {
  proved require @is_valid(), @shape.link(top) is not none

  claim @is_valid(), @shape.is_pruned(old @shape, top)

  _ = @children.remove_member(top)
  var doomed: List<NodeId> = [top], serials = List<Int>()
  while doomed.pop() is some(id) {
    invariant every other in doomed { @shape.is_within(other, top) }
    invariant every other: NodeId {
      if @shape.is_within(other, top) {
        if @children.owner_of(other) is some(parent) {
          other != top
            and @shape.link(other)?.parent == parent
            and @clocks.has(parent)
            and @clocks.has(other)
        } else {
          doomed.has(other) or not @clocks.has(other)
        }
      } else {
        identical(@clocks.get(other), (old @clocks).get(other))
          and @children.owner_of(other) == (old @children).owner_of(other)
      }
    }

    invariant every other in doomed { @children.owner_of(other) is none }

    doomed.append(@children.remove_owner(id))
    node = @clocks.remove(id) else panic("a clock in the tree exists")
    for entry in node.queue.entries { serials.push(entry.deadline.serial) }
  }

  prove every id: NodeId {
    if @shape.is_within(id, top) { not @clocks.has(id) }
  } by {
    none_is_left(@shape, top, @clocks, id)
  }

  @shape = proof_only(@shape.without(top))
  serials
}

// Brings the queues above a clock up to date, after a change to its dial or its queue.
fn Tree.update_above(edit self, start: NodeId) {
  proved require @is_valid()

  claim @is_valid(), identical(@shape, old @shape)

  var id = start
  while @children.owner_of(id) is some(parent) {
    invariant @is_valid()

    deadline = @clocks.at(id).deadline_for_parent()
    ticket = @clocks.at(id).ticket
    edit queue = @clocks.at(parent).queue
    match (ticket, deadline) {
      (none, none) => return
      (none, some(added)) => {
        new_ticket = queue.add(added)
        @clocks.at(id).ticket = new_ticket
      }
      (some(held), some(changed)) => {
        if queue.get(held) == changed { return }
        queue.change(held, changed)
      }
      (some(held), none) => {
        _ = queue.remove(held)
        @clocks.at(id).ticket = none
      }
    }

    id = parent
  }
}

// Returns the first deadline at or beneath this clock, in its parent's time. A clock that isn't
// running has none, which is how it holds back every timer beneath it.
fn Node.deadline_for_parent(self) -> Deadline? {
  first = try @queue.first()
  Deadline { due: try @dial.parent_at(first.due), serial: first.serial }
}

// Lists a clock and the clocks above it, leaving out the root.
fn Tree.path_up(self, start: NodeId) -> List<NodeId> {
  proved require @is_valid(), @shape.has(start)

  claim @shape.is_path(result, start, @root)
  claim every top: NodeId {
    top == @root or result.has(top) == @shape.is_within(start, top)
  }

  claim @shape.is_running(start)
    == every step in result { @shape.link(step) is some(link) and link.dial.rate().top > 0 }

  var path = List<NodeId>(), id = start
  while @children.owner_of(id) is some(parent) {
    invariant @shape.has(id) and @shape.is_path(path, start, id)
    invariant every top: NodeId {
      @shape.is_within(start, top) == (path.has(top) or @shape.is_within(id, top))
    }

    invariant @shape.is_running(start)
      == (@shape.is_running(id)
        and every step in path { @shape.link(step) is some(link) and link.dial.rate().top > 0 })

    path.push(id)
    id = parent
  }

  path
}

// The clocks, their parents and their dials are those of `shape`.
pub spec fn Tree.is_valid(self) -> Bool {
  @shape.root == @root
    and (every id: NodeId { @clocks.has(id) == @shape.has(id) })
    and (every id: NodeId { @children.owner_of(id) == @shape.link(id)?.parent })
    and every id: NodeId {
      if @shape.link(id) is some(link) { @clocks.get(id) is some(node) and node.dial == link.dial }
    }
}

proof fn none_is_left(shape: Shape, top: NodeId, clocks: IdMap<Node>, id: NodeId) {
  require shape.is_within(id, top), not clocks.has(top)
  require every other: NodeId {
    if shape.is_within(other, top) and clocks.has(other) and shape.link(other) is some(link) {
      clocks.has(link.parent)
    }
  }

  decreases shape.rank(id)

  claim not clocks.has(id)

  if id != top and shape.link(id) is some(link) { none_is_left(shape, top, clocks, link.parent) }
}
