// The clocks and their queues of deadlines. It knows a timer only by its serial number.
//
// Each clock has a queue of deadlines, in its own time: one for each of its timers, and one for the
// first timer beneath each running child. So the root's queue begins with the next timer of all,
// and a change to a clock only touches the queues above it, however much is beneath it.

import idmap { Groups, Id, IdMap }
import ./dial { Dial }
import ./queue { Deadline, Queue, Ticket }
import ./units { Speed, Time }

// `ticket` is for this clock's deadline in its parent's queue, if it has one there.
pub type Node { dial: Dial, queue: Queue = Queue(), ticket: Ticket? = none }

pub type NodeId = Id<Node>

// The root reads real time.
pub type Tree { pub readonly root: NodeId, clocks: IdMap<Node>, children: Groups<Node, Node> }

pub fn Tree.new() -> Tree {
  zero = Time.of(0s)
  var clocks = IdMap<Node>.new()
  root = clocks.add(Node { dial: Dial(zero, zero, Speed.of(1), is_paused: false) })
  Tree { root, clocks, children: Groups.new() }
}

pub fn Tree.has(self, id: NodeId) -> Bool { @clocks.has(id) }

pub fn Tree.parent(self, id: NodeId) -> NodeId? { @children.owner_of(id) }

pub fn Tree.dial(self, id: NodeId) -> read Dial { @clocks.at(id).dial }

// Returns what a clock reads at the real time `now`.
pub fn Tree.reading(self, id: NodeId, now: Time) -> Time {
  var reading = now
  for step in reverse @path_up(id) { reading = @clocks.at(step).dial.reading_at(reading) }
  reading
}

pub fn Tree.is_running(self, id: NodeId) -> Bool {
  @path_up(id).all(step => @clocks.at(step).dial.is_running())
}

// Whether a clock is `top` or is beneath it. `top` isn't the root.
pub fn Tree.is_within(self, id: NodeId, top: NodeId) -> Bool { @path_up(id).has(top) }

// Returns the next timer of all, and when it's due in real time.
pub fn Tree.first(self) -> read Deadline? { @clocks.at(@root).queue.first() }

// Returns when a timer is due on its own clock.
pub fn Tree.due(self, clock: NodeId, ticket: Ticket) -> read Time {
  @clocks.at(clock).queue.get(ticket).due
}

pub fn Tree.add(edit self, parent: NodeId, take dial: Dial) -> NodeId {
  id = @clocks.add(Node { dial })
  @children.put(parent, id)
  id
}

pub fn Tree.set_dial(edit self, id: NodeId, take dial: Dial) {
  @clocks.at(id).dial = dial
  @update_above(id)
}

pub fn Tree.move(edit self, id: NodeId, parent: NodeId, take dial: Dial) {
  @detach(id)
  @clocks.at(id).dial = dial
  @children.put(parent, id)
  @update_above(id)
}

// Removes a clock and all that's beneath it. Returns the timers that were there, in order.
pub fn Tree.remove(edit self, top: NodeId) -> List<Int> {
  @detach(top)
  var doomed: List<NodeId> = [top], serials = List<Int>()
  while doomed.pop() is some(id) {
    doomed.append(@children.remove_owner(id))
    node = @clocks.remove(id) else panic("a clock in the tree exists")
    for entry in node.queue.entries { serials.push(entry.deadline.serial) }
  }

  // The first timer beneath a clock is in its parent's queue too.
  serials.sort()
  serials.dedup()
  serials
}

pub fn Tree.add_timer(edit self, clock: NodeId, take deadline: Deadline) -> Ticket {
  ticket = @clocks.at(clock).queue.add(deadline)
  @update_above(clock)
  ticket
}

pub fn Tree.remove_timer(edit self, clock: NodeId, ticket: Ticket) -> Deadline {
  deadline = @clocks.at(clock).queue.remove(ticket)
  @update_above(clock)
  deadline
}

// Takes a clock out of the tree, and its deadline out of the queues above it.
fn Tree.detach(edit self, id: NodeId) {
  parent = @children.remove_member(id) else panic("only the root has no parent")
  ticket = @clocks.at(id).ticket.take() else return
  _ = @clocks.at(parent).queue.remove(ticket)
  @update_above(parent)
}

// Brings the queues above a clock up to date, after a change to its dial or its queue.
fn Tree.update_above(edit self, start: NodeId) {
  var id = start
  while @children.owner_of(id) is some(parent) {
    deadline = @clocks.at(id).deadline_for_parent()
    ticket = @clocks.at(id).ticket
    edit queue = @clocks.at(parent).queue
    match (ticket, deadline) {
      (none, none) => return
      (none, some(added)) => {
        new_ticket = queue.add(added)
        @clocks.at(id).ticket = new_ticket
      }
      (some(held), some(changed)) => {
        if queue.get(held) == changed { return }
        queue.change(held, changed)
      }
      (some(held), none) => {
        _ = queue.remove(held)
        @clocks.at(id).ticket = none
      }
    }

    id = parent
  }
}

// Returns the first deadline at or beneath this clock, in its parent's time. A clock that isn't
// running has none, which is how it holds back every timer beneath it.
fn Node.deadline_for_parent(self) -> Deadline? {
  first = try @queue.first()
  Deadline { due: try @dial.parent_at(first.due), serial: first.serial }
}

// Lists a clock and the clocks above it, leaving out the root.
fn Tree.path_up(self, start: NodeId) -> List<NodeId> {
  var path = List<NodeId>(), id = start
  while @children.owner_of(id) is some(parent) {
    path.push(id)
    id = parent
  }

  path
}
