// A priority queue of deadlines, any of which can be changed or removed while it waits.

import ./units { Time }

// A timer, by its serial number, and when it's due on the clock that owns the queue.
pub data Deadline { due: Time, serial: Int }

// Of two timers that are due together, the one that was set first comes first.
fn Deadline.is_before(self, other: Deadline) -> Bool {
  order = @due.compare(other.due)
  order < 0 or (order == 0 and @serial < other.serial)
}

// Refers to a deadline until it's removed. The number is then given out again.
pub type Ticket = Size

pub data Entry { deadline: Deadline, ticket: Ticket }

// A binary heap. `positions` says where each ticket's entry is, and `spare` has the unused tickets.
pub type Queue { pub readonly entries: List<Entry>, positions: List<Size>, spare: List<Ticket> }

pub fn Queue.new() -> Queue { Queue { entries: [], positions: [], spare: [] } }

pub fn Queue.first(self) -> read Deadline? { @entries.first()?.deadline }

pub fn Queue.get(self, ticket: Ticket) -> read Deadline { @entries[@positions[ticket]].deadline }

pub fn Queue.add(edit self, take deadline: Deadline) -> Ticket {
  ticket = @spare.pop() else @positions.size
  if ticket == @positions.size { @positions.push(0) }
  @positions[ticket] = @entries.size
  @entries.push(Entry { deadline, ticket })
  @settle(@entries.size - 1)
  ticket
}

pub fn Queue.change(edit self, ticket: Ticket, take deadline: Deadline) {
  at = @positions[ticket]
  @entries[at].deadline = deadline
  @settle(at)
}

pub fn Queue.remove(edit self, ticket: Ticket) -> Deadline {
  at = @positions[ticket]
  @exchange(at, @entries.size - 1)
  entry = @entries.pop() else panic("a ticket refers to an entry")
  @spare.push(ticket)
  if at < @entries.size { @settle(at) }
  entry.deadline
}

// Moves the one entry that may be out of order up or down to its place.
fn Queue.settle(edit self, start: Size) {
  var at = start
  while at > 0 and @is_before(at, (at - 1) / 2) {
    @exchange(at, (at - 1) / 2)
    at = (at - 1) / 2
  }

  while 2 * at + 1 < @entries.size {
    left = 2 * at + 1
    child = if left + 1 < @entries.size and @is_before(left + 1, left) { left + 1 } else { left }
    if not @is_before(child, at) { break }
    @exchange(at, child)
    at = child
  }
}

fn Queue.is_before(self, a: Size, b: Size) -> Bool {
  @entries[a].deadline.is_before(@entries[b].deadline)
}

fn Queue.exchange(edit self, a: Size, b: Size) {
  @entries.swap(a, b)
  @positions[@entries[a].ticket] = a
  @positions[@entries[b].ticket] = b
}
