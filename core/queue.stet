// A priority queue of deadlines, any of which can be changed or removed while it waits.

import ./units { Time }

// A timer, by its serial number, and when it's due on the clock that owns the queue. `turn` is its
// place in the order that the timers were set or last restarted.
pub data Deadline { due: Time, turn: Int, serial: Int }

// Of two timers that are due together, the one with the earlier turn comes first.
fn Deadline.is_before(self, other: Deadline) -> Bool {
  claim result == precedes(self, other)

  order = @due.compare(other.due)
  order < 0 or (order == 0 and @turn < other.turn)
}

// Refers to a deadline until it's removed. The number is then given out again.
pub type Ticket = Size

pub data Entry { deadline: Deadline, ticket: Ticket }

// A binary heap. `positions` says where each ticket's entry is, and `spare` has the unused tickets.
pub type Queue { pub readonly entries: List<Entry>, positions: List<Size>, spare: List<Ticket> }
  claim is_in_order(@entries)
  claim is_indexed(@entries, @positions)
  claim every ticket in @spare {
    ticket < @positions.size and held(@entries, @positions, ticket) is none
  }
  claim every i in 0..@spare.size {
    every j in 0..i { @spare[i] != @spare[j] }
  }

pub fn Queue.new() -> Queue { Queue { entries: [], positions: [], spare: [] } }

pub fn Queue.first(self) -> read Deadline? {
  claim result == @front()
  claim (result is none) == @entries.is_empty()
  claim if result is some(first) {
    @held(@entries[0].ticket) == first
      and every entry in @entries { not precedes(entry.deadline, first) }
  }

  prove every at in 0..@entries.size {
    not precedes(@entries[at].deadline, @entries[0].deadline)
  } by {
    top_is_first(@entries, at)
  }

  @entries.first()?.deadline
}

pub fn Queue.get(self, ticket: Ticket) -> read Deadline {
  require @has(ticket)

  claim @held(ticket) == result

  @entries[@positions[ticket]].deadline
}

pub fn Queue.add(edit self, take deadline: Deadline) -> Ticket {
  claim (old self).held(result) is none and @held(result) == old deadline
  claim every other: Ticket { other == result or @held(other) == (old self).held(other) }

  ticket = @spare.pop() else @positions.size
  if ticket == @positions.size { @positions.push(0) }
  @positions[ticket] = @entries.size
  @entries.push(Entry { deadline, ticket })
  settle(edit @entries, edit @positions, @entries.size - 1)
  ticket
}

pub fn Queue.change(edit self, ticket: Ticket, take deadline: Deadline) {
  require @has(ticket)

  claim @held(ticket) == old deadline
  claim every other: Ticket { other == ticket or @held(other) == (old self).held(other) }

  at = @positions[ticket]
  @entries[at].deadline = deadline
  settle(edit @entries, edit @positions, at)
}

pub fn Queue.remove(edit self, ticket: Ticket) -> Deadline {
  require @has(ticket)

  claim (old self).held(ticket) == result and @held(ticket) is none
  claim every other: Ticket { other == ticket or @held(other) == (old self).held(other) }

  at = @positions[ticket]
  exchange(edit @entries, edit @positions, at, @entries.size - 1)
  entry = @entries.pop() else never
  @spare.push(ticket)
  if at < @entries.size { settle(edit @entries, edit @positions, at) }
  entry.deadline
}

fn Queue.has(self, ticket: Ticket) -> Bool {
  @positions.get(ticket) is some(at) and @entries.get(at)?.ticket == ticket
}

// Moves the one entry that may be out of order up or down to its place.
fn settle(edit entries: [Entry], edit positions: [Size], start: Size) {
  proved require start < entries.size,
    is_indexed(entries, positions),
    is_in_order_around(entries, start)

  claim is_in_order(entries), is_indexed(entries, positions)
  claim every ticket: Ticket {
    held(entries, positions, ticket) == held(old entries, old positions, ticket)
  }

  var at = start
  while at > 0 and entries[at].deadline.is_before(entries[(at - 1) / 2].deadline) {
    invariant at < entries.size
      and is_indexed(entries, positions)
      and is_in_order_around(entries, at)

    // Entries move, but each ticket still finds its own deadline.
    invariant every ticket: Ticket {
      held(entries, positions, ticket) == held(old entries, old positions, ticket)
    }

    exchange(edit entries, edit positions, at, (at - 1) / 2)
    at = (at - 1) / 2
  }

  while 2 * at + 1 < entries.size {
    invariant at < entries.size
      and is_indexed(entries, positions)
      and is_in_order_around(entries, at)
    invariant at == 0 or not precedes(entries[at].deadline, entries[(at - 1) / 2].deadline)

    var child = 2 * at + 1
    if child + 1 < entries.size and entries[child + 1].deadline.is_before(entries[child].deadline) {
      child += 1
    }

    if not entries[child].deadline.is_before(entries[at].deadline) { break }
    exchange(edit entries, edit positions, at, child)
    at = child
  }
}

fn exchange(edit entries: [Entry], edit positions: [Size], a: Size, b: Size) {
  proved require a < entries.size, b < entries.size, is_indexed(entries, positions)

  claim is_indexed(entries, positions)
  claim entries[a] == (old entries)[b] and entries[b] == (old entries)[a]
  claim every at in 0..entries.size { at == a or at == b or entries[at] == (old entries)[at] }
  claim every ticket: Ticket {
    held(entries, positions, ticket) == held(old entries, old positions, ticket)
  }

  entries.swap(a, b)
  positions[entries[a].ticket] = a
  positions[entries[b].ticket] = b
}

// The claims above are written in terms of these definitions, which are never compiled.

spec fn precedes(a: Deadline, b: Deadline) -> Bool {
  a.due.value().is_below(b.due.value()) or (a.due.value().equals(b.due.value()) and a.turn < b.turn)
}

// The deadline that a ticket refers to, if it's in use.
spec fn held(entries: [Entry], positions: [Size], ticket: Ticket) -> Deadline? {
  entry = try entries.get(try positions.get(ticket))
  if entry.ticket == ticket { entry.deadline } else { none }
}

pub spec fn Queue.held(self, ticket: Ticket) -> Deadline? { held(@entries, @positions, ticket) }

pub spec fn Queue.front(self) -> Deadline? { @entries.first()?.deadline }

spec fn is_indexed(entries: [Entry], positions: [Size]) -> Bool {
  every at, entry in entries {
    entry.ticket < positions.size and positions[entry.ticket] == at
  }
}

// No entry comes before its parent in the heap.
spec fn is_in_order(entries: [Entry]) -> Bool {
  every at in 1..entries.size {
    not precedes(entries[at].deadline, entries[(at - 1) / 2].deadline)
  }
}

// The heap would be in order if the entry at `gap` were skipped over.
spec fn is_in_order_around(entries: [Entry], gap: Int) -> Bool {
  every at in 1..entries.size {
    parent = (at - 1) / 2
    if parent == gap {
      gap == 0 or not precedes(entries[at].deadline, entries[(gap - 1) / 2].deadline)
    } else {
      at == gap or not precedes(entries[at].deadline, entries[parent].deadline)
    }
  }
}

proof fn order_is_strict(a: Deadline, b: Deadline) {
  about precedes(a, b)

  claim not (precedes(a, b) and precedes(b, a))
}

proof fn order_is_linear(a: Deadline, b: Deadline, c: Deadline) {
  about precedes(a, c), precedes(a, b)

  claim if precedes(a, c) { precedes(a, b) or precedes(b, c) }
}

proof fn top_is_first(entries: [Entry], at: Size) {
  require is_in_order(entries), at < entries.size

  claim not precedes(entries[at].deadline, entries[0].deadline)

  if at > 0 { top_is_first(entries, (at - 1) / 2) }
}

pub proof fn front_is_first(queue: Queue, ticket: Ticket) {
  claim if queue.held(ticket) is some(deadline) {
    queue.front() is some(first) and not precedes(deadline, first)
  }

  if queue.held(ticket) is not none { top_is_first(queue.entries, queue.positions[ticket]) }
}
