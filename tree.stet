// The clocks and their queues of deadlines. It knows a timer only by its serial number.
//
// Each clock has a queue of deadlines, in its own time: one for each of its timers, and one for the
// first timer beneath each running child. So the root's queue begins with the next timer of all,
// and a change to a clock only touches the queues above it, however much is beneath it.
//
// Its functions are `internal`, since every importer would have to prove a `pub` one's
// `proved require` again.

part proofs/tree

import idmap { Groups, Id, IdMap }
import ./core/dial { Dial, shows_alike, shows_in_order }
import ./core/fraction { Fraction, compares_alike, order_is_transitive }
import ./core/queue { Deadline, Queue, Ticket, front_is_first }
import ./core/shape { Link, Shape, reads_in_order }
import ./core/units { Speed, Time }
import ./refusals { Damage }

// `ticket` is for this clock's deadline in its parent's queue, if it has one there.
pub type Node { dial: Dial, queue: Queue = Queue(), ticket: Ticket? = none }

pub type NodeId = Id<Node>

// What claims know of a timer: where its own Deadline is queued, and that deadline's reading and
// turn. It isn't stored.
pub data Alarm { clock: NodeId, ticket: Ticket, due: Time, turn: Int }

// Puts the timers of clocks that are being removed in order. It sorts by turn, which comes first.
data SortKey is Ordered { turn: Int, serial: Int }

// The root reads real time. The claims are about `shape` and `alarms`, and `is_valid` ties those to
// the rest.
pub type Tree {
  pub readonly root: NodeId,
  clocks: IdMap<Node>,
  children: Groups<Node, Node>,
  pub readonly shape: ProofOnly<Shape>,
  // The timers, by serial number.
  pub readonly alarms: ProofOnly<SpecMap<Int, Alarm>> = proof_only(SpecMap<Int, Alarm>()),
  // For a deadline that's in a queue on behalf of a child, which child that is.
  senders: ProofOnly<SpecMap<(NodeId, Ticket), NodeId>> =
    proof_only(SpecMap<(NodeId, Ticket), NodeId>()),
}

internal fn Tree.new() -> Tree {
  claim result.is_valid()
  claim every id: NodeId { result.shape.has(id) == (id == result.root) }
  claim every serial: Int { result.alarms.get(serial) is none }

  zero = Time.of(0s)
  var clocks = IdMap<Node>.new()
  root = clocks.add(Node { dial: Dial(zero, zero, Speed.of(1), is_paused: false) })
  Tree { root, clocks, children: Groups.new(), shape: proof_only(Shape.new(root)) }
}

internal fn Tree.nodes(self) -> List<NodeId> {
  proved require @is_valid()

  claim every id: NodeId { result.has(id) == @shape.has(id) }

  @clocks.ids()
}

internal fn Tree.parent(self, id: NodeId) -> NodeId? {
  proved require @is_valid()

  claim result == @shape.link(id)?.parent

  @children.owner_of(id)
}

internal fn Tree.dial(self, id: NodeId) -> read Dial {
  proved require @is_valid(), @shape.has(id)

  claim if @shape.link(id) is some(link) { result == link.dial }
  claim if id == @root { result.speed.is_normal() and not result.is_paused }

  @clocks.at(id).dial
}

// Returns what a clock reads at the real time `now`.
internal fn Tree.reading(self, id: NodeId, now: Time) -> Time {
  proved require @is_valid(), @shape.has(id)

  claim result.value().equals(@shape.reading(id, now.value()))

  path = @path_up(id)
  var reading = now
  for at, step in reverse path {
    invariant reading.value().equals(@shape.reading(path.get(at) else @root, now.value()))

    spec above = reading.value()
    dial = @clocks.at(step).dial
    reading = dial.reading_at(reading)
    spec exact = @shape.reading(@shape.link(step)?.parent else @root, now.value())
    proof shows_alike(dial, above, exact, reading.value())
  }

  reading
}

internal fn Tree.is_running(self, id: NodeId) -> Bool {
  proved require @is_valid(), @shape.has(id)

  claim result == @shape.is_running(id)

  @path_up(id).all(step => @clocks.at(step).dial.is_running())
}

// Whether a clock is `top` or is beneath it. `top` isn't the root.
internal fn Tree.is_within(self, id: NodeId, top: NodeId) -> Bool {
  proved require @is_valid(), @shape.has(id), top != @root

  claim result == @shape.is_within(id, top)

  @path_up(id).has(top)
}

// Returns the next timer of all, and when it's due in real time.
internal fn Tree.first(self) -> read Deadline? {
  proved require @is_valid()

  claim result == @next()
  claim if result is some(first) {
    @is_due_at(first.serial, first.due.value()) and @turn(first.serial) == first.turn
  }

  claim every serial: Int {
    if @is_coming(serial) { result is some(first) and @is_no_sooner_than(serial, first) }
  }

  proof first_is_next(self)
  @clocks.at(@root).queue.first()
}

// Returns a timer's deadline on its own clock.
internal fn Tree.deadline(
  self,
  serial: ProofOnly<Int>,
  clock: NodeId,
  ticket: Ticket,
) -> read Deadline {
  proved require @is_valid(), @has_timer_at(serial, clock, ticket)

  claim @alarms.get(serial)?.due == result.due

  @clocks.at(clock).queue.get(ticket)
}

// Says if any clock reads less than zero, or is past one of its timers, at the real time `now`.
internal fn Tree.damage_at(self, now: Time) -> Damage? {
  proved require @is_valid()

  claim if result is none { @has_none_overdue(now.value()) }

  // If parents were added before their children, each reading takes one step, however deep it is.
  // Readings can be long, so a parent's is only kept until its last child has used it.
  var kept = Map<NodeId, Time>()
  ids = @clocks.ids()
  for id in ids {
    // Whatever is kept is right, so the order of the clocks only affects the speed.
    invariant @has_readings(kept, now)

    reading = @reading_with(kept, id, now)
    if reading.compare(0s) < 0 { return :negative_reading }
    if @clocks.at(id).queue.first() is some(first) and first.due.compare(reading) < 0 {
      return :overdue_timer
    }

    proof first_speaks_for_all(self, id, reading.value(), now.value())
    if @children.owner_of(id) is some(parent) and @children.members_of(parent).last() == id {
      kept.swap_remove(parent)
    }

    if not @children.members_of(id).is_empty() { kept[id] = reading }
  }

  proof no_clock_has_one_overdue(self, ids, now.value())
  none
}

// Returns what `reading` does, in one step if `kept` has the parent's reading.
fn Tree.reading_with(self, kept: Map<NodeId, Time>, id: NodeId, now: Time) -> Time {
  proved require @is_valid(), @shape.has(id), @has_readings(kept, now)

  claim result.value().equals(@shape.reading(id, now.value()))

  if @children.owner_of(id) is some(parent) and kept.get(parent) is some(above) {
    dial = @clocks.at(id).dial
    reading = dial.reading_at(above)
    proof shows_alike(dial, above.value(), @shape.reading(parent, now.value()), reading.value())
    return reading
  }

  @reading(id, now)
}

internal fn Tree.add(edit self, parent: NodeId, take dial: Dial) -> NodeId {
  proved require @is_valid(), @shape.has(parent)

  claim @is_valid(), not (old @shape).has(result)
  claim @shape.is_relinked(old @shape, result, Link { parent, dial })
  claim identical(@alarms, old @alarms)

  spec link = Link { parent, dial }
  id = @clocks.add(Node { dial })
  @shape = proof_only(@shape.with_link(id, link))
  @children.put(parent, id)
  id
}

internal fn Tree.set_dial(edit self, id: NodeId, take dial: Dial) {
  proved require @is_valid(), @shape.link(id) is not none

  claim @is_valid()
  claim (old @shape).link(id) is some(link)
    and @shape.is_relinked(old @shape, id, Link { parent: link.parent, dial })
  claim identical(@alarms, old @alarms)

  @shape =
    proof_only(@shape.with_link(id, Link { parent: @shape.link(id)?.parent else @root, dial }))
  @clocks.at(id).dial = dial
  @update_above(id)
}

internal fn Tree.move(edit self, id: NodeId, parent: NodeId, take dial: Dial) {
  proved require @is_valid(), @shape.link(id) is not none
  proved require @shape.has(parent), not @shape.is_within(parent, id)

  claim @is_valid(), @shape.is_relinked(old @shape, id, Link { parent, dial })
  claim identical(@alarms, old @alarms)

  former_parent = @withdraw(id)
  spec before = self
  @shape = proof_only(@shape.with_link(id, Link { parent, dial }))
  @clocks.at(id).dial = dial
  @children.put(parent, id)
  prove @matches_shape()
  prove every other: NodeId {
    @ticket(other) == before.ticket(other) and @front(other) == before.front(other)
  }

  prove every other: NodeId {
    every ticket: Ticket { @held(other, ticket) == before.held(other, ticket) }
  }

  @update_above(former_parent)
  @update_above(id)
}

// Removes a clock and all that's beneath it. Returns those clocks, and their timers by turn.
internal fn Tree.remove(edit self, top: NodeId) -> (List<NodeId>, List<Int>) {
  proved require @is_valid(), @has_distinct_turns(), @shape.link(top) is not none

  claim @is_valid(), @shape.is_pruned(old @shape, top)
  claim every id: NodeId { result.0.has(id) == (old @shape).is_within(id, top) }
  claim every serial: Int {
    result.1.has(serial) == (old self).has_timer_within(serial, top)
  }

  claim every serial: Int {
    @alarms.get(serial) == if result.1.has(serial) { none } else { (old @alarms).get(serial) }
  }

  claim (old self).are_in_turn(result.1)

  proof queues_stay_within(self, top)
  parent = @withdraw(top)
  (removed, queued) = @prune(top)
  @update_above(parent)

  // The first timer beneath a clock is in its parent's queue too.
  var timers = queued
  timers.sort()
  timers.dedup()
  (removed, timers.map(timer => timer.serial))
}

internal fn Tree.add_timer(edit self, clock: NodeId, take deadline: Deadline) -> Ticket {
  proved require @is_valid(), @shape.has(clock), @alarms.get(deadline.serial) is none

  claim @is_valid(), identical(@shape, old @shape)
  claim identical(@alarms, (old @alarms).with_entry(deadline.serial, Alarm {
    clock,
    ticket: result,
    due: deadline.due,
    turn: deadline.turn,
  }))

  spec added = deadline
  ticket = @clocks.at(clock).queue.add(deadline)
  @alarms = proof_only(
    @alarms.with_entry(added.serial, Alarm { clock, ticket, due: added.due, turn: added.turn })
  )
  @senders = proof_only(@senders.without((clock, ticket)))
  @update_above(clock)
  ticket
}

// Gives a waiting timer a new deadline on the same clock.
internal fn Tree.change_timer(edit self, clock: NodeId, ticket: Ticket, take deadline: Deadline) {
  proved require @is_valid(), @has_timer_at(deadline.serial, clock, ticket)

  spec changed = Alarm { clock, ticket, due: (old deadline).due, turn: (old deadline).turn }

  claim @is_valid(), identical(@shape, old @shape)
  claim identical(@alarms, (old @alarms).with_entry(deadline.serial, changed))

  @alarms = proof_only(@alarms.with_entry(deadline.serial, changed))
  @clocks.at(clock).queue.change(ticket, deadline)
  @update_above(clock)
}

// Returns the reading that it was set for.
internal fn Tree.remove_timer(
  edit self,
  serial: ProofOnly<Int>,
  clock: NodeId,
  ticket: Ticket,
) -> Time {
  proved require @is_valid(), @has_timer_at(serial, clock, ticket)

  claim @is_valid(), identical(@shape, old @shape)
  claim identical(@alarms, (old @alarms).without(serial)), (old @alarms).get(serial)?.due == result

  deadline = @clocks.at(clock).queue.remove(ticket)
  @alarms = proof_only(@alarms.without(serial))
  @update_above(clock)
  deadline.due
}

// Takes a clock's deadline out of its parent's queue, and returns the parent.
fn Tree.withdraw(edit self, id: NodeId) -> NodeId {
  proved require @is_valid(), @shape.link(id) is not none

  claim @is_consistent(), @means_the_same_as(old self), @shape.link(id)?.parent == result
  claim @ticket(id) is none
  claim every other: NodeId { other == id or other == result or @is_up_to_date(other) }
  claim every other: NodeId {
    every ticket: Ticket {
      other == result or @held(other, ticket) == (old self).held(other, ticket)
    }
  }

  parent = @children.owner_of(id) else never
  if @clocks.at(id).ticket.take() is some(ticket) { _ = @clocks.at(parent).queue.remove(ticket) }
  parent
}

// Drops a clock and all that's beneath it. Returns them, and a key for each deadline in their
// queues.
fn Tree.prune(edit self, top: NodeId) -> (List<NodeId>, List<SortKey>) {
  proved require @is_consistent(), @shape.link(top) is not none
  proved require @ticket(top) is none, @queues_are_within(top)

  claim @is_consistent(), @shape.is_pruned(old @shape, top)
  claim every id: NodeId {
    if (old self).is_up_to_date(id) { @is_up_to_date(id) }
  }

  claim every id: NodeId { result.0.has(id) == (old @shape).is_within(id, top) }
  claim every timer in result.1 { (old self).has_turn_within(timer.turn, timer.serial, top) }
  claim every serial: Int {
    if (old @alarms).get(serial) is some(alarm) and (old @shape).is_within(alarm.clock, top) {
      result.1.has(SortKey { turn: alarm.turn, serial }) and @alarms.get(serial) is none
    } else {
      @alarms.get(serial) == (old @alarms).get(serial)
    }
  }

  _ = @children.remove_member(top)
  var doomed: List<NodeId> = [top], removed = List<NodeId>(), timers = List<SortKey>()
  while doomed.pop() is some(id) {
    // A clock beneath `top` is gone, is doomed or still hangs from its parent. No other is touched.
    invariant every other in doomed { @shape.is_within(other, top) }
    invariant every other: NodeId {
      if @shape.is_within(other, top) {
        if @children.owner_of(other) is some(parent) {
          other != top
            and @shape.link(other)?.parent == parent
            and @clocks.has(parent)
            and @clocks.has(other)
        } else {
          doomed.has(other) or not @clocks.has(other)
        }
      } else {
        identical(@clocks.get(other), (old @clocks).get(other))
          and @children.owner_of(other) == (old @children).owner_of(other)
      }
    }

    // No clock is doomed twice, so each is still there when its turn comes.
    invariant every other in doomed { @children.owner_of(other) is none and @clocks.has(other) }
    invariant every j in 0..doomed.size {
      every i in 0..j { doomed[i] != doomed[j] }
    }

    invariant every other: NodeId {
      not @clocks.has(other) or identical(@clocks.get(other), (old @clocks).get(other))
    }

    invariant every other: NodeId {
      removed.has(other) == (@shape.is_within(other, top) and not @clocks.has(other))
    }

    // `timers` has only timers from beneath `top`, and all those of the clocks that are gone.
    invariant every timer in timers { (old self).has_turn_within(timer.turn, timer.serial, top) }
    invariant every serial: Int {
      if @alarms.get(serial) is some(alarm) and not @clocks.has(alarm.clock) {
        timers.has(SortKey { turn: alarm.turn, serial })
      }
    }

    doomed.append(@children.remove_owner(id))
    node = @clocks.remove(id) else never
    removed.push(id)
    spec listed = timers
    for at, entry in node.queue.entries {
      invariant every timer in listed { timers.has(timer) }
      invariant every done in 0..at {
        deadline = node.queue.entries[done].deadline
        timers.has(SortKey { turn: deadline.turn, serial: deadline.serial })
      }

      prove (old self).held(id, entry.ticket) == entry.deadline
      timers.push(SortKey { turn: entry.deadline.turn, serial: entry.deadline.serial })
    }
  }

  prove every id: NodeId {
    if @shape.is_within(id, top) { not @clocks.has(id) }
  } by {
    none_is_left(@shape, top, @clocks, id)
  }

  @alarms = proof_only(@alarms.filter((_, alarm) => not @shape.is_within(alarm.clock, top)))
  @shape = proof_only(@shape.without(top))
  (removed, timers)
}

// Brings the queues above a clock up to date, after a change to its dial or its queue.
fn Tree.update_above(edit self, start: NodeId) {
  proved require @is_consistent()

  claim @is_consistent(), @means_the_same_as(old self)
  claim every id: NodeId {
    if id == start or (old self).is_up_to_date(id) { @is_up_to_date(id) }
  }

  var id = start
  while @children.owner_of(id) is some(parent) {
    decreases @shape.rank(id)

    // Each step leaves the tree whole, and may put only the parent out of date.
    invariant @is_consistent() and @means_the_same_as(old self)
    invariant every other: NodeId {
      if other == start or (old self).is_up_to_date(other) { other == id or @is_up_to_date(other) }
    }

    if not @update_parent(id, parent) { return }
    id = parent
  }
}

// Brings a clock's deadline in its parent's queue up to date. Returns false if it already was.
fn Tree.update_parent(edit self, id: NodeId, parent: NodeId) -> Bool {
  proved require @is_consistent(), @shape.link(id)?.parent == parent

  claim @is_consistent(), @means_the_same_as(old self), @is_up_to_date(id)
  claim every other: NodeId {
    if (old self).is_up_to_date(other) { @is_up_to_date(other) or (result and other == parent) }
  }

  deadline = @clocks.at(id).deadline_for_parent()
  ticket = @clocks.at(id).ticket
  edit queue = @clocks.at(parent).queue
  match (ticket, deadline) {
    (none, none) => return false
    (none, some(added)) => {
      new_ticket = queue.add(added)
      @clocks.at(id).ticket = new_ticket
      @senders = proof_only(@senders.with_entry((parent, new_ticket), id))
    }
    (some(held), some(changed)) => {
      if queue.get(held) == changed { return false }
      queue.change(held, changed)
    }
    (some(held), none) => {
      _ = queue.remove(held)
      @clocks.at(id).ticket = none
    }
  }

  true
}

// Returns the first deadline at or beneath this clock, in its parent's time. A clock that isn't
// running has none, which is how it stops every timer beneath it.
fn Node.deadline_for_parent(self) -> Deadline? {
  claim stands_for(result, @queue.front(), @dial)

  first = try @queue.first()
  Deadline { due: try @dial.parent_at(first.due), turn: first.turn, serial: first.serial }
}

// Lists a clock and the clocks above it, leaving out the root.
fn Tree.path_up(self, start: NodeId) -> List<NodeId> {
  proved require @matches_shape(), @shape.has(start)

  claim @shape.is_path(result, start, @root)
  claim every top: NodeId {
    top == @root or result.has(top) == @shape.is_within(start, top)
  }

  claim @shape.is_running(start)
    == every step in result { @shape.link(step) is some(link) and link.dial.rate().top > 0 }

  var path = List<NodeId>(), id = start
  while @children.owner_of(id) is some(parent) {
    decreases @shape.rank(id)
    invariant @shape.has(id) and @shape.is_path(path, start, id)
    invariant every top: NodeId {
      @shape.is_within(start, top) == (path.has(top) or @shape.is_within(id, top))
    }

    invariant @shape.is_running(start)
      == (@shape.is_running(id)
        and every step in path { @shape.link(step) is some(link) and link.dial.rate().top > 0 })

    path.push(id)
    id = parent
  }

  path
}
