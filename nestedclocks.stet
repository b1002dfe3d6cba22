// A tree of clocks that can each pause or run at a fractional speed, with timers on any clock
// released in the order of their exact real due times.
//
// Each clock has a queue of deadlines, in its own time: one for each of its timers, and one for the
// first timer beneath each running child. So the real clock's queue begins with the next timer of
// all, and a change to a clock only touches the queues above it, however much is beneath it.

pub module

import idmap { Groups, Id, IdMap }
import ./core/dial { Dial }
import ./core/queue { Deadline, Queue, Ticket }
import ./core/ratio
import ./core/units

pub type Time = units.Time
pub trait AsTime = units.AsTime
pub type Speed = units.Speed
pub type Numerator = units.Numerator
pub type Divisor = ratio.Divisor

// Refers to a clock. Use it only with the timeline that it came from, or a later copy of that.
pub type ClockId { id: Id<Node> }

pub ClockId is Equal

// Refers to a timer. Use it only with the timeline that it came from, or a later copy of that.
pub type TimerId { serial: Int }

pub TimerId is Equal

// A timer that has been released.
pub data Due<Item> {
  item: Item,
  timer: TimerId,
  clock: ClockId,
  // What its clock read, and the real time, at the instant that it was due.
  reading: Time,
  real_time: Time,
}

// Why a call was refused. A call that's refused changes nothing.
pub type Problem = no_such_clock | in_the_past | real_clock_is_fixed | beneath_itself

pub Problem is Shown {
  fn text(self) -> Text {
    match self {
      :no_such_clock => "that clock isn't in the timeline"
      :in_the_past => "that time has already passed"
      :real_clock_is_fixed => "the real clock can't be changed"
      :beneath_itself => "a clock can't be moved beneath itself"
    }
  }
}

// `ticket` is for this clock's deadline in its parent's queue, if it has one there.
type Node { dial: Dial, queue: Queue = Queue(), ticket: Ticket? = none }

// `ticket` is for this timer's deadline in its clock's queue.
type Timer<Item> { item: Item, clock: Id<Node>, ticket: Ticket }

// A tree of clocks, with timers that each hold an Item. Time passes only when the caller advances
// it.
pub type Timeline<Item: Owned> {
  // The real time that has passed since the timeline was made.
  pub readonly now: Time,
  // The clock at the top of the tree, which always reads `now`.
  pub readonly real_clock: ClockId,
  clocks: IdMap<Node>,
  children: Groups<Node, Node>,
  // The timers that are waiting, by serial number. A number is never used twice.
  timers: Map<Int, Timer<Item>> = Map(),
  next_serial: Int = 0,
}
  // A call that's refused changes nothing.
  claim every pub method {
    if fails { identical(self, old self) }
  }

pub fn Timeline.new() -> Timeline<Item> {
  now = Time.of(0s)
  var clocks = IdMap<Node>.new()
  id = clocks.add(Node { dial: Dial(now, now, Speed.of(1), is_paused: false) })
  Timeline { now, real_clock: ClockId { id }, clocks, children: Groups.new() }
}

// Adds a running clock that reads zero now.
pub fn Timeline.add_clock(edit self, parent: ClockId, speed: Speed = Speed.of(1)) -> ClockId
    fails Problem {
  dial = Dial(Time.of(0s), @reading(parent), speed, is_paused: false)
  id = @clocks.add(Node { dial })
  @children.put(parent.id, id)
  ClockId { id }
}

pub fn Timeline.reading(self, clock: ClockId) -> Time fails Problem { @reading_of(@find(clock)) }

// Returns none for the real clock.
pub fn Timeline.parent(self, clock: ClockId) -> ClockId? fails Problem {
  ClockId { id: try @children.owner_of(@find(clock)) }
}

// Returns the clock's own speed, which it keeps while it's paused.
pub fn Timeline.speed(self, clock: ClockId) -> Speed fails Problem {
  @clocks.at(@find(clock)).dial.speed
}

// Whether this clock itself has been paused. See also `is_running`.
pub fn Timeline.is_paused(self, clock: ClockId) -> Bool fails Problem {
  @clocks.at(@find(clock)).dial.is_paused
}

// Whether the clock moves with real time: neither it nor any clock above it is paused or at
// speed 0.
pub fn Timeline.is_running(self, clock: ClockId) -> Bool fails Problem {
  @path_up(@find(clock)).all(id => @clocks.at(id).dial.is_running())
}

// Stops a clock and everything beneath it. Pauses aren't counted, so one `resume` undoes them all.
pub fn Timeline.pause(edit self, clock: ClockId) fails Problem {
  @set_pace(clock, @speed(clock), is_paused: true)
}

// Undoes this clock's own pause. A clock beneath it that was paused itself stays paused.
pub fn Timeline.resume(edit self, clock: ClockId) fails Problem {
  @set_pace(clock, @speed(clock), is_paused: false)
}

// Changes a clock's speed from now on. If it's paused, it stays paused.
pub fn Timeline.set_speed(edit self, clock: ClockId, speed: Speed) fails Problem {
  @set_pace(clock, speed, @is_paused(clock))
}

// Moves a clock, with its timers and all that's beneath it. It keeps its reading, its pause and its
// speed, which is now a ratio of the new parent's pace.
pub fn Timeline.set_parent(edit self, clock: ClockId, parent: ClockId) fails Problem {
  if clock == @real_clock { fail Problem.real_clock_is_fixed }
  if @path_up(@find(parent)).has(clock.id) { fail Problem.beneath_itself }
  dial = Dial(@reading(clock), @reading(parent), @speed(clock), @is_paused(clock))
  @detach(clock.id)
  @clocks.at(clock.id).dial = dial
  @children.put(parent.id, clock.id)
  @update_above(clock.id)
}

// Removes a clock and all that's beneath it. Returns the items of the timers that were waiting
// there, in the order they were set.
pub fn Timeline.remove_clock(edit self, clock: ClockId) -> List<Item> fails Problem {
  if clock == @real_clock { fail Problem.real_clock_is_fixed }
  @detach(@find(clock))

  var doomed: List<Id<Node>> = [clock.id], serials = List<Int>()
  while doomed.pop() is some(id) {
    doomed.append(@children.remove_owner(id))
    node = @clocks.remove(id) else panic("a clock in the tree exists")
    for entry in node.queue.entries {
      // The other entries are there for its children, which list their own timers.
      if @timers.get(entry.deadline.serial)?.clock == id { serials.push(entry.deadline.serial) }
    }
  }

  serials.sort()
  serials.map(serial => @take_timer(serial).item)
}

// Sets a timer for when `delay` has passed on this clock.
pub fn Timeline.set_timer(edit self, clock: ClockId, delay: any AsTime, take item: Item) -> TimerId
    fails Problem {
  if delay.as_time().compare(0s) < 0 { fail Problem.in_the_past }
  @add_timer(clock.id, @reading(clock).add(delay), item)
}

// Sets a timer for when this clock reads `reading`.
pub fn Timeline.set_timer_at(
  edit self,
  clock: ClockId,
  reading: any AsTime,
  take item: Item,
) -> TimerId fails Problem {
  if @reading(clock).compare(reading) > 0 { fail Problem.in_the_past }
  @add_timer(clock.id, reading.as_time(), item)
}

// Cancels a timer and returns its item, or returns none if it's no longer waiting.
pub fn Timeline.cancel(edit self, timer: TimerId) -> Item? {
  if not @timers.has(timer.serial) { return none }
  @release(timer.serial).item
}

// Returns how much more has to pass on a timer's own clock, or none if it's no longer waiting.
pub fn Timeline.time_left(self, timer: TimerId) -> Time? {
  waiting = try @timers.get(timer.serial)
  @clocks.at(waiting.clock).queue.get(waiting.ticket).due.sub(@reading_of(waiting.clock))
}

// Returns the real time at which the next timer is due, or none if no running clock has a timer.
pub fn Timeline.next_due(self) -> Time? { @clocks.at(@real_clock.id).queue.first()?.due }

// Lets real time pass, and returns the timers that came due, in order. To change anything at the
// instant that a timer is due, use `release_next`.
pub fn Timeline.advance(edit self, elapsed: any AsTime) -> List<Due<Item>> fails Problem {
  if elapsed.as_time().compare(0s) < 0 { fail Problem.in_the_past }
  until = @now.add(elapsed)
  var released = List<Due<Item>>()
  while @step_toward(until) is some(due) { released.push(due) }
  released
}

// Lets real time pass until the next timer is due, and returns that timer. If none is due by the
// real time `until`, it stops there and returns none.
pub fn Timeline.release_next(edit self, until: any AsTime) -> Due<Item>? fails Problem {
  if @now.compare(until) > 0 { fail Problem.in_the_past }
  @step_toward(until.as_time())
}

fn Timeline.step_toward(edit self, until: Time) -> Due<Item>? {
  if @clocks.at(@real_clock.id).queue.first() is some(first) and first.due.compare(until) <= 0 {
    @now = first.due
    return @release(first.serial)
  }

  @now = until
  none
}

fn Timeline.set_pace(edit self, clock: ClockId, speed: Speed, is_paused: Bool) fails Problem {
  parent = @parent(clock) else fail Problem.real_clock_is_fixed
  parent_reading = @reading(parent)
  edit node = @clocks.at(clock.id)
  node.dial = Dial(node.dial.reading_at(parent_reading), parent_reading, speed, is_paused)
  @update_above(clock.id)
}

// Takes a clock out of the tree, and its deadline out of the queues above it.
fn Timeline.detach(edit self, id: Id<Node>) {
  parent = @children.remove_member(id) else panic("only the real clock has no parent")
  ticket = @clocks.at(id).ticket.take() else return
  _ = @clocks.at(parent).queue.remove(ticket)
  @update_above(parent)
}

fn Timeline.add_timer(edit self, clock: Id<Node>, take due: Time, take item: Item) -> TimerId {
  serial = @next_serial
  @next_serial += 1
  ticket = @clocks.at(clock).queue.add(Deadline { due, serial })
  @timers[serial] = Timer { item, clock, ticket }
  @update_above(clock)
  TimerId { serial }
}

// Takes a waiting timer out of the timeline, whether it's due or canceled.
fn Timeline.release(edit self, serial: Int) -> Due<Item> {
  Timer { item, clock, ticket } = @take_timer(serial)
  deadline = @clocks.at(clock).queue.remove(ticket)
  @update_above(clock)
  Due {
    item,
    timer: TimerId { serial },
    clock: ClockId { id: clock },
    reading: deadline.due,
    real_time: @now,
  }
}

fn Timeline.take_timer(edit self, serial: Int) -> Timer<Item> {
  @timers.swap_remove(serial) else panic("a timer in a queue is waiting")
}

// Brings the queues above a clock up to date, after a change to its dial or its queue.
fn Timeline.update_above(edit self, start: Id<Node>) {
  var id = start
  while @children.owner_of(id) is some(parent) {
    deadline = @clocks.at(id).deadline_for_parent()
    ticket = @clocks.at(id).ticket
    edit queue = @clocks.at(parent).queue
    match (ticket, deadline) {
      (none, none) => return
      (none, some(added)) => {
        new_ticket = queue.add(added)
        @clocks.at(id).ticket = new_ticket
      }
      (some(held), some(changed)) => {
        if queue.get(held) == changed { return }
        queue.change(held, changed)
      }
      (some(held), none) => {
        _ = queue.remove(held)
        @clocks.at(id).ticket = none
      }
    }

    id = parent
  }
}

// Returns the first deadline at or beneath this clock, in its parent's time. A clock that isn't
// running has none, which is how it holds back every timer beneath it.
fn Node.deadline_for_parent(self) -> Deadline? {
  first = try @queue.first()
  Deadline { due: try @dial.parent_at(first.due), serial: first.serial }
}

fn Timeline.find(self, clock: ClockId) -> Id<Node> {
  if not @clocks.has(clock.id) { fail Problem.no_such_clock }
  clock.id
}

fn Timeline.reading_of(self, clock: Id<Node>) -> Time {
  var reading = @now
  for id in reverse @path_up(clock) { reading = @clocks.at(id).dial.reading_at(reading) }
  reading
}

// Lists a clock and the clocks above it, leaving out the real clock.
fn Timeline.path_up(self, start: Id<Node>) -> List<Id<Node>> {
  var path = List<Id<Node>>(), id = start
  while @children.owner_of(id) is some(parent) {
    path.push(id)
    id = parent
  }

  path
}
