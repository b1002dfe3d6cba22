// A tree of clocks that can each pause or run at a fractional speed, with timers on any clock
// released in the order of their exact real due times.
//
// A call that takes any kind of time only converts it, and passes it to the `_with_time` method
// right below, which has the same claims for a Time. An importer that has claims of its own proves
// the call again for each kind that it passes, and the arithmetic in its `as_time` can defeat a
// proof that does any more.

pub module

must only panic explicitly
must terminate

part saving, terms, proofs/timeline

import ./core/dial { Dial, shows_alike }
import ./core/fraction { adds_alike, compares_alike, subtracts_alike }
import ./core/queue { Deadline, Ticket }
import ./core/ratio
import ./core/shape {
  moves_at_its_rate, pruning_keeps_readings, reads_in_order, relinking_keeps_readings,
  runs_only_if_all_above_do,
}
import ./ids { first_clock }
import ./refusals
import ./roster { Roster }
import ./snapshot { SavedClock, SavedTimer, Snapshot }
import ./tree { NodeId, Tree, change_skips_nothing, running_skips_nothing }
import ./core/units

pub type ClockId = ids.ClockId
pub type TimerId = ids.TimerId
pub type Time = units.Time
pub trait AsTime = units.AsTime
pub type Speed = units.Speed
pub type Numerator = units.Numerator
pub type Divisor = ratio.Divisor
pub type RestoreProblem = refusals.RestoreProblem
pub type Damage = refusals.Damage

// The exact value of a Time or a Speed, which only claims can use.
pub type Fraction = fraction.Fraction

// A timer that has been released.
pub data Due<Item> {
  item: Item,
  timer: TimerId,
  clock: ClockId,
  // What its clock read, and the real time, at the instant that it was due.
  reading: Time,
  real_time: Time,
}

// Why a call was refused. A call that's refused changes nothing.
pub type Problem = no_such_clock | in_the_past | real_clock_is_fixed | beneath_itself

pub Problem is Shown {
  fn text(self) -> Text {
    match self {
      :no_such_clock => "that clock isn't in the timeline"
      :in_the_past => "that time has already passed"
      :real_clock_is_fixed => "the real clock can't be changed"
      :beneath_itself => "a clock can't be moved beneath itself"
    }
  }
}

// `ticket` is for this timer's deadline in its clock's queue.
type Timer<Item> { item: Item, clock: NodeId, ticket: Ticket }

// A tree of clocks, with timers that each hold an Item. Time passes only when the caller advances
// it.
pub type Timeline<Item: Owned> {
  // The real time that has passed since the timeline was made.
  pub readonly now: Time,
  // The clock at the top of the tree, which always reads `now`.
  pub readonly real_clock: ClockId,
  tree: Tree,
  roster: Roster,
  // The serial number of the next clock. A number is never used twice.
  next_clock: Int = 1,
  // The timers that are waiting, by serial number. A number is never used twice.
  timers: Map<Int, Timer<Item>> = Map(),
  // The next turn in the order that timers are set or restarted. A new timer's turn is also its
  // serial number.
  next_serial: Int = 0,
}
  // The clocks form one tree, with the real clock at its top.
  claim @tree.is_valid() and @roster.node(@real_clock) == @tree.root
  // The roster has just the clocks that are in the tree.
  claim names_every_clock(@roster, @tree, @next_clock)
  // The tree has just the timers that are waiting.
  claim places_every_timer(@timers, @tree, @next_serial)
  // Of any two timers, one was set first, and both come before any that's set from now on.
  claim gives_every_turn(@tree, @next_serial)
  // No clock ever gets past a timer that's still waiting.
  claim @tree.has_none_overdue(@now.value())
  // Real time never goes back.
  claim every method { not @now.value().is_below((old @now).value()) }
  // A call that's refused changes nothing.
  claim every method {
    if fails { identical(self, old self) }
  }
  // No change makes any clock's reading jump.
  claim every pub method except [advance, release_next] { @reads_as(old self) }
  // An id is never given out again.
  claim every method {
    @next_serial >= old @next_serial and @next_clock >= old @next_clock
  }
  // Only these calls add or remove a clock's id.
  claim every pub method except [add_clock, remove_clock] { identical(@roster, old @roster) }
  // Only these calls add, change or remove a timer.
  claim every pub method except [
    set_timer,
    set_timer_at,
    restart,
    cancel,
    remove_clock,
    advance,
    release_next,
  ] { @has_timers_of(old self) }
  // Only these calls add, change or remove a clock.
  claim every method except [
    add_clock,
    pause,
    resume,
    set_speed,
    set_pace,
    set_parent,
    remove_clock,
  ] { identical(@tree.shape, old @tree.shape) }

pub fn Timeline.new() -> Timeline<Item> {
  claim result.now.value().top == 0
  claim every clock: ClockId { result.has(clock) == (clock == result.real_clock) }
  claim every timer: TimerId { result.waiting(timer) is none }

  tree = Tree()
  Timeline { now: Time.of(0s), real_clock: first_clock, roster: Roster(tree.root), tree }
}

// Adds a running clock that reads zero now.
pub fn Timeline.add_clock(edit self, parent: ClockId, speed: Speed = Speed.of(1)) -> ClockId
    fails Problem {
  claim if (old self).has(parent) { succeeds } else { fails :no_such_clock }
  claim if succeeds {
    not (old self).has(result)
      and @is_changed(old self, result, Setting { parent, speed, is_paused: false })
  }

  claim if succeeds { @reads(result).top == 0 and result.serial == old @next_clock }

  above = @find(parent)
  dial = @dial_under(above, clock: none, speed: speed, is_paused: false)
  spec kept = dial
  clock = ClockId { serial: @next_clock }
  @next_clock += 1
  id = @tree.add(above, dial)
  @roster.add(clock, id)
  proof relinking_keeps_readings(@tree.shape, old @tree.shape, id, @now.value())
  proof change_skips_nothing(@tree, old @tree, @now.value())
  proof shows_alike(kept, (old self).reads(parent), @reads(parent), Fraction { top: 0, bottom: 1 })
  clock
}

pub fn Timeline.reading(self, clock: ClockId) -> Time fails Problem {
  claim if @has(clock) { succeeds } else { fails :no_such_clock }
  claim if succeeds { result.value().equals(@reads(clock)) }

  @tree.reading(@find(clock), @now)
}

// Returns none for the real clock.
pub fn Timeline.parent(self, clock: ClockId) -> ClockId? fails Problem {
  claim if @has(clock) { succeeds } else { fails :no_such_clock }
  claim if succeeds { result == @setting(clock)?.parent }

  @id_of(try @tree.parent(@find(clock)))
}

// Returns the clock's own speed, which it keeps while it's paused.
pub fn Timeline.speed(self, clock: ClockId) -> Speed fails Problem {
  claim if @has(clock) { succeeds } else { fails :no_such_clock }
  claim if @setting(clock) is some(setting) { succeeds and result == setting.speed }
  claim if clock == @real_clock { succeeds and result.is_normal() }

  @tree.dial(@find(clock)).speed
}

// Whether this clock itself has been paused. See also `is_running`.
pub fn Timeline.is_paused(self, clock: ClockId) -> Bool fails Problem {
  claim if @has(clock) { succeeds } else { fails :no_such_clock }
  claim if @setting(clock) is some(setting) { succeeds and result == setting.is_paused }
  claim if clock == @real_clock { succeeds and not result }

  @tree.dial(@find(clock)).is_paused
}

// Whether the clock moves with real time: neither it nor any clock above it is paused or at
// speed 0.
pub fn Timeline.is_running(self, clock: ClockId) -> Bool fails Problem {
  claim if @has(clock) { succeeds } else { fails :no_such_clock }
  claim if succeeds { result == @runs(clock) }

  @tree.is_running(@find(clock))
}

// Stops a clock and everything beneath it. Pauses aren't counted, so one `resume` undoes them all.
pub fn Timeline.pause(edit self, clock: ClockId) fails Problem {
  claim if (old self).setting(clock) is some(was) {
    succeeds and @is_changed(old self, clock, Setting { ..was, is_paused: true })
  } else {
    fails problem and (old self).bars_changing(clock, problem)
  }

  @set_pace(clock, @speed(clock), is_paused: true)
}

// Undoes this clock's own pause. A clock beneath it that was paused itself stays paused.
pub fn Timeline.resume(edit self, clock: ClockId) fails Problem {
  claim if (old self).setting(clock) is some(was) {
    succeeds and @is_changed(old self, clock, Setting { ..was, is_paused: false })
  } else {
    fails problem and (old self).bars_changing(clock, problem)
  }

  @set_pace(clock, @speed(clock), is_paused: false)
}

// Changes a clock's speed from now on. If it's paused, it stays paused.
pub fn Timeline.set_speed(edit self, clock: ClockId, speed: Speed) fails Problem {
  claim if (old self).setting(clock) is some(was) {
    succeeds and @is_changed(old self, clock, Setting { ..was, speed })
  } else {
    fails problem and (old self).bars_changing(clock, problem)
  }

  @set_pace(clock, speed, @is_paused(clock))
}

// Moves a clock, with its timers and all that's beneath it. It keeps its reading, its pause and its
// speed, which is now a ratio of the new parent's pace.
pub fn Timeline.set_parent(edit self, clock: ClockId, parent: ClockId) fails Problem {
  claim succeeds
    == ((old self).setting(clock) is not none
      and (old self).has(parent)
      and not (old self).is_within(parent, clock))
  claim if fails problem {
    (old self).bars_changing(clock, problem)
      or (problem is :no_such_clock and not (old self).has(parent))
      or (problem is :beneath_itself and (old self).is_within(parent, clock))
  }

  claim if succeeds and (old self).setting(clock) is some(was) {
    @is_changed(old self, clock, Setting { ..was, parent })
  }

  if clock == @real_clock { fail Problem.real_clock_is_fixed }
  (id, above) = (@find(clock), @find(parent))
  if @tree.is_within(above, id) { fail Problem.beneath_itself }
  dial = @dial_under(above, id, @speed(clock), @is_paused(clock))
  @tree.move(id, above, dial)
  proof relinking_keeps_readings(@tree.shape, old @tree.shape, id, @now.value())
  proof change_skips_nothing(@tree, old @tree, @now.value())
}

// Removes a clock and all that's beneath it. Returns the items of the timers that were waiting
// there, in the order they were set.
pub fn Timeline.remove_clock(edit self, clock: ClockId) -> List<Item> fails Problem {
  claim succeeds == ((old self).setting(clock) is not none)
  claim if fails problem { (old self).bars_changing(clock, problem) }
  claim if succeeds { @is_pruned(old self, clock) }
  claim if succeeds {
    every timer: TimerId {
      if (old self).waiting(timer) is some(was) and (old self).is_within(was.clock, clock) {
        @waiting(timer) is none
      } else {
        @keeps(old self, timer)
      }
    }
  }

  claim if succeeds {
    any serials: List<Int> { (old self).lists_items_within(clock, serials, result) }
  }

  if clock == @real_clock { fail Problem.real_clock_is_fixed }
  top = @find(clock)
  (nodes, serials) = @tree.remove(top)
  @roster.remove(nodes)
  proof pruning_keeps_readings(@tree.shape, old @tree.shape, top, @now.value())
  proof change_skips_nothing(@tree, old @tree, @now.value())
  var items = List<Item>()
  for at, serial in serials {
    invariant every other: Int {
      identical(
        @timers.get(other),
        if serials[..at].has(other) { none } else { (old @timers).get(other) },
      )
    }

    invariant items.size == at and every done in 0..at {
      (old self).holds(TimerId { serial: serials[done] }, items[done])
    }

    items.push(take_timer(edit @timers, serial).item)
  }

  items
}

// Sets a timer for when `delay` has passed on this clock.
pub fn Timeline.set_timer(edit self, clock: ClockId, delay: any AsTime, take item: Item) -> TimerId
    fails Problem {
  claim succeeds == ((old self).has(clock) and delay.as_time().value().top >= 0)
  claim if fails problem { (old self).bars_setting(clock, delay.as_time(), problem) }
  claim if succeeds {
    @has_added(old self, result, item) and @waits_for(result, clock, delay.as_time())
  }

  @set_timer_with_time(clock, delay.as_time(), item)
}

fn Timeline.set_timer_with_time(edit self, clock: ClockId, delay: Time, take item: Item) -> TimerId
    fails Problem {
  claim succeeds == ((old self).has(clock) and delay.value().top >= 0)
  claim if fails problem { (old self).bars_setting(clock, delay, problem) }
  claim if succeeds {
    @has_added(old self, result, item) and @waits_for(result, clock, delay)
  }

  if delay.compare(0s) < 0 { fail Problem.in_the_past }
  id = @find(clock)
  @add_timer(id, @reading_after(id, delay), item)
}

// Sets a timer for when this clock reads `reading`.
pub fn Timeline.set_timer_at(
  edit self,
  clock: ClockId,
  reading: any AsTime,
  take item: Item,
) -> TimerId fails Problem {
  claim succeeds == ((old self).has(clock) and not (old self).has_passed(clock, reading.as_time()))
  claim if fails {
    if (old self).has(clock) { fails :in_the_past } else { fails :no_such_clock }
  }

  claim if succeeds {
    @has_added(old self, result, item) and @waits_until(result, clock, reading.as_time())
  }

  @set_timer_at_with_time(clock, reading.as_time(), item)
}

fn Timeline.set_timer_at_with_time(
  edit self,
  clock: ClockId,
  reading: Time,
  take item: Item,
) -> TimerId fails Problem {
  claim succeeds == ((old self).has(clock) and not (old self).has_passed(clock, reading))
  claim if fails {
    if (old self).has(clock) { fails :in_the_past } else { fails :no_such_clock }
  }

  claim if succeeds {
    @has_added(old self, result, item) and @waits_until(result, clock, reading)
  }

  id = @find(clock)
  if @tree.reading(id, @now).compare(reading) > 0 { fail Problem.in_the_past }
  @add_timer(id, reading, item)
}

// Makes a timer wait until `delay` has passed on its own clock, counted from now. It keeps its id
// and its item, and counts as set now. Returns false, and changes nothing, if it's no longer
// waiting.
pub fn Timeline.restart(edit self, timer: TimerId, delay: any AsTime) -> Bool fails Problem {
  claim if delay.as_time().value().top >= 0 { succeeds } else { fails :in_the_past }
  claim if succeeds { result == ((old self).waiting(timer) is not none) }
  claim if succeeds and result { @has_restarted(old self, timer, delay.as_time()) }
  claim if succeeds and not result { identical(self, old self) }

  @restart_with_time(timer, delay.as_time())
}

fn Timeline.restart_with_time(edit self, timer: TimerId, delay: Time) -> Bool fails Problem {
  claim if delay.value().top >= 0 { succeeds } else { fails :in_the_past }
  claim if succeeds { result == ((old self).waiting(timer) is not none) }
  claim if succeeds and result { @has_restarted(old self, timer, delay) }
  claim if succeeds and not result { identical(self, old self) }

  if delay.compare(0s) < 0 { fail Problem.in_the_past }
  waiting = @timers.get(timer.serial) else return false
  (clock, ticket) = (waiting.clock, waiting.ticket)
  due = @reading_after(clock, delay)
  turn = @next_serial
  @next_serial += 1
  @tree.change_timer(clock, ticket, Deadline { due, turn, serial: timer.serial })
  true
}

// Cancels a timer and returns its item, or returns none if it's no longer waiting.
pub fn Timeline.cancel(edit self, timer: TimerId) -> Item? {
  claim if result is some(item) {
    (old self).holds(timer, item)
  } else {
    (old self).waiting(timer) is none
  }

  claim @has_dropped(old self, timer)

  if not @timers.has(timer.serial) { return none }
  (removed, _) = @remove_timer(timer.serial)
  removed.item
}

// Returns how much more has to pass on a timer's own clock, or none if it's no longer waiting.
pub fn Timeline.time_left(self, timer: TimerId) -> Time? {
  claim if @waiting(timer) is some(set) {
    result is some(left) and left.value().equals(set.due.value().minus(@reads(set.clock)))
  } else {
    result is none
  }

  waiting = try @timers.get(timer.serial)
  due = @tree.deadline(proof_only(timer.serial), waiting.clock, waiting.ticket).due
  reading = @tree.reading(waiting.clock, @now)
  spec exact = @tree.shape.reading(waiting.clock, @now.value())
  left = due.sub(reading)
  proof subtracts_alike(due.value(), due.value(), reading.value(), exact)
  left
}

// Returns the real time at which the next timer is due, or none if no running clock has a timer.
pub fn Timeline.next_due(self) -> Time? {
  claim if result is some(time) {
    @tree.has_none_overdue(time.value()) and not @tree.has_none_due(time.value())
  } else {
    every timer: TimerId { not @tree.is_coming(timer.serial) }
  }

  proof running_skips_nothing(@tree, @now.value(), @now.value())
  @tree.first()?.due
}

// Lets real time pass, and returns the timers that came due, in order. To change anything at the
// instant that a timer is due, use `release_next`.
pub fn Timeline.advance(edit self, elapsed: any AsTime) -> List<Due<Item>> fails Problem {
  claim if elapsed.as_time().value().top >= 0 { succeeds } else { fails :in_the_past }
  claim if succeeds {
    @keeps_pace_since(old self) and @keeps_pauses_since(old self)
  }

  claim if succeeds { @has_advanced(old self, elapsed.as_time(), result) }

  @advance_with_time(elapsed.as_time())
}

fn Timeline.advance_with_time(edit self, elapsed: Time) -> List<Due<Item>> fails Problem {
  claim if elapsed.value().top >= 0 { succeeds } else { fails :in_the_past }
  claim if succeeds {
    @keeps_pace_since(old self) and @keeps_pauses_since(old self)
  }

  claim if succeeds { @has_advanced(old self, elapsed, result) }

  if elapsed.compare(0s) < 0 { fail Problem.in_the_past }
  until = @now.add(elapsed)
  proof adds_alike(@now.value(), @now.value(), elapsed.value(), until.value())
  var released = List<Due<Item>>()
  loop {
    decreases @timers.size
    invariant @has_released(old self, released)

    // The order holds because time stands at the last release, and no timer due then was set
    // sooner.
    invariant (old self).is_in_order(released)
    invariant if released.last() is some(last) {
      last.real_time == @now and @has_none_before((old self).turn(last.timer))
    }

    spec before = self
    next = @step_toward(until)
    due = take next else break
    prove before.has(due.clock)
      and before.tree.alarms.get(due.timer.serial)?.clock == @node(due.clock)
    proof reads_in_order(@tree.shape, @node(due.clock), before.now.value(), @now.value())
    proof compares_alike(@reads(due.clock), due.reading.value(), before.reads(due.clock))
    prove (old self).was_due(due)
    released.push(due)
  }

  proof clocks_follow(self, old self)
  released
}

// Lets real time pass until the next timer is due, and returns that timer. If none is due by the
// real time `until`, it stops there and returns none.
pub fn Timeline.release_next(edit self, until: any AsTime) -> Due<Item>? fails Problem {
  claim if (old self).is_after(until.as_time()) { fails :in_the_past } else { succeeds }
  claim if succeeds {
    @keeps_pace_since(old self) and @keeps_pauses_since(old self)
  }

  claim if succeeds { @has_stepped(old self, until.as_time(), result) }

  @release_next_with_time(until.as_time())
}

fn Timeline.release_next_with_time(edit self, until: Time) -> Due<Item>? fails Problem {
  claim if (old self).is_after(until) { fails :in_the_past } else { succeeds }
  claim if succeeds {
    @keeps_pace_since(old self) and @keeps_pauses_since(old self)
  }

  claim if succeeds { @has_stepped(old self, until, result) }

  if @now.compare(until) > 0 { fail Problem.in_the_past }
  due = @step_toward(until)
  proof clocks_follow(self, old self)
  due
}

fn Timeline.step_toward(edit self, until: Time) -> Due<Item>? {
  proved require not @is_after(until)

  claim if result is some(due) {
    (old @tree).alarms.get(due.timer.serial)?.clock == @roster.node(due.clock)
  }

  claim @has_stepped(old self, until, result)
  claim if result is not none { @timers.size < old @timers.size }

  proof running_skips_nothing(@tree, @now.value(), until.value())
  if @tree.first() is some(first) and first.due.compare(until) <= 0 {
    proof if @tree.alarms.get(first.serial) is some(alarm) {
      held_clocks_stop(self, @clock_at(alarm.clock))
    }

    @now = first.due
    return @release(first.serial)
  }

  @now = until
  none
}

fn Timeline.set_pace(edit self, clock: ClockId, speed: Speed, is_paused: Bool) fails Problem {
  claim if (old self).setting(clock) is some(was) {
    succeeds and @is_changed(old self, clock, Setting { ..was, speed, is_paused })
  } else {
    fails problem and (old self).bars_changing(clock, problem)
  }

  claim @reads_as(old self)
  claim @has_timers_of(old self)

  id = @find(clock)
  parent = @tree.parent(id) else fail Problem.real_clock_is_fixed
  @tree.set_dial(id, @dial_under(parent, id, speed, is_paused))
  proof relinking_keeps_readings(@tree.shape, old @tree.shape, id, @now.value())
  proof change_skips_nothing(@tree, old @tree, @now.value())
}

// Returns the dial with which a clock goes on from its present reading, if it's put beneath
// `parent`. `clock` is none for a new one, which reads zero.
fn Timeline.dial_under(
  self,
  parent: NodeId,
  clock: NodeId?,
  speed: Speed,
  is_paused: Bool,
) -> Dial {
  proved require @tree.shape.has(parent), @tree.shape.has(clock else parent)

  spec exact = @tree.shape.reading(parent, @now.value())

  claim if clock is some(id) {
    @tree.shape.reading(id, @now.value()).equals(result.shows(exact))
  } else {
    result.shows(exact).top == 0
  }

  claim result.speed == speed and result.is_paused == is_paused

  above = @tree.reading(parent, @now)
  reading = match clock {
    none => Time.of(0s)
    // This saves climbing the tree a second time.
    some(id) if @tree.parent(id) == parent => @tree.dial(id).reading_at(above)
    some(id) => @tree.reading(id, @now)
  }

  dial = Dial(reading, above, speed, is_paused)
  proof if clock is some(id) and @tree.parent(id) == parent {
    shows_alike(@tree.dial(id), above.value(), exact, reading.value())
  }

  proof shows_alike(dial, above.value(), exact, reading.value())
  dial
}

// Returns what a clock will read when `delay` has passed on it.
fn Timeline.reading_after(self, clock: NodeId, delay: Time) -> Time {
  proved require @tree.shape.has(clock), delay.value().top >= 0

  spec exact = @tree.shape.reading(clock, @now.value())

  claim result.value().equals(exact.plus(delay.value())) and not result.value().is_below(exact)

  reading = @tree.reading(clock, @now)
  due = reading.add(delay)
  proof adds_alike(reading.value(), exact, delay.value(), due.value())
  due
}

fn Timeline.add_timer(edit self, clock: NodeId, take due: Time, take item: Item) -> TimerId {
  proved require @tree.shape.has(clock)
  proved require not due.value().is_below(@tree.shape.reading(clock, @now.value()))

  claim @has_added(old self, result, item), @waits_until(result, @clock_at(clock), due)

  serial = @next_serial
  @next_serial += 1
  ticket = @tree.add_timer(clock, Deadline { due, turn: serial, serial })
  @timers[serial] = Timer { item, clock, ticket }
  TimerId { serial }
}

// Releases a timer that's due now.
fn Timeline.release(edit self, serial: Int) -> Due<Item> {
  proved require @timers.has(serial)

  claim @has_dropped(old self, result.timer), (old self).holds(result.timer, result.item)
  claim (old self).waiting(result.timer) is some(was)
    and was.clock == result.clock
    and was.due == result.reading
  claim (old @tree).alarms.get(serial)?.clock == @roster.node(result.clock)
  claim result.timer.serial == serial and result.real_time == @now
  claim @timers.size < old @timers.size

  (removed, reading) = @remove_timer(serial)
  clock = @id_of(removed.clock)
  Due { item: removed.item, timer: TimerId { serial }, clock, reading, real_time: @now }
}

// Takes a waiting timer out of the timeline. Returns it, and the reading that it was set for.
fn Timeline.remove_timer(edit self, serial: Int) -> (Timer<Item>, Time) {
  proved require @timers.has(serial)

  claim @has_dropped(old self, TimerId { serial }), @timers.size < old @timers.size
  claim (old self).holds(TimerId { serial }, result.0.item)
  claim (old @tree).alarms.get(serial) is some(alarm)
    and alarm.clock == result.0.clock
    and alarm.due == result.1

  timer = take_timer(edit @timers, serial)
  reading = @tree.remove_timer(proof_only(serial), timer.clock, timer.ticket)
  (timer, reading)
}

fn take_timer<Item: Owned>(edit timers: Map<Int, Timer<Item>>, serial: Int) -> Timer<Item> {
  proved require timers.has(serial)

  timers.swap_remove(serial) else ruled_out()
}

fn Timeline.find(self, clock: ClockId) -> NodeId {
  @roster.node(clock) else fail Problem.no_such_clock
}

fn Timeline.id_of(self, node: NodeId) -> ClockId {
  proved require @tree.shape.has(node)

  claim @roster.clock(node) == result and @roster.node(result) == node

  @roster.clock(node) else ruled_out()
}

// Generic code calls this in place of `never`, or of an index that needs a claim to be in range. An
// importer's release checks such guards again for its own item type, and refuses them, but it
// allows a `panic`. The `proved require` has our own proofs show that no call gets here.
fn ruled_out() -> never {
  proved require false

  panic("a timeline's clocks and timers agree with its tree")
}
