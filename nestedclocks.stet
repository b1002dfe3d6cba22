// A tree of clocks that can each pause or run at a fractional speed, with timers on any clock
// released in the order of their exact real due times.
//
// This file has the public types, and the rules that every call keeps. The calls are in
// clocks.stet, timers.stet, advancing.stet and saving.stet, each with its helpers at the end.
//
// A call that takes any kind of time only converts it, and passes it to the `_with_time` method
// right below, which has the same claims for a Time. An importer that has claims of its own proves
// the call again for each kind that it passes, and the arithmetic in its `as_time` can defeat a
// proof that does any more.

pub module

must only panic explicitly
must terminate

part clocks, timers, advancing, saving, terms, proofs/timeline

import ./core/dial { Dial, shows_alike }
import ./core/fraction { adds_alike, compares_alike, subtracts_alike }
import ./core/queue { Deadline, Ticket }
import ./core/ratio
import ./core/shape {
  moves_at_its_rate, pruning_keeps_readings, reads_in_order, relinking_keeps_readings,
  runs_only_if_all_above_do,
}
import ./ids { first_clock }
import ./refusals
import ./roster { Roster }
import ./snapshot { SavedClock, SavedTimer, Snapshot }
import ./tree { NodeId, Tree, change_skips_nothing, running_skips_nothing }
import ./core/units

pub type ClockId = ids.ClockId
pub type TimerId = ids.TimerId
pub type Time = units.Time
pub trait AsTime = units.AsTime
pub type Speed = units.Speed
pub type Numerator = units.Numerator
pub type Divisor = ratio.Divisor
pub type RestoreProblem = refusals.RestoreProblem
pub type Damage = refusals.Damage

// The exact value of a Time or a Speed, which only claims can use.
pub type Fraction = fraction.Fraction

// A timer that has been released.
pub data Due<Item> {
  item: Item,
  timer: TimerId,
  clock: ClockId,
  // What its clock read, and the real time, at the instant that it was due.
  reading: Time,
  real_time: Time,
}

// Why a call was refused. A call that's refused changes nothing.
pub type Problem = no_such_clock | in_the_past | real_clock_is_fixed | beneath_itself

pub Problem is Shown {
  fn text(self) -> Text {
    match self {
      :no_such_clock => "that clock isn't in the timeline"
      :in_the_past => "that time has already passed"
      :real_clock_is_fixed => "the real clock can't be changed"
      :beneath_itself => "a clock can't be moved beneath itself"
    }
  }
}

// A waiting timer is known everywhere by its serial number, and is stored in two halves. This half
// has its item, and says where to find the other, which is the Deadline that `ticket` refers to in
// its clock's queue. That has the reading that it waits for, and its turn.
//
// Claims see it in two more forms, which aren't stored. An Alarm is all that the tree knows of it,
// and a Waiting is the same in the caller's terms, with a ClockId and no ticket.
type Timer<Item> { item: Item, clock: NodeId, ticket: Ticket }

// A tree of clocks, with timers that each hold an Item. Time passes only when the caller advances
// it.
pub type Timeline<Item: Owned> {
  // The real time that has passed since the timeline was made.
  pub readonly now: Time,
  // The clock at the top of the tree, which always reads `now`.
  pub readonly real_clock: ClockId,
  tree: Tree,
  roster: Roster,
  // The serial number of the next clock. A number is never used twice.
  next_clock: Int = 1,
  // The timers that are waiting, by serial number. A number is never used twice.
  timers: Map<Int, Timer<Item>> = Map(),
  // A timer takes the next turn whenever it's set or restarted, and ties go by turn. A new timer's
  // turn is also its serial number, so this counts timer ids too.
  next_turn: Int = 0,
}
  // The clocks form one tree, with the real clock at its top.
  claim @tree.is_valid() and @roster.node(@real_clock) == @tree.root
  // The roster has just the clocks that are in the tree.
  claim names_every_clock(@roster, @tree, @next_clock)
  // The tree has just the timers that are waiting.
  claim places_every_timer(@timers, @tree, @next_turn)
  // No two timers share a turn, and each comes before any that's set or restarted from now on.
  claim gives_every_turn(@tree, @next_turn)
  // No clock ever gets past a timer that's still waiting.
  claim @tree.has_none_overdue(@now.value())
  // Real time never goes back.
  claim every method { not @now.value().is_below((old @now).value()) }
  // A call that's refused changes nothing.
  claim every method {
    if fails { identical(self, old self) }
  }
  // No change makes any clock's reading jump.
  claim every pub method except [advance, release_next] { @reads_as(old self) }
  // An id is never given out again.
  claim every method {
    @next_turn >= old @next_turn and @next_clock >= old @next_clock
  }
  // Only these calls add or remove a clock's id.
  claim every pub method except [add_clock, remove_clock] { identical(@roster, old @roster) }
  // Only these calls add, change or remove a timer.
  claim every pub method except [
    set_timer,
    set_timer_at,
    restart,
    cancel,
    remove_clock,
    advance,
    release_next,
  ] { @has_timers_of(old self) }
  // Only these calls add, change or remove a clock.
  claim every method except [
    add_clock,
    pause,
    resume,
    set_speed,
    set_pace,
    set_parent,
    remove_clock,
  ] { identical(@tree.shape, old @tree.shape) }

pub fn Timeline.new() -> Timeline<Item> {
  claim result.now.value().top == 0
  claim every clock: ClockId { result.has(clock) == (clock == result.real_clock) }
  claim every timer: TimerId { result.waiting(timer) is none }

  tree = Tree()
  Timeline { now: Time.of(0s), real_clock: first_clock, roster: Roster(tree.root), tree }
}

// Generic code calls this in place of `never`, or of an index that needs a claim to be in range. An
// importer's release checks such guards again for its own item type, and refuses them, but it
// allows a `panic`. The `proved require` has our own proofs show that no call gets here.
fn ruled_out() -> never {
  proved require false

  panic("a timeline's clocks and timers agree with its tree")
}
