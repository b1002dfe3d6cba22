// A tree of clocks that can each pause or run at a fractional speed, with timers on any clock
// released in the order of their exact real due times.

pub module

import idmap { Groups, Id, IdMap }
import ./core/dial { Dial }
import ./core/ratio
import ./core/units

pub type Time = units.Time
pub trait AsTime = units.AsTime
pub type Speed = units.Speed
pub type Numerator = units.Numerator
pub type Divisor = ratio.Divisor

// Refers to a clock. Use it only with the timeline that it came from, or a later copy of that.
pub type ClockId { id: Id<Node> }

pub ClockId is Equal

// Why a call was refused. A call that's refused changes nothing.
pub type Problem = no_such_clock | in_the_past

pub Problem is Shown {
  fn text(self) -> Text {
    match self {
      :no_such_clock => "that clock isn't in the timeline"
      :in_the_past => "that time has already passed"
    }
  }
}

type Node { dial: Dial }

// A tree of clocks. Time passes only when the caller advances it.
pub type Timeline {
  // The real time that has passed since the timeline was made.
  pub readonly now: Time,
  // The clock at the top of the tree, which always reads `now`.
  pub readonly real_clock: ClockId,
  clocks: IdMap<Node>,
  children: Groups<Node, Node>,
}

pub fn Timeline.new() -> Timeline {
  now = Time.of(0s)
  var clocks = IdMap<Node>.new()
  id = clocks.add(Node { dial: Dial(now, now, Speed.of(1), is_paused: false) })
  Timeline { now, real_clock: ClockId { id }, clocks, children: Groups.new() }
}

// Adds a running clock that reads zero now.
pub fn Timeline.add_clock(edit self, parent: ClockId, speed: Speed = Speed.of(1)) -> ClockId
    fails Problem {
  dial = Dial(Time.of(0s), @reading(parent), speed, is_paused: false)
  id = @clocks.add(Node { dial })
  @children.put(parent.id, id)
  ClockId { id }
}

pub fn Timeline.reading(self, clock: ClockId) -> Time fails Problem {
  var reading = @now
  for id in reverse @path_up(@find(clock)) { reading = @clocks.at(id).dial.reading_at(reading) }
  reading
}

// Returns none for the real clock.
pub fn Timeline.parent(self, clock: ClockId) -> ClockId? fails Problem {
  ClockId { id: try @children.owner_of(@find(clock)) }
}

// Returns the clock's own speed, which it keeps while it's paused.
pub fn Timeline.speed(self, clock: ClockId) -> Speed fails Problem {
  @clocks.at(@find(clock)).dial.speed
}

// Lets real time pass.
pub fn Timeline.advance(edit self, elapsed: any AsTime) fails Problem {
  until = @now.add(elapsed)
  if until.compare(@now) < 0 { fail Problem.in_the_past }
  @now = until
}

fn Timeline.find(self, clock: ClockId) -> Id<Node> {
  if not @clocks.has(clock.id) { fail Problem.no_such_clock }
  clock.id
}

// Lists a clock and the clocks above it, leaving out the real clock.
fn Timeline.path_up(self, start: Id<Node>) -> List<Id<Node>> {
  var path = List<Id<Node>>(), id = start
  while @children.owner_of(id) is some(parent) {
    path.push(id)
    id = parent
  }

  path
}
