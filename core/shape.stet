// What a tree of clocks means, for claims to use: who is whose parent, and what each clock reads at
// any real time. It has no queues, and none of it is compiled.

import idmap { Id }
import ./dial { Dial, shows_alike, shows_in_order }
import ./fraction { Fraction, offset_cancels }
import ../tree { Node, NodeId }

pub data Link { parent: NodeId, dial: Dial }

// Every clock but the root has a link to its parent.
pub spec type Shape { pub readonly root: NodeId, links: SpecMap<NodeId, Link>, ranks: Ranks }
  // The clocks form one tree: going up from any of them ends at the root.
  claim not @links.has(@root)
  claim every id, link in @links {
    (link.parent == @root or @links.has(link.parent)) and @ranks.of(link.parent) < @ranks.of(id)
  }

pub spec fn Shape.new(root: NodeId) -> Shape {
  claim result.root == root and every id: NodeId { result.link(id) is none }

  Shape { root, links: SpecMap<NodeId, Link>(), ranks: :flat }
}

// Stet asks for an example of each type that a ProofOnly holds.
pub spec fn Shape.example() -> Shape { Shape.new(Id.from_number<Node>(0)) }

pub spec fn Shape.link(self, id: NodeId) -> Link? { @links.get(id) }

pub spec fn Shape.has(self, id: NodeId) -> Bool { id == @root or @link(id) is not none }

// A number that's larger for a clock than for its parent.
pub spec fn Shape.rank(self, id: NodeId) -> Int { @ranks.of(id) }

pub spec fn Shape.highest_rank(self) -> Int { @ranks.highest() }

// Whether a clock is `top` or is beneath it.
pub spec fn Shape.is_within(self, id: NodeId, top: NodeId) -> Bool {
  decreases @rank(id)
  claim if result { @rank(top) <= @rank(id) and (id == top or @has(top)) }

  id == top or (@link(id) is some(link) and @is_within(link.parent, top))
}

// Whether a clock moves with real time.
pub spec fn Shape.is_running(self, id: NodeId) -> Bool {
  decreases @rank(id)

  link = @link(id) else return true
  link.dial.rate().top > 0 and @is_running(link.parent)
}

// What a clock reads at the real time `now`.
pub spec fn Shape.reading(self, id: NodeId, now: Fraction) -> Fraction {
  decreases @rank(id)

  link = @link(id) else return now
  link.dial.shows(@reading(link.parent, now))
}

// Whether `path` lists the clocks from `start` up to `end`, leaving out `end`.
pub spec fn Shape.is_path(self, path: [NodeId], start: NodeId, end: NodeId) -> Bool {
  (path.first() else end) == start
    and every at, id in path { @link(id)?.parent == (path.get(at + 1) else end) }
}

// Whether this is `before`, except that one clock has this link.
pub spec fn Shape.is_relinked(self, before: Shape, id: NodeId, link: Link) -> Bool {
  @root == before.root and every other: NodeId {
    @link(other) == if other == id { some(link) } else { before.link(other) }
  }
}

// Whether this is `before`, without one clock and all that was beneath it.
pub spec fn Shape.is_pruned(self, before: Shape, top: NodeId) -> Bool {
  @root == before.root and every id: NodeId {
    @link(id) == if before.is_within(id, top) { none } else { before.link(id) }
  }
}

// Whether every clock that's also in `before` reads the same there, at the real time `now`.
pub spec fn Shape.reads_as(self, before: Shape, now: Fraction) -> Bool {
  every id: NodeId {
    if @has(id) and before.has(id) { @reading(id, now).equals(before.reading(id, now)) }
  }
}

// Adds a clock, or gives one a new parent or dial.
pub spec fn Shape.with_link(self, id: NodeId, link: Link) -> Shape {
  require id != @root, @has(link.parent), not @is_within(link.parent, id)

  claim result.is_relinked(self, id, link)

  links = @links.with_entry(id, link)
  moved = links.filter((other, _) => @is_within(other, id))
  Shape { root: @root, links, ranks: :raised(@ranks, moved, @rank(link.parent) + 1) }
}

// Removes a clock and all that's beneath it.
pub spec fn Shape.without(self, top: NodeId) -> Shape {
  require top != @root

  claim result.is_pruned(self, top)

  Shape { root: @root, links: @links.filter((id, _) => not @is_within(id, top)), ranks: @ranks }
}

// If a clock's new link gives it the reading that it had, no clock's reading changes.
pub proof fn relinking_keeps_readings(after: Shape, before: Shape, id: NodeId, now: Fraction) {
  require after.link(id) is some(link)
    and after.is_relinked(before, id, link)
    and before.has(link.parent)
    and if before.has(id) {
      before.reading(id, now).equals(link.dial.shows(before.reading(link.parent, now)))
    }

  claim after.reads_as(before, now)

  prove every clock: NodeId {
    if before.has(clock) { after.reading(clock, now).equals(before.reading(clock, now)) }
  } by {
    reads_the_same(after, before, clock, now)
  }
}

pub proof fn pruning_keeps_readings(after: Shape, before: Shape, top: NodeId, now: Fraction) {
  require after.is_pruned(before, top)

  claim after.reads_as(before, now)

  prove every clock: NodeId {
    if after.has(clock) { after.reading(clock, now).equals(before.reading(clock, now)) }
  } by {
    reads_the_same(after, before, clock, now)
  }
}

// If every new link agrees with the old readings, so does the whole new tree.
proof fn reads_the_same(after: Shape, before: Shape, id: NodeId, now: Fraction) {
  require after.root == before.root, after.has(id), before.has(id)
  require every clock: NodeId {
    if before.has(clock) and after.link(clock) is some(link) and before.link(clock) != link {
      before.has(link.parent)
        and before.reading(clock, now).equals(link.dial.shows(before.reading(link.parent, now)))
    }
  }

  decreases after.rank(id)

  claim after.reading(id, now).equals(before.reading(id, now))

  if after.link(id) is some(link) {
    reads_the_same(after, before, link.parent, now)
    shows_alike(
      link.dial,
      before.reading(link.parent, now),
      after.reading(link.parent, now),
      before.reading(id, now),
    )
  }
}

// A clock that runs keeps real times in order, and one that doesn't reads the same at all of them.
pub proof fn reads_in_order(shape: Shape, id: NodeId, a: Fraction, b: Fraction) {
  decreases shape.rank(id)

  claim shape.reading(id, a).equals(shape.reading(id, b))
    == (not shape.is_running(id) or a.equals(b))
  claim shape.reading(id, a).is_below(shape.reading(id, b))
    == (shape.is_running(id) and a.is_below(b))

  if shape.link(id) is some(link) {
    reads_in_order(shape, link.parent, a, b)
    shows_in_order(link.dial, shape.reading(link.parent, a), shape.reading(link.parent, b))
  }
}

pub proof fn moves_at_its_rate(shape: Shape, id: NodeId, a: Fraction, b: Fraction) {
  claim if shape.link(id) is some(link) {
    parent_moved = shape.reading(link.parent, b).minus(shape.reading(link.parent, a))
    shape.reading(id, b).minus(shape.reading(id, a)).equals(link.dial.rate().times(parent_moved))
  }

  if shape.link(id) is some(link) {
    offset_cancels(
      link.dial.offset.value(),
      link.dial.rate(),
      shape.reading(link.parent, a),
      shape.reading(link.parent, b),
    )
  }
}

pub proof fn runs_only_if_all_above_do(shape: Shape, id: NodeId, top: NodeId) {
  decreases shape.rank(id)

  claim if shape.is_within(id, top) and shape.is_running(id) { shape.is_running(top) }

  if shape.link(id) is some(link) { runs_only_if_all_above_do(shape, link.parent, top) }
}

// A number for each clock. `raised` adds an amount to those of some clocks.
spec type Ranks = flat | raised(Ranks, SpecMap<NodeId, Link>, Int)

spec fn Ranks.of(self, id: NodeId) -> Int {
  claim 0 <= result <= @highest()

  :raised(earlier, clocks, amount) = self else return 0
  earlier.of(id) + if clocks.has(id) { max(amount, 0) } else { 0 }
}

spec fn Ranks.highest(self) -> Int {
  :raised(earlier, _, amount) = self else return 0
  earlier.highest() + max(amount, 0)
}
