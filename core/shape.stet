// What a tree of clocks means, for claims to use: who is whose parent, and what each clock reads at
// any real time. It has no queues, and none of it is compiled.

import idmap { Id }
import ./dial { Dial }
import ./fraction { Fraction }
import ./tree { Node, NodeId }

pub data Link { parent: NodeId, dial: Dial }

// Every clock but the root has a link to its parent.
pub spec type Shape { pub readonly root: NodeId, links: SpecMap<NodeId, Link>, ranks: Ranks }
  // The clocks form one tree: going up from any of them ends at the root.
  claim not @links.has(@root)
  claim every id, link in @links {
    (link.parent == @root or @links.has(link.parent)) and @ranks.of(link.parent) < @ranks.of(id)
  }

pub spec fn Shape.new(root: NodeId) -> Shape {
  claim result.root == root and every id: NodeId { result.link(id) is none }

  Shape { root, links: SpecMap<NodeId, Link>(), ranks: :flat }
}

// Stet asks for an example of each type that a ProofOnly holds.
pub spec fn Shape.example() -> Shape { Shape.new(Id.from_number<Node>(0)) }

pub spec fn Shape.link(self, id: NodeId) -> Link? { @links.get(id) }

pub spec fn Shape.has(self, id: NodeId) -> Bool { id == @root or @link(id) is not none }

// A number that's larger for a clock than for its parent.
pub spec fn Shape.rank(self, id: NodeId) -> Int { @ranks.of(id) }

// Whether a clock is `top` or is beneath it.
pub spec fn Shape.is_within(self, id: NodeId, top: NodeId) -> Bool {
  decreases @rank(id)
  claim if result { @rank(top) <= @rank(id) and (id == top or @has(top)) }

  id == top or (@link(id) is some(link) and @is_within(link.parent, top))
}

// Whether a clock moves with real time.
pub spec fn Shape.is_running(self, id: NodeId) -> Bool {
  decreases @rank(id)

  link = @link(id) else return true
  link.dial.rate().top > 0 and @is_running(link.parent)
}

// What a clock reads at the real time `now`.
pub spec fn Shape.reading(self, id: NodeId, now: Fraction) -> Fraction {
  decreases @rank(id)

  link = @link(id) else return now
  link.dial.shows(@reading(link.parent, now))
}

// Whether `path` lists the clocks from `start` up to `end`, leaving out `end`.
pub spec fn Shape.is_path(self, path: [NodeId], start: NodeId, end: NodeId) -> Bool {
  (path.first() else end) == start
    and every at, id in path { @link(id)?.parent == (path.get(at + 1) else end) }
}

// Whether this is `before`, except that one clock has this link.
pub spec fn Shape.is_relinked(self, before: Shape, id: NodeId, link: Link) -> Bool {
  @root == before.root and every other: NodeId {
    @link(other) == if other == id { some(link) } else { before.link(other) }
  }
}

// Whether this is `before`, without one clock and all that was beneath it.
pub spec fn Shape.is_pruned(self, before: Shape, top: NodeId) -> Bool {
  @root == before.root and every id: NodeId {
    @link(id) == if before.is_within(id, top) { none } else { before.link(id) }
  }
}

// Adds a clock, or gives one a new parent or dial.
pub spec fn Shape.with_link(self, id: NodeId, link: Link) -> Shape {
  require id != @root, @has(link.parent), not @is_within(link.parent, id)

  claim result.is_relinked(self, id, link)

  links = @links.with_entry(id, link)
  moved = links.filter((other, _) => @is_within(other, id))
  Shape { root: @root, links, ranks: :raised(@ranks, moved, @rank(link.parent) + 1) }
}

// Removes a clock and all that's beneath it.
pub spec fn Shape.without(self, top: NodeId) -> Shape {
  require top != @root

  claim result.is_pruned(self, top)

  Shape { root: @root, links: @links.filter((id, _) => not @is_within(id, top)), ranks: @ranks }
}

// A number for each clock. `raised` adds an amount to those of some clocks.
spec type Ranks = flat | raised(Ranks, SpecMap<NodeId, Link>, Int)

spec fn Ranks.of(self, id: NodeId) -> Int {
  claim result >= 0

  :raised(earlier, clocks, amount) = self else return 0
  earlier.of(id) + if clocks.has(id) { max(amount, 0) } else { 0 }
}
