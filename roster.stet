// The ids that callers know the clocks by, and which node of the tree each one is.
//
// The tree's own ids are quicker to follow, but they depend on which slots earlier clocks left
// free. If callers held those, a save would have to record clocks that are long gone.

import ./ids { ClockId, first_clock }
import ./tree { NodeId }

pub type Roster { nodes: Map<ClockId, NodeId> = Map(), clocks: Map<NodeId, ClockId> = Map() }
  // Each map undoes the other.
  claim every clock: ClockId {
    if @nodes.get(clock) is some(node) { @clocks.get(node) == clock }
  }
  claim every node: NodeId {
    if @clocks.get(node) is some(clock) { @nodes.get(clock) == node }
  }

// Returns a roster of just the real clock.
internal fn Roster.new(root: NodeId) -> Roster {
  claim every clock: ClockId {
    result.node(clock) == if clock == first_clock { some(root) } else { none }
  }

  claim every node: NodeId {
    result.clock(node) == if node == root { some(first_clock) } else { none }
  }

  var roster = Roster {}
  roster.add(first_clock, root)
  roster
}

internal fn Roster.node(self, clock: ClockId) -> NodeId? { @nodes.get(clock) }

internal fn Roster.clock(self, node: NodeId) -> ClockId? { @clocks.get(node) }

internal fn Roster.add(edit self, clock: ClockId, node: NodeId) {
  proved require @node(clock) is none, @clock(node) is none

  claim every other: ClockId {
    @node(other) == if other == clock { some(node) } else { (old self).node(other) }
  }

  claim every other: NodeId {
    @clock(other) == if other == node { some(clock) } else { (old self).clock(other) }
  }

  @nodes[clock] = node
  @clocks[node] = clock
}

internal fn Roster.remove(edit self, nodes: [NodeId]) {
  claim every node: NodeId {
    @clock(node) == if nodes.has(node) { none } else { (old self).clock(node) }
  }

  for at, node in nodes {
    invariant every other: NodeId {
      @clock(other) == if nodes[..at].has(other) { none } else { (old self).clock(other) }
    }

    if @clocks.swap_remove(node) is some(clock) { @nodes.swap_remove(clock) }
  }
}
