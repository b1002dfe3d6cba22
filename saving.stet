// Saving a timeline as text, and restoring it.

part of nestedclocks

// No run could give out this many ids, and it leaves room for as many again. So a save that has
// been edited can't make a count overflow later.
const most_ids = 1 << 62

// Returns the whole timeline as text. `write_item` gives an item's text, which may hold any
// characters.
pub fn Timeline.save<Item: Owned, E>(self, write_item: fn(Item) -> Text fails E) -> Text fails E {
  @snapshot(write_item).write()
}

// Returns the timeline that was saved, given the save's text or its bytes. `read_item` returns none
// for an item that it can't read back. It isn't called unless the rest of the save is sound.
pub fn Timeline.restore(save: [u8], read_item: fn(Str) -> Item?) -> Timeline<Item>
    fails RestoreProblem {
  snapshot = Snapshot.read(save)
  unread = rebuild(snapshot) catch damage { fail RestoreProblem.damaged(damage) }
  read_items(unread, read_item)
}

// Lists the clocks and timers by id, so that the text doesn't depend on how they're stored.
fn Timeline.snapshot<Item: Owned, E>(self, write_item: fn(Item) -> Text fails E) -> Snapshot
    fails E {
  var clocks = List<SavedClock>()
  for node in @tree.nodes() {
    parent = @tree.parent(node) else continue
    clocks.push(SavedClock { id: @id_of(node), parent: @id_of(parent), dial: @tree.dial(node) })
  }

  clocks.sort_by_int(clock => clock.id.serial)
  var serials = @timers.keys(), timers = List<SavedTimer>()
  serials.sort()
  for serial in serials {
    timer = @timers.get(serial) else ruled_out()
    deadline = @tree.deadline(proof_only(serial), timer.clock, timer.ticket)
    timers.push(SavedTimer {
      id: TimerId { serial },
      clock: @id_of(timer.clock),
      due: deadline.due,
      turn: deadline.turn,
      item: write_item(timer.item),
    })
  }

  Snapshot { now: @now, next_clock: @next_clock, next_turn: @next_turn, clocks, timers }
}

// Returns the timeline that a snapshot describes, with each item still as its text.
fn rebuild(snapshot: Snapshot) -> Timeline<Text> fails Damage {
  (next_clock, next_turn) = (snapshot.next_clock, snapshot.next_turn)
  if next_clock > most_ids or next_turn > most_ids { fail Damage.too_many_ids }
  if next_clock <= first_clock.serial { fail Damage.reused_id }

  // A paused clock passes no deadline up to its parent. So the clocks stay paused while the timers
  // are set, and get their own dials from the bottom up. Then no step has to climb the tree.
  clocks = parents_first(snapshot.clocks)
  var tree = Tree()
  var roster = Roster(tree.root)
  add_paused_clocks(edit tree, edit roster, clocks, next_clock)
  timers = add_saved_timers(edit tree, roster, snapshot.timers, next_turn)
  set_saved_dials(edit tree, roster, clocks)

  if tree.damage_at(snapshot.now) is some(damage) { fail damage }
  Timeline {
    now: snapshot.now,
    real_clock: first_clock,
    tree,
    roster,
    next_clock,
    timers,
    next_turn,
  }
}

// A clock that was moved may have a lower id than its parent.
fn parents_first(clocks: [SavedClock]) -> List<SavedClock> fails Damage {
  var children = clocks.group_by(clock => clock.parent)
  var ordered = children.swap_remove(first_clock) else [], done = 0
  while done < ordered.size {
    decreases (children.size, ordered.size - done)

    if children.swap_remove(ordered[done].id) is some(beneath) { ordered.append(beneath) }
    done += 1
  }

  // Any that are left are in a loop, or beneath a clock that isn't there.
  if not children.is_empty() { fail Damage.not_one_tree }
  ordered
}

fn add_paused_clocks(edit tree: Tree, edit roster: Roster, clocks: [SavedClock], next_clock: Int)
    fails Damage {
  proved require is_sound(tree, roster, next_clock)

  claim if succeeds {
    is_sound(tree, roster, next_clock) and identical(tree.alarms, old tree.alarms)
  }

  claim if succeeds {
    every clock in clocks { has_a_parent(tree, roster, clock.id) }
  }

  paused = Dial.from_offset(Time.of(0s), Speed.of(1), is_paused: true)
  for clock in clocks {
    invariant is_sound(tree, roster, next_clock) and identical(tree.alarms, old tree.alarms)

    if clock.id.serial >= next_clock or roster.node(clock.id) is not none { fail Damage.reused_id }
    parent = roster.node(clock.parent) else fail Damage.not_one_tree
    roster.add(clock.id, tree.add(parent, paused))
  }
}

fn add_saved_timers(
  edit tree: Tree,
  roster: Roster,
  saved: [SavedTimer],
  next_turn: Int,
) -> Map<Int, Timer<Text>> fails Damage {
  proved require tree.is_valid(), every serial: Int { tree.alarms.get(serial) is none }
  proved require every clock: ClockId {
    if roster.node(clock) is some(node) { tree.shape.has(node) }
  }

  claim tree.is_valid(), identical(tree.shape, old tree.shape)
  claim if succeeds {
    places_every_timer(result, tree, next_turn) and gives_every_turn(tree, next_turn)
  }

  // Ids and turns come from one count. A turn that isn't its own timer's id was used up by a
  // restart, so no other timer has that number as its id or its turn.
  var timers = Map<Int, Timer<Text>>(), restarts = Set<Int>()
  for timer in saved {
    invariant places_every_timer(timers, tree, next_turn) and gives_every_turn(tree, next_turn)
    invariant every other: Int {
      if tree.alarms.get(other) is some(alarm) { alarm.turn == other or restarts.has(alarm.turn) }
    }

    (serial, turn) = (timer.id.serial, timer.turn)
    if serial >= next_turn or timers.has(serial) or restarts.has(serial) { fail Damage.reused_id }
    if turn != serial {
      if turn >= next_turn or timers.has(turn) or restarts.has(turn) { fail Damage.reused_id }
      restarts.add(turn)
    }

    clock = roster.node(timer.clock) else fail Damage.timer_without_clock
    ticket = tree.add_timer(clock, Deadline { due: timer.due, turn, serial })
    timers[serial] = Timer { item: timer.item, clock, ticket }
  }

  timers
}

fn set_saved_dials(edit tree: Tree, roster: Roster, clocks: [SavedClock]) {
  proved require tree.is_valid(), every clock in clocks { has_a_parent(tree, roster, clock.id) }

  claim tree.is_valid(), identical(tree.alarms, old tree.alarms), has_parents_of(tree, old tree)

  for clock in reverse clocks { tree.set_dial(roster.node(clock.id) else never, clock.dial) }
}

fn read_items<Item: Owned>(
  take unread: Timeline<Text>,
  read_item: fn(Str) -> Item?,
) -> Timeline<Item> fails RestoreProblem {
  claim if succeeds {
    result.now == (old unread).now and identical(result.tree, (old unread).tree)
  }

  Timeline { now, real_clock, tree, roster, next_clock, timers: texts, next_turn } = take unread
  var timers = Map<Int, Timer<Item>>()
  for serial, timer in texts {
    invariant every other: Int {
      match (timers.get(other), texts.get(other)) {
        (some(done), some(text)) => done.clock == text.clock and done.ticket == text.ticket
        (none, _) => _rest.has(other) == texts.has(other)
        else => false
      }
    }

    item = read_item(timer.item) else fail RestoreProblem.unreadable_item(TimerId { serial })
    timers[serial] = Timer { item, clock: timer.clock, ticket: timer.ticket }
  }

  Timeline { now, real_clock, tree, roster, next_clock, timers, next_turn }
}

// The claims above are written in terms of these definitions, which are never compiled.

// Whether the clocks of a timeline that's being restored are in order so far.
spec fn is_sound(tree: Tree, roster: Roster, next_clock: Int) -> Bool {
  tree.is_valid()
    and roster.node(first_clock) == tree.root
    and names_every_clock(roster, tree, next_clock)
}

// Whether a clock is in the tree, and isn't the real clock.
spec fn has_a_parent(tree: Tree, roster: Roster, clock: ClockId) -> Bool {
  roster.node(clock) is some(node) and tree.shape.link(node) is not none
}

spec fn has_parents_of(tree: Tree, before: Tree) -> Bool {
  tree.root == before.root and tree.shape.root == before.shape.root and every node: NodeId {
    tree.shape.link(node)?.parent == before.shape.link(node)?.parent
  }
}
