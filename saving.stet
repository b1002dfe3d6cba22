// Saving a timeline as text, and restoring it.

part of nestedclocks

// Returns the whole timeline as text. `write_item` gives an item's text, which may hold any
// characters.
pub fn Timeline.save<Item: Owned, E>(self, write_item: fn(Item) -> Text fails E) -> Text fails E {
  @snapshot(write_item).write()
}

// Lists the clocks and timers by id, so that the text doesn't depend on how they're stored.
fn Timeline.snapshot<Item: Owned, E>(self, write_item: fn(Item) -> Text fails E) -> Snapshot
    fails E {
  var clocks = List<SavedClock>()
  for node in @tree.nodes() {
    parent = @tree.parent(node) else continue
    clocks.push(SavedClock { id: @id_of(node), parent: @id_of(parent), dial: @tree.dial(node) })
  }

  clocks.sort_by_int(clock => clock.id.serial)
  var serials = @timers.keys(), timers = List<SavedTimer>()
  serials.sort()
  for serial in serials {
    timer = @timers[serial]
    timers.push(SavedTimer {
      id: TimerId { serial },
      clock: @id_of(timer.clock),
      due: @tree.due(proof_only(serial), timer.clock, timer.ticket),
      item: write_item(timer.item),
    })
  }

  Snapshot {
    now: @now,
    next_clock: ClockId { serial: @next_clock },
    next_timer: TimerId { serial: @next_serial },
    clocks,
    timers,
  }
}
