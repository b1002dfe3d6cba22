// All that a save holds, and its text. README.md describes the format.

import json
import ./core/dial { Dial }
import ./core/units { Time }
import ./ids { ClockId, TimerId }

const heading = "nestedclocks save "
const version = "1"

// A clock is saved by its dial and not its reading, which can be far longer: a reading has digits
// from every speed above it.
internal data SavedClock { id: ClockId, parent: ClockId, dial: Dial }

internal data SavedTimer { id: TimerId, clock: ClockId, due: Time, item: Text }

// `clocks` leaves out the real clock.
internal data Snapshot {
  now: Time,
  next_clock: ClockId,
  next_timer: TimerId,
  clocks: List<SavedClock>,
  timers: List<SavedTimer>,
}

internal fn Snapshot.write(self) -> Text {
  var text = "{heading}{version}\nnow {@now}\nnext {@next_clock} {@next_timer}\n"
  for SavedClock { id, parent, dial } in @clocks {
    pause = if dial.is_paused { "paused" } else { "unpaused" }
    text.add("{id} beneath {parent} speed {dial.speed} {pause} offset {dial.offset_time()}\n")
  }

  for SavedTimer { id, clock, due, item } in @timers {
    text.add("{id} on {clock} at {due} {json.quote(item)}\n")
  }

  // No line break follows, so that a save which has lost even one byte has lost its end.
  text.add("end")
  text
}
