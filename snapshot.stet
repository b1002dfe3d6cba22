// All that a save holds, and its text. README.md describes the format.

import json
import ./core/dial { Dial }
import ./core/units { Speed, Time }
import ./ids { ClockId, TimerId }
import ./refusals { RestoreProblem }

const heading = "nestedclocks save "
const version = "1"
const byte_order_mark = "\u{feff}"

// A clock is saved by its dial and not its reading, which can be far longer: a reading has digits
// from every speed above it.
internal data SavedClock { id: ClockId, parent: ClockId, dial: Dial }

internal data SavedTimer { id: TimerId, clock: ClockId, due: Time, turn: Int, item: Text }

// The two counts are the Timeline's. `clocks` leaves out the real clock.
internal data Snapshot {
  now: Time,
  next_clock: Int,
  next_turn: Int,
  clocks: List<SavedClock>,
  timers: List<SavedTimer>,
}

internal fn Snapshot.write(self) -> Text {
  var text = "{heading}{version}\nnow {@now}\n"
  text.add("next {ClockId { serial: @next_clock }} {TimerId { serial: @next_turn }}\n")
  for SavedClock { id, parent, dial } in @clocks {
    pause = if dial.is_paused { "paused" } else { "unpaused" }
    text.add("{id} beneath {parent} speed {dial.speed} {pause} offset {dial.offset_time()}\n")
  }

  for SavedTimer { id, clock, due, turn, item } in @timers {
    text.add("{id} on {clock} at {due} ")
    if turn != id.serial { text.add("turn {turn} ") }
    text.add("{json.quote(item)}\n")
  }

  // No line break follows, so that a save which has lost even one byte has lost its end.
  text.add("end")
  text
}

// Checks only the form of the text, and not that it describes a lawful timeline.
internal fn Snapshot.read(save: [u8]) -> Snapshot fails RestoreProblem {
  // Only the first line is decoded at first, since another version needn't be text.
  (first_line, _) = save.cut('\n')
  named = read_version(first_line) else fail RestoreProblem.damaged(:not_a_save)

  // With nothing after it, the version itself may have been cut.
  if named != version and save.trim_end().has('\n') { fail RestoreProblem.unknown_version(named) }
  text = save.utf8()
    else fail RestoreProblem.damaged(if is_cut_in_an_item(save) { :cut_short } else { :not_a_save })

  lines = text.trim_end().lines()
  if lines.size < 4 or lines.last() != "end" { fail RestoreProblem.damaged(:cut_short) }
  now = read_now(lines[1]) else fail bad_line(1)
  (next_clock, next_turn) = read_counts(lines[2]) else fail bad_line(2)
  var clocks = List<SavedClock>(), timers = List<SavedTimer>()
  for at in 3..lines.size - 1 {
    if lines[at].has('"') {
      timers.push(read_timer(lines[at]) else fail bad_line(at))
    } else {
      clocks.push(read_clock(lines[at]) else fail bad_line(at))
    }
  }

  Snapshot { now, next_clock, next_turn, clocks, timers }
}

fn bad_line(index: Size) -> RestoreProblem { :damaged(:bad_line(index + 1)) }

fn read_version(line: [u8]) -> Text? {
  text = (try line.utf8()).trim_prefix(byte_order_mark)
  [named] = (try text.strip_prefix(heading)).words().list() else return none
  named
}

// Whether these bytes are text that stops inside an item's quotes, perhaps partway through a
// character. The rest of a save is ASCII, so a cut anywhere else leaves whole characters.
fn is_cut_in_an_item(save: [u8]) -> Bool {
  text = save.trim_partial_char().utf8() else return false
  (_, some(last_line)) = text.cut_last('\n') else return false
  (_, some(item)) = last_line.cut('"') else return false
  json.try_decode<Text>("\"{item}\"") is not none
}

fn read_now(line: Str) -> Time? {
  ["now", now] = line.words().list() else return none
  Time.read(now)
}

fn read_counts(line: Str) -> (Int, Int)? {
  ["next", clock, timer] = line.words().list() else return none
  ((try ClockId.read(clock)).serial, (try TimerId.read(timer)).serial)
}

fn read_clock(line: Str) -> SavedClock? {
  [id, "beneath", parent, "speed", speed, pause, "offset", offset] =
    line.words().list() else return none
  if pause != "paused" and pause != "unpaused" { return none }
  dial = Dial.from_offset(try Time.read(offset), try Speed.read(speed), pause == "paused")
  SavedClock { id: try ClockId.read(id), parent: try ClockId.read(parent), dial }
}

fn read_timer(line: Str) -> SavedTimer? {
  (before_item, _) = line.cut('"')
  words = before_item.words().list()
  [id, "on", clock, "at", due, ..] = words else return none
  timer = try TimerId.read(id)
  turn = match words[5..] {
    [] => timer.serial
    ["turn", number] => try Int.of(try number.to_u64())
    else => return none
  }

  SavedTimer {
    id: timer,
    clock: try ClockId.read(clock),
    due: try Time.read(due),
    turn,
    item: try json.try_decode<Text>(try line.strip_prefix(before_item)),
  }
}
