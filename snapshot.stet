// All that a save holds, and its text. README.md describes the format.

import json
import ./core/dial { Dial }
import ./core/units { Speed, Time }
import ./ids { ClockId, TimerId }
import ./refusals { Damage, RestoreProblem }

const heading = "nestedclocks save "
const version = "1"
const byte_order_mark = "\u{feff}"

// A clock is saved by its dial and not its reading, which can be far longer: a reading has digits
// from every speed above it.
internal data SavedClock { id: ClockId, parent: ClockId, dial: Dial }

internal data SavedTimer { id: TimerId, clock: ClockId, due: Time, turn: Int, item: Text }

// The two counts are the Timeline's. `clocks` leaves out the real clock.
internal data Snapshot {
  now: Time,
  next_clock: Int,
  next_turn: Int,
  clocks: List<SavedClock>,
  timers: List<SavedTimer>,
}

internal fn Snapshot.write(self) -> Text {
  var text = "{heading}{version}\nnow {@now}\n"
  text.add("next {ClockId { serial: @next_clock }} {TimerId { serial: @next_turn }}\n")
  for SavedClock { id, parent, dial } in @clocks {
    pause = if dial.is_paused { "paused" } else { "unpaused" }
    text.add("{id} beneath {parent} speed {dial.speed} {pause} offset {dial.offset_time()}\n")
  }

  for SavedTimer { id, clock, due, turn, item } in @timers {
    text.add("{id} on {clock} at {due} ")
    if turn != id.serial { text.add("turn {turn} ") }
    text.add("{json.quote(item)}\n")
  }

  // No line break follows, so that a save which has lost even one byte has lost its end.
  text.add("end")
  text
}

// Checks only the form of the text, and not that it describes a lawful timeline. The first of these
// steps to refuse it gives the reason.
internal fn Snapshot.read(save: [u8]) -> Snapshot fails RestoreProblem {
  check_version(save)
  {
    text = decode(save)
    lines = lines_before_end(text)
    read_lines(lines)
  } catch damage {
    fail RestoreProblem.damaged(damage)
  }
}

// This decodes only the first line, since another version needn't be text.
fn check_version(save: [u8]) fails RestoreProblem {
  (first_line, _) = save.cut('\n')
  named = read_version(first_line) else fail RestoreProblem.damaged(:not_a_save)

  // With nothing after it, the version itself may have been cut.
  if named != version and save.trim_end().has('\n') { fail RestoreProblem.unknown_version(named) }
}

fn read_version(line: [u8]) -> Text? {
  text = (try line.utf8()).trim_prefix(byte_order_mark)
  [named] = (try text.strip_prefix(heading)).words().list() else return none
  named
}

fn decode(save: [u8]) -> Str fails Damage {
  if save.utf8() is some(text) { return text }
  fail if is_cut_in_an_item(save) { Damage.cut_short } else { Damage.not_a_save }
}

// Whether these bytes are text that stops inside an item's quotes, perhaps partway through a
// character. The rest of a save is ASCII, so a cut anywhere else leaves whole characters.
fn is_cut_in_an_item(save: [u8]) -> Bool {
  text = save.trim_partial_char().utf8() else return false
  (_, some(last_line)) = text.cut_last('\n') else return false
  (_, some(item)) = last_line.cut('"') else return false

  // A character could come next just if a closing quote would make this a whole JSON string. That
  // rules out an item that has already closed, and one that stops in the middle of an escape.
  json.try_decode<Text>("\"{item}\"") is not none
}

// Returns at least the version's line, the time's and the counts'.
fn lines_before_end(text: Str) -> List<Str> fails Damage {
  claim if succeeds { result.size >= 3 }

  var lines = text.trim_end().lines()
  if lines.pop() != "end" or lines.size < 3 { fail Damage.cut_short }
  lines
}

fn read_lines(lines: [Str]) -> Snapshot fails Damage {
  require lines.size >= 3

  now = read_now(lines[1]) else fail bad_line(1)
  (next_clock, next_turn) = read_counts(lines[2]) else fail bad_line(2)
  var clocks = List<SavedClock>(), timers = List<SavedTimer>()
  for at in 3..lines.size {
    if is_timer_line(lines[at]) {
      timers.push(read_timer(lines[at]) else fail bad_line(at))
    } else {
      clocks.push(read_clock(lines[at]) else fail bad_line(at))
    }
  }

  Snapshot { now, next_clock, next_turn, clocks, timers }
}

fn bad_line(index: Size) -> Damage { :bad_line(index + 1) }

// Clocks and timers may come in any order. Only an item is quoted, and every timer has one, so this
// tells them apart without splitting the line into words.
fn is_timer_line(line: Str) -> Bool { line.has('"') }

fn read_now(line: Str) -> Time? {
  ["now", now] = line.words().list() else return none
  Time.read(now)
}

fn read_counts(line: Str) -> (Int, Int)? {
  ["next", clock, timer] = line.words().list() else return none
  ((try ClockId.read(clock)).serial, (try TimerId.read(timer)).serial)
}

fn read_clock(line: Str) -> SavedClock? {
  [id, "beneath", parent, "speed", speed, pause, "offset", offset] =
    line.words().list() else return none
  if pause != "paused" and pause != "unpaused" { return none }
  dial = Dial.from_offset(try Time.read(offset), try Speed.read(speed), pause == "paused")
  SavedClock { id: try ClockId.read(id), parent: try ClockId.read(parent), dial }
}

fn read_timer(line: Str) -> SavedTimer? {
  (before_item, _) = line.cut('"')
  words = before_item.words().list()
  [id, "on", clock, "at", due, ..] = words else return none
  timer = try TimerId.read(id)
  turn = match words[5..] {
    [] => timer.serial
    ["turn", number] => try Int.of(try number.to_u64())
    else => return none
  }

  SavedTimer {
    id: timer,
    clock: try ClockId.read(clock),
    due: try Time.read(due),
    turn,
    item: try json.try_decode<Text>(try line.strip_prefix(before_item)),
  }
}
