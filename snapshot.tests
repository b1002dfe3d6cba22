// Writing a save's lines, and reading them. tests/unreadable_saves.tests has the refusals that come
// before that, and tests/edited_saves.tests those that come after.

import ./tests/helpers { sample_save }

test "a snapshot is written as the text that it was read from" {
  snapshot = Snapshot.read(sample_save)
  expect snapshot.timers.map(timer => timer.item) == ["é⏰ \"end\"\nend"]
  expect snapshot.write() == sample_save
}

test "a timer's turn is written only if it isn't the number in its id" {
  with_turn = sample_save.replace("at 1s", "at 1s turn 6")
  expect Snapshot.read(sample_save).timers[0].turn == 5
    and Snapshot.read(with_turn).timers[0].turn == 6
  expect Snapshot.read(with_turn).write() == with_turn
}

test "any item is read back" (item: Text) {
  var snapshot = Snapshot.read(sample_save)
  snapshot.timers[0].item = item
  expect Snapshot.read(snapshot.write()) == snapshot
}

test "an item that has every character is read back" {
  var snapshot = Snapshot.read(sample_save)
  for code in 0..=0x10_ffff {
    if Char.of(u32(code)) is some(char) { snapshot.timers[0].item.push_char(char) }
  }

  expect Snapshot.read(snapshot.write()) == snapshot
}

test "what an editor does to line breaks isn't damage" {
  edited =
    each(sample_save + "\n", sample_save.replace("\n", "\r\n") + "\r\n", "\u{feff}" + sample_save)
  expect Snapshot.read(edited).write() == sample_save
}

test "a line that can't be read is named" {
  (good, bad, line) = each(
    ("now 4/3s", "now 4/0s", 2),
    ("now 4/3s", "now 4/3s 1s", 2),
    ("clock-4 timer-7", "timer-7 clock-4", 3),
    ("speed 1/4", "speed -1/4", 4),
    (" paused", " asleep", 4),
    ("-1.5s", "-1.5", 5),
    ("on clock-1", "on timer-1", 6),
    ("at 1s", "at 1s turn", 6),
    ("at 1s", "at 1s turn -1", 6),
    ("at 1s", "at 1s turn 9223372036854775808", 6),
    ("at 1s", "at 1s turn 6 6", 6),
    ("at 1s", "at 1s place 6", 6),
    ("end\"\n", "end\n", 6),
    ("end\"\n", "end\" \"more\"\n", 6),
    ("\\nend", "\\q", 6),
    ("\nend", "\nend\nend", 7),
  )
  expect Snapshot.read(sample_save.replace(good, bad)) fails :damaged(:bad_line(found))
    and found == line
}

test "half of a surrogate pair, which only an edit can put in an item, reads as JSON has it" {
  snapshot = Snapshot.read(sample_save.replace("\\nend", "\\ud800"))
  expect snapshot.timers[0].item == "é⏰ \"end\"\u{fffd}"
}
