// Saves whose lines have been edited.

import nestedclocks { Damage, RestoreProblem, Timeline }
import ./helpers { restored, run, saved, slow_motion, timer_id }

// tests/saving.tests shows the text that this starts from.
fn edited(part: Str, by: Str) -> Text {
  save = saved(slow_motion())
  expect save.count(part) == 1
  save.replace(part, by)
}

const unlawful_edits: List<(Text, Text, Damage)> = [
  ("clock-1 beneath clock-0", "clock-1 beneath clock-2", :not_one_tree),
  ("clock-2 beneath clock-1", "clock-2 beneath clock-2", :not_one_tree),
  ("clock-2 beneath clock-1", "clock-2 beneath clock-7", :not_one_tree),
  ("on clock-2", "on clock-7", :timer_without_clock),
  ("clock-2 at 1s", "clock-2 at 749999999/1000000000s", :overdue_timer),
  ("on clock-2 at 1s", "on clock-0 at 999ms", :overdue_timer),
  ("3 unpaused offset 0s", "3 paused offset 2s", :overdue_timer),
  ("3 unpaused offset 0s", "0 unpaused offset 2s", :overdue_timer),
  ("1/4 unpaused offset 0s", "1/4 paused offset 500ms", :overdue_timer),
  ("now 1s", "now 2s", :overdue_timer),
  ("now 1s", "now -1s", :negative_reading),
  ("3 unpaused offset 0s", "3 unpaused offset -751ms", :negative_reading),
  ("timer-1 on", "timer-0 on", :reused_id),
  ("timer-1 on", "timer-2 on", :reused_id),
  ("clock-2 beneath", "clock-1 beneath", :reused_id),
  ("clock-2 beneath", "clock-0 beneath", :reused_id),
  ("next clock-3", "next clock-2", :reused_id),
  ("next clock-3", "next clock-4611686018427387905", :too_many_ids),
  ("timer-2\n", "timer-9223372036854775807\n", :too_many_ids),
  ("speed 3", "speed -3", :bad_line(5)),
  ("speed 1/4", "speed 1/0", :bad_line(4)),
  ("clock-2 at 1s", "clock-2 at 1/0s", :bad_line(7)),
]

test "an edit that breaks a rule is damage, whether or not the items can be read" {
  (part, by, expected) = unlawful_edits[each(0..unlawful_edits.size)]
  save = edited(part, by)
  expect restored(save) fails :damaged(damage) and damage == expected
  expect Timeline<Text>.restore(save, _ => panic("an item was read")) fails :damaged(_)
}

test "the real clock's id can't be the next one" {
  expect restored("nestedclocks save 1\nnow 0s\nnext clock-0 timer-0\nend") fails :damaged(
    :reused_id
  )
}

test "an edit that leaves a lawful timeline takes effect" {
  var timeline = restored(edited("clock-2 at 1s", "clock-2 at 6/8s"))
  expect run(edit timeline, 3s) == "dodge@1s explosion@4s"
}

test "ties go by id, whatever the order of the lines" {
  var lines = edited("clock-2 at 1s", "clock-2 at 3s").lines().map(line => "{line}")
  lines[3..7].reverse()
  var timeline = restored(lines.join("\n"))
  expect run(edit timeline, 3s) == "explosion@4s dodge@4s"
}

// Two timers that are due together, with these words before their items.
fn tied(first: Str, second: Str) -> Text {
  """
    nestedclocks save 1
    now 0s
    next clock-1 timer-4
    timer-0 on clock-0 at 1s {first}"a"
    timer-1 on clock-0 at 1s {second}"b"
    end
    """
}

test "a timer that has a turn goes by that, and saves it again" {
  (save, expected) = each(
    (tied("turn 2 ", ""), "b@1s a@1s new@1s"),
    (tied("turn 3 ", "turn 2 "), "b@1s a@1s new@1s"),
    (tied("turn 2 ", "turn 3 "), "a@1s b@1s new@1s"),
  )
  var timeline = restored(save)
  expect saved(timeline) == save
  _ = timeline.set_timer(timeline.real_clock, 1s, "new")
  expect run(edit timeline, 1s) == expected
}

test "a turn can't be another timer's turn or id, or a number that's yet to be given out" {
  save =
    each(tied("turn 2 ", "turn 2 "), tied("turn 1 ", ""), tied("", "turn 0 "), tied("turn 4 ", ""))
  expect restored(save) fails :damaged(:reused_id)
}

test "the highest counts that are accepted leave room for more ids" {
  most = 1 << 62
  var timeline = restored(edited("clock-3 timer-2", "clock-{most} timer-{most}"))
  for serial in most..most + 100 {
    clock = timeline.add_clock(timeline.real_clock)
    expect "{clock} {timeline.set_timer(clock, 1s, "new")}" == "clock-{serial} timer-{serial}"
  }
}

test "a refused save's reason can be shown to a person" {
  problems: List<RestoreProblem> = [
    :unknown_version("2"),
    :damaged(:bad_line(4)),
    :unreadable_item(timer_id("timer-2")),
  ]
  expect problems.map(problem => "{problem}") == [
    "the save's version, 2, is unknown",
    "the save is damaged: line 4 can't be read",
    "the item of timer-2 can't be read",
  ]
}

const unreadable_items = """
  nestedclocks save 1
  now 1s
  next clock-2 timer-3
  clock-1 beneath clock-0 speed 1 unpaused offset 0s
  timer-2 on clock-1 at 3s "x"
  timer-0 on clock-1 at 2s "y"
  end
  """

// Returns the refusal as it's shown, for a reader that only takes whole numbers.
fn refusal_of(save: Str) -> Text? {
  _ = Timeline<Int>.restore(save, text => text.to_int()) catch problem { return "{problem}" }
  none
}

test "of two items that can't be read, the one on the earlier line is named" {
  expect refusal_of(unreadable_items) == "the item of timer-2 can't be read"
}

test "a save with several kinds of damage is refused for one" {
  // Each edit is made on top of those before it.
  edits: List<(Text, Text, Text)> = [
    ("at 2s", "at 0s", "a timer waits for a reading that its clock has passed"),
    ("timer-2 on clock-1", "timer-2 on clock-7", "a timer is on a clock that isn't there"),
    ("beneath clock-0", "beneath clock-1", "a clock isn't beneath the real clock"),
    (
      "next clock-2",
      "next clock-4611686018427387905",
      "it counts more ids than could ever have been given out",
    ),
    ("\nend", "\n\nend", "line 7 can't be read"),
    ("end", "", "its end is missing"),
  ]
  var save: Text = unreadable_items
  for (part, by, reason) in edits {
    save = save.replace(part, by)
    expect refusal_of(save) == "the save is damaged: {reason}"
  }
}

test "a reused id, a negative reading and a wrong heading are each shown as damage" {
  (part, by, reason) = each(
    ("timer-0 on", "timer-2 on", "an id is used twice, or is yet to be given out"),
    ("offset 0s", "offset -2s", "a clock reads less than zero"),
    ("nestedclocks", "Nestedclocks", "it isn't the text of a saved timeline"),
  )
  expect refusal_of(unreadable_items.replace(part, by)) == "the save is damaged: {reason}"
}

// Puts one of a save's own words, or any text, in place of a word.
data Edit { line: u8, word: u8, by: Replacement }

type Replacement = word(u8) | text(Text) | digits(u64)

test "whatever is edited, a save is refused or gives a timeline that runs in order and saves again" (
  edits: List<Edit>,
) {
  var start = slow_motion()
  expect start.restart(start.set_timer(start.real_clock, 1s, "watchdog"), 3s)
  original = saved(start)
  words = original.words().list()
  var lines = original.lines().map(line => line.words().map(word => "{word}"))
  for Edit { line, word, by } in edits {
    var changed = copy lines
    edit row = changed[line % lines.size]
    edit spot = row[word % row.size]
    spot = match by {
      :word(at) => words[at % words.size]
      :text(text) => text
      :digits(number) => spot.replace("{number % 4}", "{number / 4}")
    }

    // Edits that are accepted build on each other.
    var timeline = restored(changed.map(cells => cells.join(" ")).join("\n")) catch _ { continue }
    lines = changed
    save = saved(timeline)
    expect saved(restored(save)) == save
    while timeline.next_due() is some(next) {
      expect next.compare(timeline.now) >= 0
      due = timeline.release_next(next) else panic("it's due")
      expect timeline.reading(due.clock) == due.reading
    }
  }
}
