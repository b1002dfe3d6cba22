// Saves that are refused before their lines are read: those of an unknown version, those that are
// cut short, and bytes that aren't a save at all.

import nestedclocks { RestoreProblem, Timeline }
import ./helpers { restored, sample_save, saved, slow_motion }

fn save_of(items: [Text]) -> Text {
  var timeline = Timeline<Text>.new()
  for item in items { _ = timeline.set_timer(timeline.real_clock, 1s, item) }
  saved(timeline)
}

const never_utf8: [u8] = [0xff]

test "an unknown version is named, whatever text follows it" {
  named = each("0", "2", "10", "1.1", "99999999999999999999")
  save = each(saved(slow_motion()), sample_save, "nestedclocks save 1\nanything")
  expect restored(save.replace("save 1", "save {named}")) fails :unknown_version(found)
    and found == named
}

test "an unknown version is named, though later bytes aren't UTF-8" {
  save = each(
    concat(["nestedclocks save 2\n", never_utf8, "\nend"]),
    concat(["\u{feff}nestedclocks save 2\r\n", never_utf8, "\r\nend"]),
    concat(["nestedclocks save 2\nnow ", "é".bytes[..1]]),
  )
  expect restored(save) fails :unknown_version("2")
}

test "an unknown version is named if any bytes but white space follow" (rest: List<u8>) {
  first_line = each("nestedclocks save 2\n", "\u{feff}nestedclocks save 2\r\n")
  expected: RestoreProblem = if rest.trim().is_empty() {
    :damaged(:cut_short)
  } else {
    :unknown_version("2")
  }

  expect restored(concat([first_line, rest])) fails problem and problem == expected
}

test "a save that's cut at any byte is cut short, or isn't a save if its version is gone" {
  save = each(saved(slow_motion()), sample_save, save_of(["café ⏰"]))
  size = each(0..save.size)
  expect restored(save.bytes[..size]) fails :damaged(damage)
    and damage == if size <= "nestedclocks save ".size { :not_a_save } else { :cut_short }
}

test "a save that may be cut in the middle of its version is cut short" {
  expect restored("nestedclocks save 2") fails :damaged(:cut_short)
}

type Short = Text where it.size <= 20

test "a save that's only cut is cut short, whatever its items hold" (text: Short, char: Char) {
  save = save_of([text, "{char}{text}{char}", "\\é\"⏰ 🕰"])
  for size in "nestedclocks save 1".size..save.size {
    expect restored(save.bytes[..size]) fails :damaged(:cut_short)
  }
}

test "text that doesn't begin by naming a version isn't a save" {
  text = each("", "soon", "nestedclocks save \nend", "end")
  expect restored(text) fails :damaged(:not_a_save)
}

test "bytes that aren't UTF-8, with no cut or version to explain that, aren't a save" {
  var spoiled = copy save_of(["café ⏰"]).bytes
  spoiled[spoiled.find_bytes("café") else panic("that's the item")] = 0xff
  byte_order_mark: List<u8> = [0xff, 0xfe]
  save = each(spoiled, byte_order_mark, concat(["nestedclocks save ", never_utf8, "\nend"]))
  expect restored(save) fails :damaged(:not_a_save)
}

test "a stray byte anywhere in a whole save, or after it, makes it not a save" {
  save = save_of(["café ⏰"]).bytes
  (at, stray) = (each(0..=save.size), each(u8(0x80), 0xc3, 0xe2, 0xf0, 0xff))
  expect restored(concat([save[..at], [stray], save[at..]])) fails :damaged(:not_a_save)
}

test "text that ends in part of a character isn't a save, unless that could be all that's wrong" {
  start = "nestedclocks save 1\nnow 0s\nnext clock-1 timer-1\ntimer-0 on clock-0 at 1s "
  half = "é".bytes[..1]
  save = each(
    concat(["nestedclocks save 1", half]),
    concat(["nestedclocks save 1\nnow ", half]),
    concat([start, half]),
    concat([start, "\"caf\"", half]),
    concat([start, "\"caf\\", half]),
    concat([start, "\"caf\n", half]),
    concat([start, "\"", never_utf8, "af", half]),
    concat([start, "\"caf", never_utf8]),
    // No character begins with these two bytes.
    concat([start, "\"caf", [0xe0, 0x80]]),
  )
  expect restored(save) fails :damaged(:not_a_save)
}
