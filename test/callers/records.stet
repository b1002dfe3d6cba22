// A program whose items are its own records.

import json { Json }
import nestedclocks { Speed, Timeline }

data Prize is Json { name: Text, number: Int }

fn main() {
  var timeline = Timeline<Prize>.new()
  clock = timeline.add_clock(timeline.real_clock, Speed.of(2))
  _ = timeline.set_timer(clock, 1s, Prize { name: "a", number: 1 })
  second = timeline.set_timer(clock, 2s, Prize { name: "b", number: 2 })
  third = timeline.set_timer(clock, 3s, Prize { name: "c", number: 3 })
  if timeline.cancel(second) is some(prize) {
    Console.print("canceled {prize.name} {prize.number}")
  }

  save = timeline.save(prize => json.encode(prize))
  var restored = Timeline<Prize>.restore(save, text => json.try_decode<Prize>(text))
  for due in restored.advance(1s) {
    Console.print("{due.item.name} {due.item.number} at {due.real_time}")
  }

  if restored.time_left(third) is some(left) { Console.print("{left} left") }
  for prize in restored.remove_clock(clock) { Console.print("removed {prize.name} {prize.number}") }
}
