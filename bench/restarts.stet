// Restarts timers at full size, and prints how long that takes. Given a number of heartbeats, it
// only runs a watchdog, so that a script can see what memory that takes.

import nestedclocks { Time, Timeline }
import random
import ./common { add_tree, frame, restore, save, timed }

// Returns the real time at which the watchdog comes out, once its heartbeats have stopped.
fn watchdog(heartbeats: Int) -> Time {
  var timeline = Timeline<Text>.new()
  timer = timeline.set_timer(timeline.real_clock, 1s, "watchdog")
  for _ in 0..heartbeats {
    if not timeline.advance(frame).is_empty() { panic("the watchdog came out early") }
    if not timeline.restart(timer, 1s) { panic("the watchdog was lost") }
  }

  [due] = timeline.advance(1s) else panic("the watchdog didn't come out once")
  if due.timer != timer or due.item != "watchdog" { panic("another timer came out") }
  if timeline.next_due() is not none { panic("a timer was left behind") }
  due.real_time
}

// Gives new delays to a million timers on 10,000 clocks, by restarting them or by canceling and
// setting them. Returns the items in the order that they come out of a save of that.
fn many_timers(by_restarting: Bool) -> List<Int> {
  var timeline = Timeline<Int>.new(), rng = random.new(1)
  clocks = add_tree(edit timeline, edit rng, 10_000)
  var timers = List.filled_by(1_000_000, item => {
    timeline.set_timer(clocks[item % clocks.size], rng.below(60) * 1s, item)
  })

  name = if by_restarting { "restarted" } else { "canceled and set" }
  _ = timed("a million timers {name}", () => {
    for _ in 0..1_000_000 {
      (item, delay) = (rng.below(timers.size), rng.below(60) * 1s)
      if by_restarting {
        if not timeline.restart(timers[item], delay) { panic("a timer was lost") }
      } else {
        if timeline.cancel(timers[item]) != item { panic("a timer was lost") }
        timers[item] = timeline.set_timer(clocks[item % clocks.size], delay, item)
      }
    }
  })

  var restored = restore(save(timeline))
  restored.advance(5s).map(due => due.item) + restored.remove_clock(clocks[0])
}

fn main() {
  if Env.args() is [heartbeats] {
    Console.print("{watchdog(heartbeats.to_int() else panic("that isn't a number"))}")
    return
  }

  items = many_timers(by_restarting: true)
  if items.size != 1_000_000 { panic("a timer was lost or came out twice") }
  if items != many_timers(by_restarting: false) { panic("they came out in another order") }
}
