// Sizes that the random runs don't reach.

import nestedclocks { ClockId, Speed, Time, Timeline }
import ./helpers { run }

const depth = 300
const many = 5000

// Returns a chain of clocks, from the top down. The top one runs at half speed.
fn add_chain(edit timeline: Timeline<Text>) -> List<ClockId> {
  var chain: List<ClockId> = [timeline.add_clock(timeline.real_clock, Speed.of(1, 2))]
  for at in 1..depth { chain.push(timeline.add_clock(chain[at - 1])) }
  chain
}

test "a deep clock follows the speed and the pause of the topmost" {
  var timeline = Timeline<Text>.new()
  chain = add_chain(edit timeline)
  deepest = chain[depth - 1]
  _ = timeline.set_timer(deepest, 2s, "a")
  expect run(edit timeline, 2s) == "" and timeline.reading(deepest) == Time.of(1s)
  timeline.pause(chain[0])
  expect not timeline.is_running(deepest)
  expect run(edit timeline, 10s) == "" and timeline.reading(deepest) == Time.of(1s)
  timeline.resume(chain[0])
  expect run(edit timeline, 10s) == "a@14s"
}

test "a deep tree can't be made into a loop" {
  var timeline = Timeline<Text>.new()
  chain = add_chain(edit timeline)
  expect timeline.set_parent(chain[0], chain[depth - 1]) fails :beneath_itself
}

test "removing a clock reaches the bottom of a deep tree, and returns every item" {
  var timeline = Timeline<Text>.new()
  chain = add_chain(edit timeline)
  for at in 0..many { _ = timeline.set_timer(chain[at % depth], 1s, "{at}") }
  expect timeline.remove_clock(chain[0]) == List.filled_by(many, at => "{at}")
  expect timeline.reading(chain[depth - 1]) fails :no_such_clock
  expect timeline.next_due() is none
}

test "one advance releases all the timers that are due, however many, and goes the whole way" {
  var timeline = Timeline<Int>.new()
  clock = timeline.add_clock(timeline.real_clock, Speed.of(3))
  for item in reverse 0..many { _ = timeline.set_timer(clock, item * 1ms, item) }
  expect timeline.advance(1m).map(due => due.item) == List.filled_by(many, item => item)
  expect timeline.now == Time.of(1m) and timeline.next_due() is none
}
