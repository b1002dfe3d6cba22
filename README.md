# nestedclocks

A tree of clocks that can each pause or run at a fractional speed, with timers on any clock released in true order. It's for games, media tools and simulations that have several kinds of time, such as a world in slow motion beneath a menu at normal speed. All times are exact fractions, so nothing drifts. The package never reads the machine's clock: you say how much time has passed.

Add it to a Stet program with `stet add PATH/TO/THIS/FOLDER local/nestedclocks`.

```stet
import local/nestedclocks { Speed, Time, Timeline }

fn main() {
  var timeline = Timeline<Text>.new()  // A timer can hold an item of any type.
  world = timeline.add_clock(timeline.real_clock, Speed.of(1, 4))
  hero = timeline.add_clock(world, Speed.of(3))
  _ = timeline.set_timer(world, 1s, "explosion")
  _ = timeline.set_timer(hero, 1s, "dodge")

  for _ in 0..3 * 60 {
    frame_end = timeline.now.add(Time.seconds(1, 60))
    while timeline.release_next(frame_end) is some(due) {
      Console.print("{due.item} at {due.real_time}")

      // This takes effect at the instant that the timer was due, even in the middle of a frame.
      if due.item == "dodge" { timeline.set_speed(world, Speed.of(1)) }
    }
  }
}
```
```text
dodge at 4/3s
explosion at 2s
```

demo/main.stet is a longer example, which also pauses, moves and removes clocks.

## Calls

| On a `Timeline<Item>` | What it does |
|-|-|
| `now`, `real_clock` | The real time so far, and the clock at the top of the tree, which can't be changed. |
| `add_clock(parent, speed)` | Adds a clock that reads zero. The speed is 1 if it's left out. |
| `pause(clock)`, `resume(clock)` | Stops or restarts a clock and everything beneath it. |
| `set_speed(clock, speed)` | Changes its speed from now on. |
| `set_parent(clock, parent)` | Moves it. It keeps its reading, timers, children, pause and speed, which is now a ratio of the new parent's pace. |
| `remove_clock(clock)` | Removes it and all that's beneath it, and returns the items that were waiting there. |
| `reading`, `speed`, `parent`, `is_paused`, `is_running` | Ask about a clock. `is_running` also looks at the clocks above it. |
| `set_timer(clock, delay, item)` | Sets a timer for a delay on that clock, and returns its id. |
| `set_timer_at(clock, reading, item)` | The same, for a reading of that clock. |
| `cancel(timer)`, `time_left(timer)` | Return its item, or what's left on its own clock. They return none if it's no longer waiting. |
| `release_next(until)` | Runs to the next timer and returns it. If none is due by the real time `until`, it runs to there and returns none. |
| `advance(elapsed)` | Runs for that long, and returns all the timers that came due. A change that you then make applies from the end of that time. |
| `next_due()` | The real time of the next timer, so that you know how long to sleep. |

A released timer is a `Due`, with its `item`, `timer`, `clock`, the clock's `reading` and the `real_time`. Timers that are due together come out in the order they were set. To repeat a timer without drift, set it again when `release_next` returns it.

A call that's refused fails with a `Problem`: `:no_such_clock`, `:in_the_past`, `:real_clock_is_fixed` or `:beneath_itself`. An id belongs to the timeline that made it, and to later copies of that. Another timeline may take it for one of its own.

Wherever a call takes a time, pass a Duration such as `250ms`, or a `Time` such as `Time.seconds(1001, 30_000)`. A Time has `==`, `compare`, `add`, `sub` and `times`, which are exact, and `to_duration(rounding)`, `in_units(unit, rounding)` and `float_seconds()`, which round.

## Cost

Setting, canceling or releasing a timer, or changing a clock, takes a heap operation or two for each level of the tree above it, however much is beneath it. Advancing when nothing is due doesn't visit the clocks. In bench/main.stet, setting and releasing a million timers on 10,000 clocks takes a few seconds.

Exact times can get long. If you keep changing speeds *at the instants that timers are due*, each change can add digits to the times after it, and the calls get steadily slower. With a hundred timers that repeat each second and each change a speed, the first minute takes a second to run, and the first two take five. Even two speeds can do it: if a timer in the world starts slow motion and one on the real clock ends it, the first 10,000 releases take half a second, and the first 40,000 take eight. Changes between frames don't compound like that, if the speeds share a denominator such as 100: an hour with a new speed at every frame takes half a second.

## What's proved

These hold of the `Timeline` calls themselves, for a tree of any depth and any number of timers. The claims are in nestedclocks.stet, and terms.stet defines their words.

- **True order.** `advance` and `release_next` release each timer once, with its own item, at the exact real time that its clock reaches it. Timers on all clocks come out by that time, and ties in the order they were set. No clock ever gets past a timer that's still waiting.
- **Time passes as asked.** `advance` goes the whole way, and leaves nothing due on a running clock. So does `release_next` when it returns none, and it never goes past `until`. Real time never goes back.
- **No drift.** As time passes, a clock that isn't paused moves by exactly its speed times what its parent moves.
- **A pause stops everything beneath it.** A clock that's paused, or is anywhere beneath one that is, keeps its reading and releases no timer.
- **No jump.** No call but `advance` and `release_next` changes any clock's reading. A new clock reads zero.
- **One tree.** The clocks always form one tree. Pausing, resuming, moving or changing a speed changes just that, of just that clock. `remove_clock` removes just what's at and beneath the clock, and returns the items there in the order they were set.
- **No timer is lost.** It waits for the reading that it was set for until it's released or canceled, or its clock is removed. Its id is never given out again.
- **Refusals.** A call is refused just when its clock isn't in the timeline, its time has passed by any amount, or it would change the real clock or move a clock beneath itself. Its `Problem` is a true reason, and it changes nothing.
- **Answers.** `reading`, `parent`, `speed`, `is_paused`, `is_running`, `time_left` and `next_due` agree with all of that. The real clock has speed 1 and is never paused.
- **Exact numbers.** `Time.of`, `Time.seconds` and `Speed.of` make exactly the number that they're given, and `add`, `sub`, `times` and `compare` are exact at any size. `to_duration` and `in_units` round as asked, and return none just when the answer doesn't fit or the unit isn't positive.
- **No hang.** Every call ends.

### Where the proofs stop

- They're about calls that return. The package's own code is proved not to panic, apart from its count of timers, which has room for 2^63, and the check on long fractions that's described below. That Stet's libraries don't panic is only tested.
- The tree's proofs don't depend on the item type. `Timeline`'s own are made for the item types that the demo and the benchmark use, or for a sample type.
- They rely on the claims of Stet's own libraries, such as big and idmap. Where long fractions are reduced, it's checked on every call that nothing is left over.

## What's only tested

- That a removed clock's id is never given out again.
- `float_seconds`, and printing a Time or a Speed.
- That `==` on times and speeds agrees with their values, which needs fractions to be in lowest terms.

Random runs also compare all that a caller can see with a plain model that shares no code with the package (tests/model.tests). The figures under Cost are only measured.
