# nestedclocks

This package keeps a tree of clocks, each of which can pause or run at a fraction or a multiple of its parent's speed. You set timers on any of them, and the timers come out in the order of their real due times. It's for games, media tools and simulations that have several kinds of time, such as a world in slow motion beneath a menu at normal speed. All times are exact fractions, so nothing drifts. The package never reads the machine's clock: you say how much time has passed.

## Running timers

Add the package to a Stet program with `stet add PATH/TO/THIS/FOLDER local/nestedclocks`. Then make a `Timeline`, add clocks beneath its real clock, set timers on them, and let time pass a frame at a time.

In this program the world runs at a quarter speed, and the hero runs three times as fast as the world. When the hero dodges, the world goes back to full speed.

```stet
import local/nestedclocks { Speed, Time, Timeline }

fn main() {
  var timeline = Timeline<Text>.new()  // A timer can hold an item of any type.
  world = timeline.add_clock(timeline.real_clock, Speed.of(1, 4))
  hero = timeline.add_clock(world, Speed.of(3))
  _ = timeline.set_timer(world, 1s, "explosion")
  _ = timeline.set_timer(hero, 1s, "dodge")

  for _ in 0..3 * 60 {
    frame_end = timeline.now.add(Time.seconds(1, 60))
    while timeline.release_next(frame_end) is some(due) {
      Console.print("{due.item} at {due.real_time}")

      // This takes effect at the instant that the timer was due, even in the middle of a frame.
      if due.item == "dodge" { timeline.set_speed(world, Speed.of(1)) }
    }
  }
}
```
```text
dodge at 4/3s
explosion at 2s
```

`release_next` stops at each timer, so that you can act at that exact instant. If it's enough to act at the end of the frame, loop over `timeline.advance(Time.seconds(1, 60))` instead. That's the way to keep a long run fast, as Cost explains. demo/main.stet is a longer example, which also pauses, moves and removes clocks.

## Calls

| On a `Timeline<Item>` | What it does |
|-|-|
| `now`, `real_clock` | Give the real time so far, and the clock at the top of the tree, which can't be changed. |
| `add_clock(parent, speed)` | Adds a clock that reads zero. The speed is 1 if it's left out. |
| `pause(clock)`, `resume(clock)` | Stops or resumes a clock and everything beneath it. |
| `set_speed(clock, speed)` | Changes its speed from now on. |
| `set_parent(clock, parent)` | Moves it. It keeps its reading, timers, children, pause and speed, which is now a ratio of the new parent's pace. |
| `remove_clock(clock)` | Removes it and all that's beneath it, and returns the items that were waiting there. |
| `reading`, `speed`, `parent`, `is_paused`, `is_running` | Ask about a clock. `is_running` also looks at the clocks above it. |
| `set_timer(clock, delay, item)` | Sets a timer for a delay on that clock, and returns its id. |
| `set_timer_at(clock, reading, item)` | Sets a timer for a reading of that clock, and returns its id. |
| `restart(timer, delay)` | Gives a waiting timer a new delay on its own clock, counted from now. It keeps its id and its item, but uses up a new timer id. Returns false, and changes nothing, if it's no longer waiting. |
| `cancel(timer)`, `time_left(timer)` | Return its item, or what's left on its own clock. They return none if it's no longer waiting. |
| `release_next(until)` | Runs to the next timer and returns it. If none is due by the real time `until`, it runs to there and returns none. |
| `advance(elapsed)` | Runs for that long, and returns all the timers that came due. A change that you then make applies from the end of that time. |
| `next_due()` | Returns the real time of the next timer, so that you know how long to sleep. |
| `save(write_item)`, `Timeline<Item>.restore(save, read_item)` | Write the whole timeline as text, and make it again from that. |

A released timer is a `Due`, with its `item`, `timer`, `clock`, the clock's `reading` and the `real_time`. Timers that are due together come out in the order they were set or last restarted. To repeat a timer without drift, set it again when `release_next` returns it. Other changes at that instant, like the one in the first example, can make a long run slow: see Cost.

Apart from keeping its id, restarting a timer is the same as canceling it and setting it again. So it counts as set at the restart, both for ties and for `remove_clock`, even if its due time is the same. It also uses up the next timer id, which never refers to a timer and counts toward a save's limit of 2^62. A negative delay is refused, whether or not the timer is waiting.

A call that's refused fails with a `Problem`: `:no_such_clock`, `:in_the_past`, `:real_clock_is_fixed` or `:beneath_itself`. A negative delay or advance is in the past, and so is a reading or a real time that has already gone by. An id belongs to the timeline that made it, and to later copies and saves of that. Ids have no random tag, so an id from another timeline, or one that was made after the save that you restored, may be mistaken for a timeline's own.

Wherever a call takes a time, pass a Duration such as `250ms`, a `Time` such as `Time.seconds(1001, 30_000)`, or a type of your own that `is AsTime`, as in test/callers/frames.stet. A Time has `==`, `compare`, `add`, `sub` and `times`, which are exact, and `to_duration(rounding)`, `in_units(unit, rounding)` and `float_seconds()`, which round.

## Saving and restoring

```stet
import local/nestedclocks { ClockId, Speed, Timeline }

fn main() {
  var timeline = Timeline<Int>.new()
  world = timeline.add_clock(timeline.real_clock, Speed.of(1, 4))
  _ = timeline.set_timer(world, 1s, 42)
  _ = timeline.advance(1s)

  // Keep both of these texts, in a file for example.
  save = timeline.save(item => "{item}")
  world_text = "{world}"
  Console.print(save)

  // In another run:
  var restored = Timeline<Int>.restore(save, text => text.to_int())
  same_world = ClockId.read(world_text) else panic("that isn't a clock's id")
  Console.print("the world reads {restored.reading(same_world)}")
  for due in restored.advance(3s) { Console.print("{due.item} at {due.real_time}") }
}
```
```text
nestedclocks save 1
now 1s
next clock-2 timer-1
clock-1 beneath clock-0 speed 1/4 unpaused offset 0s
timer-0 on clock-1 at 1s "42"
end
the world reads 250ms
42 at 4s
```

You can save at any moment, and saving changes nothing. The restored timeline stands where the saved one stood, and answers every later call as that would have, new ids included. An item's text may hold any characters. If your writer fails, `save` fails with the same failure. `restore` takes the text or its bytes.

For your own data, write a `ClockId`, `TimerId`, `Time` or `Speed` as `"{value}"`, and read it back exactly with `ClockId.read(text)` and so on, which return none for text that isn't one. All four can also be fields of a type that `is Json`.

`restore` gives a whole timeline, or fails with a `RestoreProblem`, which can be shown to a person:

| Problem | When |
|-|-|
| `:unknown_version(version)` | The first line names a version other than 1, and more than white space follows it. What follows needn't be text. |
| `:damaged(damage)` | The text isn't a save, is cut short, or describes a timeline that breaks the rules, as when real time or a clock's reading is negative. The `Damage` says how. |
| `:unreadable_item(timer)` | Your reader returned none for that timer's item. |

A save that has only been cut, anywhere after its first line, is `:damaged(:cut_short)`, even if that's in the middle of a character. Bytes that aren't UTF-8 are never restored. An edit that leaves a lawful timeline isn't noticed.

### The format

A save is UTF-8 text with these lines, as in the example above.

| Line | What it says |
|-|-|
| `nestedclocks save 1` | The version of the format. |
| `now TIME` | Real time. |
| `next CLOCK TIMER` | The next ids to be given out. Every id and turn in the save is lower, and neither number is above 2^62. |
| `CLOCK beneath CLOCK speed SPEED unpaused offset TIME` | A clock and its parent. It reads its offset plus its speed times its parent's reading. With `paused` in place of `unpaused`, it reads just its offset. The real clock, `clock-0`, has no line. |
| `TIMER on CLOCK at TIME "ITEM"` | A timer, the reading that it waits for, and its item's text as a JSON string. Its turn is the number in its id. Of timers that are due together, the lowest turn comes out first. |
| `TIMER on CLOCK at TIME turn NUMBER "ITEM"` | A timer that has been restarted. Its turn is the number of the id that its latest restart used up. No other timer has it as its id or its turn. |
| `end` | No line break follows it, so a save that has lost even one byte is refused. |

An id is `clock-` or `timer-` and a number. A speed is a number such as `3`, `1/4` or `0.25`. A time is such a number of any length, perhaps negative, and then `s` or `ms`. Clocks and then timers are written in the order of their ids, and may be read in any order. CR LF line breaks, a byte order mark and white space after `end` are accepted.

## Cost

### Staying fast

**`advance` a whole frame, and only then act on its timers.** Keep your frames and delays to fixed units, such as 1/60 s and milliseconds, and your speeds to one denominator, such as 100. Timers still come out in order, with their exact times. What you give up is acting at those times: each change takes effect at the end of the frame, up to a frame late. So a delay that you set then starts late, and a repeating timer drifts. And a timer that was due later in the same frame has already come out, even if you'd have canceled it or paused its clock.

The reason is that exact times can get long, and the calls then get steadily slower. **Times can grow whenever you act at the instant that a timer is due, or bring in new denominators some other way.** Acting is any change: setting or restarting a timer, or adding, moving, pausing, resuming or changing the speed of a clock. It builds that instant's fraction into the times that follow, even if no speed ever changes. Just setting a timer again on its own clock is safe. The other ways are to work out a delay from a timer's `real_time`, or to give ever different denominators to your speeds or frames.

**If you copy a timeline often, save and restore it after a busy moment.** A copy, as for a rollback, costs according to the most clocks and timers that the timeline has ever held, and not what it holds now. The restored timeline is quick to copy again, and your ids still work in it.

**Be careful with a save that someone else wrote.** Restoring puts no limit on digits, so a save that's written to have very long times is slow, and can take memory out of proportion to its size. The time to read a fraction grows as the square of its length.

### What the calls cost

Setting, restarting, canceling or releasing a timer, or changing a clock, takes a heap operation or two for each level of the tree above it, however much is beneath it. Advancing when nothing is due doesn't visit the clocks. Memory doesn't grow with the number of restarts. A save has a line for each clock and waiting timer, and nothing for those that have gone.

### Measurements

- In bench/main.stet, setting and releasing a million timers on 10,000 clocks takes a few seconds.
- In bench/restarts.stet, a million restarts take a little less than canceling and setting do.
- In bench/copies.stet, with one timer waiting, 3,600 copies take a few milliseconds. After a million timers have come and gone they take 15 to 20 seconds, and after 300,000 clocks about ten.
- In bench/saves.stet, a million timers on 10,000 clocks make 50 MB, and take about a second to save and two to restore. A chain of 5,000 clocks takes a fraction of a second, or about seven seconds if its readings have 90,000 digits.
- A fraction with a million digits above and below takes ten seconds to read.

bench/growth.stet plays three games, each with 100 timers, in both ways.

| Game | Acting at each timer | Acting after each frame |
|-|-|-|
| Timers pass between the real clock and actors whose speeds change between frames | 10 minutes take 8 s | An hour takes 1 s |
| Timers pass between 1,000 clocks at fixed speeds near 1 | 3 minutes take 30 s | An hour takes 2 s |
| Each repeating timer moves a clock to another parent | 10 minutes take 13 s | An hour takes 1 s |

## What's proved

Stet's prover shows that these rules hold of the `Timeline` calls themselves, for a tree of any depth and any number of timers. The claims are in nestedclocks.stet, clocks.stet, timers.stet and advancing.stet, and terms.stet defines their words.

- **True order.** `advance` and `release_next` release each timer once, with its own item, at the exact real time that its clock reaches it. Timers on all clocks come out by that time, and ties in the order they were set or last restarted. No clock ever gets past a timer that's still waiting.
- **Time passes as asked.** `advance` goes the whole way, and leaves nothing due on a running clock. So does `release_next` when it returns none, and it never goes past `until`. Real time never goes back.
- **No drift.** As time passes, a clock that isn't paused moves by exactly its speed times what its parent moves.
- **A pause stops everything beneath it.** A clock that's paused, or is anywhere beneath one that is, keeps its reading and releases no timer, even one that has no time left.
- **No jump.** No call but `advance` and `release_next` changes any clock's reading. A new clock reads zero.
- **One tree.** The clocks always form one tree, and a clock's id is never given out again. Pausing, resuming, moving or changing a speed changes just that, of just that clock. `remove_clock` removes just what's at and beneath the clock, and returns the items there in the order they were set or last restarted.
- **No timer is lost.** It waits for the reading that it was set for until it's released, restarted or canceled, or its clock is removed. Its id is never given out again.
- **Restarts.** A restarted timer keeps its id, item and clock, has exactly the new delay left, and counts as set after every other. No clock and no other timer changes. `restart` returns false just when the timer isn't waiting, and then nothing changes.
- **Refusals.** A call fails with a `Problem` just when its clock isn't in the timeline, its time has passed by any amount, or it would change the real clock or move a clock beneath itself. The `Problem` names a reason that applies, and the timeline doesn't change.
- **Answers.** `reading`, `parent`, `speed`, `is_paused`, `is_running`, `time_left` and `next_due` agree with all of that. The real clock has speed 1 and is never paused.
- **Exact numbers.** `Time.of`, `Time.seconds` and `Speed.of` make exactly the number that they're given, and `add`, `sub`, `times` and `compare` are exact at any size. `to_duration` and `in_units` round as asked, and return none just when the answer doesn't fit or the unit isn't positive.
- **A restored timeline keeps these rules.** Whatever the text, if `restore` returns a timeline, its clocks form one tree, no clock is past one of its timers, and the ids of its clocks and timers won't be given out again. That it's the timeline that was saved is only tested.
- **No hang.** Every call ends, provided that your own writer and reader of items do. No limit on its time or memory is proved, and a crafted save of a few megabytes can take gigabytes to restore.

### Where the proofs stop

- The package's own code is proved not to panic, with two exceptions. It would panic after 2^63 clock ids or timer ids. And each time it reduces a long fraction, it checks that the division was exact, and would panic if it wasn't.
- Your program panics if it gives `Speed.of` a negative speed, or gives `Speed.of` or `Time.seconds` a denominator below 1. So check numbers that come from outside.
- The `Timeline` calls are proved for a few item types, such as the demo's, and not for every type. The proofs about ordering the timers within the tree don't depend on the item type. Looking up a waiting timer's item, or its clock's id, is proved to succeed for those few types. For yours it's checked at run time, and would panic if it failed.
- Likewise, the calls that take a time are proved for a Duration, a Time and a few other kinds. The proofs take it that `as_time` returns, and gives the same answer each time. If your program has claims of its own, its release proves those of the package's that they need, for your own types, which can take a minute or two.
- Stet won't release a program that uses a timeline and says `must terminate` or `must not panic`. It can say `must only panic explicitly`, or put `claim terminates` on its own functions.
- The proofs rely on the claims of Stet's own libraries, such as big, idmap and json. That those don't panic is only tested.

## What's only tested

The rest is checked by tests, on chosen and random inputs, and isn't proved.

- **Releasing.** A program that adds the package can be released, whichever calls it makes and with its own kinds of item and time, apart from the two `must` lines above. It then answers as it did when built.
- **Saves.** A save restores as a timeline that answers as the original would have, and that saves as the same text. Restarted timers keep their order, and the id of a clock or timer that had gone before the save isn't given out again.
- **Bad saves.** A bad save is refused for the right reason. A save with a negative reading, or with a count above 2^62, is refused.
- **Text.** Ids, times and speeds are printed exactly, and are read back as the same values.
- **Short times.** Times stay short if you only act after whole frames, as Cost advises.
- **Floats.** `float_seconds` returns the nearest float.
- **Equality.** Two times or speeds are `==` just when their values are equal, which needs fractions to be in lowest terms.

Random runs also compare all that a caller can see with a plain model that shares no code with the package (tests/model.tests), also across saves and restores. The figures under Cost are only measured.
