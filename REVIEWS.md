# Reviews

## 2027-01-06, at commit 60a7dcc
I found two bugs: a slowdown that README.md rules out, and a wrong reason for refusing a save. No timer was lost, or came out at a wrong time or out of order.

### What I tried
- 600,000 random calls from a program that imports the package, against a separate model in Python's fractions. They had restarts, many ties, pauses, speed 0, moves, removals, dead ids, speeds up to 2^63 - 1, and saves and restores in between. All agreed.
- 100,000 pairs of times at the edges of Int, Duration and F64, for arithmetic, `==`, every rounding, `float_seconds` and their text. All agreed.
- Items that are each Unicode character, a whole save, and 140 MB of quotes and `end` lines. All came back unchanged.
- A save cut at every byte, written twice over, given CR LF and a byte order mark, and given clashing turns. Each was refused or accepted as it should be. Of 20,000 random edits, none caused a panic, and the 5,020 that restored could be saved and restored again.
- 300,000 clocks side by side and in a chain, and a million tied timers. Each took about two seconds or less in a built program.

### Bugs
**1. Speed changes between frames do make times grow, if timers pass from one clock to another.** Each of a hundred actors waits 250 ms on the real clock, and is then hasted for 250 ms on its own. Speeds change only between frames, and are 100/100 or 130/100.

```stet
import nestedclocks { Speed, Time, Timeline }

fn main() {
  var timeline = Timeline<Int>.new()
  real = timeline.real_clock
  actors = List.filled_by(100, _ => timeline.add_clock(real))
  for at in 0..100 { _ = timeline.set_timer(real, at * 1ms, at) }
  for frame in 1..=20 * 3600 {
    var changes = List<(Int, Speed)>()
    while timeline.release_next(Time.seconds(frame, 60)) is some(due) {
      hasted = due.clock == real
      _ = timeline.set_timer(if hasted { actors[due.item] } else { real }, 250ms, due.item)
      changes.push((due.item, Speed.of(if hasted { 130 } else { 100 }, 100)))
    }

    for (at, speed) in changes { timeline.set_speed(actors[at], speed) }
  }
}
```

- Right answer: about a second for an hour of frames, at a steady pace. Under Cost, README.md says: "Changes between frames don't compound like that, if the speeds share a denominator such as 100: an hour with a new speed at every frame takes half a second." The owner has accepted that exact times can be slow, but this program follows the README's advice for avoiding that.
- What it did, after `stet build`: 10 minutes of frames took 10 s, and these 20 minutes took 56 s. I stopped an hour of frames, unfinished, after 500 s. In a like run, the save of these 100 timers grew by 30 KB each minute.
- To compare: with each new timer set on the actor's own clock, and the same two speeds, the 20 minutes took 0.4 s.
- `restart` does it too. Take 100 clocks with a repeating timer each, and a random speed from 50/100 to 150/100 for one clock after each frame. An hour took 0.6 s, or 15 s if each release also restarts a random timer.

**2. Minor: a save with an unknown version is called damaged if a later byte isn't UTF-8.**
- Input: restore the bytes `nestedclocks save 2`, a line break, 0xFF, a line break and `end`. A version 2 save that's cut in the middle of an "é" does the same.
- Right answer: `:unknown_version("2")`. README.md gives that when "the first line names a version other than 1", and NOTES.md says that a save "is refused for an unknown version first, then for damage".
- What it did: `:damaged(:not_a_save)`. Cut one byte sooner, the save with the "é" is refused for its version.

### For the owner to decide
These gaps are known, and I saw each one. The first three follow from choices that the owner has already made.
- **A small crafted save can use a lot of memory.** One of 4.7 MB, with no long number in it, took 29 s and 3.2 GB to restore. It has a chain of 15,000 clocks at speed 1/10^18, then 30,000 clocks beneath the last, with one child each. That matters if players share saves.
- **An id from another timeline acts on this one's timer.** That now includes `restart`, which put off the wrong timer and returned true.
- **A save that's edited to `timer-4611686018427387904` (2^62) as its next id restores.** After one restart, `save` still succeeds, but that save is refused.
- **A save that has lost a whole timer line restores without a word,** and the timer is gone. The ticket for saves allows that, as an edit that leaves a lawful timeline.
- **Under `stet run`, restoring very many clocks is slow.** 10,000 clocks took 0.1 s, 100,000 took 10 s, and 300,000 took 69 s, against 0.25 s when built. README.md doesn't mention it.

## 2027-01-06, second review, at commit a01498b
I found two more bugs. Both stop a program that imports the package from being released, and the first hits both examples in README.md. I saw no wrong answer. The code hasn't changed, so the two bugs above are still open.

### What I tried
- Separate projects that take the package by `stet add`, as README.md says, and then run, build or release. Only releasing failed.
- Items that are optionals, functions, other timelines, records with floats, and values that can't be copied. A caller's own `AsTime` type, and a timeline's own `now` as an argument. All gave the right answers.
- Ids, times and speeds as JSON fields, clock ids and times as a map's keys, and JSON items in a save that's itself inside JSON. All came back equal.
- The 85 tests in tests/ and my own caller, as JavaScript and as Wasm. The tests passed, and the caller printed what it does natively.
- A save with a restarted timer, given to the package as it was before restarts (ee0e741). It's refused at that line, as NOTES.md says.
- Cost, in a built program. An hour of frames with speed changes on three levels, a move and a pause between each took 1 s. Moving and removing 300,000 siblings one by one took under 1 s, and so did pausing and moving a parent of that many 300,000 times. Ten million clocks that came and went left memory flat.

### Bugs
**1. A program that releases or cancels a timer, or saves a timeline, can't be released.**
- Input: run `stet new game tool`. In game/, remove the starter's test/ and the files in src/, and run `stet add PATH/TO/THIS/FOLDER local/nestedclocks`. Put either example from README.md in src/main.stet, and run `stet release`.
- Right answer: a program in out/. SPEC.md asks for "a package that other programs import", and `stet release` is how a Stet program ships.
- What it did: nothing was built. The saving example gives these errors, and the first example gives the first two places.

```text
deps/local.nestedclocks/nestedclocks.stet:597:35: error: unproved: This panics if it's reached, and `must only panic explicitly` covers it. This is in package `local/nestedclocks`. Its author needs to fix it. Also at 609:28.
deps/local.nestedclocks/saving.stet:37:13: error: unproved: This index may be out of range, and `must only panic explicitly` covers it. Its author needs to fix it.
FAILED: 3 errors. Nothing was built.
```

- The demo fails like that as an importer too, and so do programs of a few lines that call `advance`, `cancel` or `save`. Those that call only `set_timer` and `restart`, or only `restore`, are released.
- I found no way around it in the importing program. I tried `--fresh --thorough`, `must only panic explicitly` in its main file, and running `stet prove deps` first, which passes.
- `stet build` of the saving example works and prints the right answer, and `stet release` in the package's own folder passes. So a user first meets this when they come to ship.

**2. A program that gives `restart` its own `AsTime` type fails to release, on a claim of the package's.**
- Input: the same project, with this as src/main.stet.

```stet
import local/nestedclocks { AsTime, Time, Timeline }

data Frames { count: Int }

Frames is AsTime {
  fn as_time(self) -> Time { Time.seconds(1001, 30_000).times(@count) }
}

fn main() {
  var timeline = Timeline<Int>.new()
  buff = timeline.set_timer(timeline.real_clock, 1s, 42)
  _ = timeline.restart(buff, Frames { count: 3 })
  for due in timeline.advance(1s) { Console.print("{due.item}") }
}
```

- Right answer: it's released. `AsTime` is a public trait, and `restart` takes any type that has it.
- What it did: after about a minute, `release: FAILED: the claim at deps/local.nestedclocks/nestedclocks.stet:92 isn't proved`, for `Timeline.restart<Int, Frames>`. The search reached its limit, and gave no counterexample. A larger program failed in the same way, also with `--thorough`.
- To compare: with `Frames { count: 3 }.as_time()` as the delay, only bug 1's errors are left.

### For the owner to decide
The owner has accepted that exact times can be slow, so I don't count the first two as bugs. But under Cost, README.md warns only of *changing speeds* at due instants, and neither of them ever calls `set_speed`.
- **Fixed speeds can make times grow, if there are many and timers pass between the clocks.** Take 1,000 clocks with speeds from 999,500/1,000,000 to 1,000,499/1,000,000, as for machines whose clocks drift. Keep 100 timers of 100 ms going, each set again on a random clock when it's released. One simulated minute took 3.4 s, and ten took 164 s. With each timer set again on its own clock, ten took 0.3 s.
- **Moving clocks at due instants does it too.** Take four zones with speeds from 70/100 to 130/100, and beneath them 100 actors with speeds from 50/100 to 149/100, each with a timer that repeats every second. If each release moves a random actor to a random zone, 20 minutes took 58 s. With a move after each frame instead, they took 0.2 s.
- **Copying a timeline costs according to the most that it has ever held.** With one timer waiting, 3,600 copies, as for a minute of rollback, took 1 ms. After a million timers had come and gone they took 13 s, and after 300,000 clocks, 11 s. README.md promises nothing about the cost of a copy, and the saves stayed under 100 bytes.
