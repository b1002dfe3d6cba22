# Reviews

## 2027-01-06, at commit 60a7dcc
I found two bugs: a slowdown that README.md rules out, and a wrong reason for refusing a save. No timer was lost, or came out at a wrong time or out of order.

### What I tried
- 600,000 random calls from a program that imports the package, against a separate model in Python's fractions. They had restarts, many ties, pauses, speed 0, moves, removals, dead ids, speeds up to 2^63 - 1, and saves and restores in between. All agreed.
- 100,000 pairs of times at the edges of Int, Duration and F64, for arithmetic, `==`, every rounding, `float_seconds` and their text. All agreed.
- Items that are each Unicode character, a whole save, and 140 MB of quotes and `end` lines. All came back unchanged.
- A save cut at every byte, written twice over, given CR LF and a byte order mark, and given clashing turns. Each was refused or accepted as it should be. Of 20,000 random edits, none caused a panic, and the 5,020 that restored could be saved and restored again.
- 300,000 clocks side by side and in a chain, and a million tied timers. Each took about two seconds or less in a built program.

### Bugs
**1. Speed changes between frames do make times grow, if timers pass from one clock to another.** Each of a hundred actors waits 250 ms on the real clock, and is then hasted for 250 ms on its own. Speeds change only between frames, and are 100/100 or 130/100.

```stet
import nestedclocks { Speed, Time, Timeline }

fn main() {
  var timeline = Timeline<Int>.new()
  real = timeline.real_clock
  actors = List.filled_by(100, _ => timeline.add_clock(real))
  for at in 0..100 { _ = timeline.set_timer(real, at * 1ms, at) }
  for frame in 1..=20 * 3600 {
    var changes = List<(Int, Speed)>()
    while timeline.release_next(Time.seconds(frame, 60)) is some(due) {
      hasted = due.clock == real
      _ = timeline.set_timer(if hasted { actors[due.item] } else { real }, 250ms, due.item)
      changes.push((due.item, Speed.of(if hasted { 130 } else { 100 }, 100)))
    }

    for (at, speed) in changes { timeline.set_speed(actors[at], speed) }
  }
}
```

- Right answer: about a second for an hour of frames, at a steady pace. Under Cost, README.md says: "Changes between frames don't compound like that, if the speeds share a denominator such as 100: an hour with a new speed at every frame takes half a second." The owner has accepted that exact times can be slow, but this program follows the README's advice for avoiding that.
- What it did, after `stet build`: 10 minutes of frames took 10 s, and these 20 minutes took 56 s. I stopped an hour of frames, unfinished, after 500 s. In a like run, the save of these 100 timers grew by 30 KB each minute.
- To compare: with each new timer set on the actor's own clock, and the same two speeds, the 20 minutes took 0.4 s.
- `restart` does it too. Take 100 clocks with a repeating timer each, and a random speed from 50/100 to 150/100 for one clock after each frame. An hour took 0.6 s, or 15 s if each release also restarts a random timer.

**2. Minor: a save with an unknown version is called damaged if a later byte isn't UTF-8.**
- Input: restore the bytes `nestedclocks save 2`, a line break, 0xFF, a line break and `end`. A version 2 save that's cut in the middle of an "é" does the same.
- Right answer: `:unknown_version("2")`. README.md gives that when "the first line names a version other than 1", and NOTES.md says that a save "is refused for an unknown version first, then for damage".
- What it did: `:damaged(:not_a_save)`. Cut one byte sooner, the save with the "é" is refused for its version.

### For the owner to decide
These gaps are known, and I saw each one. The first three follow from choices that the owner has already made.
- **A small crafted save can use a lot of memory.** One of 4.7 MB, with no long number in it, took 29 s and 3.2 GB to restore. It has a chain of 15,000 clocks at speed 1/10^18, then 30,000 clocks beneath the last, with one child each. That matters if players share saves.
- **An id from another timeline acts on this one's timer.** That now includes `restart`, which put off the wrong timer and returned true.
- **A save that's edited to `timer-4611686018427387904` (2^62) as its next id restores.** After one restart, `save` still succeeds, but that save is refused.
- **A save that has lost a whole timer line restores without a word,** and the timer is gone. The ticket for saves allows that, as an edit that leaves a lawful timeline.
- **Under `stet run`, restoring very many clocks is slow.** 10,000 clocks took 0.1 s, 100,000 took 10 s, and 300,000 took 69 s, against 0.25 s when built. README.md doesn't mention it.
