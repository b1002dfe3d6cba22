# Notes

## Open questions
SPEC.md and the tickets are silent on these. Each has the answer that the package gives today.
- **Must a program that says `must terminate` or `must not panic` be releasable too?** It isn't. Those lines ask more of every package that a program uses. Stet doesn't use a package's claims to show that its loops end, and three of ours need them, so the first would mean rewriting those loops and their proofs. The second rules out the checks that README.md lists under Where the proofs stop. `must only panic explicitly` and `claim terminates` both work.

## Rules that always hold
1. Timers come out in the order of their exact real due times, whichever clocks they're on.
2. Every timer comes out once, at the instant its clock reaches it, unless I cancel it or remove its clock.
3. No rounding error builds up, however long I run and however I slice the time.
4. Pausing a clock stops everything beneath it.
5. Changing a clock's speed or parent, or pausing or resuming it, never makes a reading jump.
6. The clocks always form one tree, and a call that's refused changes nothing.
7. A restored timeline answers every later sequence of calls just as the original would have, ids included.
8. Whatever text I restore, I get either a refusal or a timeline that keeps all of these rules.
9. A restarted timer comes out once, with its own id and item, at the exact instant that its latest delay ends, unless I cancel it or remove its clock.
10. Restarting a timer changes no clock, and no other timer's due time.
11. A program that imports the package can be released, whichever of its calls it uses, and then answers as it did when built. Every call that takes a time takes the program's own kind.
12. The reason for refusing a cut save doesn't depend on which characters its items hold.
13. A save that an earlier release restores is still restored, as the same timeline.

## Other rules
- Clocks don't run backward. A speed is zero or more, and zero holds a clock as a pause does.
- A timer whose clock is paused at the instant that it's due waits, unless it had already come out. It's due the moment the clock runs again.
- A timer that's set for a reading its clock has passed is refused.
- Pauses aren't counted: one `resume` undoes any number of them. Each clock has its own, so resuming a parent doesn't resume a child that was paused itself.
- A paused clock can be moved, given a new speed and given timers. It stays paused.
- A timer that's due exactly at the end of an advance is released by that advance. One with no delay is released by the next, even if no time passes.
- A refused `set_timer` or `set_timer_at` doesn't hand its item back, so an item that can't be copied is gone.
- Real time can't go back: a negative advance is refused.
- `remove_clock` returns the items in the order their timers were set.
- A restarted timer counts as set at the moment of the restart, even if its due time hasn't changed. That holds for ties and for `remove_clock`, and after a save is restored.
- A restart uses up a timer id, as canceling and setting again would, so it counts toward the limit of 2^62. That id never refers to a timer.
- A restart with a negative delay is refused, whether or not the timer is waiting. Otherwise, restarting a timer that's no longer waiting changes nothing.
- The id of a removed clock, or of a timer that's no longer waiting, never refers to another in that timeline, or in one that's restored from a later save of it.
- A negative speed, or a denominator below 1, is the caller's mistake, and `Speed.of` or `Time.seconds` panics.
- Saving changes nothing, and works at any moment. A save's size follows what the timeline holds now.
- Clock ids, timer ids, times and speeds are read back exactly from their text. Text that isn't one is refused, and so is a speed whose terms don't fit in an Int, since `Speed.of` can't make it.
- A save that holds a restarted timer is still version 1. A release from before restarts refuses it as damaged at that timer's line.
- A save is refused for an unknown version first, then for damage, and then for the first item that can't be read. No item is read from a damaged save.
- Bytes that aren't UTF-8 are `:not_a_save`, unless their first line names an unknown version, or their only fault as UTF-8 is that they stop partway through a character of an item. Those are `:cut_short`, as any cut text is.
- A save in which real time or a clock's reading is negative is damaged, since clocks start at zero and don't run backward.
