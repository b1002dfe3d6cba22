# Notes

## Open questions
There are none.

## Rules that always hold
1. Timers come out in the order of their exact real due times, whichever clocks they're on.
2. Every timer comes out once, with its own id and item, at the instant that its clock reaches the reading that it was set or last restarted for, unless I cancel it or remove its clock.
3. Timers that are due together, and the items that `remove_clock` returns, come in the order that they were set or last restarted.
4. No rounding error builds up, however long I run and however I slice the time.
5. Pausing a clock stops everything beneath it.
6. Changing a clock's speed or parent, or pausing or resuming it, never makes a reading jump.
7. Restarting a timer changes no clock, and no other timer's due time.
8. The clocks always form one tree, and a call that's refused changes nothing.
9. A restored timeline answers every later sequence of calls just as the original would have, ids included, even if an earlier release wrote the save.
10. Whatever text I restore, I get either a refusal or a timeline that keeps all of these rules. The reason for refusing a cut save doesn't depend on which characters its items hold.
11. A program that imports the package can be released, whichever of its calls it uses, unless it says `must terminate` or `must not panic`. It then answers as it did when built. Every call that takes a time takes the program's own kind.

## Other rules
- Speed 0 stops a clock as a pause does, but it isn't one: `is_paused` is false, and `resume` doesn't start it.
- Pauses aren't counted: one `resume` undoes any number of them. Each clock has its own, so resuming a parent doesn't resume a child that was paused itself.
- A paused clock can be given a new speed and given timers. It stays paused.
- A timer whose clock is stopped at the instant that it's due, before it has come out, is due the moment that the clock runs again.
- A timer that's due exactly at the end of an advance is released by that advance. One with no delay is released by the next, even if no time passes.
- A refused `set_timer` or `set_timer_at` doesn't hand its item back, so an item that can't be copied is gone.
- `Speed.read` refuses a speed whose terms don't fit in an Int, since `Speed.of` can't make it.
- A save is refused for an unknown version first, then for damage, and then for the item on the earliest line that can't be read. No item is read from a damaged save.
- Bytes that aren't UTF-8 are `:not_a_save`, unless their first line names an unknown version, or their only fault as UTF-8 is that they stop partway through a character of an item.
- A release from before restarts refuses a save that holds a restarted timer, as damaged at that timer's line.
