# Notes

## Open questions
SPEC.md is silent on these. Each has the answer that the package gives today.
- **May a clock run backward?** No. A speed is zero or more, and zero holds a clock as a pause does.
- **Is a timer released if its clock is paused at the very instant that it's due?** Not if it hadn't come out yet. It waits, and is due the moment the clock runs again.
- **What happens to a timer that's set for a reading its clock has passed?** It's refused, since it could no longer come out in order.
- **Should times stay exact even where that makes the calls ever slower?** They do. Changing speeds at the instants that timers are due can add digits without limit (README.md, Cost). The alternative is to round the instant of a change, which gives up rule 3.
- **Should an id from another timeline be refused?** It isn't always. It may pause that timeline's own clock, or cancel its timer. So may an id that was made after a copy was saved, once you roll back to the copy. The alternative is a random tag in each id, for which the caller would have to supply a seed or grant randomness.

## Rules that always hold
1. Timers come out in the order of their exact real due times, whichever clocks they're on.
2. Every timer comes out once, at the instant its clock reaches it, unless I cancel it or remove its clock.
3. No rounding error builds up, however long I run and however I slice the time.
4. Pausing a clock stops everything beneath it.
5. Changing a clock's speed or parent, or pausing or resuming it, never makes a reading jump.
6. The clocks always form one tree, and a call that's refused changes nothing.

## Other rules
- Pauses aren't counted: one `resume` undoes any number of them. Each clock has its own, so resuming a parent doesn't resume a child that was paused itself.
- A paused clock can be moved, given a new speed and given timers. It stays paused.
- A timer that's due exactly at the end of an advance is released by that advance. One with no delay is released by the next, even if no time passes.
- A refused `set_timer` or `set_timer_at` doesn't hand its item back, so an item that can't be copied is gone.
- Real time can't go back: a negative advance is refused.
- `remove_clock` returns the items in the order their timers were set.
- The id of a removed clock, or of a timer that's no longer waiting, never refers to another in that timeline.
- A negative speed, or a denominator below 1, is the caller's mistake, and `Speed.of` or `Time.seconds` panics.
