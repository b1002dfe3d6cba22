# Notes

## Open questions
SPEC.md is silent on these. Each has the answer that the package gives today.
- **May a clock run backward?** No. A speed is zero or more, and zero holds a clock as a pause does.
- **Is a timer released if its clock is paused at the very instant that it's due?** Not if it hadn't come out yet. It waits, and is due the moment the clock runs again.
- **What happens to a timer that's set for a reading its clock has passed?** It's refused, since it could no longer come out in order.

## Rules that always hold
1. Timers come out in the order of their exact real due times, whichever clocks they're on.
2. Every timer comes out once, at the instant its clock reaches it, unless I cancel it or remove its clock.
3. No rounding error builds up, however long I run and however I slice the time.
4. Pausing a clock stops everything beneath it.
5. Changing a clock's speed or parent, or pausing or resuming it, never makes a reading jump.
6. The clocks always form one tree, and a call that's refused changes nothing.
