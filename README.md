# nestedclocks

A tree of clocks that can each pause or run at a fractional speed, with timers on any clock released in true order.
