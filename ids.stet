// The ids that callers hold. Clocks and timers are each numbered in the order they were made.

// Refers to a clock. Use it only with the timeline that it came from, or a later copy of that.
pub type ClockId { internal serial: Int }

pub ClockId is Equal

// Refers to a timer. Use it only with the timeline that it came from, or a later copy of that.
pub type TimerId { internal serial: Int }

pub TimerId is Equal
