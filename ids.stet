// The ids that callers hold. Clocks and timers are each numbered in the order they were made.

// Refers to a clock. Use it only with the timeline that it came from, or a later copy or save of
// that.
pub type ClockId { internal serial: Int }

pub ClockId is Equal

// The real clock of every timeline.
internal const first_clock = ClockId { serial: 0 }

pub ClockId is Shown {
  fn text(self) -> Text { "clock-{@serial}" }
}

pub ClockId is FromText {
  // Reads an id back from the text that it's shown as. Returns none for text that isn't one.
  fn read(text: Str) -> ClockId? { ClockId { serial: try read_serial(text, "clock-") } }
}

// Refers to a timer. Use it only with the timeline that it came from, or a later copy or save of
// that.
pub type TimerId { internal serial: Int }

pub TimerId is Equal

pub TimerId is Shown {
  fn text(self) -> Text { "timer-{@serial}" }
}

pub TimerId is FromText {
  // Reads an id back from the text that it's shown as. Returns none for text that isn't one.
  fn read(text: Str) -> TimerId? { TimerId { serial: try read_serial(text, "timer-") } }
}

fn read_serial(text: Str, prefix: Str) -> Int? {
  Int.of(try (try text.strip_prefix(prefix)).to_u64())
}
