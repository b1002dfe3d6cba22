import nestedclocks { AsTime, ClockId, RestoreProblem, Speed, TimerId, Timeline }

// Advances, and lists each item that's released with its real time, as in "a@1s b@4/3s".
pub fn run(edit timeline: Timeline<Text>, elapsed: any AsTime) -> Text {
  timeline.advance(elapsed).map(due => "{due.item}@{due.real_time}").join(" ")
}

pub fn saved(timeline: Timeline<Text>) -> Text { timeline.save(item => item) }

pub fn restored(save: [u8]) -> Timeline<Text> fails RestoreProblem {
  Timeline<Text>.restore(save, text => text)
}

pub fn clock_id(text: Str) -> ClockId { ClockId.read(text) else panic("that isn't a clock's id") }

pub fn timer_id(text: Str) -> TimerId { TimerId.read(text) else panic("that isn't a timer's id") }

// World runs at 1/4, and Hero runs at 3 beneath it. Each has a timer, and a second has passed.
pub fn slow_motion() -> Timeline<Text> {
  var timeline = Timeline<Text>.new()
  world = timeline.add_clock(timeline.real_clock, Speed.of(1, 4))
  hero = timeline.add_clock(world, Speed.of(3))
  _ = timeline.set_timer(world, 1s, "explosion")
  _ = timeline.set_timer(hero, 1s, "dodge")
  _ = timeline.advance(1s)
  timeline
}

// A save with a pause, a negative offset, a parent that's younger than its child, and an awkward
// item.
pub const sample_save = """
  nestedclocks save 1
  now 4/3s
  next clock-4 timer-7
  clock-1 beneath clock-3 speed 1/4 paused offset 250ms
  clock-3 beneath clock-0 speed 3 unpaused offset -1.5s
  timer-5 on clock-1 at 1s "é⏰ \\"end\\"\\nend"
  end
  """
