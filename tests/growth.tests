// When exact times grow, and the way to stay fast that README.md gives under Cost.

import nestedclocks { ClockId, Speed, Time, TimerId, Timeline }

const frame = Time.seconds(1, 60)

// An actor waits 250 ms on the real clock, and is then hasted for 250 ms on its own. Its speed only
// changes between frames, but each timer is set at the instant that the last was due. Returns those
// instants.
fn hasted_actor(count: Int) -> List<Time> {
  var timeline = Timeline<Text>.new(), times = List<Time>()
  real = timeline.real_clock
  actor = timeline.add_clock(real)
  _ = timeline.set_timer(real, 0s, "a")
  while times.size < count {
    frame_end = timeline.now.add(frame)
    var speed = timeline.speed(actor)
    while timeline.release_next(frame_end) is some(due) {
      times.push(due.real_time)
      is_hasted = due.clock == real
      _ = timeline.set_timer(if is_hasted { actor } else { real }, 250ms, due.item)
      speed = Speed.of(if is_hasted { 130 } else { 100 }, 100)
    }

    timeline.set_speed(actor, speed)
  }

  times
}

test "timers that pass between clocks come out at exact times" {
  expect hasted_actor(5) == [
    Time.of(0s),
    Time.seconds(51, 260),
    Time.seconds(29, 65),
    Time.seconds(2161, 3380),
    Time.seconds(1503, 1690),
  ]
}

test "timers that pass between clocks make times grow, though speeds only change between frames" {
  times = hasted_actor(200)
  expect "{times[99]}".size > 100 and "{times[199]}".size > 200
}

// What a program may do between frames. Clocks and timers are chosen by position, and a speed is
// in hundredths.
type Action =
  | add_clock(u8, u8)
  | set_speed(u8, u8)
  | set_parent(u8, u8)
  | pause(u8)
  | resume(u8)
  | set_timer(u8, u8)
  | restart(u8, u8)

const most_clocks = 4

fn act(
  edit timeline: Timeline<Text>,
  edit clocks: List<ClockId>,
  edit timers: List<TimerId>,
  action: Action,
) {
  match action {
    :add_clock(at, speed) => if clocks.size < most_clocks {
      clocks.push(timeline.add_clock(clocks[at % clocks.size], Speed.of(speed, 100)))
    }
    :set_speed(at, speed) => timeline.set_speed(clocks[at % clocks.size], Speed.of(speed, 100))
    :set_parent(at, above) => {
      parent = clocks.get(above % (clocks.size + 1)) else timeline.real_clock
      timeline.set_parent(clocks[at % clocks.size], parent) catch :beneath_itself {}
    }
    :pause(at) => timeline.pause(clocks[at % clocks.size])
    :resume(at) => timeline.resume(clocks[at % clocks.size])
    :set_timer(at, ms) => timers.push(timeline.set_timer(clocks[at % clocks.size], ms * 1ms, "a"))
    :restart(at, ms) => _ = timeline.restart(timers[at % timers.size], ms * 1ms)
  }
}

fn is_whole(time: Time, unit: Time) -> Bool {
  time.in_units(unit, :floor) is some(count) and unit.times(count) == time
}

test "times don't grow if a program only acts after each whole frame" (actions: List<Action>) {
  // Frames and milliseconds are multiples of 1/3000 s, and each level of the tree divides by 100.
  unit = Time.seconds(1, 3000 * 100.pow(most_clocks))
  var timeline = Timeline<Text>.new()
  var clocks: List<ClockId> = [timeline.add_clock(timeline.real_clock, Speed.of(130, 100))]
  var timers: List<TimerId> = [timeline.set_timer(clocks[0], 10ms, "a")]
  for at, action in actions {
    for due in timeline.advance(frame) {
      timers.push(timeline.set_timer(clocks[at % clocks.size], 25ms, due.item))
    }

    act(edit timeline, edit clocks, edit timers, action)
    for clock in clocks { expect is_whole(timeline.reading(clock), unit) }
    for timer in timers {
      if timeline.time_left(timer) is some(left) { expect is_whole(left, unit) }
    }
  }
}
