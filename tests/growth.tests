// When exact times grow, and the way to stay fast that README.md gives under Cost.

import nestedclocks { ClockId, Speed, Time, TimerId, Timeline }

const frame = Time.seconds(1, 60)

// An actor waits 250 ms on the real clock, and is then hasted for 250 ms on its own. Its speed only
// changes between frames, but each timer is set at the instant that the last was due. Returns those
// instants.
fn hasted_actor(count: Int) -> List<Time> {
  var timeline = Timeline<Text>.new(), times = List<Time>()
  real = timeline.real_clock
  actor = timeline.add_clock(real)
  _ = timeline.set_timer(real, 0s, "a")
  while times.size < count {
    frame_end = timeline.now.add(frame)
    var speed = timeline.speed(actor)
    while timeline.release_next(frame_end) is some(due) {
      times.push(due.real_time)
      is_hasted = due.clock == real
      _ = timeline.set_timer(if is_hasted { actor } else { real }, 250ms, due.item)
      speed = Speed.of(if is_hasted { 130 } else { 100 }, 100)
    }

    timeline.set_speed(actor, speed)
  }

  times
}

test "timers that pass between clocks come out at exact times" {
  expect hasted_actor(5) == [
    Time.of(0s),
    Time.seconds(51, 260),
    Time.seconds(29, 65),
    Time.seconds(2161, 3380),
    Time.seconds(1503, 1690),
  ]
}

test "those times grow, though the speeds share a denominator and change between frames" {
  times = hasted_actor(200)
  expect "{times[99]}".size > 100 and "{times[199]}".size > 200
}
