// Three games whose times grow if they act at the instant that each timer is due. By default each
// runs for an hour, acting only after whole frames, and checks that its times stay short. Given a
// number of minutes, each runs for that long the slow way.

import nestedclocks { ClockId, Due, Speed, Timeline }
import random
import ./common { frame, save, timed }

// What a game does when a timer comes out.
type Kind = hasted_actors | drifting_clocks | moving_clocks

type Game {
  kind: Kind,
  timeline: Timeline<Int> = Timeline.new(),
  clocks: List<ClockId> = [],
  zones: List<ClockId> = [],
  // These wait for the end of the frame.
  new_speeds: List<(ClockId, Speed)> = [],
  rng: random.Rng = random.new(3),
}

fn Game.new(kind: Kind) -> Game {
  var game = Game { kind }
  edit timeline = game.timeline
  real = timeline.real_clock
  match kind {
    :hasted_actors => {
      game.clocks = List.filled_by(100, _ => timeline.add_clock(real))
      for at in 0..100 { _ = timeline.set_timer(real, at * 1ms, at) }
    }
    :drifting_clocks => {
      game.clocks =
        List.filled_by(1000, at => timeline.add_clock(real, Speed.of(999_500 + at, 1_000_000)))
      for at in 0..100 { _ = timeline.set_timer(game.clocks[at], 100ms, at) }
    }
    :moving_clocks => {
      game.zones = List.filled_by(4, at => timeline.add_clock(real, Speed.of(70 + 20 * at, 100)))
      for at in 0..100 {
        clock = timeline.add_clock(game.zones[at % 4], Speed.of(50 + at, 100))
        game.clocks.push(clock)
        _ = timeline.set_timer(clock, 1s, at)
      }
    }
  }

  game
}

fn Game.handle(edit self, due: Due<Int>) {
  match @kind {
    :hasted_actors => {
      (real, actor) = (@timeline.real_clock, @clocks[due.item])
      is_hasted = due.clock == real
      _ = @timeline.set_timer(if is_hasted { actor } else { real }, 250ms, due.item)
      @new_speeds.push((actor, Speed.of(if is_hasted { 130 } else { 100 }, 100)))
    }
    :drifting_clocks => _ = @timeline.set_timer(@clocks[@rng.below(@clocks.size)], 100ms, due.item)
    :moving_clocks => {
      _ = @timeline.set_timer(due.clock, 1s, due.item)
      @timeline.set_parent(@clocks[@rng.below(@clocks.size)], @zones[@rng.below(@zones.size)])
    }
  }
}

// Returns the size of its save, which follows the length of its times.
fn Game.play(edit self, minutes: Int, at_timers: Bool) -> Int {
  for _ in 0..minutes * 3600 {
    if at_timers {
      frame_end = @timeline.now.add(frame)
      while @timeline.release_next(frame_end) is some(due) { @handle(due) }
    } else {
      for due in @timeline.advance(frame) { @handle(due) }
    }

    for (clock, speed) in @new_speeds { @timeline.set_speed(clock, speed) }
    @new_speeds.clear()
  }

  save(@timeline).size
}

fn Game.play_an_hour(edit self) {
  early_size = @play(1, at_timers: false)

  // Ids and whole seconds do gain a few digits.
  if @play(59, at_timers: false) > early_size * 5 / 4 { panic("the times grew") }
}

fn main() {
  slow_minutes = Env.args().first()?.to_int()
  for kind in Kind.all {
    var game = Game.new(kind)
    if slow_minutes is some(minutes) {
      _ = timed("{kind}", () => game.play(minutes, at_timers: true))
    } else {
      _ = timed("{kind}", () => game.play_an_hour())
    }
  }
}
