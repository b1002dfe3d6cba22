// Runs the same steps through a Timeline and the model, and compares all that a caller can see.

import nestedclocks { ClockId, Divisor, Due, Numerator, Problem, Speed, Time, TimerId, Timeline }
import random
import ./helpers { clock_id, timer_id }
import ./model { Fraction, Model, ModelClock, ModelTimer }

type Action =
  | add_clock
  | pause
  | resume
  | set_speed
  | set_parent
  | remove_clock
  | set_timer
  | set_timer_at
  | restart
  | cancel
  | advance
  | release_next

// `pick` and `other` choose clocks or timers, and `top / bottom` is a speed or a number of seconds.
data Step { action: Action, pick: u8, other: u8, top: Numerator, bottom: Divisor }

// A clock's number in the model is its position in `clocks`, and a timer's item is its position in
// `timers`.
type Pair { timeline: Timeline<Int>, model: Model, clocks: List<ClockId>, timers: List<TimerId> }

// A time that isn't a Duration prints as a fraction in lowest terms, however long that is.
fn is_same(time: Time?, seconds: Fraction?) -> Bool {
  exact = seconds else return time is none
  found = time else return false
  if found.to_duration(:floor) is some(duration) and found == Time.of(duration) {
    return Fraction(duration.micros(), 1_000_000).written() == exact.written()
  }

  "{found}" == "{exact.written()}s"
}

// Returns why the step should be refused, if it should.
fn Model.refusal(self, step: Step) -> Problem? {
  clock = step.pick % @clocks.size
  other = step.other % @clocks.size
  if step.action is :restart | :cancel | :advance | :release_next { return none }
  if @clocks[clock].is_removed { return :no_such_clock }
  match step.action {
    :add_clock | :set_timer => none
    :set_timer_at if Fraction(step.top, step.bottom).is_below(@clocks[clock].reading) =>
      :in_the_past
    :set_timer_at => none
    _ if clock == 0 => :real_clock_is_fixed
    :set_parent if @clocks[other].is_removed => :no_such_clock
    :set_parent if @is_at_or_beneath(other, clock) => :beneath_itself
    else => none
  }
}

// The timeline goes first in each arm, so a step that it refuses doesn't reach the model.
fn Pair.apply(edit self, step: Step) {
  clock = step.pick % @clocks.size
  id = @clocks[clock]
  amount = Fraction(step.top, step.bottom)
  time = Time.seconds(step.top, step.bottom)
  match step.action {
    :add_clock => {
      @clocks.push(@timeline.add_clock(id, Speed.of(step.top, step.bottom)))
      @model.clocks.push(ModelClock { parent: clock, speed: amount })
    }
    :pause => {
      @timeline.pause(id)
      @model.clocks[clock].is_paused = true
    }
    :resume => {
      @timeline.resume(id)
      @model.clocks[clock].is_paused = false
    }
    :set_speed => {
      @timeline.set_speed(id, Speed.of(step.top, step.bottom))
      @model.clocks[clock].speed = amount
    }
    :set_parent => {
      @timeline.set_parent(id, @clocks[step.other % @clocks.size])
      @model.clocks[clock].parent = step.other % @clocks.size
    }
    :remove_clock => {
      items = @timeline.remove_clock(id)
      expect items == @model.remove_clock(clock)
    }
    :set_timer => {
      item = @timers.size
      @timers.push(@timeline.set_timer(id, time, item))
      @model.timers.push(ModelTimer { item, clock, due: @model.clocks[clock].reading.plus(amount) })
    }
    :set_timer_at => {
      item = @timers.size
      @timers.push(@timeline.set_timer_at(id, time, item))
      @model.timers.push(ModelTimer { item, clock, due: amount })
    }
    :restart => if not @timers.is_empty() {
      item = step.pick % @timers.size
      expect @timeline.restart(@timers[item], time) == @model.restart(item, amount)
    }
    :cancel => if not @timers.is_empty() {
      item = step.pick % @timers.size
      expect @timeline.cancel(@timers[item]) == @model.timers.first_where(t => t.item == item)?.item
      @model.timers.retain(timer => timer.item != item)
    }
    :advance => {
      until = @model.now().plus(amount)
      for due in @timeline.advance(time) { @expect_release(due, until) }
      @expect_release(none, until)
    }
    :release_next => {
      due = @timeline.release_next(@timeline.now.add(time))
      @expect_release(due, @model.now().plus(amount))
    }
  }
}

fn Pair.expect_release(edit self, released: Due<Int>?, until: Fraction) {
  expected = @model.release_next(until)
  expect released?.item == expected?.item
  if released is some(due) and expected is some(timer) {
    expect due.timer == @timers[timer.item] and due.clock == @clocks[timer.clock]
    expect is_same(due.real_time, @model.now()) and is_same(due.reading, timer.due)
  }
}

fn Pair.expect_agreement(self) {
  expect is_same(@timeline.now, @model.now())
  expect is_same(@timeline.next_due(), @model.next().map(next => next.1))
  for at, clock in @model.clocks {
    id = @clocks[at]
    if clock.is_removed {
      expect @timeline.reading(id) fails :no_such_clock
      expect @timeline.parent(id) fails :no_such_clock
      expect @timeline.speed(id) fails :no_such_clock
      expect @timeline.is_paused(id) fails :no_such_clock
      expect @timeline.is_running(id) fails :no_such_clock
      continue
    }

    expect is_same(@timeline.reading(id), clock.reading)
    expect @timeline.parent(id) == clock.parent.map(parent => @clocks[parent])
    expect "{@timeline.speed(id)}" == clock.speed.written()
    expect @timeline.is_paused(id) == clock.is_paused
    expect @timeline.is_running(id) == not @model.rate(at).top.is_zero()
  }

  for item, id in @timers {
    waiting = @model.timers.first_where(timer => timer.item == item)
    left = waiting.map(timer => timer.due.minus(@model.clocks[timer.clock].reading))
    expect is_same(@timeline.time_left(id), left)
  }
}

fn Pair.new() -> Pair {
  timeline = Timeline<Int>.new()
  Pair { clocks: [timeline.real_clock], timeline, model: Model {}, timers: [] }
}

fn Pair.play(edit self, step: Step) {
  expected = @model.refusal(step)
  var refusal: Problem? = none
  @apply(step) catch problem { refusal = problem }
  expect refusal == expected
  @expect_agreement()
}

fn play(steps: [Step]) {
  var pair = Pair()
  for step in steps { pair.play(step) }
}

fn Pair.save(self) -> Text { @timeline.save(item => "{item}") }

fn restore(save: Str) -> Timeline<Int> { Timeline<Int>.restore(save, text => text.to_int()) }

// One timeline is saved and restored every `interval` steps, and the other never is.
fn play_with_restores(steps: [Step], interval: Int) {
  var original = Pair(), reloaded = Pair()
  for at, step in steps {
    original.apply(step) catch _ {}
    reloaded.play(step)
    save = reloaded.save()
    expect save == original.save()
    expect reloaded.clocks == original.clocks and reloaded.timers == original.timers
    if at % interval == 0 {
      reloaded.timeline = restore(save)
      expect reloaded.save() == save
      reloaded.expect_agreement()
    }
  }
}

test "a timeline agrees with the model, with numbers of any size" (steps: List<Step>) {
  play(steps)
}

// `tops` and `bottoms` say how many of the lowest numerators and denominators to draw from.
fn draw_steps(
  edit rng: random.Rng,
  count: Int,
  actions: [Action],
  tops: Int,
  bottoms: Int,
) -> List<Step> {
  List.filled_by(count, _ => Step {
    action: actions[rng.below(actions.size)],
    pick: u8(rng.below(256)),
    other: u8(rng.below(256)),
    top: rng.below(tops),
    bottom: if bottoms == 1 { 1 } else { 1 + rng.below(bottoms) },
  })
}

// Generated lists are short, and their numbers seldom tie. So these runs are long, use small
// numbers, and add more than they take away.
fn busy_steps(edit rng: random.Rng, count: Size) -> List<Step> {
  common: List<Action> = [
    :add_clock,
    :resume,
    :set_parent,
    :set_timer,
    :set_timer,
    :set_timer,
    :release_next,
  ]
  actions = Action.all.list() + common + common
  draw_steps(edit rng, count, actions, tops: 7, bottoms: 3)
}

test "a timeline agrees with the model through long, busy runs" {
  var rng = random.new(each(0..40))
  play(busy_steps(edit rng, 150))
}

// Nested speeds with no common factors make times that are hundreds of digits long.
test "a timeline agrees with the model through a long run of huge numbers" {
  var rng = random.new(1)
  common: List<Action> = [:add_clock, :set_speed, :set_timer, :advance, :release_next]
  actions = Action.all.list() + common + common
  play(draw_steps(edit rng, 250, actions, tops: 1 << 55, bottoms: 1 << 55))
}

test "a restored timeline goes on as the original does, with numbers of any size" (
  steps: List<Step>,
) {
  play_with_restores(steps, 1)
}

test "a restored timeline goes on as the original does through long, busy runs" {
  var rng = random.new(each(0..10))
  play_with_restores(busy_steps(edit rng, 150), each(1, 17))
}

// The runs above seldom pick a timer that's still waiting. These set many on a few clocks, restart
// them with delays that often tie, and then see the order that they come back in.
fn restarting_steps(edit rng: random.Rng) -> List<Step> {
  phases: List<(Int, List<Action>)> = [
    (4, [:add_clock]),
    (20, [:set_timer]),
    (40, [:restart, :restart, :restart, :restart, :set_timer, :set_parent, :pause, :resume]),
    (30, [:restart, :restart, :release_next, :release_next, :resume]),
    (6, [:remove_clock, :advance]),
  ]
  phases.flat_map(((count, actions)) => draw_steps(edit rng, count, actions, tops: 4, bottoms: 1))
}

test "restarted timers agree with the model, also across saves" {
  var rng = random.new(each(0..20))
  steps = restarting_steps(edit rng)
  play(steps)
  play_with_restores(steps, 7)
}

// Makes up a model that no calls led to, in which any clock may be any other's parent. It may have
// a loop, a negative reading or an overdue timer.
fn made_up_model(edit rng: random.Rng) -> Model {
  size = 1 + rng.below(5)
  var model = Model {}
  model.clocks[0].reading = Fraction(rng.below(20) - 1, 3)
  for _ in 1..size {
    model.clocks.push(ModelClock {
      parent: rng.below(size) * rng.below(2),
      speed: Fraction(rng.below(4), 1 + rng.below(3)),
      reading: Fraction(rng.below(20) - 1, 3),
      is_paused: rng.below(4) == 0,
    })
  }

  for item in 0..rng.below(6) {
    clock = rng.below(size)
    due = model.clocks[clock].reading.plus(Fraction(rng.below(12) - 1, 3))
    model.timers.push(ModelTimer { item, clock, due })
  }

  model
}

test "a save that's written by hand is refused just if it's unlawful, and else keeps the rules" {
  var rng = random.new(each(0..300))
  model = made_up_model(edit rng)
  save = model.written()
  if not model.is_lawful() {
    expect restore(save) fails :damaged(:not_one_tree | :negative_reading | :overdue_timer)
    return
  }

  clocks = List.filled_by(model.clocks.size, at => clock_id("clock-{at}"))
  timers = List.filled_by(model.timers.size, at => timer_id("timer-{at}"))
  var pair = Pair { timeline: restore(save), model, clocks, timers }
  pair.expect_agreement()
  for step in busy_steps(edit rng, 20) { pair.play(step) }
}
