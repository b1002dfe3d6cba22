import nestedclocks { Speed, Time, Timeline }

test "speeds multiply down the tree" {
  var timeline = Timeline<Text>.new()
  world = timeline.add_clock(timeline.real_clock, Speed.of(1, 4))
  hero = timeline.add_clock(world, Speed.of(2, 3))
  _ = timeline.advance(1s)
  expect timeline.now == Time.of(1s) and timeline.reading(timeline.real_clock) == timeline.now
  expect timeline.reading(world) == Time.of(250ms) and timeline.reading(hero) == Time.seconds(1, 6)
  expect timeline.parent(hero) == world and timeline.parent(timeline.real_clock) is none
  expect timeline.speed(hero) == Speed.of(2, 3)
}

test "a clock reads zero when it's added" {
  var timeline = Timeline<Text>.new()
  _ = timeline.advance(7s)
  late = timeline.add_clock(timeline.real_clock)
  expect timeline.reading(late) == Time.of(0s)
  _ = timeline.advance(1s)
  expect timeline.reading(late) == Time.of(1s)
}

test "an hour of frames adds up to exactly an hour" {
  var timeline = Timeline<Text>.new()
  slow = timeline.add_clock(timeline.real_clock, Speed.of(1, 7))
  frame = Time.seconds(1, 60)
  for _ in 0..60 * 3600 { _ = timeline.advance(frame) }
  expect timeline.now == Time.of(1h) and timeline.reading(slow) == Time.seconds(3600, 7)
}

test "real time can't go back" {
  var timeline = Timeline<Text>.new()
  _ = timeline.advance(1s)
  expect timeline.advance(-1us) fails :in_the_past
  expect timeline.now == Time.of(1s)
}
