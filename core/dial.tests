test "a dial runs on from where it was set, at its speed" {
  dial = Dial(Time.of(5s), Time.of(100s), Speed.of(2, 3), is_paused: false)
  expect dial.reading_at(Time.of(100s)) == Time.of(5s)
  expect dial.reading_at(Time.of(101s)) == Time.seconds(17, 3)
  expect dial.parent_at(Time.of(6s)) == Time.of(101.5s)
}

test "a dial that's paused, or has no speed, stays where it was set" {
  (speed, is_paused) = each((Speed.of(2), true), (Speed.of(0), false), (Speed.of(0), true))
  dial = Dial(Time.of(5s), Time.of(100s), speed, is_paused)
  expect dial.reading_at(Time.of(200s)) == Time.of(5s)
  expect dial.parent_at(Time.of(5s)) is none and dial.parent_at(Time.of(6s)) is none
}
