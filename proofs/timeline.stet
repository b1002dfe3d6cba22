// Lemmas for the claims in advancing.stet.

part of nestedclocks

proof fn a_pause_stops_the_clock<Item: Owned>(timeline: Timeline<Item>, clock: ClockId) {
  claim if timeline.is_under_a_pause(clock) { not timeline.runs(clock) }

  prove every top: ClockId {
    if timeline.is_within(clock, top) and timeline.setting(top)?.is_paused == true {
      not timeline.runs(clock)
    }
  } by {
    runs_only_if_all_above_do(timeline.tree.shape, timeline.node(clock), timeline.node(top))
  }
}

proof fn clocks_follow<Item: Owned>(after: Timeline<Item>, before: Timeline<Item>) {
  require identical(after.tree.shape, before.tree.shape), identical(after.roster, before.roster)

  claim after.keeps_pace_since(before), after.keeps_pauses_since(before)

  shape = after.tree.shape
  (start, end) = (before.now.value(), after.now.value())
  prove every clock: ClockId {
    if after.is_under_a_pause(clock) { after.reads(clock).equals(before.reads(clock)) }
  } by {
    a_pause_stops_the_clock(after, clock)
    reads_in_order(shape, after.node(clock), end, start)
  }

  prove every clock: ClockId {
    if after.setting(clock) is some(setting) and not setting.is_paused {
      parent_moved = after.reads(setting.parent).minus(before.reads(setting.parent))
      after.reads(clock)
        .minus(before.reads(clock))
        .equals(setting.speed.value().times(parent_moved))
    }
  } by {
    moves_at_its_rate(shape, after.node(clock), start, end)
  }
}
