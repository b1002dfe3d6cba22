// The reasons for refusing a save.

import ./ids { TimerId }

// Why a save wasn't restored. `unknown_version` has the version that the save names.
pub type RestoreProblem = unknown_version(Text) | damaged(Damage) | unreadable_item(TimerId)

// What's wrong with a damaged save. Lines are counted from 1.
pub type Damage =
  | not_a_save
  | cut_short
  | bad_line(Int)
  | too_many_ids
  | reused_id
  | not_one_tree
  | timer_without_clock
  | negative_reading
  | overdue_timer

pub RestoreProblem is Shown {
  fn text(self) -> Text {
    match self {
      :unknown_version(version) => "the save's version, {version}, is unknown"
      :damaged(damage) => "the save is damaged: {damage}"
      :unreadable_item(timer) => "the item of {timer} can't be read"
    }
  }
}

pub Damage is Shown {
  fn text(self) -> Text {
    match self {
      :not_a_save => "it isn't the text of a saved timeline"
      :cut_short => "its end is missing"
      :bad_line(number) => "line {number} can't be read"
      :too_many_ids => "it counts more ids than could ever have been given out"
      :reused_id => "an id is used twice, or is yet to be given out"
      :not_one_tree => "a clock isn't beneath the real clock"
      :timer_without_clock => "a timer is on a clock that isn't there"
      :negative_reading => "a clock reads less than zero"
      :overdue_timer => "a timer waits for a reading that its clock has passed"
    }
  }
}
