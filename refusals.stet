// The reasons for refusing a save.

// Why a save wasn't restored. `unknown_version` has the version that the save names.
pub type RestoreProblem = unknown_version(Text) | damaged(Damage)

// What's wrong with a damaged save. Lines are counted from 1.
pub type Damage = not_a_save | cut_short | bad_line(Int)

pub RestoreProblem is Shown {
  fn text(self) -> Text {
    match self {
      :unknown_version(version) => "the save's version, {version}, is unknown"
      :damaged(damage) => "the save is damaged: {damage}"
    }
  }
}

pub Damage is Shown {
  fn text(self) -> Text {
    match self {
      :not_a_save => "it isn't the text of a saved timeline"
      :cut_short => "its end is missing"
      :bad_line(number) => "line {number} can't be read"
    }
  }
}
