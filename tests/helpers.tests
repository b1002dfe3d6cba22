import nestedclocks { AsTime, Timeline }

// Advances, and lists each item that's released with its real time, as in "a@1s b@4/3s".
pub fn run(edit timeline: Timeline<Text>, elapsed: any AsTime) -> Text {
  timeline.advance(elapsed).map(due => "{due.item}@{due.real_time}").join(" ")
}
