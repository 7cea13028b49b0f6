// Simulated time, which is counted in whole seconds.

import time

// The longest lifetime that a name record can have (RFC 2181), which is about 68 years.
pub const longest = 2_147_483_647

// A length of time.
pub type Seconds = Int where 0 <= it <= longest

// A point in time, counted from the start of the move.
pub type Time = Int where it >= 0

pub const minute = 60
pub const hour = 60 * minute
pub const day = 24 * hour

// Each node takes a turn this often, from the start of the move. At a turn, it does what's due and
// repeats what hasn't been confirmed.
pub const turn_length = minute

// Reads a length such as 90s, 1h30m or 2d. It has to be a whole number of seconds.
pub fn parse(text: Str) -> Seconds? {
  length = try time.parse_duration(text)
  if length != Duration.from_seconds(length.seconds()) { return none }
  Seconds.of(length.seconds())
}

// Writes a length as `parse` reads it. It may be a sum that's longer than `parse` allows.
pub fn length_text(length: Time) -> Text {
  if length == 0 { return "0s" }

  var text = "", left: Int = length
  for (unit, suffix) in [(day, "d"), (hour, "h"), (minute, "m"), (1, "s")] {
    if left >= unit { text.add("{left / unit}{suffix}") }
    left %= unit
  }

  text
}

// Writes a point in time as in "day 2 06:30:00". The move starts at day 0 00:00:00.
pub fn time_text(at: Time) -> Text {
  clock = [at % day / hour, at % hour / minute, at % minute]
  "day {at / day} {clock.map(part => part.zero_pad(2)).join(":")}"
}
