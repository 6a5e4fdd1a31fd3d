// The simulated clock, which counts whole seconds from the start of the season.
import time

pub type Seconds = Size
pub type Length = Int where 1 <= it <= 1 << 56

pub const hour = 3600
pub const day = 24 * hour

// Reads a time such as 25m, 1h30m or 122d. Returns none if it's negative or splits a second.
pub fn parse(text: Str) -> Seconds? {
  duration = try time.parse_duration(text)
  if duration.micros() % 1_000_000 != 0 { return none }
  Seconds.of(duration.seconds())
}

// Writes a time in the form that `parse` reads.
pub fn show(seconds: Seconds) -> Text {
  if seconds == 0 { return "0s" }
  var text = "", left: Int = seconds
  for (size, unit) in [(day, "d"), (hour, "h"), (60, "m"), (1, "s")] {
    if left >= size { text.add("{left / size}{unit}") }
    left = left % size
  }

  text
}

expect show(0) == "0s" and show(90) == "1m30s" and show(23 * day + 4 * hour) == "23d4h"
expect parse("-1h") is none and parse("1.5s") is none and parse("soon") is none

test "a time reads back" (seconds: u32) { expect parse(show(seconds)) == Int(seconds) }
