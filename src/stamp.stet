// Reads a time from a log, the plan or an option.
import time
import ./clock { hour }
import ./sheet { BadInput }
import ./span { Instant }

// `offset` is how many minutes the log's clock is ahead of UTC, if it says.
pub data Stamp { instant: Instant, offset: time.Offset? }

pub fn Stamp.read(text: Str) -> Stamp {
  Stamp.parse(text.trim())
    else fail BadInput { message: "\"{text}\" isn't a time such as 2027-01-07 06:00:00" }
}

// Reads "2027-01-07 06:00:00", with or without a T, a fraction and an offset.
fn Stamp.parse(text: Str) -> Stamp? {
  standard = text.replace(" ", "T")
  if time.parse(standard + "Z") is some(moment) {
    return Stamp { instant: moment.ms(), offset: none }
  }

  (timestamp, offset) = time.Timestamp.parse_zoned(standard) catch _ { return none }
  Stamp { instant: timestamp.moment().ms(), offset }
}

// A time can only be compared with the logs' if both have a UTC offset, or neither does. Otherwise
// it's refused, by this `name`.
pub fn Stamp.instant_in_logs(self, name: Str, logs_have_offsets: Bool) -> Instant {
  if logs_have_offsets and @offset is none {
    fail BadInput { message: "{name} has no UTC offset, but the logs' times do" }
  }

  if not logs_have_offsets and @offset is not none {
    fail BadInput { message: "{name} has a UTC offset, but the logs' times don't" }
  }

  @instant
}

test "a time may have a fraction and an offset" {
  expect Stamp.parse("1970-01-01 06:00:00") == Stamp { instant: 6 * hour, offset: none }
  expect Stamp.parse("1970-01-01T00:00:01.25Z") == Stamp { instant: 1250, offset: 0 }
  expect Stamp.parse("1970-01-01 06:00:00+02:00") == Stamp { instant: 4 * hour, offset: 120 }
  expect Stamp.parse(each("", "06:00:00", "2027-02-30 06:00:00", "2027-01-07 06:00")) is none
}
