// Times as logs and people write them.
import time
import ./span { Instant }

pub const second = 1000
pub const minute = 60 * second
pub const hour = 60 * minute
pub const day = 24 * hour

// `offset` is how many minutes the log's clock is ahead of UTC, if it says.
pub data Stamp { instant: Instant, offset: time.Offset? }

// Reads "2027-01-07 06:00:00", with or without a T, a fraction and an offset.
pub fn Stamp.parse(text: Str) -> Stamp? {
  standard = text.replace(" ", "T")
  if time.parse(standard + "Z") is some(moment) {
    return Stamp { instant: moment.ms(), offset: none }
  }

  (timestamp, offset) = time.Timestamp.parse_zoned(standard) catch _ { return none }
  Stamp { instant: timestamp.moment().ms(), offset }
}

test "a time may have a fraction and an offset" {
  expect Stamp.parse("1970-01-01 06:00:00") == Stamp { instant: 6 * hour, offset: none }
  expect Stamp.parse("1970-01-01T00:00:01.25Z") == Stamp { instant: 1250, offset: 0 }
  expect Stamp.parse("1970-01-01 06:00:00+02:00") == Stamp { instant: 4 * hour, offset: 120 }
  expect Stamp.parse(each("", "06:00:00", "2027-02-30 06:00:00", "2027-01-07 06:00")) is none
}
