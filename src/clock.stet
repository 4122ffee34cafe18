// Times as logs and people write them.
import time
import ./span { Instant }

pub const second = 1000
pub const minute = 60 * second
pub const hour = 60 * minute
pub const day = 24 * hour

// Lengths that are easy to count in, for zoom levels and the marks on an axis.
pub const round_lengths: List<Int> = [1, 2, 5, 10, 20, 50, 100, 200, 500]
  + [1, 2, 5, 10, 15, 30].map(n => n * second)
  + [1, 2, 5, 10, 15, 30].map(n => n * minute)
  + [1, 2, 3, 6, 12].map(n => n * hour)
  + [1, 2, 4, 7, 14, 28].map(n => n * day)

// Returns the next round length, or `length` itself if it's beyond them all.
pub fn round_up(length: Int) -> Int {
  round_lengths.first_where(round => round >= length) else length
}

// `offset` is how many minutes the log's clock is ahead of UTC, if it says.
pub data Stamp { instant: Instant, offset: time.Offset? }

// Reads "2027-01-07 06:00:00", with or without a T, a fraction and an offset.
pub fn Stamp.parse(text: Str) -> Stamp? {
  standard = text.replace(" ", "T")
  if time.parse(standard + "Z") is some(moment) {
    return Stamp { instant: moment.ms(), offset: none }
  }

  (timestamp, offset) = time.Timestamp.parse_zoned(standard) catch _ { return none }
  Stamp { instant: timestamp.moment().ms(), offset }
}

test "a time may have a fraction and an offset" {
  expect Stamp.parse("1970-01-01 06:00:00") == Stamp { instant: 6 * hour, offset: none }
  expect Stamp.parse("1970-01-01T00:00:01.25Z") == Stamp { instant: 1250, offset: 0 }
  expect Stamp.parse("1970-01-01 06:00:00+02:00") == Stamp { instant: 4 * hour, offset: 120 }
  expect Stamp.parse(each("", "06:00:00", "2027-02-30 06:00:00", "2027-01-07 06:00")) is none
}
