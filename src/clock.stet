// Units of time, and how times and lengths are written on the screen.
import time

pub const second = 1000
pub const minute = 60 * second
pub const hour = 60 * minute
pub const day = 24 * hour

// Lengths that are easy to count in, for zoom levels and the marks on an axis.
pub const round_lengths: List<Int> = [1, 2, 5, 10, 20, 50, 100, 200, 500]
  + [1, 2, 5, 10, 15, 30].map(n => n * second)
  + [1, 2, 5, 10, 15, 30].map(n => n * minute)
  + [1, 2, 3, 6, 12].map(n => n * hour)
  + [1, 2, 4, 7, 14, 28].map(n => n * day)

// Returns the next round length, or `length` itself if it's beyond them all.
pub fn round_up(length: Int) -> Int {
  round_lengths.first_where(round => round >= length) else length
}

pub fn offset_text(offset: time.Offset) -> Text {
  sign = if offset < 0 { "-" } else { "+" }
  "{sign}{(offset.abs() / 60).zero_pad(2)}:{(offset.abs() % 60).zero_pad(2)}"
}

// Returns what the log's clock read at `instant`, which is what the next two functions take.
pub fn local(instant: Int, offset: time.Offset) -> Int { instant + offset * minute }

pub fn date_text(reading: Int) -> Text { "{time.date(Moment.from_ms(reading))}" }

pub fn time_text(reading: Int) -> Text {
  since_midnight = reading.floor_mod(day)
  parts = [since_midnight / hour, since_midnight / minute % 60, since_midnight / second % 60]
  parts.map(number => number.zero_pad(2)).join(":") + fraction_text(since_midnight)
}

// Nothing is rounded, so that a brief stop never reads as 0s, and a column of these adds up.
pub fn length_text(length: Int) -> Text {
  (hours, minutes, seconds) = (length / hour, length / minute % 60, length / second % 60)
  end = fraction_text(length) + "s"
  if hours > 0 {
    return "{hours}h{minutes.zero_pad(2)}m{seconds.zero_pad(2)}{end}"
  }

  if minutes > 0 { "{minutes}m{seconds.zero_pad(2)}{end}" } else { "{seconds}{end}" }
}

fn fraction_text(length: Int) -> Text {
  var digits = (length % second).zero_pad(3)
  while digits.ends_with("0") { _ = digits.pop() }
  if digits.is_empty() { "" } else { ".{digits}" }
}

test "times and lengths are written exactly" {
  expect time_text(local(5 * hour + 1050, 60)) == "06:00:01.05"
  expect time_text(-second) == "23:59:59" and date_text(-second) == "1969-12-31"
  expect [0, 1, 400, 61 * second, 25 * hour + 5 * second].map(length => length_text(length))
    == ["0s", "0.001s", "0.4s", "1m01s", "25h00m05s"]
}
