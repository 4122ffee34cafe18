// Points and stretches of time, in whole milliseconds so that lost time adds up exactly.
//
// A "span" is any stretch of time. Four kinds have names of their own, which mean nothing else:
// - A "window" is a row of the plan.
// - The "hours" are the part of the shift that --from and --to choose. The help and the error
//   messages call them "the span".
// - "in_view" is the part of the hours that's on the screen.
// - A "slot" is the part of that which one column stands for.

// About 35,000 years, which holds any date that a log can spell.
const far = 1 << 50

// Milliseconds since 1970.
pub type Instant = Int where -far <= it <= far

// Any date plus one of these is still an Instant.
pub type Millis = Int where 0 <= it <= far / 2

// Includes its start, and not its end.
pub data Span { start: Instant, end: Instant } where start < end

pub fn Span.length(self) -> Int { @end - @start }

pub fn Span.has(self, instant: Int) -> Bool { @start <= instant < @end }

pub fn Span.later_by(self, delay: Int) -> Span { Span { start: @start + delay, end: @end + delay } }

// Returns how much time the two have in common.
pub fn Span.overlap(self, other: Span) -> Int {
  max(min(@end, other.end) - max(@start, other.start), 0)
}

// Returns the time that the two have in common, if there's any.
pub fn Span.part_in(self, other: Span) -> Span? {
  (start, end) = (max(@start, other.start), min(@end, other.end))
  if start < end { Span { start, end } } else { none }
}

test "an overlap counts the instants that both spans have" {
  first = Span { start: 3, end: 6 }
  start = each(0..9)
  second = Span { start, end: start + each(1..9) }
  expect first.overlap(second) == [3, 4, 5].count(instant => second.has(instant))
}
