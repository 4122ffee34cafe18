// Reads --from and --to, which choose the hours: the part of the shift that may be shown.
import ./clock { Stamp }
import ./sheet { BadInput }
import ./shift { Shift }
import ./span { Instant, Span }

// Takes the options as they were typed. `has_offsets` says whether the logs' times have them.
pub fn choose(shift: Shift, has_offsets: Bool, from: Str?, to: Str?) -> Span {
  start = time_in("--from", from, has_offsets)
  end = time_in("--to", to, has_offsets)
  if start is some(first) and end is some(last) and last <= first {
    fail BadInput { message: "--to isn't after --from" }
  }

  if narrow(shift.span, start, end) is some(hours) { return hours }

  given = if to is none { "--from" } else if from is none { "--to" } else { "--from and --to" }
  zone: Text = if has_offsets { " (UTC{clock.offset_text(shift.offset)})" } else { "" }
  fail BadInput {
    message: "the span given by {given} has none of the logs' time:"
      + " the logs run from {shift.span_text(shift.span)}{zone}",
  }
}

fn narrow(logged: Span, from: Instant?, to: Instant?) -> Span? {
  // It has just the instants of the logs that are from `from` until before `to`.
  claim every at: Instant {
    (result is some(hours) and hours.start <= at < hours.end)
      == (logged.start <= at < logged.end
        and (if from is some(first) { first <= at })
        and (if to is some(last) { at < last }))
  }

  (start, end) = (from else logged.start, to else logged.end)
  if start < end { Span { start, end }.part_in(logged) } else { none }
}

fn time_in(option: Str, given: Str?, has_offsets: Bool) -> Instant? {
  text = try given
  stamp = Stamp.parse(text.trim())
    else fail BadInput { message: "{option}: \"{text}\" isn't a time such as 2027-01-07 06:00:00" }
  if stamp.offset_mismatch(has_offsets) is some(why) { fail BadInput { message: "{option} {why}" } }
  stamp.instant
}
