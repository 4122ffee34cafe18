// Reads --from and --to, which choose the hours: the part of the shift that may be shown.
import ./clock
import ./sheet { BadInput }
import ./shift { Shift }
import ./span { Instant, Span }
import ./stamp { Stamp }

// Takes the options as they were typed. `has_offsets` says whether the logs' times have them.
pub fn choose(shift: Shift, has_offsets: Bool, from: Str?, to: Str?) -> Span {
  start = read_option("--from", from, has_offsets)
  end = read_option("--to", to, has_offsets)
  if start is some(first) and end is some(last) and last <= first {
    fail BadInput { message: "--to isn't after --from" }
  }

  if narrow(shift.span, start, end) is some(hours) { return hours }

  given = if to is none { "--from" } else if from is none { "--to" } else { "--from and --to" }
  zone: Text = if has_offsets { " (UTC{clock.offset_text(shift.offset)})" } else { "" }
  fail BadInput {
    message: "the span given by {given} has none of the logs' time:"
      + " the logs run from {shift.span_text(shift.span)}{zone}",
  }
}

fn narrow(logged: Span, from: Instant?, to: Instant?) -> Span? {
  // It has just the instants of the logs that are from `from` until before `to`.
  claim every at: Instant {
    (result is some(hours) and hours.start <= at < hours.end)
      == (logged.start <= at < logged.end
        and (if from is some(first) { first <= at })
        and (if to is some(last) { at < last }))
  }

  (start, end) = (from else logged.start, to else logged.end)
  if start < end { Span { start, end }.part_in(logged) } else { none }
}

fn read_option(option: Str, given: Str?, has_offsets: Bool) -> Instant? {
  stamp = Stamp.read(try given) catch e { fail BadInput { message: "{option}: {e.message}" } }
  stamp.instant_in_logs(option, has_offsets)
}
