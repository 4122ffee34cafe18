import ./app { App }
import ./play { screen, table_on }
import ./sketch

fn on_the_day(time: Str?) -> Text? { "2027-01-07 {try time}" }

fn first_view(from: Str?, to: Str?) -> Text {
  shift = sketch.morning()
  app = App.new(shift, choose(shift, false, on_the_day(from), on_the_day(to)))
  screen(app, "", (80, 24))
}

fn refusal(shift: Shift, has_offsets: Bool, from: Str?, to: Str?) -> Text {
  _ = choose(shift, has_offsets, from, to) catch e { return e.message }
  "accepted"
}

test "an option that's left out, or reaches beyond the logs, stands for that end of them" {
  expect table_on(first_view(none, "07:00:00")).last() == "Total 15m00s 100% 5m00s 1 5m00s"
  expect table_on(first_view("07:00:00", none)).last() == "Total 30m30s 100% 10m30s 2 10m30s"
  expect table_on(first_view(none, none)).last() == "Total 45m30s 100% 15m30s 3 15m30s"
  expect first_view("05:00:00", "09:00:00") == first_view(none, none)
}

test "a time that can't be read is refused" {
  bad = each("07:00:00", "", "2027-01-07", "2027-02-30 07:00:00")
  why = "\"{bad}\" isn't a time such as 2027-01-07 06:00:00"
  expect refusal(sketch.morning(), false, bad, none) == "--from: {why}"
  expect refusal(sketch.morning(), false, none, bad) == "--to: {why}"
}

test "--to has to be after --from, even beyond the logs" {
  (from, to) = each(("07:00:00", "07:00:00"), ("07:00:01", "07:00:00"), ("10:00:00", "09:00:00"))
  expect refusal(sketch.morning(), false, on_the_day(from), on_the_day(to))
    == "--to isn't after --from"
}

test "a time has a UTC offset just if the logs' do, though it may be another" {
  shift = sketch.morning()
  expect refusal(shift, false, none, "2027-01-07 07:30:00+01:00")
    == "--to has a UTC offset, but the logs' times don't"
  expect refusal(shift, true, "2027-01-07 07:30:00", none)
    == "--from has no UTC offset, but the logs' times do"
  expect choose(shift, true, "2027-01-07 07:30:00+01:00", "2027-01-07T07:00:00.5Z")
    == sketch.between("06:30:00", "07:00:00.5")
}

test "hours with none of the logs' time are refused, with when the logs begin and end" {
  var shift = sketch.morning()
  why = "has none of the logs' time: the logs run from 2027-01-07 06:00:00 to 08:00:00"
  expect refusal(shift, false, "2027-01-07 08:00:00", none) == "the span given by --from {why}"
  expect refusal(shift, false, none, "2027-01-07 06:00:00") == "the span given by --to {why}"
  expect refusal(shift, false, "2027-01-08 06:00:00", "9999-12-31 08:00:00")
    == "the span given by --from and --to {why}"

  shift.offset = -390
  expect refusal(shift, true, "2027-01-07 08:00:00Z", none)
    .ends_with("from 2027-01-06 23:30:00 to 2027-01-07 01:30:00 (UTC-06:30)")
}
