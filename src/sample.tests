// The shift in sample/, which README.md shows.
import ./app { App }
import ./hours
import ./line { Line }
import ./logs { Logs }
import ./plan { Plan }
import ./play { screen, table_on, up }

const sample_line: [u8] = embed "../sample/line.csv"
const sample_plan: [u8] = embed "../sample/plan.csv"
const sample_logs = embed "../sample/logs/"

fn sample() -> App {
  var logs = Logs.new(Line.parse(sample_line.utf8_lossy()))
  for (name, log) in sample_logs { logs.add_file(name, log.utf8_lossy()) }
  App.new(logs.shift())
}

// The last row and the last two columns were also added up from the files by another program.
test "the sample shift has the figures that README.md gives" {
  app = sample()
  expect table_on(screen(app, "", (80, 24)))[1..] == [
    "1 Filler 3h10m27s 50% 37m21s 6 38m54s",
    "2 Case packer 1h02m56s 17% 12m42s 8 14m00s",
    "3 Rinser 48m11s 13% 9m16s 1 10m10s",
    "4 Labeler 43m10s 11% 7m24s 30 10m39s",
    "5 Palletizer 30m15s 8% 8m06s 6 8m06s",
    "Unexplained 5m43s 2% 1m31s 0 0s",
    "Total 6h20m42s 100% 1h16m20s 51 1h21m49s",
  ]
  expect table_on(screen(app, "5", (80, 24)))[1] == "1 Palletizer 24m40s 99% 5m30s 1 5m30s"
}

test "three hours of the sample have the figures that README.md gives" {
  shift = copy sample().shift.value
  app = App.new(shift, hours.choose(shift, false, "2027-01-06 10:00:00", "2027-01-06 13:00:00"))
  rows = table_on(screen(app, "", (80, 24)))
  expect rows[1] == "1 Filler 1h26m35s 51% 16m46s 4 17m52s"
  expect rows.last() == "Total 2h50m06s 100% 34m14s 18 35m44s"
}

fn planned_sample() -> App {
  var shift = copy sample().shift.value
  shift.plan = Plan.parse(sample_plan.utf8_lossy(), shift.line, false)
  App.new(shift)
}

test "with its plan, the sample still has five lanes and five rows at 80 by 24" {
  on_overrun = "{up}{up}{up}" + "n".repeat(10)
  expect screen(planned_sample(), on_overrun, (80, 24)).contains("Changeover overran by 4m00s")

  shown = screen(planned_sample(), each("", on_overrun), (80, 24))
  expect shown.contains("  Rinser      ─") and not shown.contains("↑") and not shown.contains("↓")
  expect table_on(shown)[5].starts_with("5 Palletizer 30m15s")
}

test "with its plan, the sample has the figures that README.md gives" {
  expect table_on(screen(planned_sample(), "", (80, 24)))[1..] == [
    "1 Case packer 1h02m56s 26% 12m42s 8 14m00s",
    "2 Filler 50m02s 21% 9m41s 5 10m24s",
    "3 Rinser 48m11s 20% 9m16s 1 10m10s",
    "4 Labeler 43m03s 18% 7m24s 29 10m37s",
    "5 Palletizer 30m15s 13% 8m06s 6 8m06s",
    "Unexplained 5m43s 2% 1m31s 0 0s",
    "Planned 2h20m32s 27m40s 0 0s",
    "Total 6h20m42s 1h16m20s 49 53m17s",
  ]
}

test "the sample's table keeps its total on a terminal of 12 rows" {
  expect table_on(screen(sample(), "", (80, 12))).last()
    == "Total 6h20m42s 100% 1h16m20s 51 1h21m49s"
}
