# Who Stopped the Line

On a bottling line, the last machine gets blamed for every lost hour, even when it was only waiting
for another. This terminal program shows a supervisor which machine really stopped the line. It reads
the machines' logs and draws a timeline. It follows each machine that's starved of bottles upstream,
and each one that's blocked by a full conveyor downstream, to the stop that began the wait. Then it
adds up the lost time by that original cause.

## Try it
From the project's folder, build the program and open the sample shift in a terminal of 80 by 24:

    stet build
    tmp/main sample/line.csv sample/logs/*.csv

In that made-up shift the palletizer stands for 1h16m20s, of which 8m06s is its own doing. Press `5`
to see its worst stoppage back up through the line:

```
2027-01-06 12:41:30 to 12:58:00 · 15s a column
                            ╷12:45              ╷12:50              ╷12:55
  Rinser      ────────────────────────────────▒▒▒▒▒▒▒▒▒▒▒▒▒▒▒▒▒▒▒▒──────────────
                                             ╱╱╱╱╱╱╱╱╱╱╱╱╱╱╱╱╱╱╱╱
  Filler      ──────────────────────────────▒▒▒▒▒▒▒▒▒▒▒▒▒▒▒▒▒▒▒▒────────────────
                                          ╱╱╱╱╱╱╱╱╱╱╱╱╱╱╱╱╱╱╱╱
  Labeler     ─────────────────────────▒▒▒█▒▒▒▒▒▒▒▒▒▒▒▒▒▒▒▒▒────────────────────
                                     ╱╱ ╱╱╱╱╱╱╱╱╱╱╱╱╱╱╱╱╱
  Case packer ───────────────────▒▒▒▒▒▒▒▒▒▒▒▒▒▒▒▒▒▒▒▒▒──────────────────────────
                               ╱╱╱╱╱╱╱╱╱╱╱╱╱╱╱╱╱╱╱╱╱╱
▸ Palletizer  ──────────────◆██████████████████████─────────────────────────────
                      █ faulted  ░ starved  ▒ blocked  ╂ brief  color: the cause
Palletizer faulted from 12:45:10 to 12:50:40 (5m30s)
It made other machines wait for 19m10s in all
Original cause  Line lost  Share  Palletizer lost  Faults  Faulted
1 Palletizer       24m40s    99%            5m30s       1    5m30s  ━━━━━━━━━━━━
2 Labeler             11s    <1%               0s       1      11s  ━
  Unexplained          0s     0%               0s       0       0s
  Total            24m51s   100%            5m30s       2    5m41s
```

Bottles flow from the top lane down. A stop has the color of the machine that caused it. The cursor
is `◆` if its column has a stop, and `◇` if not. The table covers the time in view, for the whole
line and for the selected machine. "Line lost" is summed over the machines, so a minute in which five
of them stand counts as five minutes. A wait that can't be traced is counted as Unexplained. A name
that there's no room for is shortened in a way that tells it from the others, as in
`Case packer infeed…2`.

| Keys | What they do |
|-|-|
| Arrows | Move through time, and between machines |
| PgUp, PgDn, Home, End | Scroll by a screen, or to either end |
| `+` `-` `0` | Zoom in, zoom out, show the whole shift, or all of your hours |
| `n` `p` | Go to this machine's next or previous stop, however brief |
| `c` | Follow a wait one machine toward its cause |
| Enter | Zoom to the original fault or planned stop, and all that it caused |
| `t` | List causes by machine, by stoppage, or with a plan by window |
| `1` to `9` | Zoom to the worst stoppage of that row of the table, or to all of its window's lost time |
| `?` `q` | Help, quit |

## The files that you bring
You need a CSV file that describes the line, and one or more with the machines' logs:

    tmp/main line.csv log.csv

The line's file lists the machines in the order that bottles pass them, with times in seconds.

    machine,travel,backup,slack
    Filler,,,
    Palletizer,60,45,5

- `travel` is how long a bottle takes to get here from the machine before.
- `backup` is how long a stop here takes to block the machine before. If it's left out, it's `travel`.
- `slack` is how far off those two may be. If it's left out, it's 5. Raise it if many waits come out
  unexplained.
- `notes` is yours, and is ignored. So is a column with no heading and nothing in it. Any other column
  is refused, so that a misspelled one can't pass unnoticed.

The first machine has none before it, so its times have to be empty or 0.

A row of a log says when a machine entered a state, which is `running`, `faulted`, `starved` or
`blocked`. A time may have a fraction and a UTC offset. Other columns are ignored.

    time,machine,state
    2027-01-06 06:00:00,Filler,faulted
    2027-01-06 06:00:00,Palletizer,running
    2027-01-06 06:01:00,Palletizer,starved
    2027-01-06 06:05:00,Filler,running
    2027-01-06 06:06:00,Palletizer,running

With these two files, the filler is charged 10m00s: its own five minutes, and the palletizer's five.

Logs may overlap, and come in any order. They're refused if two give a machine different states at the
same instant. They're also refused if one has a machine stopped from one row until its next, and another
gives it a different state in between. But a second file may put a stop where the first has the machine
running, and that stop counts.

In any file, a heading that's ignored may repeat. One that's read is refused if it does, even in another
case.

## Breaks and changeovers
A machine that's stopped for a changeover logs `faulted`. To keep that apart from its breakdowns, you
can add a plan. It has a row for each window of time in which a machine is meant to stand, from `from`
until just before `to`.

    from,to,machine,reason
    2027-01-06 07:10:00,2027-01-06 07:25:00,Filler,Changeover
    2027-01-06 11:31:00,2027-01-06 11:46:00,,Break

- An empty machine means the whole line. Where a machine's own window overlaps that, its own wins.
- Rows may come in any order. A plan never lengthens the shift, so it can be a week's.
- Its times have a UTC offset if the logs' do, and not otherwise. It may have `notes`, and other
  columns are treated as in the line's file.
- A row is refused if its machine is unknown, its reason is empty, or `to` isn't after `from`. Two
  windows for one machine, or two for the whole line, may touch but not overlap.
- All the windows go in one plan, since no option may be given twice.

Those two rows are the sample's plan:

    tmp/main sample/line.csv sample/logs/*.csv --plan sample/plan.csv

The Total is 6h20m42s as it was without the plan, but 2h20m32s of it is now Planned, and the filler
drops from 3h10m27s to 50m02s, behind the case packer. Shares are of the unplanned time. Press `t` twice
for the windows, with their shares of the planned time:

```
Planned windows        Line lost  Share  Palletizer lost  Faults  Faulted
1 Changeover 07:10:00   1h12m47s    52%           14m21s       0       0s  ━━━
2 Break 11:31:00        1h07m45s    48%           13m19s       0       0s  ━━━
  Unplanned             4h00m10s                  48m40s      49   53m17s
  Total                 6h20m42s                1h16m20s      49   53m17s
```

Then `1`, `n` and `t` show that the changeover overran:

```
2027-01-06 07:03:30 to 07:36:30 · 30s a column
                 ╷07:05    ╷07:10    ╷07:15    ╷07:20    ╷07:25    ╷07:30    ╷
  Rinser      ──────────────▒▒▒▒▒▒▒▒▒▒▒▒▒▒▒▒▒▒▒▒▒▒▒▒▒▒▒▒▒▒▒▒▒▒▒▒▒▒▒─────────────
                           ╱╱╱╱╱╱╱╱╱╱╱╱╱╱╱╱╱╱╱╱╱╱╱╱╱╱╱╱╱╱╱╱╱╱╱╱╱╱╱
▸ Filler      ─────────────▚▚▚▚▚▚▚▚▚▚▚▚▚▚▚▚▚▚▚▚▚▚▚▚▚▚▚▚▚▚◆███████───────────────
                             ╲╲╲╲╲╲╲╲╲╲╲╲╲╲╲╲╲╲╲╲╲╲╲╲╲╲╲╲╲╲╲╲╲╲╲╲╲╲
  Labeler     ─────────────────░░░░░░░░░░░░░░░░░░░░░░░░░░░░░░░░░░░░░░───────────
                                 ╲╲╲╲╲╲╲╲╲╲╲╲╲╲╲╲╲╲╲╲╲╲╲╲╲╲╲╲╲╲╲╲╲╲╲╲╲╲
  Case packer ─────────────────────░░░░░░░░░░░░░░░░░░░░░░░░░░░░░░░░░░░░░░───────
                                    ╲╲╲╲╲╲╲╲╲╲╲╲╲╲╲╲╲╲╲╲╲╲╲╲╲╲╲╲╲╲╲╲╲╲╲╲╲
  Palletizer  ───────────────────────░░░░░░░░░░░░░░░░░░░░░░░░░░░░░░░░░░░░░──────
           █ faulted  ░ starved  ▒ blocked  ▚ planned  ╂ brief  color: the cause
Filler faulted from 07:25:00 to 07:29:00 (4m00s)
Changeover overran by 4m00s. It made other machines wait for 16m03s in all
Original cause  Line lost  Share  Filler lost  Faults  Faulted
1 Filler           20m03s   100%        4m00s       1    4m00s  ━━━━━━━━━━━━━━━━
  Unexplained          0s     0%           0s       0       0s
  Planned        1h12m47s              14m50s       0       0s
  Total          1h32m50s              18m50s       1    4m00s
```

While a window covers a machine, all the time that it stands is a planned stop, `▚`, whether it's
faulted, starved or blocked. Waits are traced to that as to a fault, even after the window. The stop,
its waits and their bands are blue-gray and underlined. Faulted time before or after a window is still
the machine's own. If its fault was logged before the planned stop began, the time after isn't called
an overrun, and the words read "Still faulted after Lunch, for 3m00s".

## Just your hours
The viewer takes all the time in the logs as the shift. If you answer for only part of it, give
`--from`, `--to` or both, written as in the logs, with the date:

    tmp/main sample/line.csv sample/logs/*.csv --from "2027-01-06 10:00:00" --to "2027-01-06 13:00:00"

The first view and `0` then show exactly those hours, from `--from` until just before `--to`:

```
Original cause  Line lost  Share  Palletizer lost  Faults  Faulted
1 Filler         1h26m35s    51%           16m46s       4   17m52s  ━━━━━━━
2 Rinser           48m11s    28%            9m16s       1   10m10s  ━━━━
3 Palletizer       27m15s    16%            6m18s       2    6m18s  ━━
4 Labeler           1m52s     1%               8s      10    1m09s  ━
5 Case packer         30s    <1%              15s       1      15s  ━
  Unexplained       5m43s     3%            1m31s       0       0s  ━
  Total          2h50m06s   100%           34m14s      18   35m44s
```

- An option that's left out, or that reaches beyond the logs, stands for that end of the logs.
- No key takes the view or the cursor outside your hours. Home and End go to their ends.
- A stop that crosses either end counts for its part inside, so your lost time and the next
  supervisor's add up. A fault that crosses from your hours to hers is a fault in each.
- A wait is still charged to a fault from before your hours. The words under the lanes name that fault,
  and the keys go no further back than `--from`.
- A time is refused if it can't be read, or has a UTC offset when the logs have none, or the reverse.
  So is a `--to` that isn't after `--from`, and so are hours that have none of the logs' time.

The help and the error messages call your hours "the span".

## Limits
- If a log is cut off during a stop, that stop is counted to the end of the shift, which may charge a
  machine for hours. A warning at the top gives the machine and the time of its last row, and with the
  cursor on the stop, the words say that its end isn't logged. If it really lasted that long, repeat
  its row at the shift's end. With `--to`, there's only a warning if that last row is before then.
- A later log hides that an earlier one was cut off: the stop lasts until the machine's next row, with
  no warning. A log that ends on `running` is taken to run on, also with no warning.
- Stoppages, windows and the warning have no dates, since the viewer is meant for a shift.
- The words for a wait give the length of a cut-off fault as if it were known.
- A long wait may be left unexplained if the machines' clocks are skewed, if their logs begin a moment
  apart during a stoppage, or if a restart fails on a short conveyor.
- A fault that begins in a window and outlasts it reads as an overrun, even if it's a breakdown.
- A stop that begins and ends within one timestamp is dropped. In a log of whole seconds, a fault of
  under a second may be neither counted nor blamed.
- Times are shown in the UTC offset of the earliest row, even after a change of the clocks.
- Times without a UTC offset are taken as written across a change of the clocks. So a stop gains an
  hour if they go forward during it, and a file whose times run backward is refused.
- A ditto mark (`"`) is a quote in CSV, so two of them make one cell of several rows, which are lost.
- A log can't come on standard input, which is needed for the keys.

NOTES.md has the finer rules.

## What's proved, and what's only tested
The proofs hold for any logs and any plan. They begin after the files and options are read, and end
before anything is drawn. They don't rule out a crash.

A wait is cut into stretches where its cause changes, so a later stretch may be blamed on a stop that
began during the wait. A stop "fits" a wait if the travel times, give or take their slack, let it be
felt then.

These rules about who is blamed are proved:
- Starvation is only blamed on a machine upstream, and blockage only on one downstream.
- A stretch is only blamed on a logged fault or a planned stop that began before it, and that fits it.
- Blame passes from neighbor to neighbor, and never skips a machine. Each machine in between was
  faulted, in a planned stop or waiting the same way, at a time that fits.
- If a stop next door fits the start of a stretch, the stretch is linked to such a stop, and takes its
  cause. So it's only unexplained if none fits, or if that stop is unexplained too. There's one
  exception to taking its cause: with a plan, a fault that cut short a wait may pass on another, or
  none. The three rules above still hold for it.
- If none fits its start, the stretch ends as soon as a stop next door that began before it does fit.
  If both are under way as the shift begins, the stop counts as the earlier.

So are these, about what's counted:
- Each instant that a machine stood is counted exactly once, with one cause or none.
- That instant is a planned stop if a window covers the machine then, and is otherwise as logged. The
  machine's own window wins over the whole line's.
- Faulted time that no window covers is always charged to that fault of that machine.
- Each machine, stoppage or window is ranked once, with the costliest first. Its times and its number
  of faults count all of its own losses in the time in view, and no others. A fault that windows cut
  counts once, if any of its unplanned time is in view.
- In all three lists, "Line lost" adds up to all the time in view that the logs have the machines
  standing, whatever the plan. For two views that touch, it adds up to that of the two together.

And so are these, about what's in view:
- Your hours have just the logs' time from `--from` until before `--to`, and all of it if neither is
  given. No key or resize changes them, or takes the view outside them.
- The view begins as all of your hours, and a resize keeps it so.
- The columns skip none of the time in view. A column is judged clear just when the machine lost no
  time at all in it, and otherwise stands for the largest loss in it.

The rest is only tested:
- The choice of a stop when several fit, and so of who pays when two faults overlap, is compared with a
  slow model, and with a simulated line that knows which fault made each gap and queue. With a plan,
  it's only compared with the model.
- With a plan, what a fault passes on after it cut short a wait, and for how long, is compared on random
  shifts with the model, with logs in which the machine went on waiting, and with the blame without the
  plan.
- The same model checks that a stop which began with an unexplained stretch, or during it, doesn't end
  it, and that an unbroken run under one window is a single planned stop.
- The shares, and the figures in the rows Unexplained, Planned, Unplanned, "others" and Total, are
  compared with a model. Of those rows, it's only proved that "Line lost" adds up.
- What's drawn is checked on random shifts. The cells of the lanes and bands and the figures in the
  table are compared with models, and the lanes with the logs.
- Random names and widths check that no two machines read alike. Ten machines are checked to have ten
  colors on terminals of 16 and of 256.
- Examples and random files check how the files are read, which are refused, and that the order of the
  logs doesn't matter.
- Examples check how `--from` and `--to` are read or refused, that the viewer is given the hours that
  they choose, and that a repeated option is refused.
- Other tests cover what each key does, the axis, the bars, the order of windows that cost the same,
  the warning of a log that's cut off, and the words under the lanes, including an overrun's.

As a shift is loaded, the program checks that a machine's stops are in order and don't overlap. It
checks the same of that machine's windows, and of the whole line's.
