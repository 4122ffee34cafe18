# Notes

## Rules that must always hold
1. Starvation is only ever blamed on a machine upstream, and blockage only on one downstream.
2. A machine is only blamed for a fault that's in its log, that began earlier by that log, and that
   fits the travel times at each second that it's blamed for. Blame passes from neighbor to neighbor,
   and stops at a machine that kept running or was waiting the other way. A planned stop isn't a wait,
   whatever state is logged during it.
3. Each lost second goes to exactly one fault or planned stop, or is marked unexplained, so the table
   adds up to the time that the machines stood. A plan never changes that Total.
4. When a stop next door fits the start of a stretch of waiting, the stretch is linked to such a stop
   and shares its cause, or the one that it's passing on. A stretch that no stop fitted never goes on
   once a stop next door that began before it fits.
5. A brief stop counts in full, however far out I zoom, and its lane never looks as if it ran clean.
6. The order of the files, or of the plan's rows, never changes the figures, or whether they're
   refused.
7. A second is planned only if its machine stood within a window that covers it, or its wait is traced
   to such a stop. Faulted time outside a machine's windows is never excused.
8. Without a plan, nothing is planned, and no stop is cut by a window.
9. No time outside the span of `--from` and `--to` is ever in view or counted in the table.
10. The Totals of two spans that touch add up to the Total of the two together. That's the lost time:
    a fault with time in both spans counts as a fault in each.
11. With neither option, the span is the whole shift.
12. No option that I give is dropped without a word.
13. No window hands a fault the waits that it only passed on without the plan.

## Other rules
- Only a fault or a planned stop is an original cause. A wait that's linked to an unexplained stop is
  unexplained too, even if a fault fits less well.
- A stop fits its neighbor's wait from one travel time after it began until one travel time after it
  ended, give or take the conveyor's slack. That's 5 seconds unless the line's file says otherwise.
- "Began earlier" is judged for each stretch, so a second stop may take over a long wait.
- If several stops fit, the one nearest to the usual travel time wins, and a tie goes to the earlier.
- A stretch that no stop fits is unexplained until a stop next door that began before it fits. From
  then on the wait is traced as usual. A stop that began with the stretch or during it doesn't end
  it, even with a travel time of 0.
- But a stop that's under way at the shift's first instant counts as having begun before a wait that's
  under way then too. Its fit is still reckoned from its logged start.
- A machine that faults while it's already waiting is charged for its own faulted time. The waits
  beyond it stay with the first fault until one travel time after the stop next door ends. If its wait
  was unexplained, its own fault takes those waits at once.
- With a plan, for that same time, those waits are charged as if the machine had gone on waiting, so
  they go to the first fault or to a planned stop that reaches them. In the rare seconds when that wait
  would be unexplained, so are they, and their trail ends at the machine's fault.
- If a machine faults while it waits for a planned stop, the waits beyond it stay planned for as long as
  that stop reaches them, even if it outlasts the fault that was logged in it.
- A planned stop is an unbroken run of standing under one window, in any logged states. It spreads both
  ways as a fault does, and the rule above applies if it begins while its machine is already waiting.
- What's left of a wait after a window is a new stretch, and is traced from there.
- Each part of a fault that windows cut spreads as a stop of its own, unless it's passing on a wait as
  above, but they're one stoppage. It's named by its logged start, and a wait's words give its logged
  length. It counts as one fault if any of its unplanned time is in view. Enter and the digits go to
  the first of that time in the span.
- Planned time is never in the Faults or Faulted columns, not even the Total's.
- Faulted time that directly follows a planned stop is an overrun, even if the fault began just as
  that stop began or ended. But if the fault's logged start is before that planned stop, even in another
  window, the machine was "still faulted" after it. Either lasts until the fault ends or another window
  begins.
- Lost time is summed over the machines, so a minute in which five of them stand is five minutes.
- The shift runs from the first row of any log to the last. Nothing is counted before a machine's
  first row.
- The span is the part of the shift from `--from` until just before `--to`. Waits are traced through the
  whole shift, so a wait in the span may be charged to a fault before it, which adds nothing to Faults.
- The words under the lanes are the same whatever the span. They give a stop's whole length, and all of
  the waiting that it caused.
- The keys go only to stops that have time in the span. One that began earlier is entered at the span's
  start. `c` doesn't move if the neighbor's time with the wait's cause is outside the span.
- If the neighbor was faulted all the while that it passed a cause on, `c` goes to its last earlier wait
  for that cause. If it had none, `c` skips it and goes on toward the cause.
- Enter and the digits zoom to what a cause cost within the span. If the fault or planned stop has no
  time of its own there, they select the first of its waits that does.
- A bad `--from` or `--to` exits with 1, as a bad file does. The two are compared as given, before
  they're cut to the shift, and their offsets needn't be the same as the logs'.
- An option that's given twice exits with 2, as an unknown one does, even if its value is the same.
- A machine's last state holds to the end of the shift. If its last row has it stopped and is before
  the span's end, every view warns of it. The warning names the log that ends earliest (in a tie, the
  furthest upstream) and counts the other such logs. Anywhere on a stop that outlasts its log, or on a
  planned stop that has part of it, the words say that its end isn't logged, even with no warning.
- Times are kept to the millisecond, and shown in the UTC offset of the earliest row. If several
  rows are earliest, it's the lowest of their offsets. Times without one are taken as written across
  a change of the clocks. Stoppages have no dates.
- Of a machine's rows for one instant in one file, the last counts. So a stop within one timestamp is
  dropped.
- Files may overlap and come in any order. Names, states and headers are read in any case.
- Logs are refused if a machine has no rows or isn't on the line, if its time runs backward within a
  file, if its rows for one instant in two files disagree, or if only some times have an offset.
- Logs are also refused if one file has a machine stopped from one of its rows until its next, and
  another has a row for it strictly between them, in a different state. The message names the machine,
  both files and that row's time, in the offset that the viewer shows. A row that's replaced by a later
  one for the same instant doesn't count. A stop may begin at the end of one file and end in the next.
- A column shows the stop that takes up most of it, and the earlier of two that tie.
- Times in the table are exact. Its percentages are rounded, so they may not add up to 100.
- The table lists up to nine causes, and adds up the rest as "others".
- Windows that cost the same are listed by `from`, and then from upstream down, with the whole line
  last. A window's digit zooms to its lost time in the whole span, and selects its first planned stop.
- From 80 columns up, no two machines read alike beside the lanes, in the table's rows or in the selected
  machine's heading. Names that differ only in case or spacing would count as alike.
- In the table a name is whole if there's then room for all the figures and some bar. The rows come
  before the heading, and no name is given less than 11 columns. Beside the lanes, a name has up to a
  quarter of the screen.
- A shortened name keeps its beginning. If that reads like another's, it also keeps the part where they
  differ, and failing that it ends with its place on the line, as in `#2`.
- A row with no share has no bar.
- A table that shows any row shows its Total. If there's no room for the rows that add up to it, it
  has just the heading and the Total, or with one row, just the Total.
- Each of the first ten machines has its own color, even on a terminal of 16, and none has that of
  unexplained time. On a longer line, colors repeat.
