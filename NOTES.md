# Notes
"The hours" are the part of the shift that `--from` and `--to` choose. A "window" is a row of the plan.

## Rules that must always hold
1. Starvation is only ever blamed on a machine upstream, and blockage only on one downstream.
2. A machine is only blamed for a fault that's in its log, that began earlier by that log, and that
   fits the travel times at each second that it's blamed for. Blame passes from neighbor to neighbor,
   and stops at a machine that kept running or was waiting the other way. A planned stop isn't a wait,
   whatever state is logged during it.
3. Each lost second goes to exactly one fault or planned stop, or is marked unexplained, so the table
   adds up to the time that the machines stood. A plan never changes that Total, and the Totals of
   hours that touch add up to that of both together.
4. When a stop next door fits the start of a stretch of waiting, the stretch is linked to such a stop
   and shares its cause, or the one that it's passing on. A stretch that no stop fitted never goes on
   once a stop next door that began before it fits.
5. A brief stop counts in full, however far out I zoom, and its lane never looks as if it ran clean.
6. The order of the files, or of the plan's rows, never changes the figures, or whether they're
   refused.
7. A second is planned only if its machine stood within a window that covers it, or its wait is traced
   to such a stop. Faulted time outside a machine's windows is never excused.
8. No window hands a fault the waits that it only passed on without the plan.
9. No time outside the hours is ever in view or counted in the table.
10. No option that I give is dropped without a word.

## Other rules

### Reading
- Names, states and headings are read in any case. Times are kept to the millisecond.
- The shift runs from the first row of any log to the last. Nothing is counted before a machine's
  first row. If several rows are earliest, times are shown in the lowest of their offsets.
- Of a machine's rows for one instant in one file, only the last counts, even against another file.
- A stop may begin at the end of one file and end in the next.
- Logs are refused if a machine has no rows or isn't on the line, or if only some times have an offset.
- When a row contradicts another file's stop, the message names the machine, both files and that row's
  time, in the offset that the viewer shows.
- `--from` and `--to` are compared as given, before they're cut to the shift, and their offsets needn't
  be the same as the logs'.
- A bad file, `--from` or `--to` exits with 1. A command with no log, an unknown option or a repeated
  one exits with 2, even if the repeated value is the same.

### Blame
- Only a fault or a planned stop is an original cause. A wait that's linked to an unexplained stop is
  unexplained too, even if a fault fits less well.
- A stop fits its neighbor's wait from one travel time after it began until one travel time after it
  ended, give or take the slack. If several fit, the one nearest to the usual travel time wins, and a
  tie goes to the earlier.
- A stop that began with an unexplained stretch doesn't end it, even with a travel time of 0. At the
  shift's first instant it does count as the earlier, but its fit is reckoned from its logged start.
- A planned stop is an unbroken run of standing under one window, in any logged states. What's left of
  a wait after a window is a new stretch, and is traced from there.
- If a machine faults or begins a planned stop while it's already waiting, as when its guard is opened,
  its own time goes to that stop. The waits beyond it stay with the first cause until one travel time
  after the stop next door ends. If its wait was unexplained, its own stop takes them at once.
  - With a plan, for as long as a fault would pass those waits on without it, they're charged as if the
    machine had gone on waiting: to the first fault, or to a planned stop that reaches them. In the rare
    seconds when that wait would be unexplained, so are they, and their trail ends at the fault.
  - If the machine was waiting for a planned stop when it faulted, they stay planned for as long as
    that stop reaches them, even if it outlasts the fault that was logged in it. If the window only
    began after the machine faulted, they're its own from when they would be without the plan.
- Each part of a fault that windows cut spreads as a stop of its own, unless it's passing on a wait as
  above, but they're one stoppage. It's named by its logged start, and a wait's words give its logged
  length.

### The table
- The table lists up to nine causes, and adds up the rest as "others".
- Its times are exact. Its shares are rounded, so they may not add up to 100. A row with no share has
  no bar.
- Planned time is never in the Faults or Faulted columns, not even the Total's. Nor is a fault that was
  over before the hours.
- Windows that cost the same are listed by `from`, and then from upstream down, with the whole line
  last.
- A table that shows any row shows its Total. If there's no room for the rows that add up to it, it
  has just the heading and the Total, or with one row, just the Total.

### The keys
- The keys go only to stops that have time in the hours. One that began earlier is entered at their
  start. `c` doesn't move if the neighbor's time with the wait's cause is outside them.
- If the neighbor was faulted all the while that it passed a cause on, `c` goes to its last earlier wait
  for that cause. If it had none, `c` skips it and goes on toward the cause.
- Enter and the digits zoom to all that a fault, a planned stop or a window cost within the hours. They
  select its own first time there, which for a fault is unplanned time. If it has none, they select the
  first of its waits that's there.

### The words and the warning
- The words under the lanes are the same whatever the hours. They give a stop's whole length, and all of
  the waiting that it caused.
- Faulted time that directly follows a planned stop is an overrun, even if the fault began just as
  that stop began or ended. It's "still faulted" if the fault began earlier, even in another window.
  Either lasts until the fault ends or another window begins.
- Every view has the warning of a cut-off log. It names the log that ends earliest (in a tie, the
  furthest upstream) and counts the other such logs. Anywhere on a stop that outlasts its log, or on a
  planned stop that has part of it, the words say that its end isn't logged, even with no warning.

### Lanes, names and colors
- Of two stops that take up as much of a column, it shows the earlier.
- From 80 columns up, no two machines read alike beside the lanes, in the table's rows or in the selected
  machine's heading. Names that differ only in case or spacing would count as alike.
- In the table a name is whole if there's then room for all the figures and some bar. The rows come
  before the heading, and no name is given less than 11 columns. Beside the lanes, a name has up to a
  quarter of the screen.
- A shortened name keeps its beginning. If that reads like another's, it also keeps the part where they
  differ, and failing that it ends with its place on the line, as in `#2`.
- Each of the first ten machines has its own color, even on a terminal of 16, and none has that of
  unexplained time. On a longer line, colors repeat.
