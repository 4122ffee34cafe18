# Reviews

## 2027-01-08, at ba0d249
One bug was found. The examples use the line and log of the ticket "Show just my hours of a day's
logs", unless they give their own rows. Times are on 2027-01-06.

### Bug: a second `--plan` silently drops the first
Input: the two windows of that ticket's case 5, each in a file of its own.

    break.csv:       from,to,machine,reason
                     2027-01-06 06:05:00,2027-01-06 06:20:00,,Break
    changeover.csv:  from,to,machine,reason
                     2027-01-06 07:10:00,2027-01-06 07:18:00,Packer,Changeover

    tmp/main line.csv log.csv --plan break.csv --plan changeover.csv

Right answer: a refusal that names `--plan`, or the figures that one file with both rows gives. By
rule 6 in NOTES.md, the order of the files never changes the figures, or whether they're refused. It's
an easy thing to type, since logs come in many files and a night shift may have two days' plans.

What it did: it used only the last plan, with no warning, so the order decides who's on top.

| Plans | Filler | Packer | Planned |
|-|-|-|-|
| Both rows in one file | no row | 6m00s | 39m00s |
| break.csv, then changeover.csv | 15m00s | 6m00s | 24m00s |
| changeover.csv, then break.csv | no row | 30m00s | 15m00s |

An earlier `--plan` that names a missing file isn't refused either. A repeated `--from` also keeps just
the last, even if the first isn't a time, but there the top line shows what was used.

### For the owner to decide
Each of these follows NOTES.md, and each was seen. The first four give no warning.
1. **The next day's log hides a cut-off one.** Palletizer's log ends with a fault at 22:40:00, and is
   warned of. Add the next day's, which has it running at 00:00:00, as a night shift needs. It's now
   charged 1h20m00s, and both the warning and "end isn't logged" are gone. Likewise, if the logs of
   the 6th end in a fault and those of the 8th are loaded too, 06:00:00 to 14:00:00 on the 7th shows
   8h00m00s of fault, though no log has a row that day.
2. **Hours that a machine's log doesn't cover cost nothing.** Packer's last row is `running` at
   07:00:00, and the others go on to 22:00:00. From 14:00:00, its lane is clean, and the words say
   "Packer running at 14:00:00". If its log begins after `--to`, its lane is at least blank.
3. **A second file may put a stop where the first has the machine running.** One more file, with just
   Filler faulted at 07:25:00, adds 35m00s to Filler and puts it on top. README.md says that files are
   refused if they contradict each other, but that's only within a stop or at the same instant.
4. **Changes of the clocks.** Without offsets, a fault of two minutes across the spring change costs
   1h02m00s. With offsets, on that day `--from` 06:00:00+02:00 `--to` 14:00:00+02:00 is headed "05:00:00
   to 13:00:00", with no offset shown. In autumn, a log without offsets that runs backward at 03:00 is
   refused even with `--from` at 06:00:00.
5. **A warning has no date.** With two days' logs, and a span from 14:00:00 to 23:00:00 on the 7th,
   "Palletizer's log ends at 22:40:00" reads as 20 minutes in doubt. It meant the 6th, and all of the
   9h00m00s that are charged.
6. **A wait's words give a cut-off fault's length as fact.** Filler faults at 07:00:00, its last row
   repeats that at 07:05:00, and the other logs end at 14:00:00. With `--to` at 07:05:00 there's no
   warning, and Packer's wait reads "Filler faulted at 07:00:00 for 7h00m00s". The table is right.
7. **A second's skew between clocks can leave a long wait unexplained.** Palletizer starves from
   07:00:00 to 07:31:00, and Packer is faulted from 07:00:01 to 07:30:00. All 31m00s are Unexplained.
8. **A breakdown that begins during lunch still blames the crew.** With Lunch from 07:12:00 to
   07:17:00, Packer runs until it faults from 07:14:00 to 07:50:00. It reads "Lunch overran by 33m00s".

### What was tried
All of it was on the built program, on a terminal.
- 800 random lines of one to seven machines, most with a plan and a span, with 50 random keys each.
  After each key, the Total's lost time, faults and faulted time matched a separate model, the rows
  added up, the view was within the span, the warning was there just when due, and nothing panicked.
  That model didn't check who is blamed, which was tried only by hand.
- Odd times for `--to`, repeated options, spans across midnight, and a stop within one timestamp.
- Logs with a byte-order mark, CRLF, semicolons, tabs, quotes, other encodings or repeated headings; cut
  short, empty, given twice, through a link and a named pipe; one kind of file in place of another.
- Long, wide and accented names, and one with control characters. The year 9999 and the longest travel
  times. Screens from 1 by 1 to 200 by 60, and resizing while zoomed.
- Two million rows load in 1.5 s and 300 MB, and a key then takes under a second. A million rows for
  20 machines, with accented names in another case than the line's, load in 3.7 s.
- README.md's figures in its four screens match the sample.

## 2027-01-08, at 0494e4e
The code is the same as in the review above, whose bug is still open. This one looked at who is blamed,
at the columns that are ignored, and at the terminal. It found one small bug, and none in the blame.
Times are on 2027-01-06. The line is Filler, Packer and Palletizer with travel 60, unless another is given.

### Bug: a log is refused if two of its ignored columns have the same heading
Input: `tmp/main line.csv log.csv`, with an export that has a quality flag after each value.

    line.csv:  machine,travel
               Filler,
    log.csv:   time,machine,state,quality,code,quality
               2027-01-06 06:00:00,Filler,faulted,good,17,good
               2027-01-06 06:05:00,Filler,running,good,0,good

Right answer: it loads, and Filler has 5m00s, as it does if the last heading is `quality2`. README.md
says of the logs that "other columns are ignored", and NOTES.md doesn't have this among its refusals.

What it did: it exited with 1, and said "log.csv: two columns have the same name, on line 1", without
naming them. `Quality` beside `quality` is refused too. No figure is wrong, but each day's export has
to be edited before it loads.

### For the owner to decide
Each was seen. The first four change the figures with no warning.
1. **A break can move the blame for a breakdown to another machine.** Filler is faulted from 06:10:00
   to 07:50:00. Packer is starved from 06:11:00 to 07:51:00, except that it's faulted from 06:15:00 to
   07:45:00, as when a guard is opened for cleaning. Palletizer is starved from 06:12:00 to 07:52:00.
   Add a Break for the whole line from 06:30:00 to 06:45:00, and Packer is charged for an hour of
   Palletizer's wait, though Filler is still down. That follows NOTES.md, where each part of a cut fault
   spreads as a stop of its own. But one wouldn't expect a plan to raise a machine's charge.

   | Plan | Filler | Packer | Planned |
   |-|-|-|-|
   | None | 3h30m00s | 1h30m00s | no row |
   | The Break | 1h59m00s | 2h15m00s | 46m00s |

2. **Ditto marks in an ignored column swallow rows.** This plan loses its Changeover. With the log of
   the ticket "Show just my hours of a day's logs", Packer has 30m00s and not 6m00s.

       from,to,machine,reason,notes
       2027-01-06 06:05:00,2027-01-06 06:20:00,,Break,per rota
       2027-01-06 06:30:00,2027-01-06 06:35:00,,Break,"
       2027-01-06 07:10:00,2027-01-06 07:18:00,Packer,Changeover,"

   Two in a log's comments likewise turned three faults of 5m00s into two that cost 1h00m00s. It's
   valid CSV for one cell of several lines, so it isn't listed as a bug. It takes a file typed by hand.
3. **A failed restart on a short conveyor leaves the rest unexplained.** Travel to Packer is 10. Filler
   is faulted from 07:00:00 to 07:02:00, and from 07:02:20 to 07:40:00. Packer is starved from 07:00:10
   to 07:40:10. Of those 40m00s, 37m55s are Unexplained. That follows NOTES.md.
4. **The rule for the shift's first instant needs the logs to begin together.** Filler's log opens
   faulted until 06:30:00, and Packer's opens starved until 06:31:00. If both first rows are at 06:00:00,
   55s are Unexplained. If Packer's is at 06:00:00.010 and Filler's at 06:00:00.020, the whole wait is.
5. **On a terminal of 16 colors, the second and fifth machines have the same one.** With `TERM` set to
   `xterm`, `screen` or `linux`, the sample's Filler and Palletizer are both bright yellow, so the
   filler's doing has the palletizer's color. NOTES.md only has colors repeat beyond ten machines.
6. **Long names can't be told apart in the table.** "Case packer infeed conveyor 1" and "… 2" both read
   "Case packer infeed …", even at 200 columns. Only their colors differ.
7. **A log can't be piped in.** `cat log.csv | tmp/main line.csv /dev/stdin` says "can't use the
   terminal: the path or the operation is invalid". `<(cat log.csv)` works.

### What was tried
All of it was on the built program, on a terminal.
- Who is blamed, on 1,000 random lines of two to six machines, against a separate model written from
  NOTES.md that goes second by second. Most had a plan, and half had a span. Each row's "Line lost" in
  the first list matched. So did the cause or the waiting in the words, after each of some 23,000 keys
  that left the cursor on a stop. Travel was always longer than slack, and times were whole seconds.
- Quotes, separators and repeated or blank headings in ignored columns; short rows; blank lines; a line
  break in a reason; fractions finer than a millisecond, a leap second and 24:00:00.
- Forty keys at once gave the same screen as one at a time. Other terminals' codes for keys, pasted
  text, `NO_COLOR`, four signals that end it, stopping and continuing it, and closing the terminal.
- A year of a million rows in 8,760 files, with 50,000 windows, loads in 0.7 s, and a key takes 0.2 s.
  A line of 300 machines with 470,000 rows loads in 0.2 s.
