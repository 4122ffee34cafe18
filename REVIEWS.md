# Reviews

## 2027-01-08, at ba0d249
One bug was found. The examples use the line and log of the ticket "Show just my hours of a day's
logs", unless they give their own rows. Times are on 2027-01-06.

### Bug: a second `--plan` silently drops the first
Input: the two windows of that ticket's case 5, each in a file of its own.

    break.csv:       from,to,machine,reason
                     2027-01-06 06:05:00,2027-01-06 06:20:00,,Break
    changeover.csv:  from,to,machine,reason
                     2027-01-06 07:10:00,2027-01-06 07:18:00,Packer,Changeover

    tmp/main line.csv log.csv --plan break.csv --plan changeover.csv

Right answer: a refusal that names `--plan`, or the figures that one file with both rows gives. By
rule 6 in NOTES.md, the order of the files never changes the figures, or whether they're refused. It's
an easy thing to type, since logs come in many files and a night shift may have two days' plans.

What it did: it used only the last plan, with no warning, so the order decides who's on top.

| Plans | Filler | Packer | Planned |
|-|-|-|-|
| Both rows in one file | no row | 6m00s | 39m00s |
| break.csv, then changeover.csv | 15m00s | 6m00s | 24m00s |
| changeover.csv, then break.csv | no row | 30m00s | 15m00s |

An earlier `--plan` that names a missing file isn't refused either. A repeated `--from` also keeps just
the last, even if the first isn't a time, but there the top line shows what was used.

### For the owner to decide
Each of these follows NOTES.md, and each was seen. The first four give no warning.
1. **The next day's log hides a cut-off one.** Palletizer's log ends with a fault at 22:40:00, and is
   warned of. Add the next day's, which has it running at 00:00:00, as a night shift needs. It's now
   charged 1h20m00s, and both the warning and "end isn't logged" are gone. Likewise, if the logs of
   the 6th end in a fault and those of the 8th are loaded too, 06:00:00 to 14:00:00 on the 7th shows
   8h00m00s of fault, though no log has a row that day.
2. **Hours that a machine's log doesn't cover cost nothing.** Packer's last row is `running` at
   07:00:00, and the others go on to 22:00:00. From 14:00:00, its lane is clean, and the words say
   "Packer running at 14:00:00". If its log begins after `--to`, its lane is at least blank.
3. **A second file may put a stop where the first has the machine running.** One more file, with just
   Filler faulted at 07:25:00, adds 35m00s to Filler and puts it on top. README.md says that files are
   refused if they contradict each other, but that's only within a stop or at the same instant.
4. **Changes of the clocks.** Without offsets, a fault of two minutes across the spring change costs
   1h02m00s. With offsets, on that day `--from` 06:00:00+02:00 `--to` 14:00:00+02:00 is headed "05:00:00
   to 13:00:00", with no offset shown. In autumn, a log without offsets that runs backward at 03:00 is
   refused even with `--from` at 06:00:00.
5. **A warning has no date.** With two days' logs, and a span from 14:00:00 to 23:00:00 on the 7th,
   "Palletizer's log ends at 22:40:00" reads as 20 minutes in doubt. It meant the 6th, and all of the
   9h00m00s that are charged.
6. **A wait's words give a cut-off fault's length as fact.** Filler faults at 07:00:00, its last row
   repeats that at 07:05:00, and the other logs end at 14:00:00. With `--to` at 07:05:00 there's no
   warning, and Packer's wait reads "Filler faulted at 07:00:00 for 7h00m00s". The table is right.
7. **A second's skew between clocks can leave a long wait unexplained.** Palletizer starves from
   07:00:00 to 07:31:00, and Packer is faulted from 07:00:01 to 07:30:00. All 31m00s are Unexplained.
8. **A breakdown that begins during lunch still blames the crew.** With Lunch from 07:12:00 to
   07:17:00, Packer runs until it faults from 07:14:00 to 07:50:00. It reads "Lunch overran by 33m00s".

### What was tried
All of it was on the built program, on a terminal.
- 800 random lines of one to seven machines, most with a plan and a span, with 50 random keys each.
  After each key, the Total's lost time, faults and faulted time matched a separate model, the rows
  added up, the view was within the span, the warning was there just when due, and nothing panicked.
  That model didn't check who is blamed, which was tried only by hand.
- Odd times for `--to`, repeated options, spans across midnight, and a stop within one timestamp.
- Logs with a byte-order mark, CRLF, semicolons, tabs, quotes, other encodings or repeated headings; cut
  short, empty, given twice, through a link and a named pipe; one kind of file in place of another.
- Long, wide and accented names, and one with control characters. The year 9999 and the longest travel
  times. Screens from 1 by 1 to 200 by 60, and resizing while zoomed.
- Two million rows load in 1.5 s and 300 MB, and a key then takes under a second. A million rows for
  20 machines, with accented names in another case than the line's, load in 3.7 s.
- README.md's figures in its four screens match the sample.
