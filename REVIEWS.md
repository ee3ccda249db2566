# Reviews

## 2027-01-06, at 2c989cf
**No bug found.**

### What was tried
All of it went through the built program.
- 8,000 random days, against a new model in Python, written from the tickets and NOTES.md after reading
  the code. They had one to three gauges, blanks, ties, limits of 0s and readings outside the lift's
  hours, and two in three had `--stuck`. The findings, their order and times, the stuck lines, the
  readings' line numbers and the exit codes all agreed.
- Odd speeds, times, offsets and lengths of time. Byte-order marks, other encodings and line endings,
  blank lines, ditto marks and notes of several lines. Each was read rightly or refused.
- Files that were swapped, doubled, cut short, linked or piped, the report fed back in, and a closed output.
- Four weeks at one reading a second, with 40,000 log entries, which take 1 to 2 s. Only unlikely input
  was slower: 9 s for 336,000 missed stops, and 34 s for 20,000 early restarts under `--wait 24h`.

### For the owner to decide
These follow the written rules, but could hurt a user. The worst come first. Unless a case says
otherwise, the lift is open from 09:00 to 10:00, the gauge reads 10 or 11 each minute, and the options
are `--slow 40 --stop 55 --calm 30 --react 60s --interval 1m --wait 5m`.

1. **`--stuck` can take findings away in high wind.** This is the open question in NOTES.md. Should
   stuck readings at `--slow` or more still call for responses and waits? Each case still exits with 1,
   and has a gap that says "stuck at 60".
   - The gauge reads 60 from 08:50 on, as one at the top of its range would, and the lift runs all hour.
     That's an early restart and a missed stop. With `--stuck 10m` it's neither.
   - It reads 60 from 09:10 on, with a stop at 09:20 and a `slow` at 09:22. With `--stuck 10m`, the early
     restart at 09:22 and the missed stop at 09:23 go, and the late stop at 09:10 becomes a missed one.
   - It reads 60 at 09:10, nothing for half an hour, and 60 once more at 09:40. The lift stops at 09:10
     and restarts at 09:15. With `--stuck 10m` those two readings are a stuck run, and the missed stop
     at 09:40 goes.
2. **A lift can open at full speed in wind that calls for a slowdown.** With `--interval 10m`, readings
   of 50 at 08:40, 08:50 and 09:00:00, and 10 from 09:10 on, the report is clean and the exit code is 0.
   Should the reading that stands at the opening, or at least one taken at that instant, count?
3. **A broken gauge can still serve a wait under `--stuck 10m`.** After a 60 and a stop at 09:10, a
   restart at 09:16 gets exit code 0 if the gauge wavers between 0 and 0.1, as README.md warns. So it
   does if the gauge reads 0 from 09:11 to 09:21 and then recovers, since a freeze can outlast `--wait`
   without outlasting `--stuck`. Should the manager be warned when `--stuck` is that long?
4. **A gauge's file that's cut inside its last number is believed.** With `--react 30s`, a last row of
   `2027-01-05 09:59:00,61` is a late stop. Cut to `…,6`, it gets exit code 0. A cut earlier in the day
   shows as a gap. Should a last row with no line ending be pointed out, though it's valid CSV?
5. **A slowdown of no length answers a gust.** With readings of 39 and 50 by turns, and `slow` and
   `restart` logged at the same instant 30s after each 50, the hour gets exit code 0.
6. **A real dead calm counts against the operator under `--stuck 10m`.** After a 60 and a stop at 09:10,
   with 0 from 09:11 to 09:30, a restart at 09:16 is early, as README.md warns. A still evening counts
   too: 0 from 10:41 to 12:20, long after the closing, gives a clean day a gap and exit code 1.
7. **Local times give a false finding when the clocks go forward.** A 60 at 01:59:00 on 2027-03-14, and
   a stop a minute later at 03:00:00, are a missed stop and a gap. With offsets, which README.md asks
   for, the day is clean.

Two more named limits were tried, and the owner has already settled both. A restart with a dead gauge
and no stop-speed reading is only named under its gap. One file under two names has its gaps counted twice.

## 2027-01-06, a second review, at 935e2de
**One bug found.** It's narrow, and takes a file that was typed or edited by hand.

### Bug: ditto marks in a short row hide a row, and the day gets a clean report
The gauge reads 10 or 11 each minute from 09:00 to 10:00, but 60 at 09:10. The options are
`--slow 40 --stop 55 --calm 30 --react 60s --interval 1m --wait 5m`. In this log, the stop has a ditto
mark for its initials. The restart has one for its note, and leaves the initials off.

    time,action,note,by
    2027-01-05 09:00:00,open,,JD
    2027-01-05 09:10:30,stop,wind,"
    2027-01-05 09:12:00,restart,"
    2027-01-05 10:00:00,close,,JD

- **The right answer** is a refusal with exit code 2, or else an early restart at 09:12:00, after 1m of
  the 5m wait. README.md says that no row is lost to a stray quote, and rule 5 in NOTES.md says that a
  file that can't be understood never gets a clean report.
- **The program** reports nothing, warns of nothing, and exits with 0. The restart is lost.
- With that row ending in `restart,wind,` the early restart is reported. With only one of the two slips,
  as in `restart,",` or `restart,wind`, the file is refused.
- Either row can be the short one, and the second quote can be an inch mark, as in `snow 6"`. In a
  gauge's file with `--interval 2m`, the same pattern loses the 60, and a missed stop gets exit code 0.
- Strictly, the file is valid CSV, and its cell lacks the "whole row's commas" that NOTES.md refuses. It's
  counted as a bug because this is the very loss that that rule is there to prevent.

### What else was tried
All of it went through the release, built as README.md says.
- The lines under the titles, on 3,000 random days with two to six gauges and fractions of a second. A
  script checked the heading's counts and peaks, deadlines, lateness, the shortest calm and its
  shortfall, gaps' lengths and their restarts, and each listed reading against the files. Each shortened
  list was compared with `--all-readings`. All agreed.
- 961 pairs of log rows, whole or short, with notes, ditto marks and inch marks. Twelve showed the bug,
  and the rest were read rightly or refused. Ditto marks also hide a row that follows a lone CR in a
  file of LFs, which is unlikely.
- Options before, between and after the operands, and repeated, empty or misspelled ones. Sixteen odd
  file names, limits of up to 292 years, the years 1 and 9999, four offsets in one day, and -0.0 in a run.
- A season of 150 days at one reading a second (5 s, 1.5 GB), four weeks with 42 columns (2 s), and a
  day with 40 gauges (2 s).

### More for the owner to decide
These follow the written rules. The worst come first, and the day and options are as in the first review.

1. **A lift can open after a gale with no calm at all.** A 70 at 08:54, and 35 or 36 from then on, get
   exit code 0. A lift that had stood in that 70 during its hours would need the wait. If the gauge dies
   at 08:54 in the gale, and is back at 09:01, there's only a gap, which doesn't mention the opening.
   Should any stop-speed reading before the opening call for the wait?
2. **A slower stop escapes the wait.** The gauge reads 60 at 09:10, then 50 or 51, and the lift is slowed
   at 09:10:30. With a stop at 09:15:00, a `slow` at 09:15:10 is an early restart. With the stop at
   09:15:01 it passes, and there's only a missed stop. Should a stop still be a wind stop if there has
   been no calm since the 60?
3. **More wind turns a missed stop into a late one.** A 60 at 09:10, with no stop until 09:40, is missed.
   Add a gauge that reads 60 every five minutes from 09:15 to 09:40, and the day has one late stop and
   none missed. So does running for 39 minutes in a steady 60 or 61 before stopping.
4. **A day that starts on wind hold blames the operator.** With 60 or 61 from 08:55 to 09:09, and `open`
   and `stop` both logged at 09:00:00, the opening is an early restart, though the lift never moved.
   Should README.md say to log `open` only when the lift first runs?
5. **A logger's code for "no data" is taken for wind.** 999.9 and 6999 give a missed stop, where -9999
   is refused.
