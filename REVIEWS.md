# Reviews

## 2027-01-06, at 2c989cf
**No bug found.**

### What was tried
All of it went through the built program.
- 8,000 random days, against a new model in Python, written from the tickets and NOTES.md after reading
  the code. They had one to three gauges, blanks, ties, limits of 0s and readings outside the lift's
  hours, and two in three had `--stuck`. The findings, their order and times, the stuck lines, the
  readings' line numbers and the exit codes all agreed.
- Odd speeds, times, offsets and lengths of time. Byte-order marks, other encodings and line endings,
  blank lines, ditto marks and notes of several lines. Each was read rightly or refused.
- Files that were swapped, doubled, cut short, linked or piped, the report fed back in, and a closed output.
- Four weeks at one reading a second, with 40,000 log entries, which take 1 to 2 s. Only unlikely input
  was slower: 9 s for 336,000 missed stops, and 34 s for 20,000 early restarts under `--wait 24h`.

### For the owner to decide
These follow the written rules, but could hurt a user. The worst come first. Unless a case says
otherwise, the lift is open from 09:00 to 10:00, the gauge reads 10 or 11 each minute, and the options
are `--slow 40 --stop 55 --calm 30 --react 60s --interval 1m --wait 5m`.

1. **`--stuck` can take findings away in high wind.** This is the open question in NOTES.md. Should
   stuck readings at `--slow` or more still call for responses and waits? Each case still exits with 1,
   and has a gap that says "stuck at 60".
   - The gauge reads 60 from 08:50 on, as one at the top of its range would, and the lift runs all hour.
     That's an early restart and a missed stop. With `--stuck 10m` it's neither.
   - It reads 60 from 09:10 on, with a stop at 09:20 and a `slow` at 09:22. With `--stuck 10m`, the early
     restart at 09:22 and the missed stop at 09:23 go, and the late stop at 09:10 becomes a missed one.
   - It reads 60 at 09:10, nothing for half an hour, and 60 once more at 09:40. The lift stops at 09:10
     and restarts at 09:15. With `--stuck 10m` those two readings are a stuck run, and the missed stop
     at 09:40 goes.
2. **A lift can open at full speed in wind that calls for a slowdown.** With `--interval 10m`, readings
   of 50 at 08:40, 08:50 and 09:00:00, and 10 from 09:10 on, the report is clean and the exit code is 0.
   Should the reading that stands at the opening, or at least one taken at that instant, count?
3. **A broken gauge can still serve a wait under `--stuck 10m`.** After a 60 and a stop at 09:10, a
   restart at 09:16 gets exit code 0 if the gauge wavers between 0 and 0.1, as README.md warns. So it
   does if the gauge reads 0 from 09:11 to 09:21 and then recovers, since a freeze can outlast `--wait`
   without outlasting `--stuck`. Should the manager be warned when `--stuck` is that long?
4. **A gauge's file that's cut inside its last number is believed.** With `--react 30s`, a last row of
   `2027-01-05 09:59:00,61` is a late stop. Cut to `…,6`, it gets exit code 0. A cut earlier in the day
   shows as a gap. Should a last row with no line ending be pointed out, though it's valid CSV?
5. **A slowdown of no length answers a gust.** With readings of 39 and 50 by turns, and `slow` and
   `restart` logged at the same instant 30s after each 50, the hour gets exit code 0.
6. **A real dead calm counts against the operator under `--stuck 10m`.** After a 60 and a stop at 09:10,
   with 0 from 09:11 to 09:30, a restart at 09:16 is early, as README.md warns. A still evening counts
   too: 0 from 10:41 to 12:20, long after the closing, gives a clean day a gap and exit code 1.
7. **Local times give a false finding when the clocks go forward.** A 60 at 01:59:00 on 2027-03-14, and
   a stop a minute later at 03:00:00, are a missed stop and a gap. With offsets, which README.md asks
   for, the day is clean.

Two more named limits were tried, and the owner has already settled both. A restart with a dead gauge
and no stop-speed reading is only named under its gap. One file under two names has its gaps counted twice.
