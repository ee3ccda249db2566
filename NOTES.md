# Notes

README.md explains "soon", "wind stop" and "spell".

## Rules that must always hold
They hold for any number of gauges.

1. If the wind called for a slowdown or a stop, and the operator didn't respond in time, the report
   says so, with the readings behind it.
2. An operator who responded in time, or was more cautious than required, is never flagged. So a day
   with no late or missed response and no early speed-up has none with any log that's at least as
   cautious at every moment. A log that opens earlier isn't one, even if it stops at once. A slowdown
   that's given up in the same wind doesn't count as responding in time, and extra caution never
   excuses an early restart: where this rule and rule 3 disagree, rule 3 wins.
3. After a wind stop, a restart passes only if every gauge was calm for the entire wait. A gust, or a
   missing or stuck reading, on any one starts the wait over, and another gauge's readings never fill in.
4. Every gap in a gauge's readings is in the report, even at the start or the end of the day, or while
   the other gauges work, and every stuck reading in the lift's hours lies in one. So a dead gauge can't
   pass for a quiet day.
5. A file that can't be understood is refused. It never gets a clean report.
6. Once a spell has lasted the time to react, any time at full speed in it gets the day a finding, even
   if the wind rose before the opening.
7. No restart passes while a gauge shows the stop speed, and the next restart or opening after such a
   reading never passes if that gauge hasn't read calm since.
8. Adding a gauge never hides a fault. Each early restart, early speed-up, gap, and reading that got no
   response in time is still part of a finding.
9. The order of the gauges never changes the totals or the exit code.
10. `--stuck` never hides a fault. The late and missed responses and the early speed-ups are exactly
    those without it, and each early restart is still one.

## Other rules

### Responses
- The gauges' readings are taken together, in order of time, and at the same time in the gauges' order.
- One reading calls for a response, even if the wind drops before the time to react is up.
- The closing is a response. But one at the closing time, even if a stop is logged then too, is late
  only if it also came soon after the deadline. Otherwise it's missed.
- Windy readings that follow each other soon, with no response between them, are one finding.
- A stop, or the closing, also counts as a slowdown. If all the readings behind a late or missed
  slowdown called for a stop, only the stop is reported.
- A reading at or before the opening, or after the closing, makes no late or missed response. But gaps
  between those readings are reported.

### Speed-ups
- A gauge's spell can start anywhere in its file. It starts at its first reading, and ends at that
  gauge's next reading below `--slow`, at a blank, or when a reading is due and doesn't come.
- Spells that overlap or touch are one, with the earliest start and the latest end. A spell that's under
  way at the opening takes the opening as its start. Its deadline is its start plus `--react`.
- A speed-up at a spell's start is made during it, but one at its end isn't. Slowing again on the
  deadline, or at the same instant as the speed-up, passes.
- The finding's length runs from the later of the speed-up and the deadline, until the lift is next
  slowed, stopped or closed, or the spell ends. It lists only the spell's readings, from all those of
  the latest time at or before the speed-up, to the last before that end. So the first may be from
  before the opening.
- An early speed-up comes last among the findings of the same time.

### Restarts
- The reading that makes a wind stop has to come after the previous restart, and no later than this
  one. "Soon" counts from that same gauge's next calm reading, and with none there's no time limit.
- The finding shows the last stop-speed reading on any gauge, even if another made the wind stop. Among
  those of one time, that's the last in the gauges' order.
- A stop that isn't a wind stop owes the wait only if the restart before it was early, and the stop
  began soon after the latest early restart from a wind stop. So restarts that merely owed the wait
  don't extend that time.
- Any other stop needs no wait, even if a gauge is dead. Its restart is then only named under the gap.
- The morning's opening is the end of a stop of no length, so it needs the wait only if that's a
  wind stop.
- A wait that was served doesn't stay served. A gust or a gap before the restart starts it over.
- A gust, or a reading that's due and missing, at the very instant of a restart counts against it.
- An early restart is one finding, however many gauges fell short. Its lines about the wait, and its
  readings up to the restart, are for the gauge with the shortest calm alone. No calm at all is shorter
  than 0s, and a tie goes to the first in the gauges' order.
- If that gauge had no reading yet, or unbroken calm from its first, the finding says that the wait
  couldn't start before its first reading, even if blanks came before that.

### Gaps
- A gap runs between two of a gauge's readings, from the opening to its first, or from its last to the
  closing. With no readings, the day is one gap.
- The total counts every gauge's gaps. Those with the same time come in the gauges' order, and with
  several gauges, a gap's title names its own.

### Stuck gauges
- A stuck reading is listed under a response or a speed-up, and as the reading that called for a stop,
  but never among the readings up to a restart.
- Runs are found in the whole file, so readings outside the lift's hours count toward `--stuck`.
- A gap's line gives the time of the run's last reading, even if that's after the closing, where the gap
  ends. If all the run's stuck readings come after the gap's end, it gets no such line.

### Files and options
- Gauges' names are compared as typed, so `top.csv` and `./top.csv` are two gauges.
- If a logger leaves the speed blank in rows that are for its other sensors, those rows count as missing
  readings, so they have to be taken out first.
- Log entries with the same time apply in the order written, and one that changes nothing is ignored.
  Two readings with the same time are refused, and so is a negative speed.
- A line break in a cell can be an LF or a CR, and the refusal gives the line where its row starts.
- Times are kept to the microsecond, and anything finer is dropped.
- If the files have offsets, the report gives all its times in the offset of the log's `open`.
