# Notes

## Open questions about the spec
- **Can extra caution excuse a restart?** No. Rules 2 and 3 below disagree when an operator stops, or
  stays stopped, without having to, and then restarts without the wait that the wind calls for. Rule 3
  wins, so that restart is flagged, even if a less cautious operator would have had a clean day.
- **Which stops are wind stops?** The log gives no reasons, so the readings decide: only wind at the
  stop speed makes one. A precaution in lighter wind, or a stop for a fallen skier, needs no wait,
  since a cautious operator is never flagged. A stop for any reason becomes a wind stop if the wind
  reaches the stop speed during it.
- **Does a stop with a dead gauge need the wait?** No, unless a reading reached the stop speed. The gap
  is reported, and names any restart made during it. The other reading would flag that restart.
- **Is the closing a response?** Yes, since a lift may close for wind. So if the wind lasts until the
  closing, a stop that was never made is called late. The other reading would call it missed.
- **How long does a slowdown have to last?** No time at all. Going back to full speed needs no wait,
  and the next windy reading gets a new time to react. So an operator who keeps slowing for an instant
  is never flagged. The other reading would flag full speed while the gauge still says slow.
- **How long is a skipped wait owed?** For as long as each stop comes soon after the last early restart,
  so in a steady breeze one early restart can get the rest of the day's routine stops flagged. The
  other reading would flag only the first.
- **Does a wait that was served stay served?** No. If the lift stays stopped after enough calm, and a
  gust or a gap comes before the restart, the wait starts over. That flags an operator who could
  have restarted sooner, but the other reading would pass a restart straight into a gust.
- **Is a blank always a missing reading?** Yes. If a logger leaves the speed blank in rows that are
  for its other sensors, those rows have to be taken out first, or each one is a gap.
- **Does one reading call for a response?** Yes, even if the wind drops before the time to react is up.
- **Is the morning's opening a restart?** It's treated as the end of a stop of no length, so it needs
  the wait only if the wind reached the stop speed shortly before.

## Rules that must always hold
1. If the wind called for a slowdown or a stop, and the operator didn't respond in time, the report
   says so, with the readings behind it.
2. An operator who responded in time, or was more cautious than required, is never flagged.
3. After a wind stop, a restart passes only if the wind stayed calm for the entire wait. A gust or a
   missing reading starts the wait over.
4. Every gap in the readings is in the report, even at the start or the end of the day, so a dead
   gauge can't pass for a quiet day.
5. A file that can't be understood is refused. It never gets a clean report.

## Other rules
"Shortly" and "soon" mean within the longest of `--wait`, `--react` and `--interval`.
- A stop is a wind stop if a reading reached the stop speed during it, or shortly before it and
  after the previous restart. So is a stop soon after an early restart, since the wait is still owed.
- A response after the deadline is late if it came soon after the last windy reading, and otherwise
  it's missed.
- Windy readings that follow each other soon, with no response between them, are one finding.
- A stop, or the closing, also counts as a slowdown. If all the readings behind a late or missed
  slowdown called for a stop, only the stop is reported.
- A gust, or a reading that's due and missing, at the very instant of a restart counts against it.
- Wind outside the lift's hours calls for no response, but gaps between those readings are reported.
- Log entries with the same time apply in the order written, and one that changes nothing is ignored.
  Two readings with the same time are refused, and so is a negative speed.
- A quoted cell can have line breaks, but not in the header, or together with a whole row's commas.
  That's refused, since it's how a row looks between two stray quotes, such as ditto marks.
- Times are kept to the microsecond, and anything finer is dropped.
- `--slow` can't be above `--stop`, and `--calm` has to be below `--stop`.
- If the files have offsets, the report gives all its times in the offset of the log's `open`.
