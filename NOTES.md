# Notes

## Open questions about the spec
- **Which stops are wind stops?** The log gives no reasons, so the readings decide: only wind at the
  stop speed makes one. A precaution in lighter wind, or a stop for a fallen skier, needs no wait,
  since a cautious operator is never flagged. A stop for any reason becomes a wind stop if the wind
  reaches the stop speed during it.
- **Does a wait that was served stay served?** No. If the lift stays stopped after enough calm, and a
  gust or a gap comes before the restart, the wait starts over. That flags an operator who could
  have restarted sooner, but the other reading would pass a restart straight into a gust.
- **Does one reading call for a response?** Yes, even if the wind drops before the time to react is up.
- **Is the morning's opening a restart?** It's treated as the end of a stop of no length, so it needs
  the wait only if the wind reached the stop speed shortly before.

## Rules that must always hold
1. If the wind called for a slowdown or a stop, and the operator didn't respond in time, the report
   says so, with the readings behind it.
2. An operator who responded in time, or was more cautious than required, is never flagged.
3. After a wind stop, a restart passes only if the wind stayed calm for the entire wait. A gust or a
   missing reading starts the wait over.
4. Every gap in the readings is in the report, even at the start or the end of the day, so a dead
   gauge can't pass for a quiet day.
5. A file that can't be understood is refused. It never gets a clean report.
