# Wind Hold Replay

Replays a chairlift's wind readings against its operator log. It reports late and missed slowdowns
and stops, restarts made before enough unbroken calm, and every gap in the readings.

    stet release -o out/wind-hold
    out/wind-hold example/wind.csv example/log.csv \
      --slow 40 --stop 55 --calm 30 --react 60s --interval 1m --wait 5m

That prints [example/report.txt](example/report.txt). The exit code is 0 if there's nothing to report,
1 if there is (a gap is enough), 2 if a file or an option is refused, and 3 if the report couldn't be
written.

| Option | Meaning |
|-|-|
| `--slow`, `--stop` | A reading at or above this speed calls for a slowdown, or a stop. Use the gauge's own unit. |
| `--calm` | A reading at or below this speed is calm. Anything more is a gust. |
| `--react` | The time allowed to respond, counted from the reading. A response on the deadline is in time. |
| `--interval` | Any longer than this without a reading is a gap. If the gauge's timing wanders, allow for that here. |
| `--wait` | The unbroken calm that a restart needs after a wind stop, counted from the first calm reading. |
| `--all-readings` | Lists every reading behind a finding. Otherwise a long list keeps its ends and its peak. |

## The files
Both are UTF-8 CSV with a header, in order of time. Other columns are ignored. Times need seconds.
They can be local, as in [example/](example), or all have an offset, as in `2027-01-05T09:00:00-07:00`.
Use offsets if the clocks changed during the readings.

- **The anemometer's** has `time` and `speed`. A blank speed, or `NaN`, is a reading that wasn't taken.
- **The operator's** has `time` and `action`. It begins with `open` and ends with `close`, so that
  it's known how long the gauge had to work. Between them come `slow`, `stop` and `restart`, which
  means full speed. A `slow` after a `stop` is a restart at slow speed.

[NOTES.md](NOTES.md) has the finer rules, such as what counts as a wind stop.

## What's proved
For any readings, log and limits, once the files have been read:
- Each reading that called for a stop or a slowdown, and didn't get it in time, is part of a finding.
  Each such finding begins with a reading that didn't get its response in time.
- A restart is flagged exactly when it follows a wind stop, and the wind wasn't known to be calm at
  every instant of the wait. No wait passes with a gust in it.
- A reading that comes more than an interval after the last one always makes a gap, and no gap has a
  reading in it. Each moment from opening to closing is in a gap, or within an interval of a reading.

Only tested: reading the options and the files, including the lift's hours; whether a response is
called late or missed; how readings are grouped into findings; the report's text, with its times and
amounts; and the exit code. The findings are also compared with a second-by-second model, on random
days.

A gauge that's stuck, but keeps sending a believable speed, can't be told from one that works.
