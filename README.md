# Wind Hold Replay

After a windy day, a ski area's safety manager runs this command to check how a chairlift was
operated. It compares the readings of the lift's wind gauge with the operator's log, and reports where
the lift was slowed or stopped too late, where it was started or sped up too early, and where the wind
is unknown.

## An example
The gauge's file, [example/wind.csv](example/wind.csv), has a row for each reading. Here are a few:

    time,speed
    2027-01-05 09:03:00,38
    2027-01-05 09:04:00,42.5
    2027-01-05 09:05:00,44
    2027-01-05 09:06:00,47

The operator's log, [example/log.csv](example/log.csv), says what the lift did:

    time,action
    2027-01-05 09:00:00,open
    2027-01-05 09:06:30,slow
    2027-01-05 09:09:40,stop
    2027-01-05 09:27:00,restart
    2027-01-05 09:30:00,close

From this folder, build the command with Stet's compiler, and run it with the lift's limits:

    stet release -o out/wind-hold
    out/wind-hold example/wind.csv example/log.csv \
      --slow 40 --stop 55 --calm 30 --react 60s --interval 1m --wait 5m

It prints [example/report.txt](example/report.txt), which has three findings and then the total of each
kind. This is the first finding:

    LATE SLOWDOWN  2027-01-05 09:04:00
      The wind read 42.5, so the lift had to be slowed or stopped by 2027-01-05 09:05:00.
      That was done at 2027-01-05 09:06:30, 1m30s late.
      Readings of 40 or more:
        2027-01-05 09:04:00   42.5  (line 6)
        2027-01-05 09:05:00     44  (line 7)
        2027-01-05 09:06:00     47  (line 8)

The exit code is 0 if there's nothing to report, 1 if there is (a gap is enough), 2 if a file or an
option is refused, and 3 if the report couldn't be written. If a pipe's reader leaves early, as `head`
does, the command ends quietly with the usual 141.

## The options
The first six are required. Give speeds in the gauges' own unit, and times such as `90s`, `5m` or `1h`.

| Option | Meaning |
|-|-|
| `--slow` | A reading at or above this speed calls for a slowdown. It can't be above `--stop`. |
| `--stop` | A reading at or above this speed calls for a stop. |
| `--calm` | A reading at or below this speed is calm, and anything more is a gust. It has to be below `--stop`. |
| `--react` | This is the time allowed to respond, counted from the reading. A response on the deadline is in time. |
| `--interval` | Any longer than this without a reading is a gap. If the gauge's timing wanders, allow for that here. |
| `--wait` | This is the unbroken calm that a restart needs after a stop for wind, counted from the first calm reading. |
| `--gauge` | This names another gauge's file. Repeat it for each gauge. |
| `--stuck` | A gauge that reads exactly the same speed for longer than this is stuck. It has to be longer than `--interval`. |
| `--all-readings` | This lists every reading behind a finding. Otherwise a long list keeps its ends and its peak. |

## What the findings mean
The rules use three terms.
- **Soon** means within the longest of `--wait`, `--react` and `--interval`, edge included. In the
  example, that's 5 minutes.
- A **wind stop** is a stop that the wind called for, whatever the operator's reason was. A gauge read
  `--stop` or more since the previous restart, either during the stop or before it. It isn't one if the
  gauge had then read calm, and the stop didn't begin soon after that.
- A **spell** is an unbroken stretch of time in which one gauge or another shows `--slow` or more.

| Finding | Meaning |
|-|-|
| `LATE SLOWDOWN`, `LATE STOP` | A reading called for a slowdown or a stop. The lift responded after the time to react, but while that wind lasted, or soon after its last reading. |
| `MISSED SLOWDOWN`, `MISSED STOP` | A reading called for a slowdown or a stop, and the lift didn't respond in time, nor soon after that wind's last reading. |
| `EARLY RESTART` | The lift was restarted or opened after a wind stop, before every gauge had been calm for the whole wait. A gust or a missing reading starts the wait over. If it was skipped, a stop soon afterwards still owes it. |
| `EARLY SPEED-UP` | The lift opened at full speed, or went back to it, during a spell. It then ran at full speed in that spell after the time to react, counted from the spell's start. |
| `GAP` | A gauge gave no reading for longer than `--interval`, or gave a blank or stuck one, so the wind in that time is unknown. |

[NOTES.md](NOTES.md) has the finer rules, such as those for ties, the opening and the closing.

## The files
All are UTF-8 CSV with a header, in order of time. Other columns are ignored. Times need seconds.
They can be local, as in the example, or all have an offset, as in `2027-01-05T09:00:00-07:00`.
Use offsets if the clocks changed during the readings.

**A gauge's file** has `time` and `speed`. A blank speed, or `NaN`, is a missing reading, so it makes a
gap and starts the wait over, whatever `--interval` is.

**The operator's log** has `time` and `action`. It begins with `open` and ends with `close`, so that
it's known how long the gauges had to work. Between them come `slow`, `stop` and `restart`. Both `open`
and `restart` mean full speed, and a `slow` after a `stop` is a restart at slow speed.

Check these before you trust a report:
- Log `open` only when the lift first runs. Otherwise a day that starts on wind hold gets an early
  restart, though the lift never moved.
- A logger's code for no data, such as 999.9, is taken for wind, so it has to be blanked.
- A file that's cut inside its last number is believed, so a 61 that's cut to 6 passes for calm.
- A note has to stay on one line. A file with a line break inside any cell is refused, even if the cell
  is quoted, since that's also how a row looks between two ditto marks.

## Several gauges
Give the first gauge's file as in the example, and add the others, as in `--gauge mid.csv`. The gauges
share the limits, but needn't read at the same moments. Any gauge's reading can call for a response or
make a wind stop, and the wait has to be served on every one. Each has its own gaps.

The report names each gauge by its file as typed, in the order given, with the first operand first. If
any file is refused, or a name is given twice, there's no report and the exit code is 2.

## A stuck gauge
When a gauge ices up, its logger goes on writing the same speed. `--stuck TIME` looks for that in each
gauge separately. Without it, every reading is believed.

A run is a gauge's consecutive readings of exactly the same speed, so 0 and 0.0 are the same. Only a
different speed ends it: blanks and gaps don't. If its last reading is more than TIME after its first,
all of its readings but the first are stuck. Each counts as missing: it makes a gap, starts the wait
over, and is left out of the heading. But it still calls for responses, and makes spells and wind
stops, exactly as without `--stuck`. The gap gets one more line:

    GAP  2027-01-05 09:00:20
      No readings for 1m20s, until 2027-01-05 09:01:40. The wind in that time is unknown.
      The gauge was stuck at 0 until 2027-01-05 09:01:30.

It has three limits:
- Wind that really is that steady can't be told from a stuck gauge. A long dead calm then serves no
  wait, and a steady gale gets a gap beside its other findings.
- A broken gauge whose speed wavers isn't caught.
- A freeze no longer than `--stuck` isn't caught either, so it can serve a wait.

## What's proved, and what's only tested
`stet prove` proves these for any gauges, log and limits, once the files have been split into rows.
The proofs of the main rules are in [src/guarantees/](src/guarantees), and the rest are beside the code.
- No reading, blank or change of speed is lost or made up. Rows are refused exactly when they make no
  sense, are out of order or mix local times with offsets, or the log doesn't run from `open` to `close`.
- Each reading that got no response in time is part of a finding. Each such finding begins with one,
  and is called late or missed by the rules.
- The early restarts, early speed-ups, gaps and stuck readings are exactly those that the rules give.
- A day isn't clean if the lift ran at full speed in a spell after the time to react.
- No wait passes with a gust, a blank or a stuck reading in it. No restart passes while a gauge shows
  the stop speed, and the next one after such a reading never passes before that gauge has read calm.
- Each moment that the lift ran is, for every gauge, in a gap or within an interval of a reading.
- A day with no late or missed response and no early speed-up has none with a more cautious log that
  opens no earlier. Adding a gauge or `--stuck` hides no fault, and the gauges' order changes no total.
- The report has each finding's title and each total. Once the options are read, the exit code is as
  above, and a refused file gets no report.
- Judging the day and wording the report never crash, unless memory runs out.

`stet test --scripts` runs the tests, which are all that checks the rest:
- Reading the command line, splitting a file into rows with their times and line numbers, and loading
  the files without a crash, which includes finding the stuck readings, are only tested.
- So is the rest of the report: its heading, the findings' order, that none is printed twice, how times
  and amounts are written, and all the lines under a title. On random days, the whole report is compared
  with one from a separate, slow model.
- So is the rule that earlier or stronger responses don't get a restart flagged. A restart that skips
  a wait is flagged however cautious the stop before it was, as rule 2 in NOTES.md says.
