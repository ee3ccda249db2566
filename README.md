# Wind Hold Replay

Replays a chairlift's wind readings against its operator log. It reports late and missed slowdowns
and stops, openings and speed-ups that leave the lift at full speed in a slowdown's wind, restarts made
before enough unbroken calm, and every gap in the readings. A lift with several gauges is judged by all
of them.

    stet release -o out/wind-hold
    out/wind-hold example/wind.csv example/log.csv \
      --slow 40 --stop 55 --calm 30 --react 60s --interval 1m --wait 5m

That prints [example/report.txt](example/report.txt). The exit code is 0 if there's nothing to report,
1 if there is (a gap is enough), 2 if a file or an option is refused, and 3 if the report couldn't be
written. If a pipe's reader leaves early, as `head` does, the command ends quietly with the usual 141.

| Option | Meaning |
|-|-|
| `--gauge` | Another gauge's file, in the same format as the first. Repeat it for each gauge. |
| `--slow`, `--stop` | A reading at or above this speed calls for a slowdown, or a stop. Use the gauges' own unit. |
| `--calm` | A reading at or below this speed is calm. Anything more is a gust. |
| `--react` | The time allowed to respond, counted from the reading. A response on the deadline is in time. Once the wind has been at `--slow` or more for this long without a break, the lift can't run at full speed in it. |
| `--interval` | Any longer than this without a reading is a gap. If the gauge's timing wanders, allow for that here. |
| `--wait` | The unbroken calm that a restart needs after a wind stop, counted from the first calm reading. |
| `--stuck` | Optional. A gauge that reads exactly the same speed for longer than this is stuck. It has to be longer than `--interval`. |
| `--all-readings` | Lists every reading behind a finding. Otherwise a long list keeps its ends and its peak. |

## The files
All are UTF-8 CSV with a header, in order of time. Other columns are ignored. Times need seconds.
They can be local, as in [example/](example), or all have an offset, as in `2027-01-05T09:00:00-07:00`.
Use offsets if the clocks changed during the readings.

A note has to stay on one line. A file with a line break inside any cell is refused, even if the cell
is quoted, since that's also how a row looks between two ditto marks.

- **Each gauge's** has `time` and `speed`. A blank speed, or `NaN`, is a missing reading, so
  it makes a gap and starts the wait over, whatever `--interval` is.
- **The operator's** has `time` and `action`. It begins with `open` and ends with `close`, so that
  it's known how long the gauges had to work. Between them come `slow`, `stop` and `restart`, which
  means full speed. A `slow` after a `stop` is a restart at slow speed.

## Several gauges
    out/wind-hold top.csv log.csv --gauge mid.csv --gauge base.csv --slow 40 ...

The gauges share the limits, but needn't read at the same moments. Any gauge's reading can call for a
response or make a wind stop, and the wait has to be served on every one. Each has its own gaps.

The report names each gauge by its file as typed, in the order given, with the first operand first. If
any file is refused, or a name is given twice, there's no report and the exit code is 2.

## A stuck gauge
When a gauge ices up, its logger goes on writing the same speed. `--stuck TIME` looks for that in each
gauge separately. Without it, every reading is believed.

A run is a gauge's consecutive readings of exactly the same speed, so 0 and 0.0 are the same. Only a
different speed ends it: blanks and gaps don't. If its last reading is more than TIME after its first,
all of its readings but the first are stuck. Each counts as missing: it makes a gap, starts the wait
over, and is left out of the heading. But it still calls for responses, and makes spells and wind
stops, exactly as without `--stuck`. The gap gets one more line:

    GAP  2027-01-05 09:00:20
      No readings for 1m20s, until 2027-01-05 09:01:40. The wind in that time is unknown.
      The gauge was stuck at 0 until 2027-01-05 09:01:30.

There are two limits:
- Wind that really is that steady can't be told from a stuck gauge. A long dead calm then serves no
  wait, and a steady gale gets a gap beside its other findings.
- A broken gauge whose speed wavers isn't caught.

[NOTES.md](NOTES.md) has the finer rules, such as what counts as a wind stop, or as a spell of wind.

## What's proved
These hold for any number of gauges, and any readings, log and limits, once the files have been split
into rows. They say which findings a day gets. The lines printed under a finding's title are only tested.
- **The files.** The readings, the blanks, the lift's hours and its changes of speed are those in the
  rows, with none lost or made up. The rows are refused exactly when one is out of
  order, has a speed or an action that makes no sense, or mixes local times with offsets, or when the
  log doesn't run from `open` to `close`. Taking the gauges' readings together puts them in order of
  time, and loses or makes up none.
- **Stuck gauges.** With `--stuck`, the stuck readings count as blanks for gaps and the wait, and no
  others do. Without it, none do. A stuck reading never serves any part of a wait, and each one in the
  lift's hours lies in one of its own gauge's reported gaps. `--stuck` never hides a fault: the late and
  missed responses and the early speed-ups are exactly those without it, and each early restart is still
  one.
- **Responses.** Each reading that called for a stop or a slowdown, and didn't get it in time, is part
  of a finding. Each such finding begins with one of those readings, and covers the windy readings that
  follow each other soon, until the lift first did as it should. It's called late or missed by the rules
  in NOTES.md, which also says how long "soon" is. Only readings taken after the opening call for a
  response, so one at the very time of the opening doesn't.
- **Speed-ups.** A spell lasts for as long as any gauge shows `--slow` or more, and one that's under way
  at the opening starts then. A speed-up, which the opening is too, is flagged exactly when it's made
  during a spell, and the lift then runs at full speed in that spell after the time to react, counted
  from the spell's start. Once a spell has lasted that long, any time at full speed in it gets the day a
  finding, even if the wind rose before the opening.
- **Caution.** If a day has no late or missed response, it has none with any log that's at least as
  cautious at every moment. If it has no early speed-up either, then nor does such a log, provided that
  it opens no earlier.
- **Restarts.** A restart is flagged exactly when it needed the wait, and some gauge wasn't known to be
  calm at every instant of it. It needs the wait after a wind stop, or after a stop that still owes a
  skipped one. Any other restart passes, even with a dead or stuck gauge. No wait passes with a gust or
  a blank in it, on any gauge. No restart passes while a gauge's latest reading is at the stop speed and
  its next isn't yet due. After a stop-speed reading, the next restart or opening never passes if that
  gauge hasn't read calm since. Each early restart is one finding, and the gauge that's picked to explain
  it did fall short.
- **Gaps.** A gauge's gaps are exactly the times between two of its readings, from the opening to the
  first, and from the last to the closing, that are longer than an interval or have a blank. With no
  readings, the day is one gap. For each gauge, each moment that the lift ran is in one of its gaps, or
  within an interval of one of its readings.
- **More gauges.** Adding gauges leaves each early restart, early speed-up and gap a finding, and each
  reading that got no response in time part of one. The gauges' order changes no total, nor whether
  the day has findings, which is what sets the exit code.
- **The report.** It has the title of every finding, with its kind and its time, and the total of each
  kind. With several gauges, a gap's title names its gauge. Judging the day and wording the report never
  crash, short of running out of memory. That isn't proved of loading the files, which includes finding
  the stuck readings.
- **The exit code.** The day is judged by the files and the limits in the options. The whole report is
  printed, and the code is 0 with no findings and 1 with any, unless printing fails, when it's 3, or a
  closed pipe ends the command. The files are refused exactly when one can't be read or parsed, or a
  gauge is named twice, and that gets 2 and no report.

## What's only tested
- Reading the command line, and turning a file's text into rows with their times and line numbers.
  That includes refusing a `--stuck` that's too short or a cell with a line break, and losing no row to
  a stray quote.
- The rest of the report: its heading, the order of the findings, that none is printed twice, how times
  and amounts are written, and all that's under a title, such as the readings and how late a response
  was. That includes which gauge's calm was the shortest, the order of readings with the same time, and
  the line that says a gauge was stuck, with its speed and time.
  On random days, all that the command prints is compared with a report from a separate model. Those
  days have one to three gauges, the three speeds in each allowed order, fractions of a second and
  mixed offsets, and each is run with and without `--stuck`.
- That earlier or stronger responses don't get a restart flagged. That's tried on random days whose
  operator did the least that was required. A restart that skips a wait is flagged however cautious the
  stop before it was, as rule 2 in NOTES.md says.
