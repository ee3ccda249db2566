// The owner's examples of a gauge that has stuck, run through the real main.
import server/scenarios { CommandResult }
import ./runner { limits, run_day, run_gauges }

test "a gauge that froze at 0 makes a gap" with scenarios {
  readings = "0:12 10:9 20:0 30:0 40:0 50:0.0 60:0 70:0 80:0 90:0 100:7 110:11"
  entries = "0:open 110:close"
  report = """
    Lift open:  2027-01-05 09:00:00 to 2027-01-05 09:01:50
    Readings:   5, with a peak of 12 at 2027-01-05 09:00:00
    Speeds:     slow at 40, stop at 55, calm up to 30
    Times:      20s to react, a reading every 10s, a wait of 30s

    GAP  2027-01-05 09:00:20
      No readings for 1m20s, until 2027-01-05 09:01:40. The wind in that time is unknown.
      The gauge was stuck at 0 until 2027-01-05 09:01:30.

    Late slowdowns:    0
    Missed slowdowns:  0
    Late stops:        0
    Missed stops:      0
    Early restarts:    0
    Early speed-ups:   0
    Gaps in readings:  1

    """
  options = limits(wait: "30s") + " --stuck 60s"
  expect run_day(readings, entries, options) == CommandResult { exit_code: 1, stdout: report }
}

test "runs that last just as long as --stuck aren't stuck" with scenarios {
  readings = "0:12 10:5 20:5 30:5 40:5 50:5 60:5 70:5 80:6 90:5 100:5 110:5 120:5 130:5 140:5 150:5"
  entries = "0:open 150:close"
  report = """
    Lift open:  2027-01-05 09:00:00 to 2027-01-05 09:02:30
    Readings:   16, with a peak of 12 at 2027-01-05 09:00:00
    Speeds:     slow at 40, stop at 55, calm up to 30
    Times:      20s to react, a reading every 10s, a wait of 30s

    Late slowdowns:    0
    Missed slowdowns:  0
    Late stops:        0
    Missed stops:      0
    Early restarts:    0
    Early speed-ups:   0
    Gaps in readings:  0

    """
  options = limits(wait: "30s") + " --stuck 60s"
  expect run_day(readings, entries, options) == CommandResult { exit_code: 0, stdout: report }
}

test "stuck readings don't serve a wait, even those from before the time was up" with scenarios {
  readings = "0:20 10:60 20:35 30:0 40:0 50:0 60:0 70:0 80:0 90:0 100:0 110:0"
  entries = "0:open 20:stop 70:restart 110:close"
  report = """
    Lift open:  2027-01-05 09:00:00 to 2027-01-05 09:01:50
    Readings:   4, with a peak of 60 at 2027-01-05 09:00:10
    Speeds:     slow at 40, stop at 55, calm up to 30
    Times:      20s to react, a reading every 10s, a wait of 30s

    GAP  2027-01-05 09:00:30
      No readings for 1m20s, until 2027-01-05 09:01:50. The wind in that time is unknown.
      The gauge was stuck at 0 until 2027-01-05 09:01:50.
      The lift was restarted during this gap, at 2027-01-05 09:01:10.

    EARLY RESTART  2027-01-05 09:01:10
      The lift had been stopped since 2027-01-05 09:00:20, and this reading called for a stop:
        2027-01-05 09:00:10     60  (line 3)
      None of the 30s wait had been served.
      The wait last started over with the missing reading due at 2027-01-05 09:00:40.
      Readings up to the restart:
        2027-01-05 09:00:30      0  (line 5)

    Late slowdowns:    0
    Missed slowdowns:  0
    Late stops:        0
    Missed stops:      0
    Early restarts:    1
    Early speed-ups:   0
    Gaps in readings:  1

    """
  options = limits(wait: "30s") + " --stuck 60s"
  expect run_day(readings, entries, options) == CommandResult { exit_code: 1, stdout: report }
}

test "the wait starts over once a stuck gauge recovers" with scenarios {
  readings =
    "0:20 10:60 20:8 30:8 40:8 50:8 60:8 70:8 80:8 90:8 100:14 110:12 120:15 130:11 140:13 "
      + "150:16"
  entries = "0:open 20:stop 120:restart 125:stop 130:restart 150:close"
  report = """
    Lift open:  2027-01-05 09:00:00 to 2027-01-05 09:02:30
    Readings:   9, with a peak of 60 at 2027-01-05 09:00:10
    Speeds:     slow at 40, stop at 55, calm up to 30
    Times:      20s to react, a reading every 10s, a wait of 30s

    GAP  2027-01-05 09:00:20
      No readings for 1m20s, until 2027-01-05 09:01:40. The wind in that time is unknown.
      The gauge was stuck at 8 until 2027-01-05 09:01:30.

    EARLY RESTART  2027-01-05 09:02:00
      The lift had been stopped since 2027-01-05 09:00:20, and this reading called for a stop:
        2027-01-05 09:00:10     60  (line 3)
      The wind had been calm for 20s, which is 10s short of the wait.
      The wait last started over with the missing reading due at 2027-01-05 09:00:30.
      Readings up to the restart:
        2027-01-05 09:00:20      8  (line 4)
        2027-01-05 09:01:40     14  (line 12)
        2027-01-05 09:01:50     12  (line 13)
        2027-01-05 09:02:00     15  (line 14)

    Late slowdowns:    0
    Missed slowdowns:  0
    Late stops:        0
    Missed stops:      0
    Early restarts:    1
    Early speed-ups:   0
    Gaps in readings:  1

    """
  options = limits(wait: "30s") + " --stuck 60s"
  expect run_day(readings, entries, options) == CommandResult { exit_code: 1, stdout: report }
}

test "a run goes on through blanks and gaps, and the next run has its own gap" with scenarios {
  readings = "0:9 10:3 20:3 30: 40:3 70:3 80:3 90:0 100:0 110:0 120:0 130:0 140:0 150:0 160:0 170:4"
  entries = "0:open 170:close"
  report = """
    Lift open:  2027-01-05 09:00:00 to 2027-01-05 09:02:50
    Readings:   4, with a peak of 9 at 2027-01-05 09:00:00
    Speeds:     slow at 40, stop at 55, calm up to 30
    Times:      20s to react, a reading every 10s, a wait of 30s

    GAP  2027-01-05 09:00:10
      No readings for 1m20s, until 2027-01-05 09:01:30. The wind in that time is unknown.
      The gauge was stuck at 3 until 2027-01-05 09:01:20.

    GAP  2027-01-05 09:01:30
      No readings for 1m20s, until 2027-01-05 09:02:50. The wind in that time is unknown.
      The gauge was stuck at 0 until 2027-01-05 09:02:40.

    Late slowdowns:    0
    Missed slowdowns:  0
    Late stops:        0
    Missed stops:      0
    Early restarts:    0
    Early speed-ups:   0
    Gaps in readings:  2

    """
  options = limits(wait: "30s") + " --stuck 60s"
  expect run_day(readings, entries, options) == CommandResult { exit_code: 1, stdout: report }
}

test "each gauge is stuck or not by its own readings" with scenarios {
  top = "0:20 10:60 20:25 30:22 40:24 50:21 60:23 70:20 80:22 90:21"
  mid = "0:18 10:12.5 20:12.5 30:12.5 40:12.5 50:12.5 60:12.5 70:12.5 80:12.5 90:12.5"
  entries = "0:open 20:stop 60:restart 90:close"
  report = """
    Lift open:  2027-01-05 09:00:00 to 2027-01-05 09:01:30
    Readings:   10 in top.csv, with a peak of 60 at 2027-01-05 09:00:10
    Readings:   2 in mid.csv, with a peak of 18 at 2027-01-05 09:00:00
    Speeds:     slow at 40, stop at 55, calm up to 30
    Times:      20s to react, a reading every 10s, a wait of 30s

    GAP  2027-01-05 09:00:10  mid.csv
      No readings for 1m20s, until 2027-01-05 09:01:30. The wind in that time is unknown.
      The gauge was stuck at 12.5 until 2027-01-05 09:01:30.
      The lift was restarted during this gap, at 2027-01-05 09:01:00.

    EARLY RESTART  2027-01-05 09:01:00
      The lift had been stopped since 2027-01-05 09:00:20, and this reading called for a stop:
        2027-01-05 09:00:10     60  (top.csv line 3)
      The shortest calm was in mid.csv.
      None of the 30s wait had been served.
      The wait last started over with the missing reading due at 2027-01-05 09:00:20.
      Readings up to the restart:
        2027-01-05 09:00:10   12.5  (mid.csv line 3)

    Late slowdowns:    0
    Missed slowdowns:  0
    Late stops:        0
    Missed stops:      0
    Early restarts:    1
    Early speed-ups:   0
    Gaps in readings:  1

    """
  options = limits(wait: "30s") + " --stuck 60s"
  expect run_gauges([("top.csv", top), ("mid.csv", mid)], entries, options)
    == CommandResult { exit_code: 1, stdout: report }
}

test "a gauge that's stuck in a gale still calls for stops, and makes spells" with scenarios {
  readings =
    "0:10 60:11 120:60 180:60 240:60 300:60 360:60 420:60 480:60 540:60 600:60 660:60 720:60"
  entries = "0:open 150:stop 210:restart 570:stop 690:slow 720:close"
  report = """
    Lift open:  2027-01-05 09:00:00 to 2027-01-05 09:12:00
    Readings:   3, with a peak of 60 at 2027-01-05 09:02:00
    Speeds:     slow at 40, stop at 55, calm up to 30
    Times:      1m to react, a reading every 1m, a wait of 5m

    GAP  2027-01-05 09:02:00
      No readings for 10m, until 2027-01-05 09:12:00. The wind in that time is unknown.
      The gauge was stuck at 60 until 2027-01-05 09:12:00.
      The lift was restarted during this gap, at 2027-01-05 09:03:30.
      The lift was restarted during this gap, at 2027-01-05 09:11:30.

    EARLY RESTART  2027-01-05 09:03:30
      The lift had been stopped since 2027-01-05 09:02:30, and this reading called for a stop:
        2027-01-05 09:03:00     60  (line 5)
      None of the 5m wait had been served.
      The wait last started over with the missing reading due at 2027-01-05 09:03:00.
      Readings up to the restart:
        2027-01-05 09:02:00     60  (line 4)

    EARLY SPEED-UP  2027-01-05 09:03:30
      The wind had read 40 or more since 2027-01-05 09:02:00.
      The lift ran at full speed in it for 6m after the time to react.
      Readings of 40 or more:
        2027-01-05 09:03:00     60  (line 5)
        2027-01-05 09:04:00     60  (line 6)
        2027-01-05 09:05:00     60  (line 7)
        2027-01-05 09:06:00     60  (line 8)
        2027-01-05 09:07:00     60  (line 9)
        2027-01-05 09:08:00     60  (line 10)
        2027-01-05 09:09:00     60  (line 11)

    LATE STOP  2027-01-05 09:04:00
      The wind read 60, so the lift had to be stopped by 2027-01-05 09:05:00.
      That was done at 2027-01-05 09:09:30, 4m30s late.
      Readings of 55 or more:
        2027-01-05 09:04:00     60  (line 6)
        2027-01-05 09:05:00     60  (line 7)
        2027-01-05 09:06:00     60  (line 8)
        2027-01-05 09:07:00     60  (line 9)
        2027-01-05 09:08:00     60  (line 10)
        2027-01-05 09:09:00     60  (line 11)

    EARLY RESTART  2027-01-05 09:11:30
      The lift had been stopped since 2027-01-05 09:09:30, and this reading called for a stop:
        2027-01-05 09:11:00     60  (line 13)
      None of the 5m wait had been served.
      The wait last started over with the missing reading due at 2027-01-05 09:03:00.
      Readings up to the restart:
        2027-01-05 09:02:00     60  (line 4)

    Late slowdowns:    0
    Missed slowdowns:  0
    Late stops:        1
    Missed stops:      0
    Early restarts:    2
    Early speed-ups:   1
    Gaps in readings:  1

    """
  options = limits(react: "60s", interval: "60s", wait: "300s") + " --stuck 300s"
  expect run_day(readings, entries, options) == CommandResult { exit_code: 1, stdout: report }
}

test "without --stuck, a frozen gauge is believed" with scenarios {
  readings = "0:12 10:9 20:0 30:0 40:0 50:0 60:0 70:0 80:0 90:0 100:7 110:11"
  entries = "0:open 110:close"
  report = """
    Lift open:  2027-01-05 09:00:00 to 2027-01-05 09:01:50
    Readings:   12, with a peak of 12 at 2027-01-05 09:00:00
    Speeds:     slow at 40, stop at 55, calm up to 30
    Times:      20s to react, a reading every 10s, a wait of 30s

    Late slowdowns:    0
    Missed slowdowns:  0
    Late stops:        0
    Missed stops:      0
    Early restarts:    0
    Early speed-ups:   0
    Gaps in readings:  0

    """
  options = limits(wait: "30s")
  expect run_day(readings, entries, options) == CommandResult { exit_code: 0, stdout: report }
}

test "--stuck has to be longer than --interval" with scenarios {
  outcome = run_day("0:12 10:9 20:11", "0:open 20:close", limits(wait: "30s") + " --stuck 10s")
  expect outcome.exit_code == 2 and outcome.stdout == ""
  expect outcome.stderr.contains("--stuck")
}

test "a run that outlasts the closing is stuck by its whole length" with scenarios {
  readings = "0:12 10:9 20:4 30:4 40:4 50:4 60:4 70:4 80:4 90:4 100:4"
  entries = "0:open 40:close"
  report = """
    Lift open:  2027-01-05 09:00:00 to 2027-01-05 09:00:40
    Readings:   3, with a peak of 12 at 2027-01-05 09:00:00
    Speeds:     slow at 40, stop at 55, calm up to 30
    Times:      20s to react, a reading every 10s, a wait of 1m

    GAP  2027-01-05 09:00:20
      No readings for 20s, until 2027-01-05 09:00:40. The wind in that time is unknown.
      The gauge was stuck at 4 until 2027-01-05 09:01:40.

    Late slowdowns:    0
    Missed slowdowns:  0
    Late stops:        0
    Missed stops:      0
    Early restarts:    0
    Early speed-ups:   0
    Gaps in readings:  1

    """
  options = limits() + " --stuck 60s"
  expect run_day(readings, entries, options) == CommandResult { exit_code: 1, stdout: report }
}
