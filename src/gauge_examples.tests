// The owner's examples of a lift with several gauges, run through the real main.
import server/scenarios { CommandResult }
import ./runner { limits, refused, run_gauges }

test "a restart passes once every gauge has served the wait" with scenarios {
  top = "0:10 10:60 20:35 30:10 40:10 50:10 60:10 70:10 80:10 90:10 100:10 110:10 120:10"
  mid = "3:20 13:20 23:45 33:31 43:30 53:20 63:20 73:20 83:20 93:20 103:20 113:20"
  entries = "0:open 30:stop 103:restart 120:close"
  report = """
    Lift open:  2027-01-05 09:00:00 to 2027-01-05 09:02:00
    Readings:   13 in top.csv, with a peak of 60 at 2027-01-05 09:00:10
    Readings:   12 in mid.csv, with a peak of 45 at 2027-01-05 09:00:23
    Speeds:     slow at 40, stop at 55, calm up to 30
    Times:      20s to react, a reading every 10s, a wait of 1m

    Late slowdowns:    0
    Missed slowdowns:  0
    Late stops:        0
    Missed stops:      0
    Early restarts:    0
    Early speed-ups:   0
    Gaps in readings:  0

    """
  expect run_gauges([("top.csv", top), ("mid.csv", mid)], entries, limits())
    == CommandResult { exit_code: 0, stdout: report }
}

test "a gust on a tower starts the wait over" with scenarios {
  top = "0:10 10:60 20:10 30:10 40:10 50:10 60:10 70:10 80:10 90:10 100:10 110:10 120:10"
  mid = "0:20 10:20 20:20 30:20 40:20 50:20 60:45 70:20 80:20 90:20 100:20 110:20 120:20"
  entries = "0:open 15:stop 90:restart 120:close"
  report = """
    Lift open:  2027-01-05 09:00:00 to 2027-01-05 09:02:00
    Readings:   13 in top.csv, with a peak of 60 at 2027-01-05 09:00:10
    Readings:   13 in mid.csv, with a peak of 45 at 2027-01-05 09:01:00
    Speeds:     slow at 40, stop at 55, calm up to 30
    Times:      20s to react, a reading every 10s, a wait of 1m

    EARLY RESTART  2027-01-05 09:01:30
      The lift had been stopped since 2027-01-05 09:00:15, and this reading called for a stop:
        2027-01-05 09:00:10     60  (top.csv line 3)
      The shortest calm was in mid.csv.
      The wind had been calm for 20s, which is 40s short of the wait.
      The wait last started over with the gust at 2027-01-05 09:01:00.
      Readings up to the restart:
        2027-01-05 09:01:00     45  (mid.csv line 8)
        2027-01-05 09:01:10     20  (mid.csv line 9)
        2027-01-05 09:01:20     20  (mid.csv line 10)
        2027-01-05 09:01:30     20  (mid.csv line 11)

    Late slowdowns:    0
    Missed slowdowns:  0
    Late stops:        0
    Missed stops:      0
    Early restarts:    1
    Early speed-ups:   0
    Gaps in readings:  0

    """
  expect run_gauges([("top.csv", top), ("mid.csv", mid)], entries, limits())
    == CommandResult { exit_code: 1, stdout: report }
}

test "one gust that crosses three towers is one late slowdown and one late stop" with scenarios {
  top = "0:10 10:10 20:42 30:58 40:10 50:10 60:10 70:10 80:10"
  mid = "0:10 10:44 20:57 30:10 40:10 50:10 60:10 70:10 80:10"
  base = "5:10 15:10 25:10 35:56 45:10 55:10 65:10 75:10"
  entries = "0:open 60:stop 80:close"
  report = """
    Lift open:  2027-01-05 09:00:00 to 2027-01-05 09:01:20
    Readings:   9 in top.csv, with a peak of 58 at 2027-01-05 09:00:30
    Readings:   9 in mid.csv, with a peak of 57 at 2027-01-05 09:00:20
    Readings:   8 in base.csv, with a peak of 56 at 2027-01-05 09:00:35
    Speeds:     slow at 40, stop at 55, calm up to 30
    Times:      20s to react, a reading every 10s, a wait of 1m

    LATE SLOWDOWN  2027-01-05 09:00:10
      The wind read 44, so the lift had to be slowed or stopped by 2027-01-05 09:00:30.
      That was done at 2027-01-05 09:01:00, 30s late.
      Readings of 40 or more:
        2027-01-05 09:00:10     44  (mid.csv line 3)
        2027-01-05 09:00:20     42  (top.csv line 4)
        2027-01-05 09:00:20     57  (mid.csv line 4)
        2027-01-05 09:00:30     58  (top.csv line 5)
        2027-01-05 09:00:35     56  (base.csv line 5)

    LATE STOP  2027-01-05 09:00:20
      The wind read 57, so the lift had to be stopped by 2027-01-05 09:00:40.
      That was done at 2027-01-05 09:01:00, 20s late.
      Readings of 55 or more:
        2027-01-05 09:00:20     57  (mid.csv line 4)
        2027-01-05 09:00:30     58  (top.csv line 5)
        2027-01-05 09:00:35     56  (base.csv line 5)

    Late slowdowns:    1
    Missed slowdowns:  0
    Late stops:        1
    Missed stops:      0
    Early restarts:    0
    Early speed-ups:   0
    Gaps in readings:  0

    """
  expect run_gauges([("top.csv", top), ("mid.csv", mid), ("base.csv", base)], entries, limits())
    == CommandResult { exit_code: 1, stdout: report }
}

test "each gauge has its own gap, and a tie for the shortest calm goes to the first"
    with scenarios {
  top = "0:10 10:60 20:10 30:10 40:10 50:10 60:10 70:10 80:10 90:10 100:10 110:10 120:10"
  mid = "0:20 10:20 20:20 30:20 40:20 60:20 70:20 80:20 90:20 100:20 110:20 120:20"
  base = "0:5 10:5 20:5 30:5 40:5 50: 60:5 70:5 80:5 90:5 100:5 110:5 120:5"
  entries = "0:open 15:stop 100:restart 120:close"
  report = """
    Lift open:  2027-01-05 09:00:00 to 2027-01-05 09:02:00
    Readings:   13 in top.csv, with a peak of 60 at 2027-01-05 09:00:10
    Readings:   12 in mid.csv, with a peak of 20 at 2027-01-05 09:00:00
    Readings:   12 in base.csv, with a peak of 5 at 2027-01-05 09:00:00
    Speeds:     slow at 40, stop at 55, calm up to 30
    Times:      20s to react, a reading every 10s, a wait of 1m

    GAP  2027-01-05 09:00:40  mid.csv
      No readings for 20s, until 2027-01-05 09:01:00. The wind in that time is unknown.

    GAP  2027-01-05 09:00:40  base.csv
      No readings for 20s, until 2027-01-05 09:01:00. The wind in that time is unknown.

    EARLY RESTART  2027-01-05 09:01:40
      The lift had been stopped since 2027-01-05 09:00:15, and this reading called for a stop:
        2027-01-05 09:00:10     60  (top.csv line 3)
      The shortest calm was in mid.csv.
      The wind had been calm for 40s, which is 20s short of the wait.
      The wait last started over with the missing reading due at 2027-01-05 09:00:50.
      Readings up to the restart:
        2027-01-05 09:00:40     20  (mid.csv line 6)
        2027-01-05 09:01:00     20  (mid.csv line 7)
        2027-01-05 09:01:10     20  (mid.csv line 8)
        2027-01-05 09:01:20     20  (mid.csv line 9)
        2027-01-05 09:01:30     20  (mid.csv line 10)
        2027-01-05 09:01:40     20  (mid.csv line 11)

    Late slowdowns:    0
    Missed slowdowns:  0
    Late stops:        0
    Missed stops:      0
    Early restarts:    1
    Early speed-ups:   0
    Gaps in readings:  2

    """
  expect run_gauges([("top.csv", top), ("mid.csv", mid), ("base.csv", base)], entries, limits())
    == CommandResult { exit_code: 1, stdout: report }
}

test "spells that touch are one" with scenarios {
  top = "0:10 10:45 20:46 30:10 40:10 50:10 60:10 70:10 80:10"
  mid = "0:10 10:10 20:10 30:47 40:48 50:49 60:10 70:10 80:10"
  entries = "0:open 15:slow 25:restart 45:slow 60:restart 80:close"
  report = """
    Lift open:  2027-01-05 09:00:00 to 2027-01-05 09:01:20
    Readings:   9 in top.csv, with a peak of 46 at 2027-01-05 09:00:20
    Readings:   9 in mid.csv, with a peak of 49 at 2027-01-05 09:00:50
    Speeds:     slow at 40, stop at 55, calm up to 30
    Times:      20s to react, a reading every 10s, a wait of 1m

    EARLY SPEED-UP  2027-01-05 09:00:25
      The wind had read 40 or more since 2027-01-05 09:00:10.
      The lift ran at full speed in it for 15s after the time to react.
      Readings of 40 or more:
        2027-01-05 09:00:20     46  (top.csv line 4)
        2027-01-05 09:00:30     47  (mid.csv line 5)
        2027-01-05 09:00:40     48  (mid.csv line 6)

    Late slowdowns:    0
    Missed slowdowns:  0
    Late stops:        0
    Missed stops:      0
    Early restarts:    0
    Early speed-ups:   1
    Gaps in readings:  0

    """
  expect run_gauges([("top.csv", top), ("mid.csv", mid)], entries, limits())
    == CommandResult { exit_code: 1, stdout: report }
}

test "a dead gauge has served none of the wait" with scenarios {
  top = "0:10 10:60 20:10 30:10 40:10 50:10 60:10 70:10 80:10 90:10 100:10 110:10 120:10"
  mid = ""
  entries = "0:open 15:stop 90:restart 120:close"
  report = """
    Lift open:  2027-01-05 09:00:00 to 2027-01-05 09:02:00
    Readings:   13 in top.csv, with a peak of 60 at 2027-01-05 09:00:10
    Readings:   none in mid.csv
    Speeds:     slow at 40, stop at 55, calm up to 30
    Times:      20s to react, a reading every 10s, a wait of 1m

    GAP  2027-01-05 09:00:00  mid.csv
      No readings for 2m, until 2027-01-05 09:02:00. The wind in that time is unknown.
      The lift was restarted during this gap, at 2027-01-05 09:01:30.

    EARLY RESTART  2027-01-05 09:01:30
      The lift had been stopped since 2027-01-05 09:00:15, and this reading called for a stop:
        2027-01-05 09:00:10     60  (top.csv line 3)
      The shortest calm was in mid.csv.
      None of the 1m wait had been served.
      The wait couldn't start before that gauge's first reading.

    Late slowdowns:    0
    Missed slowdowns:  0
    Late stops:        0
    Missed stops:      0
    Early restarts:    1
    Early speed-ups:   0
    Gaps in readings:  1

    """
  expect run_gauges([("top.csv", top), ("mid.csv", mid)], entries, limits())
    == CommandResult { exit_code: 1, stdout: report }
}

test "a gauge that starts late can't have served the wait before the opening" with scenarios {
  mid = "-20:15 -10:15 0:15 10:15 20:15"
  top = "-60:60 -50:10 -40:10 -30:10 -20:10 -10:10 0:10 10:10 20:10"
  entries = "0:open 20:close"
  report = """
    Lift open:  2027-01-05 09:00:00 to 2027-01-05 09:00:20
    Readings:   5 in mid.csv, with a peak of 15 at 2027-01-05 08:59:40
    Readings:   9 in top.csv, with a peak of 60 at 2027-01-05 08:59:00
    Speeds:     slow at 40, stop at 55, calm up to 30
    Times:      20s to react, a reading every 10s, a wait of 1m

    EARLY RESTART  2027-01-05 09:00:00
      The lift was opening for the day, and this reading called for a stop:
        2027-01-05 08:59:00     60  (top.csv line 2)
      The shortest calm was in mid.csv.
      The wind had been calm for 20s, which is 40s short of the wait.
      The wait couldn't start before that gauge's first reading.
      Readings up to the restart:
        2027-01-05 08:59:40     15  (mid.csv line 2)
        2027-01-05 08:59:50     15  (mid.csv line 3)
        2027-01-05 09:00:00     15  (mid.csv line 4)

    Late slowdowns:    0
    Missed slowdowns:  0
    Late stops:        0
    Missed stops:      0
    Early restarts:    1
    Early speed-ups:   0
    Gaps in readings:  0

    """
  expect run_gauges([("mid.csv", mid), ("top.csv", top)], entries, limits())
    == CommandResult { exit_code: 1, stdout: report }
}

test "a bad row in another gauge's file is refused" with scenarios {
  top = "0:10 10:10 20:10"
  mid = "0:10 10:ERR 20:10"
  entries = "0:open 20:close"
  expect run_gauges([("top.csv", top), ("mid.csv", mid)], entries, limits())
    == refused("mid.csv:3: \"ERR\" isn't a wind speed; leave it blank if the gauge gave none")
}

test "the first gauge can't be named again after the limits" with scenarios {
  readings = "0:10 10:11"
  options = limits() + " --gauge top.csv"
  expect run_gauges([("top.csv", readings), ("mid.csv", readings)], "0:open 10:close", options)
    == refused("top.csv: this gauge is named twice")
}
