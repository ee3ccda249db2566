// The owner's worked examples of speed-ups, closings and owed waits, run through the real main.
import server/scenarios { CommandResult }
import ./runner { limits, run_day }

test "slowing for a second at a time gives an early speed-up each time" with scenarios {
  readings = "0:10 10:50 20:50 30:50 40:50 50:50 60:50 70:50 80:20 90:20"
  entries = "0:open 25:slow 26:restart 45:slow 46:restart 65:slow 90:close"
  report = """
    Lift open:  2027-01-05 09:00:00 to 2027-01-05 09:01:30
    Readings:   10, with a peak of 50 at 2027-01-05 09:00:10
    Speeds:     slow at 40, stop at 55, calm up to 30
    Times:      20s to react, a reading every 10s, a wait of 1m

    EARLY SPEED-UP  2027-01-05 09:00:26
      The wind had read 40 or more since 2027-01-05 09:00:10.
      The lift ran at full speed in it for 15s after the time to react.
      Readings of 40 or more:
        2027-01-05 09:00:20     50  (line 4)
        2027-01-05 09:00:30     50  (line 5)
        2027-01-05 09:00:40     50  (line 6)

    EARLY SPEED-UP  2027-01-05 09:00:46
      The wind had read 40 or more since 2027-01-05 09:00:10.
      The lift ran at full speed in it for 19s after the time to react.
      Readings of 40 or more:
        2027-01-05 09:00:40     50  (line 6)
        2027-01-05 09:00:50     50  (line 7)
        2027-01-05 09:01:00     50  (line 8)

    Late slowdowns:    0
    Missed slowdowns:  0
    Late stops:        0
    Missed stops:      0
    Early restarts:    0
    Early speed-ups:   2
    Gaps in readings:  0

    """
  expect run_day(readings, entries, limits()) == CommandResult { exit_code: 1, stdout: report }
}

test "slowing again on the deadline or at once passes, as does a speed-up at a spell's end"
    with scenarios {
  readings = "0:10 10:45 20:45 30:45 40:45 50:39.9 60:20 70:20"
  entries = "0:open 12:slow 15:restart 30:slow 42:restart 42:slow 50:restart 70:close"
  report = """
    Lift open:  2027-01-05 09:00:00 to 2027-01-05 09:01:10
    Readings:   8, with a peak of 45 at 2027-01-05 09:00:10
    Speeds:     slow at 40, stop at 55, calm up to 30
    Times:      20s to react, a reading every 10s, a wait of 1m

    Late slowdowns:    0
    Missed slowdowns:  0
    Late stops:        0
    Missed stops:      0
    Early restarts:    0
    Early speed-ups:   0
    Gaps in readings:  0

    """
  expect run_day(readings, entries, limits()) == CommandResult { exit_code: 0, stdout: report }
}

test "a blank ends a spell, and the next one has its own deadline" with scenarios {
  readings = "0:10 10:40 20:40 30:40 40:40 50:40 60: 70:40 80:40 90:40 100:40"
  entries = "0:open 15:slow 55:restart 90:slow 100:close"
  report = """
    Lift open:  2027-01-05 09:00:00 to 2027-01-05 09:01:40
    Readings:   10, with a peak of 40 at 2027-01-05 09:00:10
    Speeds:     slow at 40, stop at 55, calm up to 30
    Times:      20s to react, a reading every 10s, a wait of 1m

    GAP  2027-01-05 09:00:50
      No readings for 20s, until 2027-01-05 09:01:10. The wind in that time is unknown.

    EARLY SPEED-UP  2027-01-05 09:00:55
      The wind had read 40 or more since 2027-01-05 09:00:10.
      The lift ran at full speed in it for 5s after the time to react.
      Readings of 40 or more:
        2027-01-05 09:00:50     40  (line 7)

    Late slowdowns:    0
    Missed slowdowns:  0
    Late stops:        0
    Missed stops:      0
    Early restarts:    0
    Early speed-ups:   1
    Gaps in readings:  1

    """
  expect run_day(readings, entries, limits()) == CommandResult { exit_code: 1, stdout: report }
}

test "an early speed-up comes with the early restart and the late slowdown" with scenarios {
  readings = "0:10 10:60 20:50 30:50 40:50 50:50 60:50 70:50 80:50 90:50"
  entries = "0:open 15:stop 45:restart 80:slow 90:close"
  report = """
    Lift open:  2027-01-05 09:00:00 to 2027-01-05 09:01:30
    Readings:   10, with a peak of 60 at 2027-01-05 09:00:10
    Speeds:     slow at 40, stop at 55, calm up to 30
    Times:      20s to react, a reading every 10s, a wait of 1m

    EARLY RESTART  2027-01-05 09:00:45
      The lift had been stopped since 2027-01-05 09:00:15, and this reading called for a stop:
        2027-01-05 09:00:10     60  (line 3)
      None of the 1m wait had been served.
      The wait last started over with the gust at 2027-01-05 09:00:40.
      Readings up to the restart:
        2027-01-05 09:00:40     50  (line 6)

    EARLY SPEED-UP  2027-01-05 09:00:45
      The wind had read 40 or more since 2027-01-05 09:00:10.
      The lift ran at full speed in it for 35s after the time to react.
      Readings of 40 or more:
        2027-01-05 09:00:40     50  (line 6)
        2027-01-05 09:00:50     50  (line 7)
        2027-01-05 09:01:00     50  (line 8)
        2027-01-05 09:01:10     50  (line 9)

    LATE SLOWDOWN  2027-01-05 09:00:50
      The wind read 50, so the lift had to be slowed or stopped by 2027-01-05 09:01:10.
      That was done at 2027-01-05 09:01:20, 10s late.
      Readings of 40 or more:
        2027-01-05 09:00:50     50  (line 7)
        2027-01-05 09:01:00     50  (line 8)
        2027-01-05 09:01:10     50  (line 9)
        2027-01-05 09:01:20     50  (line 10)

    Late slowdowns:    1
    Missed slowdowns:  0
    Late stops:        0
    Missed stops:      0
    Early restarts:    1
    Early speed-ups:   1
    Gaps in readings:  0

    """
  expect run_day(readings, entries, limits()) == CommandResult { exit_code: 1, stdout: report }
}

test "a closing soon after the deadline is a late stop" with scenarios {
  readings = "0:10 10:60 20:60 30:60 40:60 50:60 60:60 70:60 80:60 90:60"
  entries = "0:open 15:slow 90:close"
  report = """
    Lift open:  2027-01-05 09:00:00 to 2027-01-05 09:01:30
    Readings:   10, with a peak of 60 at 2027-01-05 09:00:10
    Speeds:     slow at 40, stop at 55, calm up to 30
    Times:      20s to react, a reading every 10s, a wait of 1m

    LATE STOP  2027-01-05 09:00:10
      The wind read 60, so the lift had to be stopped by 2027-01-05 09:00:30.
      That was done at 2027-01-05 09:01:30, 1m late.
      Readings of 55 or more:
        2027-01-05 09:00:10     60  (line 3)
        2027-01-05 09:00:20     60  (line 4)
        2027-01-05 09:00:30     60  (line 5)
        2027-01-05 09:00:40     60  (line 6)
        ... 1 more (see --all-readings)
        2027-01-05 09:01:00     60  (line 8)
        2027-01-05 09:01:10     60  (line 9)
        2027-01-05 09:01:20     60  (line 10)
        2027-01-05 09:01:30     60  (line 11)

    Late slowdowns:    0
    Missed slowdowns:  0
    Late stops:        1
    Missed stops:      0
    Early restarts:    0
    Early speed-ups:   0
    Gaps in readings:  0

    """
  expect run_day(readings, entries, limits()) == CommandResult { exit_code: 1, stdout: report }
}

test "a closing a second later than that is a missed stop" with scenarios {
  readings = "0:10 10:60 20:60 30:60 40:60 50:60 60:60 70:60 80:60 90:60"
  entries = "0:open 15:slow 91:close"
  report = """
    Lift open:  2027-01-05 09:00:00 to 2027-01-05 09:01:31
    Readings:   10, with a peak of 60 at 2027-01-05 09:00:10
    Speeds:     slow at 40, stop at 55, calm up to 30
    Times:      20s to react, a reading every 10s, a wait of 1m

    MISSED STOP  2027-01-05 09:00:10
      The wind read 60, so the lift had to be stopped by 2027-01-05 09:00:30.
      There was no response. It wasn't stopped until 2027-01-05 09:01:31.
      Readings of 55 or more:
        2027-01-05 09:00:10     60  (line 3)
        2027-01-05 09:00:20     60  (line 4)
        2027-01-05 09:00:30     60  (line 5)
        2027-01-05 09:00:40     60  (line 6)
        ... 1 more (see --all-readings)
        2027-01-05 09:01:00     60  (line 8)
        2027-01-05 09:01:10     60  (line 9)
        2027-01-05 09:01:20     60  (line 10)
        2027-01-05 09:01:30     60  (line 11)

    Late slowdowns:    0
    Missed slowdowns:  0
    Late stops:        0
    Missed stops:      1
    Early restarts:    0
    Early speed-ups:   0
    Gaps in readings:  0

    """
  expect run_day(readings, entries, limits()) == CommandResult { exit_code: 1, stdout: report }
}

test "a skipped wait is only owed soon after it was skipped" with scenarios {
  readings = "0:10 10:60 20:35 30:35 40:35 50:35 60:35 70:35 80:35 90:35 100:35 110:35 120:35 "
    + "130:35 140:35 150:35 160:35 170:35 180:35 190:35"
  entries = "0:open 15:stop 40:restart 60:stop 65:restart 100:stop 105:restart 150:stop "
    + "155:restart 190:close"
  report = """
    Lift open:  2027-01-05 09:00:00 to 2027-01-05 09:03:10
    Readings:   20, with a peak of 60 at 2027-01-05 09:00:10
    Speeds:     slow at 40, stop at 55, calm up to 30
    Times:      20s to react, a reading every 10s, a wait of 1m

    EARLY RESTART  2027-01-05 09:00:40
      The lift had been stopped since 2027-01-05 09:00:15, and this reading called for a stop:
        2027-01-05 09:00:10     60  (line 3)
      None of the 1m wait had been served.
      The wait last started over with the gust at 2027-01-05 09:00:40.
      Readings up to the restart:
        2027-01-05 09:00:40     35  (line 6)

    EARLY RESTART  2027-01-05 09:01:05
      The lift had been stopped since 2027-01-05 09:01:00, and this reading called for a stop:
        2027-01-05 09:00:10     60  (line 3)
      None of the 1m wait had been served.
      The wait last started over with the gust at 2027-01-05 09:01:00.
      Readings up to the restart:
        2027-01-05 09:01:00     35  (line 8)

    EARLY RESTART  2027-01-05 09:01:45
      The lift had been stopped since 2027-01-05 09:01:40, and this reading called for a stop:
        2027-01-05 09:00:10     60  (line 3)
      None of the 1m wait had been served.
      The wait last started over with the gust at 2027-01-05 09:01:40.
      Readings up to the restart:
        2027-01-05 09:01:40     35  (line 12)

    Late slowdowns:    0
    Missed slowdowns:  0
    Late stops:        0
    Missed stops:      0
    Early restarts:    3
    Early speed-ups:   0
    Gaps in readings:  0

    """
  expect run_day(readings, entries, limits()) == CommandResult { exit_code: 1, stdout: report }
}
