// The owner's examples of speed-ups and openings in a spell, run through the real main.
import server/scenarios { CommandResult }
import ./runner { limits, run_day }

test "slowing for a second at a time gives an early speed-up each time" with scenarios {
  readings = "0:10 10:50 20:50 30:50 40:50 50:50 60:50 70:50 80:20 90:20"
  entries = "0:open 25:slow 26:restart 45:slow 46:restart 65:slow 90:close"
  report = """
    Lift open:  2027-01-05 09:00:00 to 2027-01-05 09:01:30
    Readings:   10, with a peak of 50 at 2027-01-05 09:00:10
    Speeds:     slow at 40, stop at 55, calm up to 30
    Times:      20s to react, a reading every 10s, a wait of 1m

    EARLY SPEED-UP  2027-01-05 09:00:26
      The wind had read 40 or more since 2027-01-05 09:00:10.
      The lift ran at full speed in it for 15s after the time to react.
      Readings of 40 or more:
        2027-01-05 09:00:20     50  (line 4)
        2027-01-05 09:00:30     50  (line 5)
        2027-01-05 09:00:40     50  (line 6)

    EARLY SPEED-UP  2027-01-05 09:00:46
      The wind had read 40 or more since 2027-01-05 09:00:10.
      The lift ran at full speed in it for 19s after the time to react.
      Readings of 40 or more:
        2027-01-05 09:00:40     50  (line 6)
        2027-01-05 09:00:50     50  (line 7)
        2027-01-05 09:01:00     50  (line 8)

    Late slowdowns:    0
    Missed slowdowns:  0
    Late stops:        0
    Missed stops:      0
    Early restarts:    0
    Early speed-ups:   2
    Gaps in readings:  0

    """
  expect run_day(readings, entries, limits()) == CommandResult { exit_code: 1, stdout: report }
}

test "slowing again on the deadline or at once passes, as does a speed-up at a spell's end"
    with scenarios {
  readings = "0:10 10:45 20:45 30:45 40:45 50:39.9 60:20 70:20"
  entries = "0:open 12:slow 15:restart 30:slow 42:restart 42:slow 50:restart 70:close"
  report = """
    Lift open:  2027-01-05 09:00:00 to 2027-01-05 09:01:10
    Readings:   8, with a peak of 45 at 2027-01-05 09:00:10
    Speeds:     slow at 40, stop at 55, calm up to 30
    Times:      20s to react, a reading every 10s, a wait of 1m

    Late slowdowns:    0
    Missed slowdowns:  0
    Late stops:        0
    Missed stops:      0
    Early restarts:    0
    Early speed-ups:   0
    Gaps in readings:  0

    """
  expect run_day(readings, entries, limits()) == CommandResult { exit_code: 0, stdout: report }
}

test "a blank ends a spell, and the next one has its own deadline" with scenarios {
  readings = "0:10 10:40 20:40 30:40 40:40 50:40 60: 70:40 80:40 90:40 100:40"
  entries = "0:open 15:slow 55:restart 90:slow 100:close"
  report = """
    Lift open:  2027-01-05 09:00:00 to 2027-01-05 09:01:40
    Readings:   10, with a peak of 40 at 2027-01-05 09:00:10
    Speeds:     slow at 40, stop at 55, calm up to 30
    Times:      20s to react, a reading every 10s, a wait of 1m

    GAP  2027-01-05 09:00:50
      No readings for 20s, until 2027-01-05 09:01:10. The wind in that time is unknown.

    EARLY SPEED-UP  2027-01-05 09:00:55
      The wind had read 40 or more since 2027-01-05 09:00:10.
      The lift ran at full speed in it for 5s after the time to react.
      Readings of 40 or more:
        2027-01-05 09:00:50     40  (line 7)

    Late slowdowns:    0
    Missed slowdowns:  0
    Late stops:        0
    Missed stops:      0
    Early restarts:    0
    Early speed-ups:   1
    Gaps in readings:  1

    """
  expect run_day(readings, entries, limits()) == CommandResult { exit_code: 1, stdout: report }
}

test "an early speed-up comes with the early restart and the late slowdown" with scenarios {
  readings = "0:10 10:60 20:50 30:50 40:50 50:50 60:50 70:50 80:50 90:50"
  entries = "0:open 15:stop 45:restart 80:slow 90:close"
  report = """
    Lift open:  2027-01-05 09:00:00 to 2027-01-05 09:01:30
    Readings:   10, with a peak of 60 at 2027-01-05 09:00:10
    Speeds:     slow at 40, stop at 55, calm up to 30
    Times:      20s to react, a reading every 10s, a wait of 1m

    EARLY RESTART  2027-01-05 09:00:45
      The lift had been stopped since 2027-01-05 09:00:15, and this reading called for a stop:
        2027-01-05 09:00:10     60  (line 3)
      None of the 1m wait had been served.
      The wait last started over with the gust at 2027-01-05 09:00:40.
      Readings up to the restart:
        2027-01-05 09:00:40     50  (line 6)

    EARLY SPEED-UP  2027-01-05 09:00:45
      The wind had read 40 or more since 2027-01-05 09:00:10.
      The lift ran at full speed in it for 35s after the time to react.
      Readings of 40 or more:
        2027-01-05 09:00:40     50  (line 6)
        2027-01-05 09:00:50     50  (line 7)
        2027-01-05 09:01:00     50  (line 8)
        2027-01-05 09:01:10     50  (line 9)

    LATE SLOWDOWN  2027-01-05 09:00:50
      The wind read 50, so the lift had to be slowed or stopped by 2027-01-05 09:01:10.
      That was done at 2027-01-05 09:01:20, 10s late.
      Readings of 40 or more:
        2027-01-05 09:00:50     50  (line 7)
        2027-01-05 09:01:00     50  (line 8)
        2027-01-05 09:01:10     50  (line 9)
        2027-01-05 09:01:20     50  (line 10)

    Late slowdowns:    1
    Missed slowdowns:  0
    Late stops:        0
    Missed stops:      0
    Early restarts:    1
    Early speed-ups:   1
    Gaps in readings:  0

    """
  expect run_day(readings, entries, limits()) == CommandResult { exit_code: 1, stdout: report }
}

test "opening at full speed in a spell is an early speed-up" with scenarios {
  readings = "-900:50 -300:52 300:10 900:11"
  entries = "0:open 900:close"
  report = """
    Lift open:  2027-01-05 09:00:00 to 2027-01-05 09:15:00
    Readings:   4, with a peak of 52 at 2027-01-05 08:55:00
    Speeds:     slow at 40, stop at 55, calm up to 30
    Times:      1m to react, a reading every 10m, a wait of 5m

    EARLY SPEED-UP  2027-01-05 09:00:00
      The wind had read 40 or more since 2027-01-05 09:00:00.
      The lift ran at full speed in it for 4m after the time to react.
      Readings of 40 or more:
        2027-01-05 08:55:00     52  (line 3)

    Late slowdowns:    0
    Missed slowdowns:  0
    Late stops:        0
    Missed stops:      0
    Early restarts:    0
    Early speed-ups:   1
    Gaps in readings:  0

    """
  options = limits(react: "60s", interval: "600s", wait: "300s")
  expect run_day(readings, entries, options) == CommandResult { exit_code: 1, stdout: report }
}

test "opening in a spell leaves the time to react, and a gale that calmed long before is over"
    with scenarios {
  readings = "-421:70 -361:35 -301:30 -241:50 -181:51 -121:50 -61:51 -1:50 59:51 119:50 179:51"
  entries = "0:open 60:slow 180:close"
  report = """
    Lift open:  2027-01-05 09:00:00 to 2027-01-05 09:03:00
    Readings:   11, with a peak of 70 at 2027-01-05 08:52:59
    Speeds:     slow at 40, stop at 55, calm up to 30
    Times:      1m to react, a reading every 1m, a wait of 5m

    Late slowdowns:    0
    Missed slowdowns:  0
    Late stops:        0
    Missed stops:      0
    Early restarts:    0
    Early speed-ups:   0
    Gaps in readings:  0

    """
  options = limits(react: "60s", interval: "60s", wait: "300s")
  expect run_day(readings, entries, options) == CommandResult { exit_code: 0, stdout: report }
}
