// The owner's examples of late and missed responses, run through the real main.
import server/scenarios { CommandResult }
import ./runner { limits, run_day }

test "a closing soon after the deadline is a late stop" with scenarios {
  readings = "0:10 10:60 20:60 30:60 40:60 50:60 60:60 70:60 80:60 90:60"
  entries = "0:open 15:slow 90:close"
  report = """
    Lift open:  2027-01-05 09:00:00 to 2027-01-05 09:01:30
    Readings:   10, with a peak of 60 at 2027-01-05 09:00:10
    Speeds:     slow at 40, stop at 55, calm up to 30
    Times:      20s to react, a reading every 10s, a wait of 1m

    LATE STOP  2027-01-05 09:00:10
      The wind read 60, so the lift had to be stopped by 2027-01-05 09:00:30.
      That was done at 2027-01-05 09:01:30, 1m late.
      Readings of 55 or more:
        2027-01-05 09:00:10     60  (line 3)
        2027-01-05 09:00:20     60  (line 4)
        2027-01-05 09:00:30     60  (line 5)
        2027-01-05 09:00:40     60  (line 6)
        ... 1 more (see --all-readings)
        2027-01-05 09:01:00     60  (line 8)
        2027-01-05 09:01:10     60  (line 9)
        2027-01-05 09:01:20     60  (line 10)
        2027-01-05 09:01:30     60  (line 11)

    Late slowdowns:    0
    Missed slowdowns:  0
    Late stops:        1
    Missed stops:      0
    Early restarts:    0
    Early speed-ups:   0
    Gaps in readings:  0

    """
  expect run_day(readings, entries, limits()) == CommandResult { exit_code: 1, stdout: report }
}

test "a closing a second later than that is a missed stop" with scenarios {
  readings = "0:10 10:60 20:60 30:60 40:60 50:60 60:60 70:60 80:60 90:60"
  entries = "0:open 15:slow 91:close"
  report = """
    Lift open:  2027-01-05 09:00:00 to 2027-01-05 09:01:31
    Readings:   10, with a peak of 60 at 2027-01-05 09:00:10
    Speeds:     slow at 40, stop at 55, calm up to 30
    Times:      20s to react, a reading every 10s, a wait of 1m

    MISSED STOP  2027-01-05 09:00:10
      The wind read 60, so the lift had to be stopped by 2027-01-05 09:00:30.
      There was no response. It wasn't stopped until 2027-01-05 09:01:31.
      Readings of 55 or more:
        2027-01-05 09:00:10     60  (line 3)
        2027-01-05 09:00:20     60  (line 4)
        2027-01-05 09:00:30     60  (line 5)
        2027-01-05 09:00:40     60  (line 6)
        ... 1 more (see --all-readings)
        2027-01-05 09:01:00     60  (line 8)
        2027-01-05 09:01:10     60  (line 9)
        2027-01-05 09:01:20     60  (line 10)
        2027-01-05 09:01:30     60  (line 11)

    Late slowdowns:    0
    Missed slowdowns:  0
    Late stops:        0
    Missed stops:      1
    Early restarts:    0
    Early speed-ups:   0
    Gaps in readings:  0

    """
  expect run_day(readings, entries, limits()) == CommandResult { exit_code: 1, stdout: report }
}

test "a long list of readings keeps its peak, and --all-readings shows it whole" with scenarios {
  readings = "0:10 10:41 20:42 30:43 40:44 50:45 60:52 70:46 80:45 90:44 100:43 110:42 120:41 "
    + "130:20 140:21 150:20 160:21 170:20 180:21 190:20 200:21"
  entries = "0:open 190:slow 200:close"
  shortened = """
    Lift open:  2027-01-05 09:00:00 to 2027-01-05 09:03:20
    Readings:   21, with a peak of 52 at 2027-01-05 09:01:00
    Speeds:     slow at 40, stop at 55, calm up to 30
    Times:      20s to react, a reading every 10s, a wait of 1m

    MISSED SLOWDOWN  2027-01-05 09:00:10
      The wind read 41, so the lift had to be slowed or stopped by 2027-01-05 09:00:30.
      There was no response. It wasn't slowed or stopped until 2027-01-05 09:03:10.
      Readings of 40 or more:
        2027-01-05 09:00:10     41  (line 3)
        2027-01-05 09:00:20     42  (line 4)
        2027-01-05 09:00:30     43  (line 5)
        2027-01-05 09:00:40     44  (line 6)
        ... 1 more (see --all-readings)
        2027-01-05 09:01:00     52  (line 8)
        ... 2 more (see --all-readings)
        2027-01-05 09:01:30     44  (line 11)
        2027-01-05 09:01:40     43  (line 12)
        2027-01-05 09:01:50     42  (line 13)
        2027-01-05 09:02:00     41  (line 14)

    Late slowdowns:    0
    Missed slowdowns:  1
    Late stops:        0
    Missed stops:      0
    Early restarts:    0
    Early speed-ups:   0
    Gaps in readings:  0

    """
  expect run_day(readings, entries, limits()) == CommandResult { exit_code: 1, stdout: shortened }

  whole = """
    Lift open:  2027-01-05 09:00:00 to 2027-01-05 09:03:20
    Readings:   21, with a peak of 52 at 2027-01-05 09:01:00
    Speeds:     slow at 40, stop at 55, calm up to 30
    Times:      20s to react, a reading every 10s, a wait of 1m

    MISSED SLOWDOWN  2027-01-05 09:00:10
      The wind read 41, so the lift had to be slowed or stopped by 2027-01-05 09:00:30.
      There was no response. It wasn't slowed or stopped until 2027-01-05 09:03:10.
      Readings of 40 or more:
        2027-01-05 09:00:10     41  (line 3)
        2027-01-05 09:00:20     42  (line 4)
        2027-01-05 09:00:30     43  (line 5)
        2027-01-05 09:00:40     44  (line 6)
        2027-01-05 09:00:50     45  (line 7)
        2027-01-05 09:01:00     52  (line 8)
        2027-01-05 09:01:10     46  (line 9)
        2027-01-05 09:01:20     45  (line 10)
        2027-01-05 09:01:30     44  (line 11)
        2027-01-05 09:01:40     43  (line 12)
        2027-01-05 09:01:50     42  (line 13)
        2027-01-05 09:02:00     41  (line 14)

    Late slowdowns:    0
    Missed slowdowns:  1
    Late stops:        0
    Missed stops:      0
    Early restarts:    0
    Early speed-ups:   0
    Gaps in readings:  0

    """
  options = limits() + " --all-readings"
  expect run_day(readings, entries, options) == CommandResult { exit_code: 1, stdout: whole }
}
