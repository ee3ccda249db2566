// The owner's examples of wind stops and the waits that they need, run through the real main.
import server/scenarios { CommandResult }
import ./runner { limits, run_day, run_gauges }

test "a gale calls for the wait until its own gauge has read calm" with scenarios {
  top = "-480:10 -420:11 -360:10 -300:11 -240:10 -180:11 -120:10 -60:11 0:10 60:11 120:10"
  mid = "-480:70 -420:35 -360:36 -300:35 -240:36 -180:35 -120:36 -60:35 0:36 60:35 120:36"
  entries = "0:open 120:close"
  report = """
    Lift open:  2027-01-05 09:00:00 to 2027-01-05 09:02:00
    Readings:   11 in top.csv, with a peak of 11 at 2027-01-05 08:53:00
    Readings:   11 in mid.csv, with a peak of 70 at 2027-01-05 08:52:00
    Speeds:     slow at 40, stop at 55, calm up to 30
    Times:      1m to react, a reading every 1m, a wait of 5m

    EARLY RESTART  2027-01-05 09:00:00
      The lift was opening for the day, and this reading called for a stop:
        2027-01-05 08:52:00     70  (mid.csv line 2)
      The shortest calm was in mid.csv.
      None of the 5m wait had been served.
      The wait last started over with the gust at 2027-01-05 09:00:00.
      Readings up to the restart:
        2027-01-05 09:00:00     36  (mid.csv line 10)

    Late slowdowns:    0
    Missed slowdowns:  0
    Late stops:        0
    Missed stops:      0
    Early restarts:    1
    Early speed-ups:   0
    Gaps in readings:  0

    """
  options = limits(react: "60s", interval: "60s", wait: "300s")
  expect run_gauges([("top.csv", top), ("mid.csv", mid)], entries, options)
    == CommandResult { exit_code: 1, stdout: report }
}

test "a stop soon after the first calm reading is a wind stop, and the next stop isn't"
    with scenarios {
  readings = "0:10 60:60 120:35 180:30 240:35 300:36 360:35 420:36 480:35 540:36 600:35 660:36 "
    + "720:35 780:36 840:35 900:36 960:35 1020:36"
  entries = "0:open 480:stop 490:slow 900:stop 930:restart 1020:close"
  report = """
    Lift open:  2027-01-05 09:00:00 to 2027-01-05 09:17:00
    Readings:   18, with a peak of 60 at 2027-01-05 09:01:00
    Speeds:     slow at 40, stop at 55, calm up to 30
    Times:      1m to react, a reading every 1m, a wait of 5m

    MISSED STOP  2027-01-05 09:01:00
      The wind read 60, so the lift had to be stopped by 2027-01-05 09:02:00.
      There was no response. It wasn't stopped until 2027-01-05 09:08:00.
      Readings of 55 or more:
        2027-01-05 09:01:00     60  (line 3)

    EARLY RESTART  2027-01-05 09:08:10
      The lift had been stopped since 2027-01-05 09:08:00, and this reading called for a stop:
        2027-01-05 09:01:00     60  (line 3)
      None of the 5m wait had been served.
      The wait last started over with the gust at 2027-01-05 09:08:00.
      Readings up to the restart:
        2027-01-05 09:08:00     35  (line 10)

    Late slowdowns:    0
    Missed slowdowns:  0
    Late stops:        0
    Missed stops:      1
    Early restarts:    1
    Early speed-ups:   0
    Gaps in readings:  0

    """
  options = limits(react: "60s", interval: "60s", wait: "300s")
  expect run_day(readings, entries, options) == CommandResult { exit_code: 1, stdout: report }
}

test "a skipped wait is only owed soon after it was skipped" with scenarios {
  readings = "0:10 10:60 20:35 30:35 40:35 50:35 60:35 70:35 80:35 90:35 100:35 110:35 120:35 "
    + "130:35 140:35 150:35 160:35 170:35 180:35 190:35"
  entries = "0:open 15:stop 40:restart 60:stop 65:restart 100:stop 105:restart 150:stop "
    + "155:restart 190:close"
  report = """
    Lift open:  2027-01-05 09:00:00 to 2027-01-05 09:03:10
    Readings:   20, with a peak of 60 at 2027-01-05 09:00:10
    Speeds:     slow at 40, stop at 55, calm up to 30
    Times:      20s to react, a reading every 10s, a wait of 1m

    EARLY RESTART  2027-01-05 09:00:40
      The lift had been stopped since 2027-01-05 09:00:15, and this reading called for a stop:
        2027-01-05 09:00:10     60  (line 3)
      None of the 1m wait had been served.
      The wait last started over with the gust at 2027-01-05 09:00:40.
      Readings up to the restart:
        2027-01-05 09:00:40     35  (line 6)

    EARLY RESTART  2027-01-05 09:01:05
      The lift had been stopped since 2027-01-05 09:01:00, and this reading called for a stop:
        2027-01-05 09:00:10     60  (line 3)
      None of the 1m wait had been served.
      The wait last started over with the gust at 2027-01-05 09:01:00.
      Readings up to the restart:
        2027-01-05 09:01:00     35  (line 8)

    EARLY RESTART  2027-01-05 09:01:45
      The lift had been stopped since 2027-01-05 09:01:40, and this reading called for a stop:
        2027-01-05 09:00:10     60  (line 3)
      None of the 1m wait had been served.
      The wait last started over with the gust at 2027-01-05 09:01:40.
      Readings up to the restart:
        2027-01-05 09:01:40     35  (line 12)

    Late slowdowns:    0
    Missed slowdowns:  0
    Late stops:        0
    Missed stops:      0
    Early restarts:    3
    Early speed-ups:   0
    Gaps in readings:  0

    """
  expect run_day(readings, entries, limits()) == CommandResult { exit_code: 1, stdout: report }
}

test "a gauge that died in last night's gale makes only the opening early" with scenarios {
  readings = "-36000:70 5:10 15:11 25:10 35:11 45:10 55:11 65:10 75:11 85:10"
  entries = "0:open 70:stop 72:restart 85:close"
  report = """
    Lift open:  2027-01-05 09:00:00 to 2027-01-05 09:01:25
    Readings:   10, with a peak of 70 at 2027-01-04 23:00:00
    Speeds:     slow at 40, stop at 55, calm up to 30
    Times:      20s to react, a reading every 10s, a wait of 1m

    GAP  2027-01-04 23:00:00
      No readings for 10h5s, until 2027-01-05 09:00:05. The wind in that time is unknown.

    EARLY RESTART  2027-01-05 09:00:00
      The lift was opening for the day, and this reading called for a stop:
        2027-01-04 23:00:00     70  (line 2)
      None of the 1m wait had been served.
      The wait last started over with the missing reading due at 2027-01-04 23:00:10.
      Readings up to the restart:
        2027-01-04 23:00:00     70  (line 2)

    Late slowdowns:    0
    Missed slowdowns:  0
    Late stops:        0
    Missed stops:      0
    Early restarts:    1
    Early speed-ups:   0
    Gaps in readings:  1

    """
  expect run_day(readings, entries, limits()) == CommandResult { exit_code: 1, stdout: report }
}
