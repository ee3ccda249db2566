// The owner's worked examples of faults that are easy to miss, run through the real main.
import server/scenarios { CommandResult }
import ./fixtures { log_text, wind_text }
import ./runner { limits, refused, run_csv, run_day, run_gauges, run_on }

test "ditto marks don't hide a restart whose row leaves off its last cell" with scenarios {
  readings =
    "0:10 60:11 120:10 180:11 240:10 300:11 360:10 420:11 480:10 540:11 600:60 660:11 720:10 "
      + "780:11 840:10 900:11"
  log = """
    time,action,note,by
    2027-01-05 09:00:00,open,,JD
    2027-01-05 09:10:30,stop,wind,"
    2027-01-05 09:12:00,restart,"
    2027-01-05 09:15:00,close,,JD

    """
  options = limits(react: "60s", interval: "60s", wait: "300s")
  expect run_csv(wind_text(readings), log, options)
    == refused("log.csv:3: a quoted cell runs on past its line, and may be hiding a row")
}

test "ditto marks don't hide a reading that follows a lone CR" with scenarios {
  gauge = """
    time,speed,note
    2027-01-05 09:00:00,10,ice
    2027-01-05 09:01:00,11,ice
    2027-01-05 09:01:30,10,"\r2027-01-05 09:02:00,60,"
    2027-01-05 09:03:00,11,
    2027-01-05 09:04:00,10,

    """
  options = limits(react: "60s", interval: "120s", wait: "300s")
  expect run_csv(gauge, log_text("0:open 240:close"), options)
    == refused("wind.csv:4: a quoted cell runs on past its line, and may be hiding a row")
}

test "the refusal for mixing local times and offsets speaks of every file" with scenarios {
  files: List<(Text, Text)> = [
    ("top.csv", wind_text("0:10 60:11")),
    ("mid.csv", "time,speed\n2027-01-05T09:00:00-07:00,10\n"),
    ("log.csv", log_text("0:open 60:close")),
  ]
  names = each("top.csv log.csv --gauge mid.csv", "mid.csv log.csv")
  options = limits(react: "60s", interval: "60s", wait: "300s")
  expect run_on(files, "{names} {options}")
    == refused("mid.csv:2: either every time in every file has a UTC offset, or none does")
}

test "a gauge that's stuck in a gale still calls for stops, and makes spells" with scenarios {
  readings =
    "0:10 60:11 120:60 180:60 240:60 300:60 360:60 420:60 480:60 540:60 600:60 660:60 720:60"
  entries = "0:open 150:stop 210:restart 570:stop 690:slow 720:close"
  report = """
    Lift open:  2027-01-05 09:00:00 to 2027-01-05 09:12:00
    Readings:   3, with a peak of 60 at 2027-01-05 09:02:00
    Speeds:     slow at 40, stop at 55, calm up to 30
    Times:      1m to react, a reading every 1m, a wait of 5m

    GAP  2027-01-05 09:02:00
      No readings for 10m, until 2027-01-05 09:12:00. The wind in that time is unknown.
      The gauge was stuck at 60 until 2027-01-05 09:12:00.
      The lift was restarted during this gap, at 2027-01-05 09:03:30.
      The lift was restarted during this gap, at 2027-01-05 09:11:30.

    EARLY RESTART  2027-01-05 09:03:30
      The lift had been stopped since 2027-01-05 09:02:30, and this reading called for a stop:
        2027-01-05 09:03:00     60  (line 5)
      None of the 5m wait had been served.
      The wait last started over with the missing reading due at 2027-01-05 09:03:00.
      Readings up to the restart:
        2027-01-05 09:02:00     60  (line 4)

    EARLY SPEED-UP  2027-01-05 09:03:30
      The wind had read 40 or more since 2027-01-05 09:02:00.
      The lift ran at full speed in it for 6m after the time to react.
      Readings of 40 or more:
        2027-01-05 09:03:00     60  (line 5)
        2027-01-05 09:04:00     60  (line 6)
        2027-01-05 09:05:00     60  (line 7)
        2027-01-05 09:06:00     60  (line 8)
        2027-01-05 09:07:00     60  (line 9)
        2027-01-05 09:08:00     60  (line 10)
        2027-01-05 09:09:00     60  (line 11)

    LATE STOP  2027-01-05 09:04:00
      The wind read 60, so the lift had to be stopped by 2027-01-05 09:05:00.
      That was done at 2027-01-05 09:09:30, 4m30s late.
      Readings of 55 or more:
        2027-01-05 09:04:00     60  (line 6)
        2027-01-05 09:05:00     60  (line 7)
        2027-01-05 09:06:00     60  (line 8)
        2027-01-05 09:07:00     60  (line 9)
        2027-01-05 09:08:00     60  (line 10)
        2027-01-05 09:09:00     60  (line 11)

    EARLY RESTART  2027-01-05 09:11:30
      The lift had been stopped since 2027-01-05 09:09:30, and this reading called for a stop:
        2027-01-05 09:11:00     60  (line 13)
      None of the 5m wait had been served.
      The wait last started over with the missing reading due at 2027-01-05 09:03:00.
      Readings up to the restart:
        2027-01-05 09:02:00     60  (line 4)

    Late slowdowns:    0
    Missed slowdowns:  0
    Late stops:        1
    Missed stops:      0
    Early restarts:    2
    Early speed-ups:   1
    Gaps in readings:  1

    """
  options = limits(react: "60s", interval: "60s", wait: "300s") + " --stuck 300s"
  expect run_day(readings, entries, options) == CommandResult { exit_code: 1, stdout: report }
}

test "a gale calls for the wait until its own gauge has read calm" with scenarios {
  top = "-480:10 -420:11 -360:10 -300:11 -240:10 -180:11 -120:10 -60:11 0:10 60:11 120:10"
  mid = "-480:70 -420:35 -360:36 -300:35 -240:36 -180:35 -120:36 -60:35 0:36 60:35 120:36"
  entries = "0:open 120:close"
  report = """
    Lift open:  2027-01-05 09:00:00 to 2027-01-05 09:02:00
    Readings:   11 in top.csv, with a peak of 11 at 2027-01-05 08:53:00
    Readings:   11 in mid.csv, with a peak of 70 at 2027-01-05 08:52:00
    Speeds:     slow at 40, stop at 55, calm up to 30
    Times:      1m to react, a reading every 1m, a wait of 5m

    EARLY RESTART  2027-01-05 09:00:00
      The lift was opening for the day, and this reading called for a stop:
        2027-01-05 08:52:00     70  (mid.csv line 2)
      The shortest calm was in mid.csv.
      None of the 5m wait had been served.
      The wait last started over with the gust at 2027-01-05 09:00:00.
      Readings up to the restart:
        2027-01-05 09:00:00     36  (mid.csv line 10)

    Late slowdowns:    0
    Missed slowdowns:  0
    Late stops:        0
    Missed stops:      0
    Early restarts:    1
    Early speed-ups:   0
    Gaps in readings:  0

    """
  options = limits(react: "60s", interval: "60s", wait: "300s")
  expect run_gauges([("top.csv", top), ("mid.csv", mid)], entries, options)
    == CommandResult { exit_code: 1, stdout: report }
}

test "a stop soon after the first calm reading is a wind stop, and the next stop isn't"
    with scenarios {
  readings = "0:10 60:60 120:35 180:30 240:35 300:36 360:35 420:36 480:35 540:36 600:35 660:36 "
    + "720:35 780:36 840:35 900:36 960:35 1020:36"
  entries = "0:open 480:stop 490:slow 900:stop 930:restart 1020:close"
  report = """
    Lift open:  2027-01-05 09:00:00 to 2027-01-05 09:17:00
    Readings:   18, with a peak of 60 at 2027-01-05 09:01:00
    Speeds:     slow at 40, stop at 55, calm up to 30
    Times:      1m to react, a reading every 1m, a wait of 5m

    MISSED STOP  2027-01-05 09:01:00
      The wind read 60, so the lift had to be stopped by 2027-01-05 09:02:00.
      There was no response. It wasn't stopped until 2027-01-05 09:08:00.
      Readings of 55 or more:
        2027-01-05 09:01:00     60  (line 3)

    EARLY RESTART  2027-01-05 09:08:10
      The lift had been stopped since 2027-01-05 09:08:00, and this reading called for a stop:
        2027-01-05 09:01:00     60  (line 3)
      None of the 5m wait had been served.
      The wait last started over with the gust at 2027-01-05 09:08:00.
      Readings up to the restart:
        2027-01-05 09:08:00     35  (line 10)

    Late slowdowns:    0
    Missed slowdowns:  0
    Late stops:        0
    Missed stops:      1
    Early restarts:    1
    Early speed-ups:   0
    Gaps in readings:  0

    """
  options = limits(react: "60s", interval: "60s", wait: "300s")
  expect run_day(readings, entries, options) == CommandResult { exit_code: 1, stdout: report }
}

test "opening at full speed in a spell is an early speed-up" with scenarios {
  readings = "-900:50 -300:52 300:10 900:11"
  entries = "0:open 900:close"
  report = """
    Lift open:  2027-01-05 09:00:00 to 2027-01-05 09:15:00
    Readings:   4, with a peak of 52 at 2027-01-05 08:55:00
    Speeds:     slow at 40, stop at 55, calm up to 30
    Times:      1m to react, a reading every 10m, a wait of 5m

    EARLY SPEED-UP  2027-01-05 09:00:00
      The wind had read 40 or more since 2027-01-05 09:00:00.
      The lift ran at full speed in it for 4m after the time to react.
      Readings of 40 or more:
        2027-01-05 08:55:00     52  (line 3)

    Late slowdowns:    0
    Missed slowdowns:  0
    Late stops:        0
    Missed stops:      0
    Early restarts:    0
    Early speed-ups:   1
    Gaps in readings:  0

    """
  options = limits(react: "60s", interval: "600s", wait: "300s")
  expect run_day(readings, entries, options) == CommandResult { exit_code: 1, stdout: report }
}

test "opening in a spell leaves the time to react, and a gale that calmed long before is over"
    with scenarios {
  readings = "-421:70 -361:35 -301:30 -241:50 -181:51 -121:50 -61:51 -1:50 59:51 119:50 179:51"
  entries = "0:open 60:slow 180:close"
  report = """
    Lift open:  2027-01-05 09:00:00 to 2027-01-05 09:03:00
    Readings:   11, with a peak of 70 at 2027-01-05 08:52:59
    Speeds:     slow at 40, stop at 55, calm up to 30
    Times:      1m to react, a reading every 1m, a wait of 5m

    Late slowdowns:    0
    Missed slowdowns:  0
    Late stops:        0
    Missed stops:      0
    Early restarts:    0
    Early speed-ups:   0
    Gaps in readings:  0

    """
  options = limits(react: "60s", interval: "60s", wait: "300s")
  expect run_day(readings, entries, options) == CommandResult { exit_code: 0, stdout: report }
}
