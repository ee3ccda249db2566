// The owner's examples of how the files are read or refused, run through the real main.
import server/scenarios { CommandResult }
import ./fixtures { log_text, wind_text }
import ./runner { limits, refused, run_csv, run_day, run_on }

test "ditto marks don't hide a restart whose row leaves off its last cell" with scenarios {
  readings =
    "0:10 60:11 120:10 180:11 240:10 300:11 360:10 420:11 480:10 540:11 600:60 660:11 720:10 "
      + "780:11 840:10 900:11"
  log = """
    time,action,note,by
    2027-01-05 09:00:00,open,,JD
    2027-01-05 09:10:30,stop,wind,"
    2027-01-05 09:12:00,restart,"
    2027-01-05 09:15:00,close,,JD

    """
  options = limits(react: "60s", interval: "60s", wait: "300s")
  expect run_csv(wind_text(readings), log, options)
    == refused("log.csv:3: a quoted cell runs on past its line, and may be hiding a row")
}

test "ditto marks don't hide a reading that follows a lone CR" with scenarios {
  gauge = """
    time,speed,note
    2027-01-05 09:00:00,10,ice
    2027-01-05 09:01:00,11,ice
    2027-01-05 09:01:30,10,"\r2027-01-05 09:02:00,60,"
    2027-01-05 09:03:00,11,
    2027-01-05 09:04:00,10,

    """
  options = limits(react: "60s", interval: "120s", wait: "300s")
  expect run_csv(gauge, log_text("0:open 240:close"), options)
    == refused("wind.csv:4: a quoted cell runs on past its line, and may be hiding a row")
}

test "the refusal for mixing local times and offsets speaks of every file" with scenarios {
  files: List<(Text, Text)> = [
    ("top.csv", wind_text("0:10 60:11")),
    ("mid.csv", "time,speed\n2027-01-05T09:00:00-07:00,10\n"),
    ("log.csv", log_text("0:open 60:close")),
  ]
  names = each("top.csv log.csv --gauge mid.csv", "mid.csv log.csv")
  options = limits(react: "60s", interval: "60s", wait: "300s")
  expect run_on(files, "{names} {options}")
    == refused("mid.csv:2: either every time in every file has a UTC offset, or none does")
}

test "with offsets, a change of the clocks adds no time" with scenarios {
  gauge = """
    time,speed
    2027-03-14T01:59:40-07:00,10
    2027-03-14T01:59:50-07:00,60
    2027-03-14T03:00:00-06:00,58
    2027-03-14T03:00:10-06:00,20
    2027-03-14T03:00:20-06:00,21

    """
  log = """
    time,action
    2027-03-14T01:59:40-07:00,open
    2027-03-14T03:00:10.5-06:00,stop
    2027-03-14T09:00:20Z,close

    """
  report = """
    Lift open:  2027-03-14 01:59:40-07:00 to 2027-03-14 02:00:20-07:00
    Readings:   5, with a peak of 60 at 2027-03-14 01:59:50-07:00
    Speeds:     slow at 40, stop at 55, calm up to 30
    Times:      20s to react, a reading every 10s, a wait of 1m

    LATE STOP  2027-03-14 01:59:50-07:00
      The wind read 60, so the lift had to be stopped by 2027-03-14 02:00:10-07:00.
      That was done at 2027-03-14 02:00:10.5-07:00, 500ms late.
      Readings of 55 or more:
        2027-03-14 01:59:50-07:00     60  (line 3)
        2027-03-14 02:00:00-07:00     58  (line 4)

    Late slowdowns:    0
    Missed slowdowns:  0
    Late stops:        1
    Missed stops:      0
    Early restarts:    0
    Early speed-ups:   0
    Gaps in readings:  0

    """
  expect run_csv(gauge, log, limits()) == CommandResult { exit_code: 1, stdout: report }
}

test "a spreadsheet's export is read, and its NaN is a missing reading" with scenarios {
  gauge = """
    Direction,Speed,Time
    NW,10,2027-01-05 09:00:00
    NW,60,2027-01-05 09:00:10
    NW,20,2027-01-05 09:00:20
    NW,21,2027-01-05 09:00:30
    NW,NaN,2027-01-05 09:00:35
    NW,20,2027-01-05 09:00:40
    NW,21,2027-01-05 09:00:50
    NW,20,2027-01-05 09:01:00
    NW,21,2027-01-05 09:01:10
    NW,20,2027-01-05 09:01:20
    NW,21,2027-01-05 09:01:30

    """
  log = """
    Time,Action,Note
    2027-01-05 09:00:00,OPEN,
    2027-01-05 09:00:15,STOP,"gusts, tower 9"
    2027-01-05 09:01:25,RESTART,
    2027-01-05 09:01:30,CLOSE,

    """
  report = """
    Lift open:  2027-01-05 09:00:00 to 2027-01-05 09:01:30
    Readings:   10, with a peak of 60 at 2027-01-05 09:00:10
    Speeds:     slow at 40, stop at 55, calm up to 30
    Times:      20s to react, a reading every 10s, a wait of 1m

    GAP  2027-01-05 09:00:30
      No readings for 10s, until 2027-01-05 09:00:40. The wind in that time is unknown.

    EARLY RESTART  2027-01-05 09:01:25
      The lift had been stopped since 2027-01-05 09:00:15, and this reading called for a stop:
        2027-01-05 09:00:10     60  (line 3)
      The wind had been calm for 45s, which is 15s short of the wait.
      The wait last started over with the missing reading due at 2027-01-05 09:00:35.
      Readings up to the restart:
        2027-01-05 09:00:30     21  (line 5)
        2027-01-05 09:00:40     20  (line 7)
        2027-01-05 09:00:50     21  (line 8)
        2027-01-05 09:01:00     20  (line 9)
        2027-01-05 09:01:10     21  (line 10)
        2027-01-05 09:01:20     20  (line 11)

    Late slowdowns:    0
    Missed slowdowns:  0
    Late stops:        0
    Missed stops:      0
    Early restarts:    1
    Early speed-ups:   0
    Gaps in readings:  1

    """
  byte_order_mark = "\u{feff}"
  outcome =
    run_csv(byte_order_mark + gauge.replace("\n", "\r\n"), log.replace("\n", "\r\n"), limits())
  expect outcome == CommandResult { exit_code: 1, stdout: report }
}

test "a log with no close is refused" with scenarios {
  expect run_day("0:10 10:11", "0:open 10:stop", limits())
    == refused("log.csv:3: the last entry has to be \"close\", and no other may be")
}
