import ./fixtures { day }

fn report_on(readings: Str, entries: Str, lists_all_readings: Bool = false) -> Text {
  today = day(readings, entries)
  render(today, today.findings(), lists_all_readings)
}

test "lengths of time leave out their zeros" {
  expect [0s, 90s, 10m, 1h, 70m, 3605s, 500ms].map(duration => length(duration))
    == ["0s", "1m30s", "10m", "1h", "1h10m", "1h5s", "500ms"]
}

test "a late slowdown gives its deadline and its readings" {
  expect report_on("10:42.5 20:12 30:41 40:5", "0:open 35:slow 40:close").contains("""
    LATE SLOWDOWN  2027-01-05 09:00:10
      The wind read 42.5, so the lift had to be slowed or stopped by 2027-01-05 09:00:30.
      That was done at 2027-01-05 09:00:35, 5s late.
      Readings of 40 or more:
        2027-01-05 09:00:10   42.5  (line 2)
        2027-01-05 09:00:30     41  (line 4)
    """)
}

test "a missed stop says how long the lift ran on" {
  expect report_on("10:60", "0:open 15:slow 600:close").contains("""
    MISSED STOP  2027-01-05 09:00:10
      The wind read 60, so the lift had to be stopped by 2027-01-05 09:00:30.
      There was no response. It wasn't stopped until 2027-01-05 09:10:00.
      Readings of 55 or more:
        2027-01-05 09:00:10     60  (line 2)
    """)
}

test "a long list of readings keeps its ends and its peak, unless all are asked for" {
  readings = "1:60 2:60 3:60 4:60 5:60 6:60 7:99 8:60 9:60 10:60 11:60 12:60 13:60 14:60"
  expect report_on(readings, "0:open 30:close").contains("""
    (line 5)
        ... 2 more (see --all-readings)
        2027-01-05 09:00:07     99  (line 8)
        ... 3 more (see --all-readings)
        2027-01-05 09:00:11     60  (line 12)
    """)
  expect report_on(readings, "0:open 30:close", lists_all_readings: true).count("(line ") == 14
}

test "an early restart shows the gust that started the wait over" {
  expect report_on("10:60 20:5 30:33 40:5 50:6 60:7", "0:open 15:stop 55:restart 60:close")
    .contains("""
      EARLY RESTART  2027-01-05 09:00:55
        The lift had been stopped since 2027-01-05 09:00:15, and this reading called for a stop:
          2027-01-05 09:00:10     60  (line 2)
        The wind had been calm for 15s, which is 45s short of the wait.
        The wait last started over with the gust at 2027-01-05 09:00:30.
        Readings up to the restart:
          2027-01-05 09:00:30     33  (line 4)
          2027-01-05 09:00:40      5  (line 5)
          2027-01-05 09:00:50      6  (line 6)

      """)
}

test "a restart with a dead gauge shows the last reading that it gave" {
  expect report_on("10:60 20:35", "0:open 15:stop 500:restart 600:close").contains("""
      None of the 1m wait had been served.
      The wait last started over with the missing reading due at 2027-01-05 09:00:30.
      Readings up to the restart:
        2027-01-05 09:00:20     35  (line 3)

    """)
}

test "an early opening isn't said to follow a stop" {
  expect report_on("-5:60 5:5", "0:open 10:close").contains("The lift was opening for the day, and")
}

test "a gap points out a restart that no reading backs up" {
  entries = "0:open 3:stop 5:restart 100:stop 200:slow 210:restart 400:stop 505:restart 510:close"
  expect report_on("-20:5 10:5 500:5 510:5", entries).contains("""
    GAP  2027-01-05 08:59:40
      No readings for 30s, until 2027-01-05 09:00:10. The wind in that time is unknown.
      The lift was restarted during this gap, at 2027-01-05 09:00:05.

    GAP  2027-01-05 09:00:10
      No readings for 8m10s, until 2027-01-05 09:08:20. The wind in that time is unknown.
      The lift was restarted during this gap, at 2027-01-05 09:03:20.

    Late slowdowns
    """)
}

test "with several gauges, the heading has a line for each, and a reading names its gauge" {
  report = report_on("10:5 20:42 | | 10:44 20:41", "0:open 35:slow 40:close")
  expect report.contains("""
    Readings:   2 in top.csv, with a peak of 42 at 2027-01-05 09:00:20
    Readings:   none in mid.csv
    Readings:   2 in base.csv, with a peak of 44 at 2027-01-05 09:00:10
    """)
  expect report.contains("""
      Readings of 40 or more:
        2027-01-05 09:00:10     44  (base.csv line 2)
        2027-01-05 09:00:20     42  (top.csv line 3)
        2027-01-05 09:00:20     41  (base.csv line 3)
    """)
}

test "with several gauges, a gap's title names its gauge" {
  expect report_on("0:5 10:5 20:5 | 0:5 20:5", "0:open 20:close")
    .contains("\nGAP  2027-01-05 09:00:00  mid.csv\n  No readings for 20s, until")
}

test "a speed-up lists only the spell's readings, from all those of the latest time before it" {
  readings = "10:45 20:46 30:5 | 15:41 20:42 30:43 40:44 | 20:5 24:5 35:47"
  expect report_on(readings, "0:open 12:slow 25:restart 40:close").contains("""
      Readings of 40 or more:
        2027-01-05 09:00:20     46  (top.csv line 3)
        2027-01-05 09:00:20     42  (mid.csv line 3)
        2027-01-05 09:00:30     43  (mid.csv line 4)
        2027-01-05 09:00:35     47  (base.csv line 4)

    """)
}

test "an early restart shows the last stop-speed reading, and the shortest calm of any gauge" {
  readings = "10:70 20:5 30:5 | 10:60 20:5 30:5 | 15:6 25:7"
  expect report_on(readings, "0:open 15:stop 30:restart 30:close").contains("""
        2027-01-05 09:00:10     60  (mid.csv line 2)
      The shortest calm was in top.csv.
      The wind had been calm for 10s, which is 50s short of the wait.
      The wait last started over with the gust at 2027-01-05 09:00:10.
    """)
}

test "a gauge's wait can't start before its first reading, even if a blank came before that" {
  expect report_on("10:60 20:5 30:5 | 15: 25:7", "0:open 15:stop 30:restart 30:close").contains("""
      The shortest calm was in mid.csv.
      The wind had been calm for 5s, which is 55s short of the wait.
      The wait couldn't start before that gauge's first reading.
      Readings up to the restart:
        2027-01-05 09:00:25      7  (mid.csv line 3)

    """)
}

test "a gauge with no reading yet has no list of readings" {
  expect report_on("10:60 20:5 30:5 | 31:7", "0:open 15:stop 30:restart 31:close").contains("""
      None of the 1m wait had been served.
      The wait couldn't start before that gauge's first reading.

    Late slowdowns
    """)
}

fn report_with_stuck(readings: Str, entries: Str) -> Text {
  today = day(readings, entries, stuck_after: 30s)
  render(today, today.findings(), lists_all_readings: false)
}

test "only the gap that holds the stuck readings says so" {
  expect report_with_stuck("20:5 60:5 70:6 90:7", "0:open 90:close").contains("""
    GAP  2027-01-05 09:00:00
      No readings for 20s, until 2027-01-05 09:00:20. The wind in that time is unknown.

    GAP  2027-01-05 09:00:20
      No readings for 50s, until 2027-01-05 09:01:10. The wind in that time is unknown.
      The gauge was stuck at 5 until 2027-01-05 09:01:00.

    GAP  2027-01-05 09:01:10
      No readings for 20s, until 2027-01-05 09:01:30. The wind in that time is unknown.

    Late slowdowns
    """)
}

test "a run that outlasts the closing is named only if it was stuck by then" {
  expect report_with_stuck("0:5 10:5 60:5", "0:open 10:close").contains("""
      No readings for 10s, until 2027-01-05 09:00:10. The wind in that time is unknown.
      The gauge was stuck at 5 until 2027-01-05 09:01:00.
    """)
  expect report_with_stuck("0:5 21:5 60:5", "0:open 20:close").contains("is unknown.\n\nLate")
}

test "a gauge that's stuck at the stop speed calls for a stop by all of its readings" {
  readings = "0:5 10:60 20:60 100:60 110:60 120:60"
  report = report_with_stuck(readings, "0:open 105:stop 115:restart 120:close")
  expect report.contains("""
      Readings of 55 or more:
        2027-01-05 09:00:10     60  (line 3)
        2027-01-05 09:00:20     60  (line 4)

    GAP  2027-01-05 09:00:10
      No readings for 1m50s, until 2027-01-05 09:02:00. The wind in that time is unknown.
      The gauge was stuck at 60 until 2027-01-05 09:02:00.
      The lift was restarted during this gap, at 2027-01-05 09:01:55.

    EARLY RESTART  2027-01-05 09:01:55
      The lift had been stopped since 2027-01-05 09:01:45, and this reading called for a stop:
        2027-01-05 09:01:50     60  (line 6)
    """)
  expect report_with_stuck(readings, "0:open 15:stop 115:restart 120:close")
    .contains("EARLY RESTART")
}
