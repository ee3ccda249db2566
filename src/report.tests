import ./fixtures { day }

fn report_on(readings: Str, entries: Str, lists_all_readings: Bool = false) -> Text {
  today = day(readings, entries)
  render(today, today.findings(), lists_all_readings)
}

test "lengths of time leave out their zeros" {
  expect [0s, 90s, 10m, 1h, 70m, 3605s, 500ms].map(duration => length(duration))
    == ["0s", "1m30s", "10m", "1h", "1h10m", "1h5s", "500ms"]
}

test "a late slowdown gives its deadline and its readings" {
  expect report_on("10:42.5 20:12 30:41 40:5", "0:open 35:slow 40:close").contains("""
    LATE SLOWDOWN  2027-01-05 09:00:10
      The wind read 42.5, so the lift had to be slowed or stopped by 2027-01-05 09:00:30.
      That was done at 2027-01-05 09:00:35, 5s late.
      Readings of 40 or more:
        2027-01-05 09:00:10   42.5  (line 2)
        2027-01-05 09:00:30     41  (line 4)
    """)
}

test "a missed stop says how long the lift ran on" {
  expect report_on("10:60", "0:open 15:slow 600:close").contains("""
    MISSED STOP  2027-01-05 09:00:10
      The wind read 60, so the lift had to be stopped by 2027-01-05 09:00:30.
      There was no response. It wasn't stopped until 2027-01-05 09:10:00.
      Readings of 55 or more:
        2027-01-05 09:00:10     60  (line 2)
    """)
}

test "a long list of readings keeps its ends and its peak, unless all are asked for" {
  readings = "1:60 2:60 3:60 4:60 5:60 6:60 7:99 8:60 9:60 10:60 11:60 12:60 13:60 14:60"
  expect report_on(readings, "0:open 30:close").contains("""
    (line 5)
        ... 2 more (see --all-readings)
        2027-01-05 09:00:07     99  (line 8)
        ... 3 more (see --all-readings)
        2027-01-05 09:00:11     60  (line 12)
    """)
  expect report_on(readings, "0:open 30:close", lists_all_readings: true).count("(line ") == 14
}
