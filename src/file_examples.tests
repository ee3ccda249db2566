// The owner's examples of how the files are read or refused, run through the real main.
import server/scenarios
import ./fixtures { log_text, wind_text }
import ./runner { limits, refused, run_csv, run_on }

test "ditto marks don't hide a restart whose row leaves off its last cell" with scenarios {
  readings =
    "0:10 60:11 120:10 180:11 240:10 300:11 360:10 420:11 480:10 540:11 600:60 660:11 720:10 "
      + "780:11 840:10 900:11"
  log = """
    time,action,note,by
    2027-01-05 09:00:00,open,,JD
    2027-01-05 09:10:30,stop,wind,"
    2027-01-05 09:12:00,restart,"
    2027-01-05 09:15:00,close,,JD

    """
  options = limits(react: "60s", interval: "60s", wait: "300s")
  expect run_csv(wind_text(readings), log, options)
    == refused("log.csv:3: a quoted cell runs on past its line, and may be hiding a row")
}

test "ditto marks don't hide a reading that follows a lone CR" with scenarios {
  gauge = """
    time,speed,note
    2027-01-05 09:00:00,10,ice
    2027-01-05 09:01:00,11,ice
    2027-01-05 09:01:30,10,"\r2027-01-05 09:02:00,60,"
    2027-01-05 09:03:00,11,
    2027-01-05 09:04:00,10,

    """
  options = limits(react: "60s", interval: "120s", wait: "300s")
  expect run_csv(gauge, log_text("0:open 240:close"), options)
    == refused("wind.csv:4: a quoted cell runs on past its line, and may be hiding a row")
}

test "the refusal for mixing local times and offsets speaks of every file" with scenarios {
  files: List<(Text, Text)> = [
    ("top.csv", wind_text("0:10 60:11")),
    ("mid.csv", "time,speed\n2027-01-05T09:00:00-07:00,10\n"),
    ("log.csv", log_text("0:open 60:close")),
  ]
  names = each("top.csv log.csv --gauge mid.csv", "mid.csv log.csv")
  options = limits(react: "60s", interval: "60s", wait: "300s")
  expect run_on(files, "{names} {options}")
    == refused("mid.csv:2: either every time in every file has a UTC offset, or none does")
}
