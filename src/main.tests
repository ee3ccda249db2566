// These tests run the real main on a simulated machine.
import server/scenarios { CommandResult, run_command, write_file }
import ./fixtures { wind_text }
import ./random_days { Limits, random_day }
import ./runner { limits, refused, with_day, with_files }

test "a quiet day exits with 0" with scenarios {
  with_day("0:5 10:7.5 20:6", "0:open 20:close", () => {
    expect run_command("wind.csv log.csv {limits()}") == CommandResult {
      stdout: """
        Lift open:  2027-01-05 09:00:00 to 2027-01-05 09:00:20
        Readings:   3, with a peak of 7.5 at 2027-01-05 09:00:10
        Speeds:     slow at 40, stop at 55, calm up to 30
        Times:      20s to react, a reading every 10s, a wait of 1m

        Late slowdowns:    0
        Missed slowdowns:  0
        Late stops:        0
        Missed stops:      0
        Early restarts:    0
        Early speed-ups:   0
        Gaps in readings:  0

        """,
    }
  })
}

test "a dead gauge doesn't pass for a quiet day" with scenarios {
  with_day("", "0:open 25200:close", () => {
    outcome = run_command("wind.csv log.csv {limits()}")
    expect outcome.exit_code == 1
    expect outcome.stdout.contains("GAP  2027-01-05 09:00:00\n  No readings for 7h, until")
  })
}

test "with --stuck, a frozen gauge doesn't pass for a quiet day" with scenarios {
  with_day("0:5 10:0 20:0 30:0", "0:open 30:close", () => {
    expect run_command("wind.csv log.csv {limits()}").exit_code == 0

    outcome = run_command("wind.csv log.csv {limits()} --stuck 10.000001s")
    expect outcome.exit_code == 1
    expect outcome.stdout.contains("Readings:   2, with")
    expect outcome.stdout.contains("GAP  2027-01-05 09:00:10\n  No readings for 20s, until")
  })
}

test "a file that can't be used is named, with its line" with scenarios {
  with_day("0:5", "0:open 60:stop", () => {
    expect run_command("wind.csv log.csv {limits()}")
      == refused("log.csv:3: the last entry has to be \"close\", and no other may be")
    expect run_command("wind.csv nowhere.csv {limits()}")
      == refused("nowhere.csv: no such file or folder")
    expect run_command("log.csv wind.csv {limits()}")
      == refused("wind.csv:1: the header has no \"action\" column")
  })
}

table Damage      | from: Str | to: Str {
  unknown_value   | ","       | ",?"
  negative_value  | ","       | ",-1"
  extra_cell      | ","       | ",,"
  missing_cell    | ","       | ""
  unclosed_quote  | ","       | ",\""
  unreadable_time | "-"       | "/"
}

test "one bad row anywhere in any file is refused, with its line" (
  seed: u64,
  day_limits: Limits,
  damage: Damage,
  position: u8,
) with scenarios {
  files = random_day(seed, day_limits, gauge_count: 2).files()
  (name, text) = files[each(0..3)]
  var lines = text.lines().map(line => copy line)
  if lines.size == 1 { return }

  index = 1 + position % (lines.size - 1)
  lines[index] = lines[index].replace(damage.from, damage.to)
  with_files(files, () => {
    write_file(name, lines.join("\n"))
    outcome = run_command("wind.csv log.csv --gauge tower1.csv {limits()}")
    expect outcome.exit_code == 2 and outcome.stdout == ""
    expect outcome.stderr.starts_with("wind-hold: {name}:{index + 1}: ")
  })
}

test "ditto marks in a column of notes don't hide an early restart" with scenarios {
  with_day("0:5 10:60 20:5 30:5 40:5", "", () => {
    write_file(
      "log.csv",
      """
        time,action,note
        2027-01-05 09:00:00,open,
        2027-01-05 09:00:12,slow,wind
        2027-01-05 09:00:15,stop,"
        2027-01-05 09:00:30,restart,"
        2027-01-05 09:00:40,close,
        """,
    )
    expect run_command("wind.csv log.csv {limits()}")
      == refused("log.csv:4: a quoted cell runs on past its line, and may be hiding a row")
  })
}

test "a file that isn't text, or has two speed columns, is refused" with scenarios {
  with_day("0:5", "0:open 5:close", () => {
    write_file("wind.csv", concat(["time,speed,note\n2027-01-05 09:00:00,5,", [u8(0xff)]]))
    expect run_command("wind.csv log.csv {limits()}") == refused("wind.csv: it isn't UTF-8 text")

    write_file("wind.csv", "time,speed,{each("speed", " Speed")}\n2027-01-05 09:00:00,5,70\n")
    expect run_command("wind.csv log.csv {limits()}")
      == refused("wind.csv:1: two columns have the same name")
  })
}

test "a gauge that's named twice is refused" with scenarios {
  with_day("0:5", "0:open 5:close", () => {
    write_file("mid.csv", wind_text("0:5"))
    again = each("wind.csv", "mid.csv")
    expect run_command("wind.csv log.csv --gauge mid.csv --gauge {again} {limits()}")
      == refused("{again}: this gauge is named twice")
  })
}

test "a gauge's name is its file as typed, and WIND is first wherever it stands" with scenarios {
  with_day("", "0:open 5:close", () => {
    expect run_command("--gauge ./wind.csv wind.csv log.csv {limits()}").stdout
      .contains("Readings:   none in wind.csv\nReadings:   none in ./wind.csv\n")
  })
}

test "another gauge's file is refused as the first one's would be" with scenarios {
  with_day("0:5", "0:open 5:close", () => {
    command = "wind.csv log.csv --gauge mid.csv {limits()}"
    expect run_command(command) == refused("mid.csv: no such file or folder")

    write_file("mid.csv", "time,speed\n2027-01-05T09:00:00Z,5\n")
    expect run_command(command)
      == refused("mid.csv:2: either every time in every file has a UTC offset, or none does")
  })
}

test "limits that contradict each other or make no sense are refused" with scenarios {
  (good, bad, message) = each(
    ("--slow 40", "--slow 56", "--slow is above --stop"),
    ("--calm 30", "--calm 55", "--calm has to be below --stop"),
    ("--calm 30", "--calm -1", "can't be negative"),
    ("--calm 30", "--calm nan", "--calm"),
    ("--react 20s", "--react=-20s", "--react has to be a length of time"),
    ("--interval 10s", "--interval 0s", "has to be longer than 0s"),
    ("--wait 1m", "--wait 15", "--wait"),
    ("--wait 1m", "", "--wait"),
    ("--wait 1m", "--wait 1m --wait 1s", "--wait"),
    ("--wait 1m", "--wait 1m --stuck 10s", "--stuck has to be longer than --interval"),
    ("--wait 1m", "--wait 1m --stuck 0s", "--stuck has to be longer than --interval"),
    ("--wait 1m", "--wait 1m --stuck=-1m", "--stuck"),
    ("--wait 1m", "--wait 1m --stuck 60", "--stuck"),
  )
  options = limits(wait: "1m").replace(good, bad)
  with_day("0:5", "0:open 5:close", () => {
    outcome = run_command("wind.csv log.csv {options}")
    expect outcome.exit_code == 2 and outcome.stdout == ""
    expect outcome.stderr.contains(message)
  })
}
