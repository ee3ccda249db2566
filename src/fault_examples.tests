// The owner's worked examples of faults that are easy to miss, run through the real main.
import server/scenarios { CommandResult, run_command, write_file }
import ./fixtures { log_text, wind_text }
import ./main

const limits = "--slow 40 --stop 55 --calm 30 --react 60s --wait 300s"

// `place` is the file and the line that the refusal names.
fn expect_cell_to_run_on(gauge: Str, log: Str, options: Str, place: Str) {
  scenarios.run(main.main, autostart: false, () => {
    write_file("wind.csv", gauge)
    write_file("log.csv", log)
    expect run_command("wind.csv log.csv {limits} {options}") == CommandResult {
      exit_code: 2,
      stderr: "wind-hold: {place}: a quoted cell runs on past its line, and may be hiding a row\n",
    }
  })
}

test "ditto marks don't hide a restart whose row leaves off its last cell" with scenarios {
  wind = "0:10 60:11 120:10 180:11 240:10 300:11 360:10 420:11 480:10 540:11 600:60 660:11 720:10 "
    + "780:11 840:10 900:11"
  log = """
    time,action,note,by
    2027-01-05 09:00:00,open,,JD
    2027-01-05 09:10:30,stop,wind,"
    2027-01-05 09:12:00,restart,"
    2027-01-05 09:15:00,close,,JD

    """
  expect_cell_to_run_on(wind_text(wind), log, "--interval 60s", "log.csv:3")
}

test "ditto marks don't hide a reading that follows a lone CR" with scenarios {
  gauge = """
    time,speed,note
    2027-01-05 09:00:00,10,ice
    2027-01-05 09:01:00,11,ice
    2027-01-05 09:01:30,10,"\r2027-01-05 09:02:00,60,"
    2027-01-05 09:03:00,11,
    2027-01-05 09:04:00,10,

    """
  expect_cell_to_run_on(gauge, log_text("0:open 240:close"), "--interval 120s", "wind.csv:4")
}

test "the refusal for mixing local times and offsets speaks of every file" with scenarios {
  scenarios.run(main.main, autostart: false, () => {
    write_file("top.csv", wind_text("0:10 60:11"))
    write_file("mid.csv", "time,speed\n2027-01-05T09:00:00-07:00,10\n")
    write_file("log.csv", log_text("0:open 60:close"))
    files = each("top.csv log.csv --gauge mid.csv", "mid.csv log.csv")
    expect run_command("{files} {limits} --interval 60s") == CommandResult {
      exit_code: 2,
      stderr: "wind-hold: mid.csv:2: "
        + "either every time in every file has a UTC offset, or none does\n",
    }
  })
}
