// These tests run the real main on a simulated machine.
import server/scenarios { CommandResult, run_command }
import ./fixtures { log_text }

fn with_files(log: Str, scene: fn()) {
  scenarios.run(main, autostart: false, files: [("log.csv", log)], scene)
}

fn refused(message: Str) -> CommandResult {
  CommandResult { exit_code: 2, stderr: "wind-hold: {message}\n" }
}

test "the lift's hours are printed" with scenarios {
  with_files(log_text("0:open 60:close"), () => {
    expect run_command("log.csv")
      == CommandResult { stdout: "Open from 2027-01-05 09:00:00 to 2027-01-05 09:01:00\n" }
  })
}

test "a file that can't be used is named, with its line" with scenarios {
  with_files(log_text("0:open 60:stop"), () => {
    expect run_command("log.csv")
      == refused("log.csv:3: the last entry has to be \"close\", and no other may be")
    expect run_command("nowhere.csv") == refused("nowhere.csv: no such file or folder")
  })
}
