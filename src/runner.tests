// Runs the real main on a simulated machine. Readings and entries are written as in fixtures.tests.
import server/scenarios { CommandResult, run_command, write_file }
import ./fixtures { log_text, wind_text }
import ./main

// Returns the options that every command line needs.
pub fn limits(react: Str = "20s", interval: Str = "10s", wait: Str = "60s") -> Text {
  "--slow 40 --stop 55 --calm 30 --react {react} --interval {interval} --wait {wait}"
}

// `files` has each file's name and text.
pub fn with_files(files: [(Text, Text)], scene: fn()) {
  scenarios.run(main.main, autostart: false, () => {
    for (name, text) in files { write_file(name, text) }
    scene()
  })
}

// The scene starts with the readings in wind.csv, and the entries in log.csv.
pub fn with_day(readings: Str, entries: Str, scene: fn()) {
  with_files([("wind.csv", wind_text(readings)), ("log.csv", log_text(entries))], scene)
}

pub fn run_on(files: [(Text, Text)], command_line: Str) -> CommandResult {
  var outcome: CommandResult? = none
  with_files(files, () => { outcome = run_command(command_line) })
  outcome else panic("the scene has run")
}

// `gauges` has each gauge's name and readings, and the first is WIND.
pub fn run_gauges(gauges: [(Str, Str)], entries: Str, options: Str) -> CommandResult {
  var files: List<(Text, Text)> = [("log.csv", log_text(entries))]
  for (name, readings) in gauges { files.push((name, wind_text(readings))) }
  others = gauges[1..].map(((name, _)) => "--gauge {name}").join(" ")
  run_on(files, "{gauges[0].0} log.csv {others} {options}")
}

pub fn run_day(readings: Str, entries: Str, options: Str) -> CommandResult {
  run_gauges([("wind.csv", readings)], entries, options)
}

// Takes the files' own text, for what the short forms can't write.
pub fn run_csv(gauge: Str, log: Str, options: Str) -> CommandResult {
  run_on([("wind.csv", gauge), ("log.csv", log)], "wind.csv log.csv {options}")
}

pub fn refused(message: Str) -> CommandResult {
  CommandResult { exit_code: 2, stderr: "wind-hold: {message}\n" }
}
