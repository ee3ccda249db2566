// The command line, the files and the exit codes. The other modules only compute.
import cli
import io
import system
import ./lift
import ./policy { Policy }
import ./replay { Day }
import ./report
import ./rows
import ./wind { Interval }

// Replays a chairlift's wind readings against its operator log.
data Options {
  wind: cli.File,      // the anemometer's CSV file, with the columns time and speed
  log: cli.File,       // the operator's CSV file, with the columns time and action
  interval: Interval,  // the longest expected time between readings, such as 10s
}

Options is cli.Cli { wind as "WIND", log as "LOG", interval as "--interval TIME" }

fn load<T: Owned>(file: cli.File, parse: fn(Str) -> T fails rows.Invalid) -> T {
  text = io.read_text(file.path()) catch e { fail Refusal { message: e.unquoted() } }
  parse(text) catch e {
    fail Refusal { message: "{file.text()}:{e.line}: {e.message}" }
  }
}

// An input that can't be used.
type Refusal { message: Text }

fn load_day(options: Options) -> Day {
  log = load(options.log, text => lift.parse(text))
  Day {
    wind: load(options.wind, text => wind.parse(text, log.zone)),
    log,
    policy: Policy { interval: options.interval },
  }
}

fn main() -> u8 {
  options = cli.read<Options>("wind-hold", reject_repeats: true) catch e { return cli.report(e) }
  day = load_day(options) catch refusal {
    return io.report(2, "wind-hold: {system.unquoted_line(refusal.message)}")
  }

  findings = day.findings()
  io.with_stdout(add => add(report.render(day, findings))) catch e {
    return io.report(3, "wind-hold: the report is incomplete: {e}")
  }

  if findings.is_empty() { 0 } else { 1 }
}
