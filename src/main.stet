// The command line, the files and the exit codes. The other modules only compute.
import cli
import io
import system
import ./lift
import ./policy { Length, Policy }
import ./replay { Day }
import ./report
import ./rows
import ./wind { Interval, Speed }

// Replays a chairlift's wind readings against its operator log.
data Options {
  wind: cli.File,      // the anemometer's CSV file, with the columns time and speed
  log: cli.File,       // the operator's CSV file, with the columns time and action
  slow: Speed,         // wind at or above this calls for a slowdown
  stop: Speed,         // wind at or above this calls for a stop
  calm: Speed,         // wind at or below this is calm
  react: Length,       // the time allowed to respond, such as 60s
  interval: Interval,  // the longest expected time between readings, such as 10s
  wait: Length,        // the unbroken calm required before a restart, such as 15m
  all_readings: Bool,  // don't shorten long lists of readings
} where slow <= stop, "--slow is above --stop", calm < stop, "--calm has to be below --stop"

Options is cli.Cli {
  wind as "WIND",
  log as "LOG",
  slow as "--slow SPEED",
  stop as "--stop SPEED",
  calm as "--calm SPEED",
  react as "--react TIME",
  interval as "--interval TIME",
  wait as "--wait TIME"
}

fn load<T: Owned>(file: cli.File, parse: fn(Str) -> T fails rows.Invalid) -> T {
  text = io.read_text(file.path()) catch e { fail Refusal { message: e.unquoted() } }
  parse(text) catch e {
    fail Refusal { message: "{file.text()}:{e.line}: {e.message}" }
  }
}

// An input that can't be used.
type Refusal { message: Text }

fn load_day(options: Options) -> Day {
  log = load(options.log, text => lift.parse(text))
  Day {
    wind: load(options.wind, text => wind.parse(text, log.zone)),
    log,
    policy: Policy {
      slow: options.slow,
      stop: options.stop,
      calm: options.calm,
      react: options.react,
      interval: options.interval,
      wait: options.wait,
    },
  }
}

fn main() -> u8 {
  options = cli.read<Options>("wind-hold", reject_repeats: true) catch e { return cli.report(e) }
  day = load_day(options) catch refusal {
    return io.report(2, "wind-hold: {system.unquoted_line(refusal.message)}")
  }

  findings = day.findings()
  io.with_stdout(add => add(report.render(day, findings, options.all_readings))) catch e {
    return io.report(3, "wind-hold: the report is incomplete: {e}")
  }

  if findings.is_empty() { 0 } else { 1 }
}
