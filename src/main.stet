// The command line, the files and the exit codes. The other modules only compute.
import cli
import io
import system
import ./gauges { Gauge, Gauges }
import ./lift
import ./policy { Length, Policy }
import ./replay { Day }
import ./report
import ./rows
import ./wind { Interval, Speed }

// Replays a chairlift's wind readings against its operator log.
data Options {
  wind: cli.File,               // the anemometer's CSV file, with the columns time and speed
  log: cli.File,                // the operator's CSV file, with the columns time and action
  more_gauges: List<cli.File>,  // another gauge's file, in WIND's format
  slow: Speed,                  // wind at or above this calls for a slowdown
  stop: Speed,                  // wind at or above this calls for a stop
  calm: Speed,                  // wind at or below this is calm
  react: Length,                // the time allowed to respond, such as 60s
  interval: Interval,           // the longest expected time between readings, such as 10s
  wait: Length,                 // the unbroken calm required before a restart, such as 15m
  stuck_after: Duration?,       // a gauge that reads one speed for longer than this is stuck
  all_readings: Bool,           // don't shorten long lists of readings
}
  where slow <= stop, "--slow is above --stop",
    calm < stop, "--calm has to be below --stop",
    (stuck_after is not some(given) or given > interval), "--stuck has to be longer than --interval"

Options is cli.Cli {
  wind as "WIND",
  log as "LOG",
  more_gauges as "--gauge FILE",
  slow as "--slow SPEED",
  stop as "--stop SPEED",
  calm as "--calm SPEED",
  react as "--react TIME",
  interval as "--interval TIME",
  wait as "--wait TIME",
  stuck_after as "--stuck TIME"
}

fn load<T: Owned>(file: cli.File, parse: fn(Str) -> T fails rows.Invalid) -> T {
  text = io.read_text(file.path()) catch e { fail Refusal { message: e.unquoted() } }
  parse(text) catch e {
    fail Refusal { message: "{file.text()}:{e.line}: {e.message}" }
  }
}

// An input that can't be used.
type Refusal { message: Text }

fn load_gauge(file: cli.File, zone: rows.Zone, stuck_after: Duration?) -> Gauge {
  claim if fails { io.read_text failed _ or wind.parse failed _ }

  // The gauge comes from what the parser made of the file, so its refusal isn't passed over.
  claim if succeeds {
    result.name == file.text() and any io.read_text(path, _) returned text {
      path == file.path() and any wind.parse(parsed, given) returned readings {
        parsed == text
          and given == zone
          and identical(result, Gauge(file.text(), readings, stuck_after))
      }
    }
  }

  Gauge(file.text(), load(file, text => wind.parse(text, zone)), stuck_after)
}

fn load_gauges(files: [cli.File], zone: rows.Zone, stuck_after: Duration?) -> Gauges {
  claim if fails { load_gauge failed _ or repeats_a_name(files) }
  claim if repeats_a_name(files) { fails }

  // There's a gauge for each file, in the same order.
  claim if succeeds {
    result.all.size == files.size and every g in 0..files.size {
      any load_gauge(file, given_zone, given_stuck_after) returned gauge {
        identical(file, files[g])
          and given_zone == zone
          and given_stuck_after == stuck_after
          and identical(gauge, result.all[g])
      }
    }
  }

  var all = List<Gauge>()
  for file in files {
    if all.any(gauge => gauge.name == file.text()) {
      fail Refusal { message: "{file.text()}: this gauge is named twice" }
    }

    all.push(load_gauge(file, zone, stuck_after))
  }

  Gauges(all)
}

spec fn repeats_a_name(files: [cli.File]) -> Bool {
  any j in 0..files.size {
    any i in 0..j { files[i].text() == files[j].text() }
  }
}

fn load_day(options: Options) -> Day {
  // Each limit is the option of the same name.
  claim if succeeds {
    result.policy.slow == options.slow
      and result.policy.stop == options.stop
      and result.policy.calm == options.calm
      and result.policy.react == options.react
      and result.policy.interval == options.interval
      and result.policy.wait == options.wait
  }

  // Files that can be read and parsed are never refused, unless a gauge is named twice.
  claim if fails {
    io.read_text failed _ or lift.parse failed _ or load_gauges failed _
  }

  // The day is what the parsers made of the files, so no refusal is passed over.
  claim if succeeds {
    any io.read_text(path, _) returned text {
      path == options.log.path()
        and any lift.parse(parsed) returned log { parsed == text and identical(log, result.log) }
    }
  }

  claim if succeeds {
    any load_gauges(files, zone, stuck_after) returned loaded {
      identical(files, [options.wind] + options.more_gauges)
        and zone == result.log.zone
        and stuck_after == options.stuck_after
        and identical(loaded, result.gauges)
    }
  }

  log = load(options.log, text => lift.parse(text))
  Day {
    gauges: load_gauges([options.wind] + options.more_gauges, log.zone, options.stuck_after),
    log,
    policy: Policy {
      slow: options.slow,
      stop: options.stop,
      calm: options.calm,
      react: options.react,
      interval: options.interval,
      wait: options.wait,
    },
  }
}

fn main() -> u8 {
  // The day that's judged is the one that the command line names.
  claim cli.read failed _ or load_day called
  claim before load_day(given) {
    any cli.read<Options>(_, _, _, _, _) returned options { identical(given, options) }
  }

  // The whole report is printed, and the exit code is 0 only if it has no findings.
  claim every load_day(options) returned day {
    if io.with_stdout failed _ {
      result == 3
    } else {
      result == (if day.findings().is_empty() { 0 } else { 1 })
        and io.printed() == report.render(day, day.findings(), options.all_readings).bytes
    }
  }

  // A file that's refused never gets a report.
  claim if load_day failed _ { result == 2 and io.with_stdout never called }

  options = cli.read<Options>("wind-hold", reject_repeats: true) catch e { return cli.report(e) }
  day = load_day(options) catch refusal {
    return io.report(2, "wind-hold: {system.unquoted_line(refusal.message)}")
  }

  findings = day.findings()
  io.with_stdout(add => add(report.render(day, findings, options.all_readings))) catch e {
    return io.report(3, "wind-hold: the report is incomplete: {e}")
  }

  if findings.is_empty() { 0 } else { 1 }
}
