// The command line, the files and the exit codes. The other modules only compute.
import cli
import io
import system
import ./lift
import ./rows

// Replays a chairlift's wind readings against its operator log.
data Options {
  log: cli.File,  // the operator's CSV file, with the columns time and action
}

Options is cli.Cli { log as "LOG" }

fn load<T: Owned>(file: cli.File, parse: fn(Str) -> T fails rows.Invalid) -> T {
  text = io.read_text(file.path()) catch e { fail Refusal { message: e.unquoted() } }
  parse(text) catch e {
    fail Refusal { message: "{file.text()}:{e.line}: {e.message}" }
  }
}

// An input that can't be used.
type Refusal { message: Text }

fn run(options: Options) -> u8 {
  log = load(options.log, text => lift.parse(text))
  Console.print("Open from {log.zone.format(log.opened())} to {log.zone.format(log.closed)}")
  0
}

fn main() -> u8 {
  options = cli.read<Options>("wind-hold", reject_repeats: true) catch e { return cli.report(e) }
  run(options) catch refusal {
    io.report(2, "wind-hold: {system.unquoted_line(refusal.message)}")
  }
}
