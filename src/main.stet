// The command: reads a scenario, simulates its day and prints the report.
import cli
import io
import system
import ./network { Delay, Faults, Percent }
import ./report { format_report }
import ./scenario { Scenario }
import ./survey { Survey, Window }
import ./times { Time, day, format_length, format_time, parse_length, parse_time }

// Prints each road sign's advice through a day, beside the best route under full knowledge.
data Options {
  file: cli.FileOrDash,                        // the scenario, or - for standard input
  loss: Percent = 10,                          // how many messages are lost
  duplicates: Percent = 5,                     // how many messages are sent twice
  max_delay: Length = Length { seconds: 3 },   // the longest that a message takes
  seed: Int = 1,                               // chooses the network's faults
  from: TimeOfDay = TimeOfDay { time: 0 },     // when to start reading the signs
  until: TimeOfDay = TimeOfDay { time: day },  // when to stop
  step: Length = Length { seconds: 1 },        // the time between readings
  trips: Bool,                                 // list each driver's trip
} where from.time < until.time, "--from has to be before --until"

Options is cli.Cli {
  file as "SCENARIO",
  loss as "--loss PERCENT",
  duplicates as "--duplicates PERCENT",
  max_delay as "--max-delay LENGTH",
  from as "--from TIME",
  until as "--until TIME",
  step as "--every LENGTH"
}

data Length { seconds: Delay }

Length is Shown {
  fn text(self) -> Text { format_length(@seconds) }
}

Length is FromText {
  misfit = "expected a length from 1s to 24h, such as 1m30s"
  fn read(text: Str) -> Length? { Length { seconds: try Delay.of(try parse_length(text)) } }
}

data TimeOfDay { time: Time }

TimeOfDay is Shown {
  fn text(self) -> Text { format_time(@time) }
}

TimeOfDay is FromText {
  misfit = "expected a time such as 08:05 or 08:05:30"
  fn read(text: Str) -> TimeOfDay? { TimeOfDay { time: try parse_time(text) } }
}

data Failure { exit_code: u8, message: Text }

fn read_scenario(file: cli.FileOrDash) -> Scenario {
  bytes = io.reader_or_stdin(file.path()).read_all() catch e {
    fail Failure { exit_code: 2, message: "{e}" }
  }

  text = bytes.utf8() else fail Failure { exit_code: 2, message: "the scenario isn't UTF-8" }
  scenario.parse(text) catch mistake {
    place = if mistake.line is some(line) { "line {line}: " } else { "" }
    fail Failure { exit_code: 2, message: place + mistake.message }
  }
}

fn run(options: Options) {
  claim if succeeds { check_promises returned _ }

  today = read_scenario(options.file)
  faults = Faults {
    loss: options.loss,
    duplicates: options.duplicates,
    max_delay: options.max_delay.seconds,
    seed: options.seed,
  }

  window = Window { start: options.from.time, end: options.until.time, step: options.step.seconds }
  results = survey.run(today, faults, window, keeps_routes: options.trips)
  print(format_report(today, results, lists_trips: options.trips))
  check_promises(results)
}

// All output goes through here, so that losing any of it has the same exit code.
fn print(text: Str) {
  io.with_stdout(add => add(text)) catch e {
    fail Failure { exit_code: 3, message: "the output is incomplete: {e}" }
  }
}

fn check_promises(results: Survey) {
  if results.broken_promises() > 0 {
    fail Failure {
      exit_code: 1,
      message: "a sign was wrong after news had settled, which is a bug",
    }
  }
}

fn run_command_line() -> u8 {
  options = cli.read<Options>("detours", prints_help: false) catch e {
    if e.reason is not :help { return cli.report(e) }
    print(e.help.map(line => "{line}\n").join(""))
    return 0
  }

  run(options)
  0
}

fn main() -> u8 {
  run_command_line() catch failure {
    io.report(failure.exit_code, "detours: {system.unquoted_line(failure.message)}")
  }
}
