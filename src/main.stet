// The command line, the messages and the exit codes.
import cli
import io
import ./header { InvalidHeader }
import ./labels { Plane }
import ./plan { Plan }
import ./recording
import ./reports

// Works out the position, time, color and depth of every plane in an interrupted microscope file.
type Command =
  | info(file: cli.File)   // describe the loops and the interruptions
  | label(file: cli.File)  // print each plane's label, as CSV

Command is cli.Cli

const exit_with_warnings: u8 = 1
const exit_failed: u8 = 2

fn main() -> u8 {
  command = cli.read<Command>("plane-sorter") catch e { return cli.report(e) }
  run(command) catch failure {
    match failure {
      InvalidHeader(reason) => complain(reason.message)
      io.Error(e) => complain(e.unquoted())
    }

    exit_failed
  }
}

fn run(command: Command) -> u8 {
  file = match command {
    :info(input) | :label(input) => io.open(input.path())
  }

  recorded = recording.load(file)
  planes = labels.label_planes(recorded.events, recorded.header.plan.total_steps())
  match command {
    :info(_) => for line in reports.overview(recorded, planes) { Console.print(line) }
    :label(_) => print_labels(recorded.header.plan, planes)
  }

  warnings = reports.warnings(recorded.damage, planes)
  for warning in warnings { complain(warning) }
  if warnings.is_empty() { 0 } else { exit_with_warnings }
}

fn print_labels(loops: Plan, planes: [Plane]) {
  io.with_stdout(add => {
    add(reports.label_columns)
    for number, plane in planes { add(reports.label_row(loops, number, plane)) }
  })
}

fn complain(message: Str) { io.print_error("plane-sorter: {message}") }
