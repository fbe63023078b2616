// lanes [OPTIONS] FLIGHTS
//
// Reads a day's flights, and prints the screening lanes and staff for each quarter hour.
import cli
import io
import system
import ./checkpoint { Checkpoint }
import ./comparison
import ./legacy
import ./report
import ./schedule { Schedule }

// Compares the lanes and staff that the old and new queue formulas call for through a day.
data Options {
  flights: cli.FileOrDash,  // CSV with the columns departure (HH:MM) and passengers
  checkpoint: Checkpoint,
}

Options is cli.Cli { flights as "FLIGHTS" }

fn report_error(exit_code: u8, message: Str) -> u8 {
  io.report(exit_code, "lanes: {system.unquoted_line(message)}")
}

fn main() -> u8 {
  options = cli.read<Options>("lanes") catch e { return cli.report(e) }
  input = io.reader_or_stdin(options.flights.path()).read_all() catch e {
    return report_error(2, "{e}")
  }

  // The columns that are used hold only ASCII, so the encoding of the others doesn't matter.
  schedule = Schedule.parse(input.utf8_lossy()) catch e { return report_error(1, "{e}") }
  periods = comparison.compare(options.checkpoint, legacy.arrivals(schedule))
  io.with_stdout(add => add(report.render(options.checkpoint, periods))) catch e {
    return report_error(3, "the output is incomplete: {e}")
  }

  0
}
