// lanes [OPTIONS] FLIGHTS
//
// Reads a day's flights, and prints the screening lanes and staff for each quarter hour.
import cli
import io
import system
import ./call_in { ShiftLimit }
import ./checkpoint { Checkpoint }
import ./comparison
import ./coverage
import ./legacy
import ./report
import ./roster
import ./schedule { Schedule }

// Compares the lanes and staff that the old and new queue formulas call for through a day.
data Options {
  flights: cli.FileOrDash,     // CSV with the columns departure (HH:MM) and passengers
  roster: cli.FileOrDash?,     // check these shifts: CSV with the columns start, end and staff
  longest_shift: ShiftLimit?,  // with --roster, the longest shift to call in (1h or more)
  checkpoint: Checkpoint,
} where longest_shift is none or roster is not none, "--longest-shift needs --roster"

Options is cli.Cli { flights as "FLIGHTS" }

fn report_error(exit_code: u8, message: Str) -> u8 {
  io.report(exit_code, "lanes: {system.unquoted_line(message)}")
}

// The columns that are used hold only ASCII, so the encoding of the others doesn't matter.
fn read_text(file: cli.FileOrDash) -> Text {
  io.reader_or_stdin(file.path()).read_all().utf8_lossy()
}

// The library prints every place of a decimal, and can't tell that a file is only read.
fn reword_help(line: Str) -> Text {
  target = Checkpoint {}.target.text()
  line
    .replace(target, target.without_trailing_zeros())
    .replace("standard input or output", "standard input")
}

fn main() -> u8 {
  options = cli.read<Options>("lanes", reject_repeats: true, prints_help: false) catch e {
    if e.reason is not :help { return cli.report(e) }
    for line in e.help { Console.print(reword_help("{line}")) }
    return 0
  }

  if options.roster is some(file) and file.path() is none and options.flights.path() is none {
    return report_error(2, "the flights and the roster can't both be standard input")
  }

  flights = read_text(options.flights) catch e { return report_error(2, "{e}") }
  schedule = Schedule.parse(flights) catch e { return report_error(1, "{e}") }
  arrivals = legacy.arrivals(schedule)
  periods = comparison.compare(options.checkpoint, arrivals)
  var output = report.render(options.checkpoint, periods)
  if options.roster is some(file) {
    text = read_text(file) catch e { return report_error(2, "roster: {e}") }
    shifts = roster.parse(text) catch e { return report_error(1, "roster: {e}") }
    wanted = periods.map(period => period.step)
    output.add(
      report.render_roster(
        coverage.plan_roster(options.checkpoint, arrivals, shifts),
        call_in.choose_shifts(options.checkpoint, wanted, shifts, options.longest_shift),
      )
    )
  }

  io.with_stdout(add => add(output)) catch e {
    return report_error(3, "the output is incomplete: {e}")
  }

  0
}
