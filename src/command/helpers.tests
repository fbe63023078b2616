// The tests in this folder run the whole command, with a file for each subject. This one has what
// they share: the inputs, a way to run the command, and ways to read its report.
import time
import server/scenarios { run_command }

pub const one_flight = "flight,departure,passengers\nAB1,09:00,400\n"
pub const morning_flights: [u8] = embed "../../sample/morning.csv"
pub const morning_shifts: [u8] = embed "../../sample/shifts.csv"

pub type Crowd = Int where 0 <= it <= 2000
pub type UpTo12 = Int where 0 <= it <= 12

pub fn schedule_of(rows: Str) -> Text { "departure,passengers\n{rows}" }
pub fn roster_of(rows: Str) -> Text { "start,end,staff\n{rows}" }

// Adds one passenger at noon to the flights, since a report only has tables if somebody arrives.
pub fn drawn_schedule<Count: Shown>(flights: [(time.TimeOfDay, Count)]) -> Text {
  var rows = "12:00,1\n"
  for (departure, passengers) in flights { rows.add("{departure},{passengers}\n") }
  schedule_of(rows)
}

// Returns the report for a schedule and any roster, having checked that the command succeeded.
pub fn report_for(options: Str, flights: [u8], shifts: [u8]? = none) -> Text {
  var command = "- {options}"
  if shifts is some(contents) {
    scenarios.write_file("shifts.csv", contents)
    command.add(" --roster shifts.csv")
  }

  outcome = run_command(command, input: flights)
  expect outcome.exit_code == 0 and outcome.stderr == ""
  outcome.stdout
}

// Returns what a roster adds, having checked that the usual report comes first.
pub fn roster_parts(options: Str, flights: [u8], shifts: [u8], limit: Str = "") -> Text {
  usual = report_for(options, flights)
  whole = report_for("{options} {limit}", flights, shifts)
  expect whole.starts_with("{usual}\n")
  whole[usual.size + 1..]
}

// Returns the rows that begin with a label, in the order of their tables, with single spaces.
pub fn rows_for(label: Str, output: Str) -> List<Text> {
  output.lines()
    .filter(line => line.starts_with("{label} "))
    .map(line => line.words().list().join(" "))
}

// Returns the words in each row of the table that has this title.
pub fn table_rows(output: Str, title: Str) -> List<List<Str>> {
  section = output.split_text("\n\n").first_where(text => text.starts_with(title))
    else panic("no such table")
  section.lines()[2..].map(line => line.words().list())
}

pub fn column(output: Str, title: Str, position: Int) -> List<Int> {
  table_rows(output, title).map(row => row[position].to_int() else panic("not a number"))
}
