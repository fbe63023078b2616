// A day's departing flights, read from CSV.
import csv
import time

// The old module counts in C's int, which is the only reason for a limit on these numbers.
pub const max_count = 2_147_483_647

pub type Passengers = Int where 0 <= it <= max_count

// A time on the 24-hour clock, to the minute.
pub data ClockTime { hour: time.Hour, minute: time.MinuteOrSecond }

pub ClockTime is Shown {
  fn text(self) -> Text { "{@hour.zero_pad(2)}:{@minute.zero_pad(2)}" }
}

pub ClockTime is FromText {
  misfit = time.TimeOfDay.misfit

  // A spreadsheet leaves out the hour's leading zero.
  fn read(text: Str) -> ClockTime? {
    padding = if text.get(1) == ':' { "0" } else { "" }
    exact = try time.TimeOfDay.read("{padding}{text}")
    ClockTime { hour: exact.hour, minute: exact.minute }
  }
}

pub data Flight { departure: ClockTime, passengers: Passengers }

Flight is csv.Csv

pub type Schedule { pub readonly flights: List<Flight>, pub readonly passengers: Passengers }
  claim @passengers == @flights.sum(flight => flight.passengers)

pub data TooManyPassengers {}

pub TooManyPassengers is Shown {
  fn text(self) -> LogLine { "the flights have more than {max_count} passengers in all" }
}

pub fn Schedule.new(take flights: List<Flight>) -> Schedule {
  total = flights.sum(flight => flight.passengers)
  passengers = Passengers.of(total) else fail TooManyPassengers {}
  Schedule { flights, passengers }
}

pub fn Schedule.parse(text: Str) -> Schedule {
  changes = heading_changes(text)
  if changes.is_empty() { return decode(text) }

  renamed = csv.with_changes(text, csv.Writer.for_programs(','), changes) catch csv.MissingRow(_) {
    panic("the header was just read")
  }

  decode(renamed)
}

fn decode(text: Str) -> Schedule {
  options = csv.Options {
    header_rules: csv.HeaderRules { duplicate_names: :first },
    max_row_bytes: text.size,
  }

  Schedule(csv.decode_with<Flight>(text, options, records: csv.RecordOptions { trim_cells: true }))
}

// Returns the changes that put the headings that are read into small letters, since the CSV library
// matches them exactly. Ignored columns may share a name. One that's read may not, since either
// could be meant.
fn heading_changes(text: Str) -> List<csv.Change> {
  var header = csv.reader(text, ','), changes = List<csv.Change>()
  if not header.next() { return changes }

  names = header.row.map(name => name.lower_ascii())
  for column in csv.column_names<Flight>() {
    if names.count(name => name.trim() == column) > 1 {
      fail csv.ParseError { line: header.line, kind: :duplicate_column }
    }

    if names.find_where(name => name.trim() == column) is some(at) and names[at] != header.row[at] {
      changes.push(:set(header.row_number, at, names[at]))
    }
  }

  changes
}
