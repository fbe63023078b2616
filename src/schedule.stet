// A day's departing flights, read from CSV.
import csv
import time

// The old module counts in C's int, which is the only reason for a limit on these numbers.
pub const max_count = 2_147_483_647

pub type Passengers = Int where 0 <= it <= max_count

pub data Flight { departure: time.TimeOfDay, passengers: Passengers }

Flight is csv.Csv

pub type Schedule { pub readonly flights: List<Flight>, pub readonly passengers: Passengers }
  claim @passengers == @flights.sum(flight => flight.passengers)

pub data TooManyPassengers {}

pub TooManyPassengers is Shown {
  fn text(self) -> LogLine { "the flights have more than {max_count} passengers in all" }
}

pub fn Schedule.new(take flights: List<Flight>) -> Schedule {
  total = flights.sum(flight => flight.passengers)
  passengers = Passengers.of(total) else fail TooManyPassengers {}
  Schedule { flights, passengers }
}

pub fn Schedule.parse(text: Str) -> Schedule {
  check_header(text)
  options = csv.Options {
    header_rules: csv.HeaderRules { duplicate_names: :first },
    max_row_bytes: text.size,
  }

  Schedule(csv.decode_with<Flight>(text, options, records: csv.RecordOptions { trim_cells: true }))
}

// Ignored columns may share a name. One that's read may not, since either could be meant.
fn check_header(text: Str) {
  var header = csv.reader(text, ',')
  if not header.next() { return }

  for column in csv.column_names<Flight>() {
    if header.row.count(name => name.trim() == column) > 1 {
      fail csv.ParseError { line: header.line, kind: :duplicate_column }
    }
  }
}
