// A day's departing flights, read from CSV.
import csv
import ./clock { ScheduleTime }
import ./legacy_limit { max_count }
import ./sheet

pub type Passengers = Int where 0 <= it <= max_count

pub data Flight { departure: ScheduleTime, passengers: Passengers }

Flight is csv.Csv

pub type Schedule { pub readonly flights: List<Flight>, pub readonly passengers: Passengers }
  claim @passengers == @flights.sum(flight => flight.passengers)

pub data TooManyPassengers {}

pub TooManyPassengers is Shown {
  fn text(self) -> LogLine { "the flights have more than {max_count} passengers in all" }
}

pub fn Schedule.new(take flights: List<Flight>) -> Schedule {
  total = flights.sum(flight => flight.passengers)
  passengers = Passengers.of(total) else fail TooManyPassengers {}
  Schedule { flights, passengers }
}

pub fn Schedule.parse(text: Str) -> Schedule { Schedule(sheet.parse<Flight>(text)) }
