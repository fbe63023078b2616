// The shifts that staff work, read from CSV.
import csv
import ./clock { Minute, RosterTime }
import ./legacy_limit { max_count }
import ./sheet

// A shift that's called in may need more staff than one row of a roster can hold.
pub data Shift { start: Minute, end: Minute, staff: Size } where start < end

pub fn parse(text: Str) -> List<Shift> {
  sheet.parse<Row>(text)
    .map(row => Shift { start: row.start.minute, end: row.end.minute, staff: row.staff })
}

// A row's staff never reach the old module, but have the same range as a flight's passengers.
type Staff = Int where 0 <= it <= max_count

data Row { start: RosterTime, end: RosterTime, staff: Staff }
  where not start.is_24_00(), "a shift can't start at 24:00",
    start.minute < end.minute, "a shift must end after it starts"

Row is csv.Csv
