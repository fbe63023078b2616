// The shifts that staff work, read from CSV.
import csv
import ./day { Minute, minutes_in_24_hours }
import ./schedule { ClockTime, max_count }
import ./sheet

// A shift that's called in may need more staff than one row of a roster can hold.
pub data Shift { start: Minute, end: Minute, staff: Size } where start < end

pub fn parse(text: Str) -> List<Shift> {
  sheet.parse<Row>(text)
    .map(row => Shift { start: row.start.minute(), end: row.end.minute(), staff: row.staff })
}

type Staff = Int where 0 <= it <= max_count

data Row { start: WrittenTime, end: WrittenTime, staff: Staff }
  where start.on_clock < minutes_in_24_hours, "a shift can't start at 24:00",
    start.minute() < end.minute(), "a shift must end after it starts"

Row is csv.Csv

type ClockMinute = Int where 0 <= it <= minutes_in_24_hours
data WrittenTime { on_clock: ClockMinute, is_day_before: Bool }

fn WrittenTime.minute(self) -> Minute {
  if @is_day_before { @on_clock - minutes_in_24_hours } else { @on_clock }
}

WrittenTime is Shown {
  fn text(self) -> Text {
    "{day.time_text(@on_clock)}{if @is_day_before { "-1d" } else { "" }}"
  }
}

WrittenTime is FromText {
  misfit = "must be a time of day, such as 09:30 or 22:00-1d"

  fn read(text: Str) -> WrittenTime? {
    on_clock = try read_clock(text.strip_suffix("-1d") else text)
    WrittenTime { on_clock, is_day_before: text.ends_with("-1d") }
  }
}

// Reads a departure's time, or 24:00 with any seconds that 00:00 could have.
fn read_clock(text: Str) -> ClockMinute? {
  if text.strip_prefix("24:00") is some(seconds) {
    _ = try ClockTime.read("00:00{seconds}")
    return minutes_in_24_hours
  }

  time = try ClockTime.read(text)
  time.hour * 60 + time.minute
}
