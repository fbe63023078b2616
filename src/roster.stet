// The shifts that staff work, read from CSV.
import csv
import ./day { Minute, minutes_in_24_hours }
import ./schedule { ClockTime, max_count }
import ./sheet

// A shift that's called in may need more staff than one row of a roster can hold.
pub data Shift { start: Minute, end: Minute, staff: Size }

fn Shift.covers(self, period: Size) -> Bool {
  @start <= day.start_minute(period) and day.end_minute(period) <= @end
}

// This is `on_duty` for claims. Period 0 starts 180 minutes before 00:00.
pub spec fn rostered(shifts: [Shift], period: Int) -> Int {
  claim result >= 0

  shifts.sum(shift => if spans(shift, period) { shift.staff } else { 0 })
}

pub spec fn spans(shift: Shift, period: Int) -> Bool {
  shift.start <= 15 * period - 180 and 15 * period - 165 <= shift.end
}

// A shift is present from its start until just before its end.
pub spec fn present(shifts: [Shift], minute: Int) -> Int {
  claim result >= 0

  shifts.sum(shift => if shift.start <= minute < shift.end { shift.staff } else { 0 })
}

pub fn on_duty(shifts: [Shift], period: Size) -> Int {
  claim result == rostered(shifts, period)

  // Nobody is counted who isn't there, and nobody is lost: some minute has just this many.
  claim every minute in 15 * period - 180..15 * period - 165 { result <= present(shifts, minute) }
  claim any minute in 15 * period - 180..15 * period - 165 { result == present(shifts, minute) }

  shifts.sum(shift => if shift.covers(period) { shift.staff } else { 0 })
}

pub fn parse(text: Str) -> List<Shift> {
  sheet.parse<Row>(text)
    .map(row => Shift { start: row.start.minute(), end: row.end.minute(), staff: row.staff })
}

type Staff = Int where 0 <= it <= max_count

data Row { start: WrittenTime, end: WrittenTime, staff: Staff }
  where start.on_clock < minutes_in_24_hours, "a shift can't start at 24:00",
    start.minute() < end.minute(), "a shift must end after it starts"

Row is csv.Csv

type ClockMinute = Int where 0 <= it <= minutes_in_24_hours
data WrittenTime { on_clock: ClockMinute, is_day_before: Bool }

fn WrittenTime.minute(self) -> Minute {
  if @is_day_before { @on_clock - minutes_in_24_hours } else { @on_clock }
}

WrittenTime is Shown {
  fn text(self) -> Text {
    "{day.time_text(@on_clock)}{if @is_day_before { "-1d" } else { "" }}"
  }
}

WrittenTime is FromText {
  misfit = "must be a time of day, such as 09:30 or 22:00-1d"

  fn read(text: Str) -> WrittenTime? {
    on_clock = try read_clock(text.strip_suffix("-1d") else text)
    WrittenTime { on_clock, is_day_before: text.ends_with("-1d") }
  }
}

// Reads a departure's time, or 24:00 with any seconds that 00:00 could have.
fn read_clock(text: Str) -> ClockMinute? {
  if text.strip_prefix("24:00") is some(seconds) {
    _ = try ClockTime.read("00:00{seconds}")
    return minutes_in_24_hours
  }

  time = try ClockTime.read(text)
  time.hour * 60 + time.minute
}
