// The shifts that staff work, read from CSV.
import csv
import ./day { Minute, minutes_in_24_hours }
import ./schedule { ClockTime, max_count }
import ./sheet

// A shift that's called in may need more staff than one row of a roster can hold.
pub data Shift { start: Minute, end: Minute, staff: Size } where start < end

// A shift is present from its start until just before its end.
spec fn present(shifts: [Shift], minute: Int) -> Int {
  claim result >= 0

  shifts.sum(shift => if shift.start <= minute < shift.end { shift.staff } else { 0 })
}

spec fn fewest_present(shifts: [Shift], first: Int, last: Int) -> Int {
  require first <= last
  claim every minute in first..=last { result <= present(shifts, minute) }
  claim any minute in first..=last { result == present(shifts, minute) }
  decreases last - first

  if first == last { return present(shifts, last) }
  min(fewest_present(shifts, first, last - 1), present(shifts, last))
}

// This is `on_duty` for claims. Period 0 starts 180 minutes before 00:00.
pub spec fn rostered(shifts: [Shift], period: Int) -> Int {
  claim result >= 0

  fewest_present(shifts, 15 * period - 180, 15 * period - 166)
}

// The staff whose own shifts last the whole period, as all who are called in do.
pub spec fn spanning(shifts: [Shift], period: Int) -> Int {
  claim result >= 0

  shifts.sum(shift => if spans(shift, period) { shift.staff } else { 0 })
}

pub spec fn spans(shift: Shift, period: Int) -> Bool {
  shift.start <= 15 * period - 180 and 15 * period - 165 <= shift.end
}

// Returns the staff on duty in each of the day's periods.
pub fn on_duty(shifts: [Shift]) -> List<Int> {
  claim result.size == day.period_count
  claim every at, staff in result { staff == rostered(shifts, at) }

  // Nobody is counted who isn't there, and nobody is lost: some minute has just this many.
  claim every at, staff in result {
    every minute in 15 * at - 180..15 * at - 165 { staff <= present(shifts, minute) }
  }

  claim every at, staff in result {
    any minute in 15 * at - 180..15 * at - 165 { staff == present(shifts, minute) }
  }

  counts = count_by_minute(shifts)
  List.filled_by(day.period_count, period => {
    minutes = counts[position(day.start_minute(period))..position(day.end_minute(period))]
    minutes.min() else panic("a period has minutes")
  })
}

// Returns a minute's position in a list that starts at 00:00 on the day before.
fn position(minute: Minute) -> Size { minute + minutes_in_24_hours }

// Returns the staff present in every minute of both days, from one pass over the shifts.
fn count_by_minute(shifts: [Shift]) -> List<Int> {
  claim result.size == 2881
  claim every at, staff in result { staff == present(shifts, at - 1440) }

  var changes = List.filled(position(minutes_in_24_hours) + 1, 0)
  for done, shift in shifts {
    invariant every at, change in changes {
      change == present(shifts[..done], at - 1440) - present(shifts[..done], at - 1441)
    }

    changes[position(shift.start)] += shift.staff
    changes[position(shift.end)] -= shift.staff
  }

  var counts = List<Int>()
  for change in changes { counts.push((counts.last() else 0) + change) }

  counts
}

// Cutting a shift in two, at any minute, leaves the same staff on duty.
pub proof fn a_cut_changes_nothing(
  earlier: [Shift],
  shift: Shift,
  later: [Shift],
  cut: Minute,
  period: Int,
) {
  require shift.start < cut < shift.end
  claim rostered(earlier + [shift] + later, period) == rostered(
    earlier + [Shift { ..shift, end: cut }, Shift { ..shift, start: cut }] + later,
    period,
  )
}

// Further shifts that last a whole period add their staff to it.
pub proof fn spanning_shifts_add(shifts: [Shift], further: [Shift], period: Int) {
  claim rostered(shifts + further, period) >= rostered(shifts, period) + spanning(further, period)
}

pub fn parse(text: Str) -> List<Shift> {
  sheet.parse<Row>(text)
    .map(row => Shift { start: row.start.minute(), end: row.end.minute(), staff: row.staff })
}

type Staff = Int where 0 <= it <= max_count

data Row { start: WrittenTime, end: WrittenTime, staff: Staff }
  where start.on_clock < minutes_in_24_hours, "a shift can't start at 24:00",
    start.minute() < end.minute(), "a shift must end after it starts"

Row is csv.Csv

type ClockMinute = Int where 0 <= it <= minutes_in_24_hours
data WrittenTime { on_clock: ClockMinute, is_day_before: Bool }

fn WrittenTime.minute(self) -> Minute {
  if @is_day_before { @on_clock - minutes_in_24_hours } else { @on_clock }
}

WrittenTime is Shown {
  fn text(self) -> Text {
    "{day.time_text(@on_clock)}{if @is_day_before { "-1d" } else { "" }}"
  }
}

WrittenTime is FromText {
  misfit = "must be a time of day, such as 09:30 or 22:00-1d"

  fn read(text: Str) -> WrittenTime? {
    on_clock = try read_clock(text.strip_suffix("-1d") else text)
    WrittenTime { on_clock, is_day_before: text.ends_with("-1d") }
  }
}

// Reads a departure's time, or 24:00 with any seconds that 00:00 could have.
fn read_clock(text: Str) -> ClockMinute? {
  if text.strip_prefix("24:00") is some(seconds) {
    _ = try ClockTime.read("00:00{seconds}")
    return minutes_in_24_hours
  }

  time = try ClockTime.read(text)
  time.hour * 60 + time.minute
}
