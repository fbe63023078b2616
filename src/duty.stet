// Counts the staff on duty in each period, who are the fewest present in any of its minutes.
import ./clock { Minute, minutes_in_24_hours }
import ./day
import ./roster { Shift }

// Returns the staff on duty in each of the day's periods.
pub fn count_by_period(shifts: [Shift]) -> List<Int> {
  claim result.size == day.period_count
  claim every at, staff in result { staff == fewest_in_period(shifts, at) }

  // Nobody is counted who isn't there, and nobody is lost: some minute has just this many.
  claim every at, staff in result {
    every minute in period_start(at)..period_end(at) { staff <= present_in_minute(shifts, minute) }
  }

  claim every at, staff in result {
    any minute in period_start(at)..period_end(at) { staff == present_in_minute(shifts, minute) }
  }

  counts = count_by_minute(shifts)
  List.filled_by(day.period_count, period => {
    minutes = counts[position(day.start_minute(period))..position(day.end_minute(period))]
    minutes.min() else panic("a period has minutes")
  })
}

// Returns a minute's position in a list that starts at 00:00 on the day before.
fn position(minute: Minute) -> Size { minute + minutes_in_24_hours }

// Returns the staff present in every minute of both days, from one pass over the shifts.
fn count_by_minute(shifts: [Shift]) -> List<Int> {
  // The list runs from 00:00 on the day before to 24:00, and includes both.
  claim minute_at(result.size - 1) == 24 * 60
  claim every at, staff in result { staff == present_in_minute(shifts, minute_at(at)) }

  var changes = List.filled(position(minutes_in_24_hours) + 1, 0)
  for done, shift in shifts {
    invariant every at, change in changes {
      change
        == present_in_minute(shifts[..done], minute_at(at))
          - present_in_minute(shifts[..done], minute_at(at - 1))
    }

    changes[position(shift.start)] += shift.staff
    changes[position(shift.end)] -= shift.staff
  }

  var counts = List<Int>()
  for change in changes { counts.push((counts.last() else 0) + change) }

  counts
}

// The claims work out their minutes without clock.stet, day.stet or `position`, so that one slip
// can't change both them and the code. Period 0 starts three hours before 00:00, and a period lasts
// until just before its end.
pub spec fn period_length() -> Int { 15 }
spec fn period_start(period: Int) -> Int { period * period_length() - 3 * 60 }
spec fn period_end(period: Int) -> Int { period_start(period) + period_length() }
spec fn minute_at(at: Int) -> Int { at - 24 * 60 }

// The staff present in one minute. A shift is present from its start until just before its end.
spec fn present_in_minute(shifts: [Shift], minute: Int) -> Int {
  claim result >= 0

  shifts.sum(shift => if shift.start <= minute < shift.end { shift.staff } else { 0 })
}

// The fewest staff present in any minute of a period, whichever shifts they're on.
pub spec fn fewest_in_period(shifts: [Shift], period: Int) -> Int {
  claim result >= 0

  fewest_between(shifts, period_start(period), period_end(period))
}

spec fn fewest_between(shifts: [Shift], start: Int, end: Int) -> Int {
  require start < end
  claim every minute in start..end { result <= present_in_minute(shifts, minute) }
  claim any minute in start..end { result == present_in_minute(shifts, minute) }
  decreases end - start

  last = end - 1
  if start == last { return present_in_minute(shifts, last) }
  min(fewest_between(shifts, start, last), present_in_minute(shifts, last))
}

// The staff whose own shifts last the whole period, as all who are called in do. Unlike
// `fewest_in_period`, this counts neither side of a handover inside the period.
pub spec fn present_throughout(shifts: [Shift], period: Int) -> Int {
  claim result >= 0

  shifts.sum(shift => if spans(shift, period) { shift.staff } else { 0 })
}

pub spec fn spans(shift: Shift, period: Int) -> Bool {
  shift.start <= period_start(period) and period_end(period) <= shift.end
}

// Cutting a shift in two, at any minute, leaves the same staff on duty.
pub proof fn a_cut_changes_nothing(
  earlier: [Shift],
  shift: Shift,
  later: [Shift],
  cut: Minute,
  period: Int,
) {
  require shift.start < cut < shift.end
  claim fewest_in_period(earlier + [shift] + later, period) == fewest_in_period(
    earlier + [Shift { ..shift, end: cut }, Shift { ..shift, start: cut }] + later,
    period,
  )
}

// Further shifts that last a whole period add their staff to it.
pub proof fn spanning_shifts_add(shifts: [Shift], further: [Shift], period: Int) {
  claim fewest_in_period(shifts + further, period)
    >= fewest_in_period(shifts, period) + present_throughout(further, period)
}
