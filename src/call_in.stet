// Chooses the CALL IN shifts, which make up what a roster lacks of the new plan's staff, within any
// limit on a shift's length.
import ./checkpoint { Checkpoint }
import ./coverage { RosterPeriod, plan_roster }
import ./day
import ./duty { fewest_in_period, period_length, present_throughout, spans }
import ./legacy_limit { max_count }
import ./plan { Step }
import ./roster { Shift }
import ./schedule { Passengers }

pub type ShiftLimit = Duration where it >= 1h, "must be at least 1h"

spec fn is_within(minutes: Int, longest: ShiftLimit?) -> Bool {
  if longest is some(limit) { minutes * 60_000_000 <= limit.micros() } else { true }
}

// Returns the further shifts that would staff every step of a plan.
pub fn choose_shifts(
  checkpoint: Checkpoint,
  wanted: [Step],
  shifts: [Shift],
  longest: ShiftLimit?,
) -> List<Shift> {
  claim every at, step in wanted {
    fewest_in_period(shifts, at) + present_throughout(result, at)
      >= checkpoint.paired_staff(step.choice.lanes)
  }

  // Nobody is called in for a period that already has enough.
  claim every at, step in wanted {
    present_throughout(result, at) == 0
      or fewest_in_period(shifts, at) < checkpoint.paired_staff(step.choice.lanes)
  }

  claim every shift in result { is_within(shift.end - shift.start, longest) }

  shifts_to_cover(find_shortfalls(checkpoint, wanted, shifts), longest)
}

fn find_shortfalls(checkpoint: Checkpoint, wanted: [Step], shifts: [Shift]) -> List<Int> {
  on_duty = duty.count_by_period(shifts)
  List.filled_by(wanted.size, at => checkpoint.paired_staff(wanted[at].choice.lanes) - on_duty[at])
}

// Covers each unbroken run of periods that have a shortfall with shifts of whole periods. Each is
// as long as it can be, and has the largest shortfall of its own part of the run.
fn shifts_to_cover(shortfalls: [Int], longest: ShiftLimit?) -> List<Shift> {
  require shortfalls.size <= day.period_count
  claim every at, shortfall in shortfalls {
    if shortfall > 0 {
      present_throughout(result, at) >= shortfall
    } else {
      present_throughout(result, at) == 0
    }
  }

  // Each shift is made of whole periods, and is no longer than the limit.
  claim every shift in result {
    shift.start % period_length() == 0
      and shift.end % period_length() == 0
      and is_within(shift.end - shift.start, longest)
  }

  // A run is split only where another period would take a shift past the limit.
  claim every next in 1..result.size {
    result[next - 1].end < result[next].start
      or (result[next - 1].end == result[next].start
        and not is_within(result[next - 1].end + period_length() - result[next - 1].start, longest))
  }

  // Each shift lies inside a run, and has the largest shortfall of its own part.
  claim every shift in result {
    every at, shortfall in shortfalls {
      if spans(shift, at) { 0 < shortfall <= shift.staff }
    }
  }

  claim every shift in result {
    any at, shortfall in shortfalls { spans(shift, at) and shift.staff == shortfall }
  }

  // With no limit, the same number are called in all through a run.
  claim every at in 1..shortfalls.size {
    if longest is none and shortfalls[at - 1] > 0 and shortfalls[at] > 0 {
      present_throughout(result, at - 1) == present_throughout(result, at)
    }
  }

  // Everyone who's called in for a period is on one shift.
  claim every at in 0..shortfalls.size {
    present_throughout(result, at) == 0 or any shift in result {
      spans(shift, at) and shift.staff == present_throughout(result, at)
    }
  }

  var shifts = List<Shift>()
  for at, shortfall in shortfalls {
    // No shift reaches this period yet, so the shifts never overlap.
    invariant every shift in shifts { shift.start < shift.end <= day.start_minute(at) }
    invariant every done in 0..at {
      if shortfalls[done] > 0 {
        present_throughout(shifts, done) >= shortfalls[done]
      } else {
        present_throughout(shifts, done) == 0
      }
    }

    if shortfall <= 0 { continue }

    if edit shifts.last() is some(last) and can_stay_for(last, at, longest) {
      last.end = day.end_minute(at)
      last.staff = max(last.staff, shortfall)
    } else {
      shifts.push(Shift { start: day.start_minute(at), end: day.end_minute(at), staff: shortfall })
    }
  }

  shifts
}

// Whether a shift ends as a period starts, and could take it in without passing the limit.
fn can_stay_for(shift: Shift, period: Size, longest: ShiftLimit?) -> Bool {
  if shift.end != day.start_minute(period) { return false }
  limit = longest else return true
  (day.end_minute(period) - shift.start) * 1m <= limit
}

// Adding the shifts that are called in gives exactly the plan that has no roster.
pub proof fn calling_in_is_enough(
  checkpoint: Checkpoint,
  arrivals: [Passengers],
  shifts: [Shift],
  longest: ShiftLimit?,
  wanted: [Step],
  topped_up: [Shift],
  periods: [RosterPeriod],
) {
  require arrivals.sum() <= max_count
  require wanted == plan.plan_day(checkpoint, arrivals)
  require topped_up == shifts + choose_shifts(checkpoint, wanted, shifts, longest)
  require periods == plan_roster(checkpoint, arrivals, topped_up)
  claim periods.size == wanted.size
  claim every at, period in periods { period.step == wanted[at] and not period.is_short_of_staff }

  available = periods.map(period => checkpoint.lanes_staffed_by(period.on_duty))
  steps = periods.map(period => period.step)

  prove every at, step in steps {
    plan.is_right(step, Checkpoint { ..checkpoint, lanes: available[at] })
  }

  prove every at, step in wanted {
    checkpoint.paired_staff(step.choice.lanes) <= periods[at].on_duty
  } by {
    duty.spanning_shifts_add(shifts, choose_shifts(checkpoint, wanted, shifts, longest), at)
  }

  prove every at, step in wanted { step.choice.lanes <= available[at] <= checkpoint.lanes }
  plan.spare_lanes_change_nothing(checkpoint, arrivals, available, wanted, steps, arrivals.size)
}

// A limit never has more people called in for a period than there would be without it.
pub proof fn a_limit_calls_in_no_more(
  checkpoint: Checkpoint,
  wanted: [Step],
  shifts: [Shift],
  longest: ShiftLimit,
  limited: [Shift],
  unlimited: [Shift],
  period: Size,
) {
  require limited == choose_shifts(checkpoint, wanted, shifts, longest)
  require unlimited == choose_shifts(checkpoint, wanted, shifts, none)
  require period < wanted.size
  claim present_throughout(limited, period) <= present_throughout(unlimited, period)

  shortfalls = find_shortfalls(checkpoint, wanted, shifts)
  prove limited == shifts_to_cover(shortfalls, longest)
  prove unlimited == shifts_to_cover(shortfalls, none)
  if present_throughout(limited, period) == 0 { return }

  // The period's shift lies inside one run, and has the shortfall of one of its periods.
  staff = present_throughout(limited, period)
  shift = limited.first_where(each => spans(each, period) and each.staff == staff) else return
  prove every at, shortfall in shortfalls {
    if spans(shift, at) { shortfall <= present_throughout(unlimited, period) }
  } by {
    level_through_a_run(shortfalls, unlimited, min(period, at), max(period, at))
  }
}

proof fn level_through_a_run(shortfalls: [Int], unlimited: [Shift], first: Int, last: Int) {
  require 0 <= first <= last < shortfalls.size
  require every at in 1..shortfalls.size {
    if shortfalls[at - 1] > 0 and shortfalls[at] > 0 {
      present_throughout(unlimited, at - 1) == present_throughout(unlimited, at)
    }
  }

  require every at in first..=last { shortfalls[at] > 0 }
  claim present_throughout(unlimited, first) == present_throughout(unlimited, last)

  if first < last { level_through_a_run(shortfalls, unlimited, first, last - 1) }
}
