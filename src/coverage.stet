// Checks a roster against the day, which it plans again with the lanes that the staff can open.
import ./checkpoint { Checkpoint, HourlyRate }
import ./day
import ./duty { fewest_in_period }
import ./plan { Step }
import ./roster { Shift }
import ./schedule { Passengers }

pub data RosterPeriod {
  index: Size,
  on_duty: Int,
  step: Step,
  staff: Int,  // These are the staff that the open lanes need.
  is_short_of_staff: Bool,
  minutes_to_clear: Int?,  // This is none if the queue never clears.
}

pub fn plan_roster(
  checkpoint: Checkpoint,
  arrivals: [Passengers],
  shifts: [Shift],
) -> List<RosterPeriod> {
  claim result.size == arrivals.size
  claim every at, period in result {
    period.index == at
      and period.on_duty == fewest_in_period(shifts, at)
      and plan.carries_on(result.map(each => each.step), arrivals, at)
  }

  // By the end of any period, everyone who has arrived has been served or is still waiting.
  claim every at, period in result {
    arrivals[..at + 1].sum() == result[..at + 1].sum(each => each.step.served) + period.step.waiting
  }

  // The open lanes exist, and never need more staff than are on duty.
  claim every period in result {
    period.step.choice.lanes <= checkpoint.lanes
      and period.staff == checkpoint.paired_staff(period.step.choice.lanes)
      and period.staff <= period.on_duty
  }

  // Nobody is left waiting while those staff could open another lane.
  claim every period in result {
    if period.step.waiting > 0 and period.step.choice.lanes < checkpoint.lanes {
      checkpoint.paired_staff(period.step.choice.lanes + 1) > period.on_duty
    }
  }

  // The count is the smallest that meets the target, or else all that the staff can open.
  claim every period in result {
    plan.is_right(period.step, Checkpoint {
      ..checkpoint,
      lanes: checkpoint.lanes_staffed_by(period.on_duty),
    })
  }

  claim every period in result {
    period.is_short_of_staff
      == (period.step.choice.is_over_capacity and period.step.choice.lanes < checkpoint.lanes)
  }

  // Only an empty queue clears at once, and one never clears just if too few are served after it.
  claim every at, period in result {
    (period.minutes_to_clear == 0) == (period.step.waiting == 0)
      and (period.minutes_to_clear is none)
        == (result[at + 1..].sum(later => later.step.served) < period.step.waiting)
  }

  on_duty = duty.count_by_period(shifts)
  available = on_duty[..arrivals.size].map(staff => checkpoint.lanes_staffed_by(staff))
  steps = plan.plan_within(checkpoint, arrivals, available)
  List.filled_by(steps.size, at => RosterPeriod {
    index: at,
    on_duty: on_duty[at],
    step: steps[at],
    staff: checkpoint.paired_staff(steps[at].choice.lanes),
    is_short_of_staff: steps[at].choice.is_over_capacity and available[at] < checkpoint.lanes,
    minutes_to_clear: minutes_to_clear(steps[at].waiting, steps[at + 1..], checkpoint.rate),
  })
}

// Returns how long the later periods take to screen a queue, which goes ahead of their arrivals.
// Returns none if some of it is left after the last.
fn minutes_to_clear(waiting: Passengers, later: [Step], rate: HourlyRate) -> Int? {
  claim (result == 0) == (waiting == 0)
  claim (result is none) == (later.sum(step => step.served) < waiting)

  if waiting == 0 { return 0 }

  var left = waiting
  for at, step in later {
    if left <= step.served {
      return at * day.minutes_per_period + (left * 60).ceil_div(step.choice.lanes * rate)
    }

    left -= step.served
  }

  none
}
