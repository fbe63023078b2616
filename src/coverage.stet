// Checks a roster against the day, which it plans again with the lanes that the staff can open.
import ./checkpoint { Checkpoint }
import ./plan { Step }
import ./roster { Shift }
import ./schedule { Passengers }

pub data RosterPeriod {
  index: Size,
  on_duty: Int,
  step: Step,
  on_lanes: Int,
  is_short_of_staff: Bool,
}

pub fn plan_roster(
  checkpoint: Checkpoint,
  arrivals: [Passengers],
  shifts: [Shift],
) -> List<RosterPeriod> {
  on_duty = List.filled_by(arrivals.size, period => roster.on_duty(shifts, period))
  available = on_duty.map(staff => checkpoint.lanes_staffed_by(staff))
  steps = plan.plan_within(checkpoint, arrivals, available)
  List.filled_by(steps.size, at => RosterPeriod {
    index: at,
    on_duty: on_duty[at],
    step: steps[at],
    on_lanes: checkpoint.paired_staff(steps[at].choice.lanes),
    is_short_of_staff: steps[at].choice.is_over_capacity and available[at] < checkpoint.lanes,
  })
}
