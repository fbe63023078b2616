// Runs both formulas on the same arrivals, and puts each difference down to its cause. To tell the
// causes apart, it goes from the old answer to the new by one change at a time: first the
// recurrence, then the carried queue, and then the shared staff.
import ./checkpoint { Checkpoint, Percent }
import ./legacy { Advice, OldModule }
import ./model { Demand, Recommendation }
import ./plan { Step }
import ./schedule { Passengers }

// The ways in which the old arithmetic can fail, the worst first.
pub type Fault =
  | missed_over_capacity
  | false_over_capacity
  | not_a_number
  | wrong_lanes
  | wrong_percentage

// What each cause adds to the old number.
pub data Changes { numerical: Int, backlog: Int, pairing: Int = 0 }

pub fn Changes.total(self) -> Int { @numerical + @backlog + @pairing }

pub data Difference {
  fault: Fault?,
  is_over_capacity_by_backlog: Bool,
  lanes: Changes,
  staff: Changes,
}

pub fn Difference.is_changed_by_backlog(self) -> Bool {
  @lanes.backlog != 0 or @is_over_capacity_by_backlog
}

pub data Period { index: Size, legacy: Advice, step: Step, staff: Int, difference: Difference }

// The tables show tenths of a point, so a smaller error isn't worth a remark.
const visible_error: Percent = 0.1

pub fn compare(checkpoint: Checkpoint, arrivals: [Passengers]) -> List<Period> {
  claim result.map(period => period.step) == plan.plan_day(checkpoint, arrivals)
  claim every period in result {
    period.staff == checkpoint.paired_staff(period.step.choice.lanes)
      and period.difference == explain(checkpoint, period.legacy, period.step)
  }

  // Each period has its own time, and the old module's answer for its own arrivals.
  claim OldModule.advise.calls.size == result.size
  claim every at, period in result {
    period.index == at
      and OldModule.advise.calls[at].args.checkpoint == checkpoint
      and OldModule.advise.calls[at].args.arrivals == arrivals[at]
      and identical(OldModule.advise.calls[at].result, some(period.legacy))
  }

  // Overflow changes the staff only by changing the lanes, and that's always reported.
  claim every period in result {
    period.difference.staff.numerical
        == period.difference.lanes.numerical * (checkpoint.lane_staff + checkpoint.pair_staff)
      and (period.difference.staff.numerical == 0 or period.difference.fault is not none)
  }

  var periods = List<Period>()
  for index, step in plan.plan_day(checkpoint, arrivals) {
    advice = OldModule.advise(checkpoint, step.demand.arrivals)
    periods.push(Period {
      index,
      legacy: advice,
      step,
      staff: checkpoint.paired_staff(step.choice.lanes),
      difference: explain(checkpoint, advice, step),
    })
  }

  periods
}

fn explain(checkpoint: Checkpoint, advice: Advice, step: Step) -> Difference {
  proved require model.is_right(step.choice, checkpoint, step.demand)
  claim advice.lanes + result.lanes.total() == step.choice.lanes
  claim advice.staff + result.staff.total() == checkpoint.paired_staff(step.choice.lanes)

  // Neither cause is blamed where it's absent.
  claim if step.demand.carried_in == 0 {
    result.lanes.backlog == 0
      and result.staff.backlog == 0
      and not result.is_over_capacity_by_backlog
  }

  claim if result.fault is none { result.lanes.numerical == 0 }

  // The numerical part is settled by the arrivals alone, so no queue can change it.
  spec alone = model.recommend(checkpoint, Demand { carried_in: 0, arrivals: step.demand.arrivals })
  claim result.fault == find_fault(advice, alone)
  claim result.lanes.numerical == alone.lanes - advice.lanes

  // Backlog answers for the rest of the lanes, and for an alarm that the arrivals wouldn't raise.
  claim result.lanes.backlog == step.choice.lanes - alone.lanes and result.lanes.pairing == 0
  claim result.is_over_capacity_by_backlog
    == (step.choice.is_over_capacity and not alone.is_over_capacity)
  claim result.is_changed_by_backlog()
    == (step.choice.lanes != alone.lanes
      or (step.choice.is_over_capacity and not alone.is_over_capacity))

  // Each lane that backlog adds brings its full staff, and each pair saves one shared crew.
  spec staff_per_lane = checkpoint.lane_staff + checkpoint.pair_staff
  claim result.staff.backlog == result.lanes.backlog * staff_per_lane
  claim result.staff.pairing == -(step.choice.lanes / 2) * checkpoint.pair_staff

  // This is what the old module would have said if its arithmetic were sound.
  sound = model.recommend(checkpoint, Demand { arrivals: step.demand.arrivals })
  lanes = step.choice.lanes
  Difference {
    fault: find_fault(advice, sound),
    is_over_capacity_by_backlog: step.choice.is_over_capacity and not sound.is_over_capacity,
    lanes: Changes { numerical: sound.lanes - advice.lanes, backlog: lanes - sound.lanes },
    staff: Changes {
      numerical: checkpoint.unpaired_staff(sound.lanes) - advice.staff,
      backlog: checkpoint.unpaired_staff(lanes) - checkpoint.unpaired_staff(sound.lanes),
      pairing: checkpoint.paired_staff(lanes) - checkpoint.unpaired_staff(lanes),
    },
  }
}

fn find_fault(advice: Advice, sound: Recommendation) -> Fault? {
  // An old answer passes just if it has the same lanes and mark, and is within a tenth of a point.
  claim (result is none)
    == (advice.lanes == sound.lanes
      and advice.is_over_capacity == sound.is_over_capacity
      and advice.on_time() is some(percent)
      and sound.on_time - 0.1 < percent < sound.on_time + 0.1)

  // The fault that's named is the worst one that's there.
  spec has_right_mark = advice.is_over_capacity == sound.is_over_capacity
  claim (result == :missed_over_capacity) == (not has_right_mark and sound.is_over_capacity)
  claim (result == :false_over_capacity) == (not has_right_mark and advice.is_over_capacity)
  claim (result == :not_a_number) == (has_right_mark and advice.on_time() is none)
  claim (result == :wrong_lanes)
    == (has_right_mark and advice.on_time() is not none and advice.lanes != sound.lanes)

  if sound.is_over_capacity and not advice.is_over_capacity { return :missed_over_capacity }
  if advice.is_over_capacity and not sound.is_over_capacity { return :false_over_capacity }
  on_time = advice.on_time() else return :not_a_number
  if advice.lanes != sound.lanes { return :wrong_lanes }
  if (on_time - sound.on_time).abs() >= visible_error { return :wrong_percentage }
  none
}
