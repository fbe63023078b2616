// The new plan for a day, in which each period inherits the queue that the last one left.
import ./checkpoint { Checkpoint, Lanes }
import ./legacy_limit { max_count }
import ./model { Demand, Recommendation }
import ./schedule { Passengers }

pub data Step { demand: Demand, choice: Recommendation, served: Passengers, waiting: Passengers }

pub fn plan_day(checkpoint: Checkpoint, arrivals: [Passengers]) -> List<Step> {
  require arrivals.sum() <= max_count
  claim result.size == arrivals.size

  // By the end of any period, everyone who has arrived has been served or is still waiting.
  claim every at, step in result {
    arrivals[..at + 1].sum() == result[..at + 1].sum(each => each.served) + step.waiting
  }

  claim every at, step in result {
    carries_on(result, arrivals, at) and is_right(step, checkpoint)
  }

  // Whatever the wait, nobody is left waiting unless every lane is open, the period is marked, and
  // nobody in it is counted as on time.
  claim every step in result {
    if step.waiting > 0 {
      step.choice.lanes == checkpoint.lanes
        and step.choice.is_over_capacity
        and step.choice.on_time == 0
    }
  }

  // Lanes don't work faster than their hourly rate, or leave anyone whom they had time for.
  claim every step in result {
    4 * step.served <= step.choice.lanes * checkpoint.rate
      and (step.waiting == 0 or 4 * (step.served + 1) > step.choice.lanes * checkpoint.rate)
  }

  plan_within(checkpoint, arrivals, List.filled(arrivals.size, checkpoint.lanes))
}

// Plans a day in which each period has its own number of lanes available.
pub fn plan_within(
  checkpoint: Checkpoint,
  arrivals: [Passengers],
  available: [Lanes],
) -> List<Step> {
  require arrivals.sum() <= max_count, available.size == arrivals.size
  claim result.size == arrivals.size
  claim every at, step in result {
    arrivals[..at + 1].sum() == result[..at + 1].sum(each => each.served) + step.waiting
  }

  claim every at, step in result {
    carries_on(result, arrivals, at)
      and is_right(step, Checkpoint { ..checkpoint, lanes: available[at] })
  }

  var steps = List<Step>()
  for at, count in arrivals {
    demand = Demand { carried_in: steps.last()?.waiting else 0, arrivals: count }
    steps.push(plan_period(Checkpoint { ..checkpoint, lanes: available[at] }, demand))
  }

  steps
}

fn plan_period(checkpoint: Checkpoint, demand: Demand) -> Step {
  require demand.carried_in + demand.arrivals <= max_count
  claim result.served + result.waiting == demand.carried_in + demand.arrivals
  claim is_right(result, checkpoint)

  choice = model.recommend(checkpoint, demand)
  present = demand.carried_in + demand.arrivals
  served = min(present, model.capacity(checkpoint, choice.lanes))
  Step { demand, choice, served, waiting: present - served }
}

// The step has its period's arrivals, and the queue that the step before it left.
pub spec fn carries_on(steps: [Step], arrivals: [Passengers], at: Int) -> Bool {
  require 0 <= at < min(steps.size, arrivals.size)

  steps[at].demand.arrivals == arrivals[at]
    and steps[at].demand.carried_in == if at == 0 { 0 } else { steps[at - 1].waiting }
}

// The count is the model's, its lanes serve all that they have time for and no more, and anyone
// who's left marks the period.
pub spec fn is_right(step: Step, checkpoint: Checkpoint) -> Bool {
  present = step.demand.carried_in + step.demand.arrivals
  model.is_right(step.choice, checkpoint, step.demand)
    and step.served == min(present, step.choice.lanes * checkpoint.rate / 4)
    and step.waiting == present - step.served
    and (step.waiting == 0 or (step.choice.is_over_capacity and step.choice.on_time == 0))
}

// Taking away only lanes that a plan doesn't open leaves its first `count` steps as they were.
pub proof fn spare_lanes_change_nothing(
  checkpoint: Checkpoint,
  arrivals: [Passengers],
  available: [Lanes],
  full: [Step],
  limited: [Step],
  count: Int,
) {
  require 0 <= count <= arrivals.size
  require full.size == arrivals.size, limited.size == arrivals.size, available.size == arrivals.size
  require every at in 0..arrivals.size {
    full[at].choice.lanes <= available[at] <= checkpoint.lanes
      and carries_on(full, arrivals, at)
      and carries_on(limited, arrivals, at)
      and is_right(full[at], checkpoint)
      and is_right(limited[at], Checkpoint { ..checkpoint, lanes: available[at] })
  }

  claim every at in 0..count { limited[at] == full[at] }
  decreases count

  if count > 0 {
    spare_lanes_change_nothing(checkpoint, arrivals, available, full, limited, count - 1)
  }
}
