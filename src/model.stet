// The new model of one period, and the search for the fewest lanes that meet the target in it.
import ./checkpoint { Checkpoint, Lanes, Percent }
import ./day
import ./erlang
import ./schedule { Passengers }

pub type OnTime = Percent where 0 <= it <= 100

pub data Demand { carried_in: Passengers = 0, arrivals: Passengers }
pub data Recommendation { lanes: Lanes, on_time: OnTime, is_over_capacity: Bool }

pub fn recommend(checkpoint: Checkpoint, demand: Demand) -> Recommendation {
  claim is_right(result, checkpoint, demand)
  claim terminates
  claim never panics except [to_percent]

  // Unless a period is marked, its lanes can screen everyone who is there in it.
  claim result.is_over_capacity
    or capacity(checkpoint, result.lanes) >= demand.carried_in + demand.arrivals

  // They also clear the carried queue within the target's wait, give or take a millisecond.
  claim result.is_over_capacity
    or demand.carried_in * 1h.micros()
      <= result.lanes * checkpoint.rate * (checkpoint.wait.micros() + 1000)

  // An empty period opens no lanes and raises no alarm.
  claim if demand.carried_in + demand.arrivals == 0 {
    result.lanes == 0 and not result.is_over_capacity
  }

  var lanes: Lanes = 0, blocking = 1.0
  loop {
    invariant identical(blocking, erlang.blocking(lanes, load(checkpoint, demand)))

    // Trying every count in order finds the smallest, without assuming that more lanes help.
    invariant every fewer in 0..lanes { not meets_target(checkpoint, demand, fewer) }

    on_time = on_time_given(checkpoint, demand, lanes, blocking)
    falls_short = on_time < checkpoint.target
    if not falls_short or lanes == checkpoint.lanes {
      return Recommendation { lanes, on_time, is_over_capacity: falls_short }
    }

    lanes += 1
    blocking = erlang.next_blocking(blocking, lanes, load(checkpoint, demand))
  }
}

// No smaller count meets the target. Either this one does, or it's every lane and is marked.
// The percentage is the one for this count.
pub spec fn is_right(choice: Recommendation, checkpoint: Checkpoint, demand: Demand) -> Bool {
  choice.lanes <= checkpoint.lanes
    and every fewer in 0..choice.lanes { not meets_target(checkpoint, demand, fewer) }
    and choice.is_over_capacity == not meets_target(checkpoint, demand, choice.lanes)
    and (not choice.is_over_capacity or choice.lanes == checkpoint.lanes)
    and choice.on_time == on_time_with(checkpoint, demand, choice.lanes)
}

pub spec fn meets_target(checkpoint: Checkpoint, demand: Demand, lanes: Lanes) -> Bool {
  on_time_with(checkpoint, demand, lanes) >= checkpoint.target
}

spec fn on_time_with(checkpoint: Checkpoint, demand: Demand, lanes: Lanes) -> Percent {
  on_time_given(checkpoint, demand, lanes, erlang.blocking(lanes, load(checkpoint, demand)))
}

// Returns how many whole passengers the lanes can screen in a period.
pub fn capacity(checkpoint: Checkpoint, lanes: Lanes) -> Int {
  lanes * checkpoint.rate / day.periods_per_hour
}

fn load(checkpoint: Checkpoint, demand: Demand) -> erlang.Load {
  F64(demand.arrivals * day.periods_per_hour) / F64(checkpoint.rate)
}

// Returns the chance that a passenger who arrives as the period starts is on time. That passenger
// waits for the carried queue to be screened, and Erlang's random wait has to fit in what's left.
// `blocking` is Erlang B for these lanes, which the search keeps from one count to the next.
fn on_time_given(
  checkpoint: Checkpoint,
  demand: Demand,
  lanes: Lanes,
  blocking: erlang.Probability,
) -> OnTime {
  // Stating this here keeps the proof of `recommend` short.
  claim result == 0
    or demand.carried_in * 1h.micros()
      <= lanes * checkpoint.rate * (checkpoint.wait.micros() + 1000)

  present = demand.carried_in + demand.arrivals
  if present == 0 { return 100 }

  // Anyone left over would depend on the next period's lanes, which the formula knows nothing of.
  if capacity(checkpoint, lanes) < present { return 0 }

  screened_per_hour = lanes * checkpoint.rate
  spare_per_hour = screened_per_hour - demand.arrivals * day.periods_per_hour
  if spare_per_hour <= 0 { return 0 }

  backlog_seconds = F64(demand.carried_in * 3600) / F64(screened_per_hour)
  seconds_left = checkpoint.wait.float_seconds() - backlog_seconds
  if seconds_left < 0.0 { return 0 }

  waits = erlang.chance_of_waiting(blocking, lanes, load(checkpoint, demand))
  late = waits * (-F64(spare_per_hour) * seconds_left / 3600.0).exp()
  to_percent(1.0 - late)
}

// Rounding away the float's last digits lets an exact tie with the target meet it. The prover can't
// follow `exp`, so the range is checked here as it runs.
fn to_percent(chance: F64) -> OnTime {
  percent = Percent.from_float(100.0 * chance, :half_even) else panic("a probability is finite")
  OnTime(percent)
}
