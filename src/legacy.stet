// Calls the old C module in legacy/, through the glue in legacy.c.
import ./checkpoint { Checkpoint, Lanes, Percent }
import ./day
import ./legacy_limit { max_count }
import ./schedule { Flight, Passengers, Schedule }

// What the old module says of one period. After an overflow, the percentage may not be a number.
pub data Advice { lanes: Lanes, staff: Size, on_time_percent: F64, is_over_capacity: Bool }

// Returns none if the formula didn't give a number.
pub fn Advice.on_time(self) -> Percent? { Percent.from_float(@on_time_percent, :half_even) }

pub port OldModule {
  spread(flights: [Flight]) readonly -> List<Passengers>
    require flights.sum(flight => flight.passengers) <= max_count

  advise(checkpoint: Checkpoint, arrivals: Passengers) readonly -> Advice
    // No overflow can break these, so an answer that does mustn't be reported as one.
    guarded claim result.staff == checkpoint.unpaired_staff(result.lanes)
    guarded claim result.lanes <= checkpoint.lanes
    guarded claim result.lanes == checkpoint.lanes or not result.is_over_capacity
}

// Returns how many passengers reach the checkpoint in each period of the day.
pub fn arrivals(schedule: Schedule) -> List<Passengers> {
  claim result.size == day.period_count
  claim result.sum() == schedule.flights.sum(flight => flight.passengers)

  counts = OldModule.spread(schedule.flights)
  if counts.size != day.period_count or counts.sum() != schedule.passengers {
    panic("the old module's arrivals don't match the schedule")
  }

  counts
}
