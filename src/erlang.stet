// The Erlang formulas, by a recurrence. Every value that it keeps is a probability, so nothing can
// overflow as a power or a factorial does.
import ./checkpoint { Lanes }

// How many lanes the arrivals would keep busy. The limit is above any that a schedule can give.
pub type Load = F64 where 0.0 <= it <= 1e10

pub type Probability = F64 where 0.0 <= it <= 1.0

// Erlang B, the chance that every lane would be busy if nobody queued.
pub spec fn blocking(lanes: Lanes, load: Load) -> F64 {
  claim 0.0 <= result <= 1.0

  if lanes == 0 { 1.0 } else { next_blocking(blocking(lanes - 1, load), lanes, load) }
}

// Returns Erlang B for `lanes`, given its value for one lane fewer.
pub fn next_blocking(previous: Probability, lanes: Lanes, load: Load) -> F64 {
  require lanes >= 1
  claim 0.0 <= result <= 1.0

  turned_away = load * previous
  turned_away / (turned_away + F64(lanes))
}

// Returns Erlang C, the chance that a passenger finds every lane busy, given Erlang B.
pub fn chance_of_waiting(blocking: Probability, lanes: Lanes, load: Load) -> F64 {
  require F64(lanes) - load >= 1e-12
  claim 0.0 <= result <= 1.0

  all_busy = F64(lanes) * blocking
  some_free = (F64(lanes) - load) * (1.0 - blocking)
  all_busy / (all_busy + some_free)
}
