// The Erlang formulas, by a recurrence. Every value that it keeps is a probability, so nothing can
// overflow as a power or a factorial does.

// How many lanes the arrivals would keep busy. The limit is above any that a schedule can give.
pub type Load = F64 where 0.0 <= it <= 1e10

pub type Probability = F64 where 0.0 <= it <= 1.0

// Returns Erlang B for `lanes`, given its value for one lane fewer. For no lanes, it's 1.
pub fn next_blocking(previous: Probability, lanes: u32, load: Load) -> F64 {
  require lanes >= 1
  claim 0.0 <= result <= 1.0

  turned_away = load * previous
  turned_away / (turned_away + F64(lanes))
}

// Returns Erlang C, the chance that a passenger finds every lane busy, given Erlang B.
pub fn chance_of_waiting(blocking: Probability, lanes: u32, load: Load) -> F64 {
  require F64(lanes) - load >= 1e-12
  claim 0.0 <= result <= 1.0

  all_busy = F64(lanes) * blocking
  some_free = (F64(lanes) - load) * (1.0 - blocking)
  all_busy / (all_busy + some_free)
}
