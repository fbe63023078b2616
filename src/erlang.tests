fn erlang_c(lanes: Lanes, load: Load) -> F64 {
  var blocking = 1.0
  for open in 1..=lanes { blocking = next_blocking(blocking, open, load) }
  chance_of_waiting(blocking, lanes, load)
}

// These come from the factorial formula, worked out in exact fractions.
table Known                | lanes: Lanes | load: F64 | chance: F64 {
  one_lane                 | 1            | 0.25      | 0.25
  last_factorial_that_fits | 12           | 10.0      | 0.44938822429827086
  wraps_32_bits            | 13           | 10.0      | 0.28527045303649295
  zero_in_32_bits          | 34           | 30.0      | 0.3763806550167656
  overflows_a_double       | 171          | 160.0     | 0.29100264013875066
  huge                     | 2000         | 1950.0    | 0.1786750682327352
}

test "the recurrence matches exact arithmetic, even where factorials overflow" {
  known = each(Known.all)
  expect (erlang_c(known.lanes, known.load) - known.chance).abs() < 1e-13
}

test "a million lanes approach the Halfin-Whitt limit" {
  expect (erlang_c(1_001_000, 1e6) - 0.22336).abs() < 1e-3
}

test "nobody waits at a nearly idle checkpoint" { expect erlang_c(5000, 0.01) == 0.0 }
