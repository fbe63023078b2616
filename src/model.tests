test "an empty period needs no lanes" {
  expect recommend(Checkpoint { lanes: each(0, 5) }, Demand { arrivals: 0 })
    == Recommendation { lanes: 0, on_time: 100, is_over_capacity: false }
}

test "using every lane is over capacity only if that falls short" {
  // With a load of 2, the chance of waiting is 4/9 for three lanes and 4/23 for four.
  demand = Demand { arrivals: 75 }
  expect recommend(Checkpoint { lanes: each(4, 9), wait: 0s, target: 80 }, demand)
    == Recommendation { lanes: 4, on_time: 82.608695652, is_over_capacity: false }
  expect recommend(Checkpoint { lanes: 3, wait: 0s, target: 80 }, demand)
    == Recommendation { lanes: 3, on_time: 55.555555556, is_over_capacity: true }
}

test "lanes that only just match the arrivals don't meet any target" {
  expect recommend(Checkpoint { wait: 24h, target: 1 }, Demand { arrivals: 75 }).lanes == 3
  expect recommend(Checkpoint { lanes: 2, wait: 24h }, Demand { arrivals: 75 }).on_time == 0
}

test "an exact tie with the target meets it" {
  // One lane that screens 100 in a period is busy for `arrivals` percent of the time.
  arrivals = each(1..100)
  checkpoint = Checkpoint {
    rate: 400,
    wait: 0s,
    target: Percent.units((100 - arrivals) * 1_000_000_000),
  }

  expect recommend(checkpoint, Demand { arrivals }).lanes == 1
}

test "a carried queue has to be cleared within the target's wait" {
  // Eight lanes screen exactly 100 passengers in five minutes.
  expect recommend(Checkpoint {}, Demand { carried_in: 100, arrivals: 0 }).lanes == 8
  expect recommend(Checkpoint {}, Demand { carried_in: 101, arrivals: 0 }).lanes == 9
}

type UpTo50 = Int where 0 <= it <= 50
type UpTo1500 = Int where 0 <= it <= 1500
type Rate = Int where 4 <= it <= 400
type WholeTarget = Int where 1 <= it <= 99

// The README's formula, with the textbook's factorials. Doubles hold those for so few lanes.
fn textbook_percent(lanes: Int, rate: Int, minutes: Int, carried_in: Int, arrivals: Int) -> F64 {
  if carried_in + arrivals == 0 { return 100.0 }
  if lanes * rate < 4 * (carried_in + arrivals) { return 0.0 }
  if lanes * rate <= 4 * arrivals or carried_in * 60 > minutes * lanes * rate { return 0.0 }

  a = F64(4 * arrivals) / F64(rate)
  c = F64(lanes)
  var some_free = 0.0, factorial = 1.0
  for busy in 0..lanes {
    some_free += a.pow(F64(busy)) / factorial
    factorial *= F64(busy + 1)
  }

  all_busy = a.pow(c) / factorial * c / (c - a)
  hours_left = F64(minutes) / 60.0 - F64(carried_in) / (c * F64(rate))
  100.0 - 100.0 * all_busy / (all_busy + some_free) * ((a - c) * F64(rate) * hours_left).exp()
}

test "the search agrees with trying every count in the textbook formula" (
  lanes: UpTo50,
  rate: Rate,
  minutes: UpTo50,
  target: WholeTarget,
  carried_in: UpTo1500,
  arrivals: UpTo1500,
) {
  percents =
    List.filled_by(lanes + 1, open => textbook_percent(open, rate, minutes, carried_in, arrivals))
  fewest = percents.find_where(percent => percent >= F64(target) - 5e-10)

  checkpoint = Checkpoint {
    lanes,
    rate,
    wait: 1m * minutes,
    target: Percent.units(target * 1_000_000_000),
  }

  choice = recommend(checkpoint, Demand { carried_in, arrivals })
  expect choice.lanes == (fewest else lanes) and choice.is_over_capacity == (fewest is none)
  expect (F64(choice.on_time.units) / 1e9 - percents[choice.lanes]).abs() < 1e-8
}

test "any settings give a percentage" (checkpoint: Checkpoint, lanes: u8, demand: Demand) {
  expect 0 <= recommend(Checkpoint { ..checkpoint, lanes }, demand).on_time <= 100
}

// The search stops at the first count that meets the target, so this is what makes an unmarked
// period one in which opening every lane would meet it too.
test "another lane never makes anyone later" (
  rate: Rate,
  seconds: u16,
  carried_in: UpTo1500,
  arrivals: UpTo1500,
) {
  checkpoint = Checkpoint { rate, wait: 1s * seconds }
  demand = Demand { carried_in, arrivals }
  var blocking = 1.0, previous = on_time_given(checkpoint, demand, 0, 1.0)
  for lanes in 1..=200 {
    blocking = erlang.next_blocking(blocking, lanes, load(checkpoint, demand))
    on_time = on_time_given(checkpoint, demand, lanes, blocking)
    expect on_time >= previous
    previous = on_time
  }
}

test "the search is right far beyond where any factorial fits" {
  // With a load of 1950, exact fractions give 2000 lanes a chance of waiting of 0.17867506823.
  checkpoint = Checkpoint { lanes: 5000, wait: 0s, target: 82 }
  expect recommend(checkpoint, Demand { arrivals: 73_125 })
    == Recommendation { lanes: 2000, on_time: 82.132493177, is_over_capacity: false }
}
