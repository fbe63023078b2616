fn last_difference(checkpoint: Checkpoint, arrivals: [Passengers]) -> Difference {
  compare(checkpoint, arrivals)[arrivals.size - 1].difference
}

test "the real overflow gives each kind of fault" {
  expect last_difference(Checkpoint {}, [375]).fault is none
  expect last_difference(Checkpoint { lanes: 34 }, [1274]).fault == :missed_over_capacity
  expect last_difference(Checkpoint { lanes: 13, wait: 0s, target: 70 }, [375]).fault
    == :false_over_capacity
  expect last_difference(Checkpoint {}, [1250]).fault == :not_a_number
  expect last_difference(Checkpoint { wait: 1m, target: 99.97 }, [375]).fault == :wrong_lanes
  expect last_difference(Checkpoint { lanes: 13, wait: 0s }, [375]).fault == :wrong_percentage
}

test "a percentage is wrong from a tenth of a point away, on either side" {
  sound = Recommendation { lanes: 3, on_time: 96, is_over_capacity: false }
  (on_time_percent, is_wrong) =
    each((95.9, true), (95.900000001, false), (96.099999999, false), (96.1, true))
  advice = Advice { lanes: 3, staff: 18, on_time_percent, is_over_capacity: false }
  expect find_fault(advice, sound) == if is_wrong { :wrong_percentage } else { none }
}

test "one period can differ for all three reasons" {
  // The old module stops at 34 lanes where 35 are needed, and a queue of 150 makes that 38.
  expect last_difference(Checkpoint { lanes: 40 }, [1650, 1274]) == Difference {
    fault: :not_a_number,
    is_over_capacity_by_backlog: false,
    lanes: Changes { numerical: 1, backlog: 3 },
    staff: Changes { numerical: 6, backlog: 18, pairing: -38 },
  }
}

test "backlog is blamed for being over capacity only if the arrivals alone would fit" {
  expect last_difference(Checkpoint { lanes: 4 }, [300, 10]).is_over_capacity_by_backlog
  expect not last_difference(Checkpoint { lanes: 4 }, [300, 300]).is_over_capacity_by_backlog
}

type SafeLanes = Int where 0 <= it <= 12
type Crowd = Int where 0 <= it <= 2000

test "while the factorials fit, the two formulas agree" (
  lanes: SafeLanes,
  seconds: u8,
  counts: List<Crowd>,
) {
  checkpoint = Checkpoint { lanes, wait: 1s * seconds }
  for period in compare(checkpoint, counts.map(count => Passengers(count / 4))) {
    expect period.difference.fault is none and period.difference.staff.numerical == 0
  }
}

type Rate = Int where 4 <= it <= 400
type Tenths = Int where 10 <= it <= 999

test "while the factorials fit, the two formulas agree under any settings" (
  lanes: SafeLanes,
  rate: Rate,
  milliseconds: u16,
  target: Tenths,
  lane_staff: u16,
  pair_staff: u16,
  arrivals: Crowd,
) {
  checkpoint = Checkpoint {
    lanes,
    rate,
    wait: 1ms * milliseconds,
    target: Percent.units(target * 100_000_000),
    lane_staff,
    pair_staff,
  }

  // These loads run from none to 15 lanes' worth.
  period = compare(checkpoint, [Passengers(arrivals * rate / 533)])[0]
  expect period.difference.fault is none and period.difference.staff.numerical == 0
  expect period.legacy.on_time() is some(on_time)
    and (on_time - period.step.choice.on_time).abs() <= 0.000000001
}

test "an exact tie with the target meets it in both tables" {
  // One lane that screens 100 in a period is busy for `arrivals` percent of the time.
  arrivals = each(1..100)
  checkpoint = Checkpoint {
    lanes: each(1, 2),
    rate: 400,
    wait: 0s,
    target: Percent.units((100 - arrivals) * 1_000_000_000),
  }

  period = compare(checkpoint, [arrivals])[0]
  expect period.legacy.lanes == 1 and not period.legacy.is_over_capacity
  expect period.legacy.on_time() == checkpoint.target
  expect period.difference.fault is none
}

test "a miss in the ninth decimal place is a miss in both tables" {
  period = compare(Checkpoint { rate: 400, wait: 0s, target: 66.000000001 }, [34])[0]
  expect period.legacy.lanes == 2 and period.step.choice.lanes == 2
}

test "backlog only adds lanes, and leaves the numerical failures as they were" (
  lanes: u8,
  seconds: u8,
  counts: List<Crowd>,
) {
  checkpoint = Checkpoint { lanes: lanes % 50, wait: 5s * seconds }
  for period in compare(checkpoint, counts.map(count => Passengers(count))) {
    alone = last_difference(checkpoint, [period.step.demand.arrivals])
    expect period.difference.lanes.backlog >= 0
    expect period.difference.fault == alone.fault
    expect period.difference.lanes.numerical == alone.lanes.numerical
  }
}
