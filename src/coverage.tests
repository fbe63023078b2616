import ./day

// Returns a roster with these numbers on duty in the day's first periods.
fn staffed(counts: [Size]) -> List<Shift> {
  List.filled_by(counts.size, at => Shift {
    start: day.start_minute(at),
    end: day.end_minute(at),
    staff: counts[at],
  })
}

test "a roster's plan has its own queue, and opens only the lanes that it needs" {
  periods = plan_roster(Checkpoint {}, [50, 100, 10, 10], staffed([99, 15, 5, 99]))
  expect periods.map(period => period.step.choice.lanes) == [2, 2, 0, 3]
  expect periods.map(period => period.on_lanes) == [10, 10, 0, 16]
  expect periods.map(period => period.step.waiting) == [0, 25, 35, 0]
}

test "a period is short of staff only if it's over capacity with a lane shut" {
  periods = plan_roster(Checkpoint { lanes: 2 }, [0, 5, 35, 100], staffed([0, 6, 9, 10]))
  expect periods.map(period => period.step.choice.is_over_capacity) == [false, false, true, true]
  expect periods.map(period => period.is_short_of_staff) == [false, false, true, false]
  expect not plan_roster(Checkpoint { lanes: 0 }, [5], [])[0].is_short_of_staff
}
