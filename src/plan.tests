test "a peak's queue is carried forward until it has been served" {
  steps = plan_day(Checkpoint { lanes: 4 }, [50, 300, 200, 100, 0, 0])
  expect steps.map(step => step.choice.lanes) == [2, 4, 4, 4, 4, 0]
  expect steps.map(step => step.served) == [50, 150, 150, 150, 150, 0]
  expect steps.map(step => step.waiting) == [0, 150, 200, 150, 0, 0]
  expect steps.map(step => step.choice.is_over_capacity) == [false, true, true, true, true, false]
}

test "with no lanes, everyone is still waiting" {
  expect plan_day(Checkpoint { lanes: 0 }, [5, 0, 7]).map(step => step.waiting) == [5, 5, 12]
}

test "only whole passengers are served" {
  expect plan_day(Checkpoint { lanes: 1 }, [38])[0].served == 37
}

test "nobody is lost or invented" (lanes: u8, counts: List<u16>) {
  steps = plan_day(Checkpoint { lanes }, counts.map(count => Passengers(count)))
  still_waiting = steps.last()?.waiting else 0
  expect steps.sum(step => step.served) + still_waiting == counts.sum(count => Int(count))
}
