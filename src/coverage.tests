// Returns a roster with these numbers on duty in the day's first periods.
fn staffed(counts: [Size]) -> List<Shift> {
  List.filled_by(counts.size, at => Shift {
    start: day.start_minute(at),
    end: day.end_minute(at),
    staff: counts[at],
  })
}

test "a roster's plan has its own queue, and opens only the lanes that it needs" {
  periods = plan_roster(Checkpoint {}, [50, 100, 10, 10], staffed([99, 15, 5, 99]))
  expect periods.map(period => period.step.choice.lanes) == [2, 2, 0, 3]
  expect periods.map(period => period.staff) == [10, 10, 0, 16]
  expect periods.map(period => period.step.waiting) == [0, 25, 35, 0]
}

test "a period is short of staff only if it's over capacity with a lane shut" {
  periods = plan_roster(Checkpoint { lanes: 2 }, [0, 5, 35, 100], staffed([0, 6, 9, 10]))
  expect periods.map(period => period.step.choice.is_over_capacity) == [false, false, true, true]
  expect periods.map(period => period.is_short_of_staff) == [false, false, true, false]
  expect not plan_roster(Checkpoint { lanes: 0 }, [5], [])[0].is_short_of_staff
}

test "a queue that exactly fills a period clears in it, and one more waits for the next lane" {
  // One lane screens 37 whole passengers in a period, which takes it 14.8 minutes.
  (waiting, minutes) = each((0, 0), (1, 1), (5, 2), (6, 3), (37, 15), (38, 31), (74, 45))
  periods = plan_roster(Checkpoint {}, [waiting, 99, 0, 0], staffed([0, 6, 0, 6]))
  expect periods[0].minutes_to_clear == minutes
}

test "a queue never clears if any of it outlasts the day" {
  periods = plan_roster(Checkpoint {}, [37, 1, 0], staffed([0, 0, 6]))
  expect periods.map(period => period.minutes_to_clear) == [30, none, none]
}

type Crew = Int where 0 <= it <= 30
type Rate = Int where 4 <= it <= 400
type ShortDay = List<(u8, Crew)> where it.size <= 20

test "the time to clear agrees with following each passenger" (rate: Rate, rows: ShortDay) {
  arrivals = rows.map(row => Passengers(row.0))
  periods = plan_roster(Checkpoint { rate }, arrivals, staffed(rows.map(row => Size(row.1))))

  // The minute by which each passenger has been screened, in the order that they came.
  var screened_by = List<Int>()
  for at, period in periods {
    for place in 1..=period.step.served {
      var minute = 0
      while minute * period.step.choice.lanes * rate < place * 60 { minute += 1 }
      screened_by.push(15 * at + minute)
    }
  }

  for at, period in periods {
    last_in_line = screened_by.get(arrivals[..=at].sum() - 1).map(minute => minute - 15 * (at + 1))
    expect period.minutes_to_clear == if period.step.waiting == 0 { 0 } else { last_in_line }
  }
}
