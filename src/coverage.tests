// Returns a roster with these numbers on duty in the day's first periods.
fn staffed(counts: [Size]) -> List<Shift> {
  List.filled_by(counts.size, at => Shift {
    start: day.start_minute(at),
    end: day.end_minute(at),
    staff: counts[at],
  })
}

test "a roster's plan has its own queue, and opens only the lanes that it needs" {
  periods = plan_roster(Checkpoint {}, [50, 100, 10, 10], staffed([99, 15, 5, 99]))
  expect periods.map(period => period.step.choice.lanes) == [2, 2, 0, 3]
  expect periods.map(period => period.on_lanes) == [10, 10, 0, 16]
  expect periods.map(period => period.step.waiting) == [0, 25, 35, 0]
}

test "a period is short of staff only if it's over capacity with a lane shut" {
  periods = plan_roster(Checkpoint { lanes: 2 }, [0, 5, 35, 100], staffed([0, 6, 9, 10]))
  expect periods.map(period => period.step.choice.is_over_capacity) == [false, false, true, true]
  expect periods.map(period => period.is_short_of_staff) == [false, false, true, false]
  expect not plan_roster(Checkpoint { lanes: 0 }, [5], [])[0].is_short_of_staff
}

test "a queue that exactly fills a period clears in it, and one more waits for the next lane" {
  // One lane screens 37 whole passengers in a period, which takes it 14.8 minutes.
  (waiting, minutes) = each((0, 0), (1, 1), (5, 2), (6, 3), (37, 15), (38, 31), (74, 45))
  periods = plan_roster(Checkpoint {}, [waiting, 99, 0, 0], staffed([0, 6, 0, 6]))
  expect periods[0].minutes_to_clear == minutes
}

test "a queue never clears if any of it outlasts the day" {
  periods = plan_roster(Checkpoint {}, [37, 1, 0], staffed([0, 0, 6]))
  expect periods.map(period => period.minutes_to_clear) == [30, none, none]
}

type Crew = Int where 0 <= it <= 30
type Rate = Int where 4 <= it <= 400
type ShortDay = List<(u8, Crew)> where it.size <= 20

test "the time to clear agrees with following each passenger" (rate: Rate, rows: ShortDay) {
  arrivals = rows.map(row => Passengers(row.0))
  periods = plan_roster(Checkpoint { rate }, arrivals, staffed(rows.map(row => Size(row.1))))

  // The minute by which each passenger has been screened, in the order that they came.
  var screened_by = List<Int>()
  for at, period in periods {
    for place in 1..=period.step.served {
      var minute = 0
      while minute * period.step.choice.lanes * rate < place * 60 { minute += 1 }
      screened_by.push(15 * at + minute)
    }
  }

  for at, period in periods {
    last_in_line = screened_by.get(arrivals[..=at].sum() - 1).map(minute => minute - 15 * (at + 1))
    expect period.minutes_to_clear == if period.step.waiting == 0 { 0 } else { last_in_line }
  }
}

test "each run of shortfalls gets one shift, with its largest" {
  expect shifts_to_cover([0, -4], none).is_empty()
  expect shifts_to_cover([2, 9, 3, 0, 1, -5, 4, 4], none) == [
    Shift { start: -180, end: -135, staff: 9 },
    Shift { start: -120, end: -105, staff: 1 },
    Shift { start: -90, end: -60, staff: 4 },
  ]
}

test "each run is cut from its own start, and each part has its own largest shortfall" {
  expect shifts_to_cover([2, 0, 1, 9, 1, 1, 3, 2, 2, 4, 4], 1h) == [
    Shift { start: -180, end: -165, staff: 2 },
    Shift { start: -150, end: -90, staff: 9 },
    Shift { start: -90, end: -30, staff: 4 },
    Shift { start: -30, end: -15, staff: 4 },
  ]
}

test "a run that lasts the whole day is cut only by a limit of under 27 hours" {
  shortfalls = List.filled(day.period_count, 5)
  expect shifts_to_cover(shortfalls, each(27h, Duration.from_seconds(Int.max_value())))
    == [Shift { start: -180, end: 1440, staff: 5 }]
  expect shifts_to_cover(shortfalls, 27h - 1us)
    == [Shift { start: -180, end: 1425, staff: 5 }, Shift { start: 1425, end: 1440, staff: 5 }]
}

// A plain model, which finds where a run ends, and then shortens the shift until it fits.
fn cut_by_hand(shortfalls: [Int], limit_seconds: Int) -> List<Shift> {
  var shifts = List<Shift>(), from = 0
  while from < shortfalls.size {
    var to = from
    while to < shortfalls.size and shortfalls[to] > 0 { to += 1 }
    while (to - from) * 900 > limit_seconds { to -= 1 }
    if shortfalls[from..to].max() is some(staff) {
      shifts.push(Shift { start: 15 * from - 180, end: 15 * to - 180, staff })
    }

    from = max(to, from + 1)
  }

  shifts
}

// Most are above 0, so that the runs are long.
type Shortfall = Int where -1 <= it <= 30
type LimitSeconds = Int where 3600 <= it <= 20_000

test "the shifts agree with cutting each run by hand" (
  drawn: [Shortfall; day.period_count],
  seconds: LimitSeconds,
) {
  shortfalls = drawn.map(shortfall => Int(shortfall))
  expect shifts_to_cover(shortfalls, seconds * 1s) == cut_by_hand(shortfalls, seconds)
  expect shifts_to_cover(shortfalls, none) == cut_by_hand(shortfalls, Int.max_value())
}
