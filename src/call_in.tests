test "each run of shortfalls gets one shift, with its largest" {
  expect shifts_to_cover([0, -4], none).is_empty()
  expect shifts_to_cover([2, 9, 3, 0, 1, -5, 4, 4], none) == [
    Shift { start: -180, end: -135, staff: 9 },
    Shift { start: -120, end: -105, staff: 1 },
    Shift { start: -90, end: -60, staff: 4 },
  ]
}

test "each run is cut from its own start, and each part has its own largest shortfall" {
  expect shifts_to_cover([2, 0, 1, 9, 1, 1, 3, 2, 2, 4, 4], 1h) == [
    Shift { start: -180, end: -165, staff: 2 },
    Shift { start: -150, end: -90, staff: 9 },
    Shift { start: -90, end: -30, staff: 4 },
    Shift { start: -30, end: -15, staff: 4 },
  ]
}

test "a run that lasts the whole day is cut only by a limit of under 27 hours" {
  shortfalls = List.filled(day.period_count, 5)
  expect shifts_to_cover(shortfalls, each(27h, Duration.from_seconds(Int.max_value())))
    == [Shift { start: -180, end: 1440, staff: 5 }]
  expect shifts_to_cover(shortfalls, 27h - 1us)
    == [Shift { start: -180, end: 1425, staff: 5 }, Shift { start: 1425, end: 1440, staff: 5 }]
}

// A plain model, which finds where a run ends, and then shortens the shift until it fits.
fn cut_by_hand(shortfalls: [Int], limit_seconds: Int) -> List<Shift> {
  var shifts = List<Shift>(), from = 0
  while from < shortfalls.size {
    var to = from
    while to < shortfalls.size and shortfalls[to] > 0 { to += 1 }
    while (to - from) * 900 > limit_seconds { to -= 1 }
    if shortfalls[from..to].max() is some(staff) {
      shifts.push(Shift { start: 15 * from - 180, end: 15 * to - 180, staff })
    }

    from = max(to, from + 1)
  }

  shifts
}

// Most are above 0, so that the runs are long.
type Shortfall = Int where -1 <= it <= 30
type LimitSeconds = Int where 3600 <= it <= 20_000

test "the shifts agree with cutting each run by hand" (
  drawn: [Shortfall; day.period_count],
  seconds: LimitSeconds,
) {
  shortfalls = drawn.map(shortfall => Int(shortfall))
  expect shifts_to_cover(shortfalls, seconds * 1s) == cut_by_hand(shortfalls, seconds)
  expect shifts_to_cover(shortfalls, none) == cut_by_hand(shortfalls, Int.max_value())
}
