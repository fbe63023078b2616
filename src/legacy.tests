// These tests call the real C module, in its sandbox.
import ./clock { ScheduleTime }

fn arrivals_for(rows: Str) -> List<Passengers> {
  arrivals(Schedule.parse("departure,passengers\n{rows}"))
}

fn clock_text(minute: Int) -> Text { "{(minute / 60).zero_pad(2)}:{(minute % 60).zero_pad(2)}" }

test "a flight's passengers arrive from three hours to half an hour before it" {
  counts = arrivals_for(each("09:00,100", "09:14,100"))
  expect day.start_time(36) == "06:00"
  expect counts[35..47] == [0, 2, 5, 9, 14, 18, 19, 16, 10, 5, 2, 0]
}

test "the day's first and last flights fit in its periods" {
  expect arrivals_for("00:00,100")[0] == 2
  expect arrivals_for("23:59,100").last_items(4) == [2, 0, 0, 0]
}

test "flights that overlap add up" {
  expect arrivals_for("09:00,100\n09:15,200")[36..39] == [2, 9, 19]
}

test "the largest flight is spread without overflow" {
  expect arrivals_for("12:00,{max_count}").sum() == max_count
}

test "everyone arrives once" (rows: List<(ScheduleTime, u16)>) {
  flights = rows.map(((departure, passengers)) => Flight { departure, passengers })
  expect arrivals(Schedule(flights)).sum() == rows.sum(row => Int(row.1))
}

test "a flight at any minute peaks an hour and three quarters before its quarter hour" {
  for minute in 0..1440 {
    counts = arrivals_for("{clock_text(minute)},100")
    peak = minute - minute % 15 - 105
    expected = if peak < 0 { "{clock_text(peak + 1440)}-1d" } else { clock_text(peak) }
    expect counts.find(19).map(day.start_time) == expected
  }
}

test "rounding never puts the arrivals more than half a passenger off the curve" (
  passengers: Passengers,
) {
  counts = arrivals_for("00:00,{passengers}")
  for at, percent in [2, 7, 16, 30, 48, 67, 83, 93, 98, 100] {
    expect (100 * counts[..=at].sum() - percent * passengers).abs() <= 50
  }
}

test "an empty period needs no lanes" {
  expect OldModule.advise(Checkpoint {}, 0)
    == Advice { lanes: 0, staff: 0, on_time_percent: 100.0, is_over_capacity: false }
}

test "a small checkpoint gets the textbook answer" {
  // With a load of 2, the chance of waiting is 4/9 for three lanes and 4/23 for four.
  advice = OldModule.advise(Checkpoint { wait: 0s, target: 80 }, 75)
  expect advice.lanes == 4 and advice.staff == 24 and not advice.is_over_capacity
  expect (advice.on_time_percent - 1900.0 / 23.0).abs() < 1e-9
}

test "the old module is given every setting" {
  // With a load of 2, four lanes have a chance of waiting of 4/23, and two lanes' worth of spare
  // rate. That's one passenger in 22.5 seconds.
  checkpoint = Checkpoint {
    lanes: 5,
    rate: 80,
    wait: 22.5s,
    target: 90.5,
    lane_staff: 7,
    pair_staff: 3,
  }

  advice = OldModule.advise(checkpoint, 40)
  expect advice.lanes == 4 and advice.staff == 40 and not advice.is_over_capacity
  expect (advice.on_time_percent - (100.0 - 400.0 / 23.0 / 1.0.exp())).abs() < 1e-9
}

test "the most staff that the options allow don't overflow" {
  checkpoint = Checkpoint { lanes: 500_000_000, rate: 4, lane_staff: 65_535, pair_staff: 65_535 }
  expect OldModule.advise(checkpoint, max_count).staff == 65_535_000_000_000
}

test "too few lanes are over capacity" {
  lanes = each(0..=3)
  advice = OldModule.advise(Checkpoint { lanes, wait: 0s, target: 80 }, 75)
  expect advice.lanes == lanes and advice.is_over_capacity
}

test "the factorial is right for 12 lanes, and silently wrong for 13" {
  // With a load of 10, the true percentages are 55.06 and 71.47.
  expect OldModule.advise(Checkpoint { lanes: 12, wait: 0s }, 375).on_time_percent.to_fixed(2)
    == "55.06"
  expect OldModule.advise(Checkpoint { lanes: 13, wait: 0s }, 375).on_time_percent.to_fixed(2)
    == "43.74"
}

test "at 34 lanes the answer isn't a number, and passes for success" {
  advice = OldModule.advise(Checkpoint {}, 1274)
  expect advice.lanes == 34 and advice.on_time_percent.is_nan() and not advice.is_over_capacity
}
