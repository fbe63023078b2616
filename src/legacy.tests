// These tests call the real C module, in its sandbox.
import time
import ./schedule { Flight }

fn arrivals_for(rows: Str) -> List<Passengers> {
  arrivals(Schedule.parse("departure,passengers\n{rows}"))
}

test "a flight's passengers arrive from three hours to half an hour before it" {
  counts = arrivals_for(each("09:00,100", "09:14,100"))
  expect day.start_time(36) == "06:00"
  expect counts[35..47] == [0, 2, 5, 9, 14, 18, 19, 16, 10, 5, 2, 0]
}

test "the day's first and last flights fit in its periods" {
  expect arrivals_for("00:00,100")[0] == 2
  expect arrivals_for("23:59,100").last_items(4) == [2, 0, 0, 0]
}

test "flights that overlap add up" {
  expect arrivals_for("09:00,100\n09:15,200")[36..39] == [2, 9, 19]
}

test "the largest flight is spread without overflow" {
  expect arrivals_for("12:00,{max_count}").sum() == max_count
}

test "everyone arrives once" (rows: List<(time.TimeOfDay, u16)>) {
  flights = rows.map(((departure, passengers)) => Flight { departure, passengers })
  expect arrivals(Schedule(flights)).sum() == rows.sum(row => Int(row.1))
}
