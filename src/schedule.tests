test "columns are found by name, and others are ignored" {
  schedule = Schedule.parse("passengers,flight,departure\n180,AB1,06:05\n 20 ,AB2, 23:59\n")
  expect schedule.flights.map(flight => flight.departure.hour) == [6, 23]
  expect schedule.passengers == 200
}

test "a day may have no flights" {
  expect Schedule.parse("departure,passengers\n").passengers == 0
}

test "a bad cell is refused with its line" {
  row = each("24:00,1", "6am,1", ",1", "06:00,-1", "06:00,1.5", "06:00,", "06:00,2147483648")
  expect Schedule.parse("departure,passengers\n05:00,1\n{row}\n") fails csv.RecordError {
    line: 3,
    ..,
  }
}

test "a file with no header isn't taken for an empty day" {
  expect Schedule.parse(each("", "06:00,180\n")) fails csv.RecordError { .. }
}

test "a day's passengers have to fit in the old module's int" {
  expect Schedule.parse("departure,passengers\n06:00,2147483646\n07:00,1\n").passengers == max_count
  expect Schedule.parse(
    "departure,passengers\n06:00,2147483647\n07:00,1\n"
  ) fails TooManyPassengers {}
}
