test "columns are found by name, and others are ignored" {
  schedule = Schedule.parse("passengers,flight,departure\n180,AB1,06:05\n 20 ,AB2, 23:59\n")
  expect schedule.flights.map(flight => flight.departure.hour) == [6, 23]
  expect schedule.passengers == 200
}

// Headings and cells for the columns that aren't used. There are few, so that they often repeat.
table Filler | written: Str {
  empty      | ""
  blank      | " "
  word       | "gate"
  padded     | " gate "
  lookalike  | "Passengers"
  number     | "7"
  quoted     | "\"departure,passengers\n10:00,7\""
}

test "no other columns change the flights" (others: List<(u8, Filler, Filler)>) {
  var header: List<Str> = ["departure", "passengers"], row: List<Str> = ["06:05", "180"]
  for (position, heading, cell) in others {
    at = Int(position) % (header.size + 1)
    header.insert(at, heading.written)
    row.insert(at, cell.written)
  }

  expect Schedule.parse("{header.join(",")}\n{row.join(",")}\n")
    == Schedule.parse("departure,passengers\n06:05,180\n")
}

test "a long note doesn't get a schedule refused" {
  note = "x".repeat(1_100_000)
  expect Schedule.parse("departure,passengers,note\n06:05,180,{note}\n").passengers == 180
}

test "a second departure or passengers column is refused, since either could be meant" {
  (heading, cell) = each(("departure", "07:00"), ("passengers", "20"))
  written = each("{heading}", " {heading}\t", "\"{heading}\"")
  expect Schedule.parse("departure,passengers,{written}\n06:05,180,{cell}\n") fails _
}

test "a day may have no flights" {
  expect Schedule.parse("departure,passengers\n").passengers == 0
}

test "a bad cell is refused with its line" {
  row = each("24:00,1", "6am,1", ",1", "06:00,-1", "06:00,1.5", "06:00,", "06:00,2147483648")
  expect Schedule.parse("departure,passengers\n05:00,1\n{row}\n") fails csv.RecordError {
    line: 3,
    ..,
  }
}

test "a file with no header isn't taken for an empty day" {
  expect Schedule.parse(each("", "06:00,180\n")) fails csv.RecordError { .. }
}

test "a day's passengers have to fit in the old module's int" {
  expect Schedule.parse("departure,passengers\n06:00,2147483646\n07:00,1\n").passengers == max_count
  expect Schedule.parse(
    "departure,passengers\n06:00,2147483647\n07:00,1\n"
  ) fails TooManyPassengers {}
}
