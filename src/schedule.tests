test "columns are found by name, and others are ignored" {
  schedule = Schedule.parse("passengers,flight,departure\n180,AB1,06:05\n 20 ,AB2, 23:59\n")
  expect schedule.flights.map(flight => flight.departure.text()) == ["06:05", "23:59"]
  expect schedule.passengers == 200
}

test "every minute of the day is read, with or without the hour's zero and the seconds" {
  (hour_width, seconds) = (each(1, 2), each("", ":00", ":59", ":30.5"))
  var text = "departure,passengers\n"
  for at in 0..1440 {
    text.add("{(at / 60).zero_pad(hour_width)}:{(at % 60).zero_pad(2)}{seconds},1\n")
  }

  expect Schedule.parse(text).flights.map(flight => Int(flight.departure.minute))
    == List.filled_by(1440, at => Int(at))
}

// Makes a capital of each letter whose bit is set.
fn with_capitals(word: Str, bits: u16) -> Text {
  List
    .filled_by(word.size, at => {
      letter = word[at..at + 1]
      if ((bits >> at) & 1) == 1 { letter.upper_ascii() } else { copy letter }
    })
    .join("")
}

test "no mix of capitals in the headings changes the flights" (first: u16, second: u16) {
  departure = with_capitals("departure", first)
  passengers = with_capitals("passengers", second)
  header = each(
    "{departure},{passengers}\n",
    "\u{feff}{departure},{passengers}\r\n",
    "\n {departure}\t,\"{passengers}\"\n",
  )
  expect Schedule.parse("{header}06:05,180\n")
    == Schedule.parse("departure,passengers\n06:05,180\n")
}

test "a heading is a repeat in any mix of capitals" (first: u16, second: u16) {
  (heading, other) = each(("departure", "passengers"), ("passengers", "departure"))
  header = "{with_capitals(heading, first)},{other},{with_capitals(heading, second)}"
  expect Schedule.parse("{header}\n") fails csv.ParseError { line: 1, kind: :duplicate_column }
}

// Headings and cells for the columns that aren't used. There are few, so that they often repeat.
table Filler | written: Str {
  empty      | ""
  blank      | " "
  word       | "gate"
  padded     | " gate "
  lookalike  | "Passenger"
  number     | "7"
  quoted     | "\"departure,passengers\n10:00,7\""
}

test "no other columns change the flights" (others: List<(u8, Filler, Filler)>) {
  var header: List<Str> = ["departure", "passengers"], row: List<Str> = ["06:05", "180"]
  for (position, heading, cell) in others {
    at = Int(position) % (header.size + 1)
    header.insert(at, heading.written)
    row.insert(at, cell.written)
  }

  expect Schedule.parse("{header.join(",")}\n{row.join(",")}\n")
    == Schedule.parse("departure,passengers\n06:05,180\n")
}

test "a long note doesn't get a schedule refused" {
  note = "x".repeat(1_100_000)
  expect Schedule.parse("departure,passengers,note\n06:05,180,{note}\n").passengers == 180
}

test "a second departure or passengers column is refused, since either could be meant" {
  (heading, cell) = each(("departure", "07:00"), ("passengers", "20"))
  written = each("{heading}", " {heading}\t", "\"{heading}\"")
  expect Schedule.parse("departure,passengers,{written}\n06:05,180,{cell}\n") fails _
}

test "a day may have no flights" {
  expect Schedule.parse("departure,passengers\n").passengers == 0
}

test "a bad cell is refused with its line" {
  row = each("24:00,1", "6am,1", ",1", "06:00,-1", "06:00,1.5", "06:00,", "06:00,2147483648")
  expect Schedule.parse("departure,passengers\n05:00,1\n{row}\n") fails csv.RecordError {
    line: 3,
    ..,
  }
}

test "only the hour may be short, and its line is counted under any header" {
  departure = each("6:5", "06:5", "6:05:3", "006:05", "6:05 PM", "6:60", ":05", "6", "605", "-6:05")
  header = each("\n\ndeparture,passengers,note", "\nDeparture,PASSENGERS,\"Two\nlines\"")
  expect Schedule.parse("{header}\n5:00,1,\n{departure},1,\n") fails csv.RecordError { line: 5, .. }
}

test "a file with no header isn't taken for an empty day" {
  expect Schedule.parse(each("", "06:00,180\n")) fails csv.RecordError { .. }
}

test "a day's passengers have to fit in the old module's int" {
  expect Schedule.parse("departure,passengers\n06:00,2147483646\n07:00,1\n").passengers == max_count
  expect Schedule.parse(
    "departure,passengers\n06:00,2147483647\n07:00,1\n"
  ) fails TooManyPassengers {}
}
