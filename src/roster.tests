test "headings, other columns and repeated rows are read as a schedule's are" {
  row = "B, 5 ,23:30:45-1d,0:40,\r\n"
  shift = Shift { start: -30, end: 40, staff: 5 }
  expect parse("\u{feff}Team,Staff,START, End ,Team\r\n{row}{row}") == [shift, shift]
}

test "a second start, end or staff column is refused" {
  heading = each("start", "End", " STAFF")
  expect parse("start,end,staff,{heading}\n") fails csv.ParseError {
    line: 1,
    kind: :duplicate_column,
  }
}

test "a roster may have no shifts, but needs its headings" {
  expect parse("start,end,staff\n").is_empty()
  expect parse(each("", "start,end\n", "06:00,07:00,5\n")) fails csv.RecordError { line: 1, .. }
}

test "every minute of both days is read as it's printed" {
  shifts = List.filled_by(2880, at => Shift { start: at - 1440, end: at - 1439, staff: at })
  rows =
    shifts.map(shift => "{clock.time_text(shift.start)},{clock.time_text(shift.end)},{shift.staff}")
  expect parse("start,end,staff\n{rows.join("\n")}") == shifts
}

test "an end may be 24:00, on either day" {
  (written, end) = each(("24:00", 1440), ("24:00:00", 1440), ("24:00:59", 1440), ("24:00-1d", 0))
  expect parse("start,end,staff\n0:00-1d,{written},2147483647\n")
    == [Shift { start: -1440, end, staff: 2_147_483_647 }]
}

fn expect_refused(row: Str) {
  expect parse("start,end,staff\n05:00,06:00,1\n{row}\n") fails csv.RecordError { line: 3, .. }
}

test "a shift must end after it starts, and can't start at 24:00" {
  times = each(
    "22:00,06:00",
    "06:00,06:00",
    "06:00:10,06:00:50",
    "06:00,22:00-1d",
    "22:00,00:00",
    "00:00,24:00-1d",
    "24:00,24:00",
    "24:00-1d,06:00",
  )
  expect_refused("{times},1")
}

test "a bad time is refused with its line" {
  time = each(
    "",
    "-1d",
    "6",
    "6:5",
    "6:00 PM",
    "24:01",
    "24:000",
    "25:00",
    "6:00+1d",
    "6:00-2d",
    "6:00 -1d",
    "6:00-1d-1d",
  )
  expect_refused(each("{time},24:00,1", "00:00-1d,{time},1"))
}

test "a bad staff count is refused with its line" {
  expect_refused("06:00,07:00,{each("", "-1", "1.5", "two", "2147483648")}")
}
