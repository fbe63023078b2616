// The CALL IN shifts, with and without a limit on their length.
import time
import server/scenarios
import /src/clock
import /src/main { with_tool }
import ./helpers {
  Crowd, UpTo12, column, drawn_schedule, report_for, roster_of, roster_parts, schedule_of,
  table_rows,
}

test "a shift that's called in may begin the day, or end as the evening before does"
    with scenarios {
  (departure, times) = each(("00:00", "21:00-1d 23:30-1d"), ("00:30", "21:30-1d 00:00"))
  with_tool(() => {
    parts = roster_parts("", schedule_of("{departure},100\n"), roster_of(""))
    expect table_rows(parts, "CALL IN").map(row => row.join(" ")) == ["{times} 6"]
  })
}

test "a shortfall that's too large for one row of a roster is printed in full" with scenarios {
  with_tool(() => {
    options = "--lanes 40000 --rate 4 --lane-staff 65535 --pair-staff 0"
    parts = roster_parts(options, schedule_of("23:59,300000\n"), roster_of(""))
    expect column(parts, "CALL IN", 2) == [40_000 * 65_535]
  })
}

type LimitMinutes = Int where 60 <= it <= 300

test "pasting the CALL IN shifts into a roster gives the NEW table" (
  flights: List<(time.TimeOfDay, Crowd)>,
  rostered: List<(clock.Minute, clock.Minute, u8)>,
  lanes: UpTo12,
  lane_staff: UpTo12,
  pair_staff: UpTo12,
  wait: UpTo12,
  longest: LimitMinutes,
) with scenarios {
  input = drawn_schedule(flights)
  var shifts = roster_of("")
  for (start, end, staff) in rostered {
    if start < end {
      shifts.add("{clock.time_text(start)},{clock.time_text(end)},{staff}\n")
    }
  }

  options = "--lanes {lanes} --lane-staff {lane_staff} --pair-staff {pair_staff} --wait {2 * wait}m"
  limit = each("", "--longest-shift {longest}m")
  with_tool(() => {
    before = roster_parts(options, input, shifts, limit)
    if not before.contains("CALL IN: nobody") {
      for row in table_rows(before, "CALL IN") { shifts.add("{row.join(",")}\n") }
    }

    after = roster_parts(options, input, shifts)
    usual = report_for(options, input)
    expect after.contains("CALL IN: nobody")

    // The tables differ only in the columns "on duty" and "clears in".
    expect table_rows(after, "ROSTER").map(row => (row[..1] + row[2..9] + row[10..]).join(" "))
      == table_rows(usual, "NEW").map(row => row.join(" "))
  })
}

// Returns CALL IN's rows under a limit, having checked that the rest of the report is unchanged.
fn limited_call_in(longest: Str, flights: [u8], shifts: [u8]) -> List<Text> {
  unlimited = report_for("", flights, shifts)
  limited = report_for("--longest-shift {longest}", flights, shifts)
  expect without_call_in_rows(limited) == without_call_in_rows(unlimited)
  if limited.contains("CALL IN: nobody") { return [] }
  table_rows(limited, "CALL IN").map(row => row.join(" "))
}

fn without_call_in_rows(output: Str) -> List<Str> {
  output.split_text("\n\n")
    .map(section => if section.starts_with("CALL IN") { section.cut('\n').0 } else { section })
}

test "a thinly staffed day gets two shifts of 8 hours in place of one of 16" with scenarios {
  flights = "06:00,1800\n07:00,3000\n08:00,2200\n09:00,1200\n10:00,900\n11:00,900\n"
    + "12:00,1200\n13:00,1000\n14:00,800\n15:00,800\n16:00,1100\n17:00,1600\n"
    + "18:00,1500\n19:00,1000\n20:00,700\n21:00,600\n22:00,400\n"
  with_tool(() => {
    expect limited_call_in("8h", schedule_of(flights), roster_of("03:00,22:00,20\n"))
      == ["03:30 11:30 80", "11:30 19:30 36"]
  })
}

test "a run as long as the limit is one shift, and a period more is another" with scenarios {
  with_tool(() => {
    expect limited_call_in("2h30m", schedule_of("09:00,600\n"), roster_of("")) == ["06:00 08:30 20"]
    expect limited_call_in("135m", schedule_of("09:00,600\n"), roster_of(""))
      == ["06:00 08:15 20", "08:15 08:30 6"]
  })
}

test "a run is cut across midnight, and a later short one is left whole" with scenarios {
  with_tool(() => {
    expect limited_call_in(
      "1h",
      schedule_of("01:00,600\n09:00,600\n"),
      roster_of("06:00,08:30,16\n"),
    ) == ["22:00-1d 23:00-1d 16", "23:00-1d 00:00 20", "00:00 00:30 10", "07:00 07:30 4"]
  })
}

test "neighbouring shifts with the same staff stay separate rows" with scenarios {
  with_tool(() => {
    expect limited_call_in("90m", schedule_of("23:45,900\n"), roster_of(""))
      == ["20:45 22:15 26", "22:15 23:15 26"]
  })
}

test "a limit between quarter hours is rounded down" with scenarios {
  with_tool(() => {
    expect limited_call_in(
      each("91m", "100m", "1h44m59.999s"),
      schedule_of("23:45,900\n"),
      roster_of(""),
    ) == ["20:45 22:15 26", "22:15 23:15 26"]
  })
}

test "the roster's own shifts may be longer than the limit" with scenarios {
  with_tool(() => {
    expect limited_call_in("1h", schedule_of("09:00,600\n"), roster_of("22:00-1d,24:00,20\n"))
      .is_empty()
  })
}

const thin_night: [u8] = embed "reports/thin_night.txt"

test "a limit works together with another rate, smaller crews and a night roster" with scenarios {
  options = "--rate 110 --lane-staff 3 --pair-staff 1 --longest-shift 100m"
  flights = schedule_of("01:30,400\n03:00,500\n")
  shifts = roster_of("20:00-1d,24:00-1d,7\n0:00:45,04:00,3\n02:30,06:00,40\n")
  with_tool(() => {
    expect report_for(options, flights, shifts) == thin_night.utf8_lossy()
  })
}
