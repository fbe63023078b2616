// The schedules and rosters that the command reads, and those that it refuses.
import server/scenarios { CommandResult, run_command }
import /src/main { with_tool }
import ./helpers { one_flight, report_for, roster_of, rows_for, schedule_of }

test "a repeated row is another flight, and other columns needn't be UTF-8" with scenarios {
  row = concat([[0xe9], ",09:00,200\n"])
  with_tool(() => {
    expect run_command("-", input: concat(["to,departure,passengers\n", row, row]))
      == run_command("flights.csv")
  })
}

test "other columns may have the same name, or names that aren't UTF-8" with scenarios {
  names = each(copy "gate,gate".bytes, [0xd0, ',', 0xc1])
  with_tool(() => {
    expect run_command("-", input: concat([names, ",departure,passengers\nA,B,09:00,400\n"]))
      == run_command("flights.csv")
  })
}

test "a schedule may be written as a spreadsheet saves it" with scenarios {
  saved = "Flight,Departure,PASSENGERS\r\nAB1,6:05,180\r\nAB2,6:44:59,120\r\n"
  with_tool(() => {
    retyped = report_for("", "departure,passengers\n06:05,180\n06:44,120\n")
    expect run_command("-", input: saved) == CommandResult { stdout: retyped }
    expect rows_for("03:00", retyped)[0] == "03:00 4 1 6 99.9%"
  })
}

test "a bad schedule exits with 1, and a missing one with 2" with scenarios {
  with_tool(() => {
    refused = run_command("-", input: "departure,passengers\n25:00,1\n")
    expect refused.exit_code == 1 and refused.stdout == "" and refused.stderr.contains("line 2")
    expect run_command("x")
      == CommandResult { exit_code: 2, stderr: "lanes: \"x\": no such file or folder\n" }
  })
}

test "a heading that's repeated in other capitals is refused" with scenarios {
  with_tool(() => {
    expect run_command("-", input: "departure,passengers,Passengers\n06:05,180,20\n")
      == CommandResult {
        exit_code: 1,
        stderr: "lanes: two columns have the same name, on line 1\n",
      }
  })
}

test "a time on the 12-hour clock is refused with its line" with scenarios {
  with_tool(() => {
    expect run_command("-", input: "departure,passengers\n6:05,180\n6:05 PM,120\n")
      == CommandResult {
        exit_code: 1,
        stderr: "lanes: departure: must be a time of day, such as 09:30, on line 3\n",
      }
  })
}

test "a day with too many passengers is refused, and not cut short" with scenarios {
  with_tool(() => {
    expect run_command("-", input: "departure,passengers\n06:00,2147483647\n07:00,1\n")
      == CommandResult {
        exit_code: 1,
        stderr: "lanes: the flights have more than 2147483647 passengers in all\n",
      }
  })
}

const ditto_message = "a quote that looks like a ditto mark would swallow the rows after it"

test "ditto marks in a schedule are refused with their line" with scenarios {
  flights = "departure,passengers,gate\n09:00,300,A1\n09:10,300,\"\n09:20,300,\"\n09:30,300,B2\n"
  with_tool(() => {
    expect run_command("-", input: flights)
      == CommandResult { exit_code: 1, stderr: "lanes: {ditto_message}, on line 3\n" }
  })
}

test "a bad time is reported ahead of ditto marks on later lines" with scenarios {
  flights = "departure,passengers,gate\n25:00,300,A1\n09:10,300,\"\n09:20,300,\"\n"
  with_tool(() => {
    expect run_command("-", input: flights) == CommandResult {
      exit_code: 1,
      stderr: "lanes: departure: must be a time of day, such as 09:30, on line 2\n",
    }
  })
}

// Changes one byte of a valid input, or truncates the input there.
test "damaged input is read or refused" (position: u16, new_byte: u8?) with scenarios {
  var input = copy one_flight.bytes
  index = Int(position) % input.size
  if new_byte is some(byte) { input[index] = byte } else { input.truncate(index) }
  with_tool(() => {
    outcome = run_command("-", input: input)
    expect outcome.exit_code == if outcome.stdout == "" { 1 } else { 0 }
  })
}

test "either file may be standard input, or neither" with scenarios {
  shifts = roster_of("06:00,09:00,10\n")
  with_tool(() => {
    scenarios.write_file("roster.csv", shifts)
    wanted = CommandResult { stdout: report_for("", one_flight, shifts) }
    expect run_command("flights.csv --roster -", input: shifts) == wanted
    expect run_command("flights.csv --roster roster.csv") == wanted
  })
}

test "a missing roster exits with 2, and so does standard input for both files" with scenarios {
  with_tool(() => {
    expect run_command("flights.csv --roster x")
      == CommandResult { exit_code: 2, stderr: "lanes: roster: \"x\": no such file or folder\n" }
    expect run_command("- --roster -", input: "departure,passengers\n09:00,180\n")
      == CommandResult {
        exit_code: 2,
        stderr: "lanes: the flights and the roster can't both be standard input\n",
      }
  })
}

test "a bad schedule is reported ahead of a missing roster" with scenarios {
  flights = schedule_of("06:00,2147483647\n07:00,1\n")
  with_tool(() => {
    expect run_command("- --roster missing.csv", input: flights) == CommandResult {
      exit_code: 1,
      stderr: "lanes: the flights have more than 2147483647 passengers in all\n",
    }
  })
}

test "a bad roster is refused with its line, even with no passengers" with scenarios {
  with_tool(() => {
    scenarios.write_file("shifts.csv", "start,end,staff\n06:00,14:00,20\n22:00,06:00,12\n")
    expect run_command("- --roster shifts.csv", input: each(one_flight, "departure,passengers\n"))
      == CommandResult {
        exit_code: 1,
        stderr: "lanes: roster: a shift must end after it starts, on line 3\n",
      }
  })
}

test "a roster's bad times have messages of their own" with scenarios {
  (start, message) = each(
    ("24:00", "a shift can't start at 24:00"),
    ("24:00-1d", "a shift can't start at 24:00"),
    ("24:01-1d", "start: must be a time of day, such as 09:30 or 22:00-1d"),
  )
  with_tool(() => {
    expect run_command("flights.csv --roster -", input: roster_of("{start},06:00,1\n"))
      == CommandResult { exit_code: 1, stderr: "lanes: roster: {message}, on line 2\n" }
  })
}

test "ditto marks in a roster are refused as the roster's" with scenarios {
  shifts = "team,start,end,staff\r\nA,05:00,09:00,6\r\nB,06:00,09:00,4\r\n"
    + "\" ,06:30,08:00,6\r\n\",07:00,08:00,4\r\n"
  with_tool(() => {
    expect run_command("flights.csv --roster -", input: shifts)
      == CommandResult { exit_code: 1, stderr: "lanes: roster: {ditto_message}, on line 4\n" }
  })
}

test "a damaged roster is read, or refused with a line" (position: u16, new_byte: u8?)
    with scenarios {
  var input = copy "Start,end,staff\n22:00-1d,24:00,12\n".bytes
  index = Int(position) % input.size
  if new_byte is some(byte) { input[index] = byte } else { input.truncate(index) }
  with_tool(() => {
    outcome = run_command("flights.csv --roster -", input: input)
    expect outcome.exit_code == if outcome.stdout == "" { 1 } else { 0 }
    expect outcome.exit_code == 0
      or (outcome.stderr.starts_with("lanes: roster: ") and outcome.stderr.contains("line "))
  })
}
