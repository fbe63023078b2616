// These tests run the real main, and the real C module, on a simulated machine.
import server/scenarios { CommandResult, run_command, start_command }

const one_flight = "flight,departure,passengers\nAB1,09:00,400\n"

fn with_tool(scene: fn()) {
  scenarios.run(main, autostart: false, files: [("flights.csv", one_flight)], scene)
}

// Returns the rows that begin with a label, in the order of their tables, with single spaces.
fn rows_for(label: Str, output: Str) -> List<Text> {
  output.lines()
    .filter(line => line.starts_with("{label} "))
    .map(line => line.words().list().join(" "))
}

test "the tables run from the first passenger to the last" with scenarios {
  with_tool(() => {
    output = run_command("flights.csv").stdout
    expect rows_for("05:45", output).is_empty() and rows_for("08:30", output).is_empty()
    expect rows_for("06:00", output)[0] == "06:00 8 1 6 99.9%"
    expect rows_for("08:15", output)[0] == "08:15 8 1 6 99.9%"
    expect run_command("-", input: one_flight) == CommandResult { stdout: output }
  })
}

test "the new table keeps lanes open for a queue after the last arrival" with scenarios {
  with_tool(() => {
    output = run_command("flights.csv --lanes 2 --rate 60").stdout
    expect rows_for("08:30", output)[..2]
      == ["08:30 0 0 0 100.0%", "08:30 132 0 30 102 2 10 - OVER CAPACITY"]
    expect rows_for("09:30", output)[1] == "09:30 12 0 12 0 2 10 - OVER CAPACITY"
    expect rows_for("09:45", output).is_empty()
  })
}

test "a day without passengers needs no lanes" with scenarios {
  with_tool(() => {
    expect run_command("-", input: each("departure,passengers\n", "departure,passengers\n09:00,0"))
      == CommandResult { stdout: "No passengers, so no lanes are needed.\n" }
  })
}

test "a bad schedule exits with 1, and a missing one with 2" with scenarios {
  with_tool(() => {
    refused = run_command("-", input: "departure,passengers\n25:00,1\n")
    expect refused.exit_code == 1 and refused.stdout == "" and refused.stderr.contains("line 2")
    expect run_command("x")
      == CommandResult { exit_code: 2, stderr: "lanes: \"x\": no such file or folder\n" }
  })
}

test "an option that's out of range is refused by name" with scenarios {
  option = each(
    "--lanes=-1",
    "--rate=3",
    "--wait=-1s",
    "--target=0",
    "--target=100",
    "--lane-staff=-1",
    "--pair-staff=-1",
  )
  with_tool(() => {
    refused = run_command("flights.csv {option}")
    expect refused.exit_code == 2 and refused.stderr.contains(option.cut('=').0)
  })
}

// Changes one byte of a valid input, or truncates the input there.
test "damaged input is read or refused" (position: u16, new_byte: u8?) with scenarios {
  var input = copy one_flight.bytes
  index = Int(position) % input.size
  if new_byte is some(byte) { input[index] = byte } else { input.truncate(index) }
  with_tool(() => {
    outcome = run_command("-", input: input)
    expect outcome.exit_code == if outcome.stdout == "" { 1 } else { 0 }
  })
}

test "a reader that goes away ends the tool with 141" with scenarios {
  with_tool(() => {
    process = start_command("flights.csv")
    process.close_output()
    expect process.wait_for_exit(1m) == 141
  })
}
