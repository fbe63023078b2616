// The options, their refusals and the help.
import server/scenarios { CommandResult, run_command }
import /src/main { with_tool }
import ./helpers {
  morning_flights, morning_shifts, one_flight, report_for, roster_of, rows_for, schedule_of,
}

test "every option reaches the heading and both tables" with scenarios {
  with_tool(() => {
    options = "--lanes 5 --rate 80 --wait 22500ms --target 90.5 --lane-staff 7 --pair-staff 3"
    output = run_command("flights.csv {options}").stdout
    expect output.lines()[..3] == [
      "Target: 90.5% of passengers wait at most 22.5s",
      "Lanes:  5 available, each screening 80 passengers an hour",
      "Staff:  7 for each lane, and 3 that a pair can share",
    ]

    // 20 arrivals are a load of 1, so the chance of waiting is 1/3 for two lanes and 1/11 for
    // three. Three lanes then get 1 - 1/(11e) through on time.
    expect rows_for("06:15", output)
      == ["06:15 20 3 30 96.6%", "06:15 0 20 20 0 3 27 96.6%", "06:15 3 0 0 3 30 27"]
    expect rows_for("07:15", output)[0] == "07:15 76 5 50 73.6% OVER CAPACITY"
  })
}

test "an option that's out of range is refused by name" with scenarios {
  option = each(
    "--lanes=-1",
    "--lanes=2147483648",
    "--rate=3",
    "--rate=2147483648",
    "--wait=-1s",
    "--target=0",
    "--target=100",
    "--lane-staff=-1",
    "--lane-staff=65536",
    "--pair-staff=-1",
    "--pair-staff=65536",
  )
  with_tool(() => {
    refused = run_command("flights.csv {option}")
    expect refused.exit_code == 2 and refused.stderr.contains(option.cut('=').0)
  })
}

const low_target_error =
  "lanes: --target: is a percentage, such as 95, and must be at least 1 (see --help)\n"

test "a target of 0.95 is refused, and not taken for under one percent" with scenarios {
  with_tool(() => {
    expect run_command("- --target 0.95", input: schedule_of("09:00,600\n"))
      == CommandResult { exit_code: 2, stderr: low_target_error }
  })
}

test "a target of exactly 1 is allowed, and so are quoted notes" with scenarios {
  flights = "departure,passengers,note\n03:00,100,\"charter,\nlate gate\"\n"
    + "12:00,100,\", see above\"\n21:44,100,\"\"\n"
  with_tool(() => {
    output = report_for("--target 1", flights)
    expect output.starts_with("Target: 1% ") and output.contains("Passengers: 300 arrived")
    expect output.ends_with("Periods over capacity: 0 old, 0 new\n")
  })
}

type Billionths = Int where 0 <= it <= 999_999_999

test "a target is accepted just from 1 to below 100" (fraction: Billionths) with scenarios {
  with_tool(() => {
    for whole in [-1, 0, 1, 99, 100] {
      outcome = run_command("flights.csv --target {whole}.{fraction.zero_pad(9)}")
      if whole < 1 {
        expect outcome == CommandResult { exit_code: 2, stderr: low_target_error }
      } else if whole < 100 {
        expect outcome.exit_code == 0 and outcome.stdout.starts_with("Target: {whole}")
      } else {
        expect outcome == CommandResult {
          exit_code: 2,
          stderr: "lanes: --target: must be above 0 and below 100 (see --help)\n",
        }
      }
    }
  })
}

test "a limit of less than an hour is refused by name" with scenarios {
  longest = each("45m", "59m59.999s", "0s")
  with_tool(() => {
    command = "flights.csv --roster - --longest-shift {longest}"
    expect run_command(command, input: roster_of("")) == CommandResult {
      exit_code: 2,
      stderr: "lanes: --longest-shift: must be at least 1h (see --help)\n",
    }
  })
}

test "a limit without a roster is refused by name, whatever the schedule" with scenarios {
  flights = each(one_flight, schedule_of(""), schedule_of("25:00,1\n"))
  with_tool(() => {
    expect run_command("- --longest-shift 8h", input: flights) == CommandResult {
      exit_code: 2,
      stderr: "lanes: --longest-shift needs --roster (see --help)\n",
    }
  })
}

test "a second roster is refused, and doesn't replace the first" with scenarios {
  with_tool(() => {
    scenarios.write_file("shifts.csv", morning_shifts)
    scenarios.write_file("extra.csv", roster_of("05:30,07:00,64\n"))
    expect run_command("- --roster shifts.csv --roster extra.csv", input: morning_flights)
      == CommandResult { exit_code: 2, stderr: "lanes: --roster was given twice (see --help)\n" }
  })
}

test "any option that's given twice is refused by name, even with the same value" with scenarios {
  (name, value) = each(
    ("--roster", "-"),
    ("--longest-shift", "8h"),
    ("--lanes", "36"),
    ("--rate", "150"),
    ("--wait", "5m"),
    ("--target", "95"),
    ("--lane-staff", "4"),
    ("--pair-staff", "2"),
  )
  with_tool(() => {
    expect run_command("{name} {value} flights.csv {name}={value}")
      == CommandResult { exit_code: 2, stderr: "lanes: {name} was given twice (see --help)\n" }
  })
}

test "the help lists the limit" with scenarios {
  with_tool(() => {
    expect run_command("--help").stdout.contains("--longest-shift TIME")
  })
}

test "the help gives the default target as 95, and a roster's dash as input" with scenarios {
  with_tool(() => {
    outcome = run_command(each("--help", "-h", "flights.csv --target 90 --help"))
    expect outcome.exit_code == 0 and outcome.stderr == ""
    expect rows_for("  --target", outcome.stdout) == [
      "--target PERCENT the percentage of passengers who should be on time "
        + "(at least 1 and less than 100) (95 by default)",
    ]

    expect rows_for("  --roster", outcome.stdout) == [
      "--roster FILE check these shifts: CSV with the columns start, end and staff "
        + "(- for standard input)",
    ]
  })
}

test "the help gives each default as the report does, and offers no file for output"
    with scenarios {
  with_tool(() => {
    heading = run_command("flights.csv").stdout.cut_text("\n\n").0.replace("%", "")
    for line in run_command("--help").stdout.lines() {
      expect not line.contains("output")
      if line.strip_suffix(" by default)") is some(rest) {
        expect rest.cut_last('(').1 is some(value) and heading.words().has(value)
      }
    }
  })
}
