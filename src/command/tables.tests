// The report's four tables and its closing lines.
import time
import server/scenarios { CommandResult, run_command }
import /src/main { with_tool }
import ./helpers {
  column, drawn_schedule, morning_flights, one_flight, report_for, rows_for, schedule_of,
  table_rows,
}

const readme: [u8] = embed "../../README.md"

test "the README's first example prints every line that it shows" with scenarios {
  text = readme.utf8_lossy()
  rest = text.cut_text("```text\n").1 else panic("no example")
  with_tool(() => {
    output = report_for("", schedule_of("09:00,7200\n"))
    for line in rest.cut_text("```").0.lines() { expect output.lines().has(line) }
  })
}

const morning_report: [u8] = embed "../../sample/morning.txt"

test "the README's example prints the sample report" with scenarios {
  with_tool(() => {
    expect run_command("- --wait 3m", input: morning_flights)
      == CommandResult { stdout: morning_report.utf8_lossy() }
  })
}

const missed_over_capacity: [u8] = embed "reports/missed_over_capacity.txt"
const false_over_capacity: [u8] = embed "reports/false_over_capacity.txt"
const wrong_lane_count: [u8] = embed "reports/wrong_lane_count.txt"

test "an overflow can hide a mark, add a false one, or open a lane too many" with scenarios {
  with_tool(() => {
    expect report_for("--lanes 34", schedule_of("09:00,6700\n"))
      == missed_over_capacity.utf8_lossy()

    flights = schedule_of("09:00,1974\n")
    expect report_for("--lanes 13 --wait 0s --target 70", flights)
      == false_over_capacity.utf8_lossy()
    expect report_for("--wait 1m --target 99.97", flights) == wrong_lane_count.utf8_lossy()
  })
}

test "the tables run from the first passenger to the last" with scenarios {
  with_tool(() => {
    output = run_command("flights.csv").stdout
    expect rows_for("05:45", output).is_empty() and rows_for("08:30", output).is_empty()
    expect rows_for("06:00", output)[0] == "06:00 8 1 6 99.9%"
    expect rows_for("08:15", output)[0] == "08:15 8 1 6 99.9%"
    expect run_command("-", input: one_flight) == CommandResult { stdout: output }
  })
}

test "a day without passengers needs no lanes" with scenarios {
  with_tool(() => {
    expect run_command("-", input: each(schedule_of(""), schedule_of("09:00,0")))
      == CommandResult { stdout: "No passengers, so no lanes are needed.\n" }
  })
}

test "the new table keeps lanes open for a queue after the last arrival" with scenarios {
  with_tool(() => {
    output = run_command("flights.csv --lanes 2 --rate 60").stdout
    expect rows_for("08:30", output)[..2]
      == ["08:30 0 0 0 100.0%", "08:30 132 0 30 102 2 10 - OVER CAPACITY"]
    expect rows_for("09:30", output)[1] == "09:30 12 0 12 0 2 10 - OVER CAPACITY"
    expect rows_for("09:45", output).is_empty()
  })
}

test "with the default wait, lanes stay open until the queue has gone" with scenarios {
  with_tool(() => {
    output = report_for("", morning_flights)
    expect rows_for("06:30", output) == [
      "06:30 1334 36 216 NaN",
      "06:30 177 1334 1350 161 36 180 - OVER CAPACITY",
      "06:30 36 0 0 36 216 180 numerical: not a number; backlog: 177 carried in, over capacity",
    ]

    expect rows_for("06:45", output)[1..]
      == ["06:45 161 1057 1218 0 33 166 100.0%", "06:45 29 0 +4 33 174 166 backlog: 161 carried in"]
    expect rows_for("07:00", output)[1] == "07:00 0 739 739 0 20 100 97.6%"
    expect rows_for("staff", output) == ["staff 1842 0 +24 -304 1562"]
  })
}

test "with a long wait, lanes stay open until the queue has gone" with scenarios {
  with_tool(() => {
    output = report_for("--lanes 20 --wait 30m", morning_flights)
    expect rows_for("08:15", output) == [
      "08:15 150 5 30 100.0%",
      "08:15 1055 150 750 455 20 100 - OVER CAPACITY",
      "08:15 5 0 +15 20 30 100 backlog: 1055 carried in, over capacity",
    ]

    expect rows_for("08:30", output)[1..]
      == ["08:30 455 107 562 0 15 76 100.0%", "08:30 3 0 +12 15 18 76 backlog: 455 carried in"]
    expect rows_for("09:30", output)[1] == "09:30 0 5 5 0 1 6 100.0%"
    expect rows_for("09:45", output).is_empty()
    expect rows_for("staff", output) == ["staff 1380 0 +426 -294 1512"]
  })
}

test "serving exactly everyone meets the target, and leaving one doesn't" with scenarios {
  with_tool(() => {
    options = "--lanes 3 --wait 20m"
    enough = report_for(options, schedule_of("09:00,634\n"))
    expect rows_for("07:30", enough)[1..]
      == ["07:30 11 101 112 0 3 16 99.9%", "07:30 3 0 0 3 18 16"]

    one_over = report_for(options, schedule_of("09:00,636\n"))
    expect rows_for("07:30", one_over)[1..] == [
      "07:30 11 102 112 1 3 16 - OVER CAPACITY",
      "07:30 3 0 0 3 18 16 backlog: 11 carried in, over capacity",
    ]

    expect rows_for("07:45", one_over)[1] == "07:45 1 63 64 0 2 10 99.9%"
  })
}

test "a shrinking queue keeps every lane open, even after the last arrival" with scenarios {
  with_tool(() => {
    output = report_for("--lanes 3 --wait 1h", schedule_of("09:00,1100\n"))
    expect rows_for("07:45", output)[1] == "07:45 289 110 112 287 3 16 - OVER CAPACITY"
    expect rows_for("08:30", output)[1] == "08:30 140 0 112 28 3 16 - OVER CAPACITY"
    expect rows_for("08:45", output)[1] == "08:45 28 0 28 0 1 6 100.0%"
    expect rows_for("09:00", output).is_empty()
    expect rows_for("Periods", output) == [
      "Periods with a numerical failure: 0",
      "Periods changed by backlog: 5",
      "Periods over capacity: 4 old, 8 new",
    ]
  })
}

test "those left at midnight are reported as still waiting" with scenarios {
  with_tool(() => {
    // From 20:45, one lane serves one passenger in each of 13 periods.
    output = report_for("--lanes 1 --rate 4", schedule_of("23:59,100"))
    expect rows_for("Passengers:", output)
      == ["Passengers: 100 arrived = 13 served + 87 still waiting"]
  })
}

test "the printed tables add up, and agree with each other" (
  flights: List<(time.TimeOfDay, u16)>,
  lanes: u8,
) with scenarios {
  input = drawn_schedule(flights)
  with_tool(() => {
    output = report_for("--lanes {lanes}", input)
    arrivals = column(output, "NEW", 2)
    expect arrivals == column(output, "OLD", 1)
    expect arrivals.sum() == 1 + flights.sum(flight => Int(flight.1))

    served = column(output, "NEW", 3)
    for at, waiting in column(output, "NEW", 4) {
      expect arrivals[..=at].sum() == served[..=at].sum() + waiting
    }

    expect column(output, "CHANGES", 1) == column(output, "OLD", 2)
    expect column(output, "CHANGES", 4) == column(output, "NEW", 5)
    expect column(output, "TOTALS", 1) == [2, 3].map(at => column(output, "OLD", at).sum())
    expect column(output, "TOTALS", 5) == [5, 6].map(at => column(output, "NEW", at).sum())
  })
}

test "a printed row that leaves a queue has every lane, no percentage and the mark" (
  flights: List<(time.TimeOfDay, u16)>,
  lanes: u8,
  minutes: u8,
) with scenarios {
  input = drawn_schedule(flights)
  with_tool(() => {
    output = report_for("--lanes {lanes} --wait {minutes}m", input)
    for row in table_rows(output, "NEW") {
      if row[4] != "0" {
        expect row[5] == "{lanes}" and row[7..] == ["-", "OVER", "CAPACITY"]
      }
    }
  })
}
