import ./schedule { Passengers }

// Returns the last line of the CHANGES table for a day that starts with these arrivals.
fn last_change(checkpoint: Checkpoint, arrivals: [Passengers]) -> Text {
  lines = changes_table(comparison.compare(checkpoint, arrivals)).lines()
  lines[lines.size - 1].words().list().join(" ")
}

test "each kind of numerical failure is printed under its own name" {
  expect last_change(Checkpoint { lanes: 34 }, [1274])
    == "21:00-1d 34 0 0 34 204 170 numerical: missed over capacity"
  expect last_change(Checkpoint { lanes: 13, wait: 0s, target: 70 }, [375])
    == "21:00-1d 13 0 0 13 78 66 numerical: false over capacity"
  expect last_change(Checkpoint {}, [1274]) == "21:00-1d 34 +1 0 35 204 176 numerical: not a number"
  expect last_change(Checkpoint { wait: 1m, target: 99.97 }, [375])
    == "21:00-1d 14 -1 0 13 84 66 numerical: wrong lane count"
  expect last_change(Checkpoint { lanes: 13, wait: 0s }, [375])
    == "21:00-1d 13 0 0 13 78 66 numerical: wrong percentage"
}

test "a backlog gets a remark however many lanes it adds" {
  // Eight lanes screen 300 in a period, and each clears 12.5 of the rest within the wait.
  (carried_in, change) = each((12, "+1 1 0 6"), (25, "+2 2 0 10"), (100, "+8 8 0 40"))
  expect last_change(Checkpoint { lanes: 8 }, [Passengers(300 + carried_in), 0])
    == "21:15-1d 0 0 {change} backlog: {carried_in} carried in"
}

test "a backlog that only raises the alarm gets a remark, and one that changes nothing doesn't" {
  expect last_change(Checkpoint { lanes: 4 }, [300, 120])
    == "21:15-1d 4 0 0 4 24 20 backlog: 150 carried in, over capacity"
  expect last_change(Checkpoint { lanes: 4 }, [151, 120]) == "21:15-1d 4 0 0 4 24 20"
}
