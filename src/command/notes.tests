// The notes on the passengers that a report around midnight leaves out.
import time
import server/scenarios
import /src/main { with_tool }
import ./helpers { Crowd, UpTo12, drawn_schedule, report_for, roster_of, schedule_of, table_rows }

const early_note = "Note: periods before 00:00 leave out passengers for the previous day's flights"
const late_note = "Note: periods from 21:00 leave out passengers for the next day's flights"

// Returns the lines between "Periods over capacity" and any roster.
fn notes(options: Str, flights: [u8], shifts: [u8]? = none) -> List<Text> {
  output = report_for(options, flights, shifts)
  rest = output.cut_text("Periods over capacity").1 else panic("no report")
  rest.cut_text("\nROSTER").0.lines()[1..].map(line => copy line)
}

test "each side of a rush around midnight says what it leaves out" with scenarios {
  with_tool(() => {
    expect notes("", schedule_of("23:45,5000")) == [late_note]
    expect notes("", schedule_of("00:15,5000")) == [early_note]
  })
}

test "one row before 00:00 or from 21:00 is enough for its note" with scenarios {
  with_tool(() => {
    expect notes("", schedule_of("02:59,100\n21:45,100")) == [early_note, late_note]
    expect notes("", schedule_of("03:00,100\n21:44,100")).is_empty()
    expect notes("", schedule_of("00:00,0\n12:00,100\n23:59,0")).is_empty()
  })
}

test "a queue that's carried into 21:00 gets the note" with scenarios {
  with_tool(() => {
    // From 12:00, one lane serves one passenger in each of the 36 periods before 21:00.
    expect notes("--lanes 1 --rate 4", schedule_of("15:00,36")).is_empty()
    expect notes("--lanes 1 --rate 4", schedule_of("15:00,37")) == [late_note]
  })
}

test "the notes come before a roster, and don't go by its queue" with scenarios {
  with_tool(() => {
    for flight in ["01:30,300", "01:00,600"] {
      expect notes("", schedule_of(flight), roster_of("")) == [early_note]
    }

    for flight in ["23:50,900", "22:00,400", "23:45,900"] {
      expect notes("", schedule_of(flight), roster_of("")) == [late_note]
    }

    expect notes("", schedule_of("09:00,600"), roster_of("")).is_empty()
  })
}

test "a report has a note for just the days whose hours its NEW table shares" (
  flights: List<(time.TimeOfDay, Crowd)>,
  lanes: UpTo12,
) with scenarios {
  input = drawn_schedule(flights)
  with_tool(() => {
    output = report_for("--lanes {lanes}", input)
    var wanted = List<Text>()
    for row in table_rows(output, "NEW") {
      if row[0].ends_with("-1d") {
        wanted.push_unique(early_note)
      } else if row[0] >= "21:00" {
        wanted.push_unique(late_note)
      }
    }

    expect notes("--lanes {lanes}", input) == wanted
  })
}
