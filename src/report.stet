// Lays out the staffing tables as text.
import unicode
import ./checkpoint { Checkpoint, Percent }
import ./clock
import ./comparison { Changes, Fault, Period }
import ./coverage { RosterPeriod }
import ./day
import ./model { Demand }
import ./plan { Step }
import ./roster { Shift }

pub fn render(checkpoint: Checkpoint, whole_day: [Period]) -> Text {
  periods = working_hours(whole_day, period => period.step.demand)
    else return "No passengers, so no lanes are needed.\n"
  [
    heading(checkpoint),
    old_table(periods),
    new_table(periods),
    changes_table(periods),
    totals_table(periods),
    summary(periods) + notes(periods),
  ].join("\n")
}

// Returns the parts that follow the report when there's a roster.
pub fn render_roster(whole_day: [RosterPeriod], call_in: [Shift]) -> Text {
  periods = working_hours(whole_day, period => period.step.demand) else return ""
  "\n" + [roster_table(periods), call_in_table(call_in), roster_summary(whole_day)].join("\n")
}

// Leaves out the periods before the first passenger and after the last.
fn working_hours<P>(periods: [P], demand: fn(P) -> Demand) -> [P]? {
  first = try periods.find_where(period => has_passengers(demand(period)))
  last = try periods.find_last_where(period => has_passengers(demand(period)))
  periods[first..=last]
}

fn has_passengers(demand: Demand) -> Bool { demand.carried_in + demand.arrivals > 0 }

fn heading(checkpoint: Checkpoint) -> Text {
  target = checkpoint.target.text().without_trailing_zeros()
  """
    Target: {target}% of passengers wait at most {checkpoint.wait}
    Lanes:  {checkpoint.lanes} available, each screening {checkpoint.rate} passengers an hour
    Staff:  {checkpoint.lane_staff} for each lane, and {checkpoint.pair_staff} that a pair can share

    """
}

fn old_table(periods: [Period]) -> Text {
  section(
    "OLD: factorial formula, no carried queue, no shared staff",
    ["period", "arrive", "lanes", "staff", "on time", ""],
    periods.map(period => [
      day.start_time(period.index),
      "{period.step.demand.arrivals}",
      "{period.legacy.lanes}",
      "{period.legacy.staff}",
      period.legacy.on_time().map(percent_text) else "NaN",
      capacity_mark(period.legacy.is_over_capacity),
    ]),
  )
}

fn new_table(periods: [Period]) -> Text {
  section(
    "NEW: recurrence, carried queue, staff shared between paired lanes",
    ["period"] + step_headings + [""],
    periods.map(period => {
      [day.start_time(period.index)]
        + step_cells(period.step, period.staff)
        + [capacity_mark(period.step.choice.is_over_capacity)]
    }),
  )
}

// NEW and ROSTER share these columns.
const step_headings: List<Text> = [
  "carried in", "arrive", "served", "waiting", "lanes", "staff", "on time",
]

fn step_cells(step: Step, staff: Int) -> List<Text> {
  [
    "{step.demand.carried_in}",
    "{step.demand.arrivals}",
    "{step.served}",
    "{step.waiting}",
    "{step.choice.lanes}",
    "{staff}",
    percent_text(step.choice.on_time),
  ]
}

fn changes_table(periods: [Period]) -> Text {
  section(
    "CHANGES: from old to new, by cause",
    ["period", "old lanes", "numerical", "backlog", "new lanes", "old staff", "new staff", ""],
    periods.map(period => [
      day.start_time(period.index),
      "{period.legacy.lanes}",
      signed(period.difference.lanes.numerical),
      signed(period.difference.lanes.backlog),
      "{period.step.choice.lanes}",
      "{period.legacy.staff}",
      "{period.staff}",
      remarks(period),
    ]),
  )
}

fn remarks(period: Period) -> Text {
  var parts = List<Text>()
  if period.difference.fault is some(fault) { parts.push("numerical: {fault_text(fault)}") }
  if period.difference.is_changed_by_backlog() {
    outcome = if period.difference.is_over_capacity_by_backlog { ", over capacity" } else { "" }
    parts.push("backlog: {period.step.demand.carried_in} carried in{outcome}")
  }

  parts.join("; ")
}

table fault_text(fault: Fault) -> Str {
  :missed_over_capacity => "missed over capacity"
  :false_over_capacity  => "false over capacity"
  :not_a_number         => "not a number"
  :wrong_lanes          => "wrong lane count"
  :wrong_percentage     => "wrong percentage"
}

fn totals_table(periods: [Period]) -> Text {
  section(
    "TOTALS: in quarter hours worked",
    ["of", "old", "numerical", "backlog", "pairing", "new"],
    [
      totals_row(
        "lanes",
        periods.sum(period => period.legacy.lanes),
        periods.map(period => period.difference.lanes),
      ),
      totals_row(
        "staff",
        periods.sum(period => period.legacy.staff),
        periods.map(period => period.difference.staff),
      ),
    ],
  )
}

fn totals_row(label: Str, old_total: Int, changes: [Changes]) -> List<Text> {
  [
    label,
    "{old_total}",
    signed(changes.sum(change => change.numerical)),
    signed(changes.sum(change => change.backlog)),
    signed(changes.sum(change => change.pairing)),
    "{old_total + changes.sum(change => change.total())}",
  ]
}

fn summary(periods: [Period]) -> Text {
  faults = periods.count(period => period.difference.fault is not none)
  backlogs = periods.count(period => period.difference.is_changed_by_backlog())
  old_over = periods.count(period => period.legacy.is_over_capacity)
  new_over = periods.count(period => period.step.choice.is_over_capacity)
  """
    Passengers: {passenger_balance(periods.map(period => period.step))}
    Periods with a numerical failure: {faults}
    Periods changed by backlog: {backlogs}
    Periods over capacity: {old_over} old, {new_over} new

    """
}

fn passenger_balance(steps: [Step]) -> Text {
  require not steps.is_empty()

  arrived = steps.sum(step => step.demand.arrivals)
  served = steps.sum(step => step.served)
  waiting = steps[steps.size - 1].waiting
  "{arrived} arrived = {served} served + {waiting} still waiting"
}

// One schedule can't tell what the neighbouring days hold.
fn notes(periods: [Period]) -> Text {
  var text = ""
  if periods.any(period => day.overlaps_previous_day(period.index)) {
    text.add("Note: periods before 00:00 leave out passengers for the previous day's flights\n")
  }

  if periods.any(period => day.overlaps_next_day(period.index)) {
    text.add("Note: periods from 21:00 leave out passengers for the next day's flights\n")
  }

  text
}

fn roster_table(periods: [RosterPeriod]) -> Text {
  section(
    "ROSTER: the new formula, with only the lanes that the staff on duty can open",
    ["period", "on duty"] + step_headings + ["clears in", ""],
    periods.map(period => {
      [day.start_time(period.index), "{period.on_duty}"]
        + step_cells(period.step, period.staff)
        + [clears_in(period), roster_mark(period)]
    }),
  )
}

fn clears_in(period: RosterPeriod) -> Text {
  period.minutes_to_clear.map(minutes => "{minutes}m") else "never"
}

fn roster_mark(period: RosterPeriod) -> Text {
  cause = if period.is_short_of_staff { ", short of staff" } else { "" }
  capacity_mark(period.step.choice.is_over_capacity) + cause
}

fn call_in_table(shifts: [Shift]) -> Text {
  if shifts.is_empty() { return "CALL IN: nobody\n" }

  section(
    "CALL IN: further shifts that would staff the new table",
    ["start", "end", "staff"],
    shifts.map(shift => [
      clock.time_text(shift.start),
      clock.time_text(shift.end),
      "{shift.staff}",
    ]),
  )
}

fn roster_summary(whole_day: [RosterPeriod]) -> Text {
  // Nothing limits a roster's rows, and forty million of them can overflow an Int here.
  on_duty = whole_day.sum(period => i128(period.on_duty))
  on_lanes = whole_day.sum(period => period.staff)
  """
    Roster passengers: {passenger_balance(whole_day.map(period => period.step))}
    Periods short of staff: {whole_day.count(period => period.is_short_of_staff)}
    Slowest queue to clear: {slowest_queue(whole_day)}
    Staff quarter hours: {on_duty} on duty = {on_lanes} on lanes + {on_duty - on_lanes} spare

    """
}

// A queue that never clears is the slowest, and the earliest wins a tie.
fn slowest_queue(periods: [RosterPeriod]) -> Text {
  queues = periods.filter(period => period.step.waiting > 0)
  slowest = queues.max_by(period => period.minutes_to_clear else Int.max_value()) else return "none"
  "{clears_in(slowest)}, left by {day.start_time(slowest.index)}"
}

// The first column labels the rows, one with no heading holds remarks, and the rest hold numbers.
fn section(title: Str, take header: List<Text>, take rows: List<List<Text>>) -> Text {
  alignments = List.filled_by(header.size, column => {
    if column > 0 and header[column] != "" { unicode.Align.right } else { unicode.Align.left }
  })

  rows.insert(0, header)
  "{title}\n{unicode.format_table(rows, alignments)}"
}

// Rounds down, so that a near miss doesn't look as if it met the target. Both formulas give 0 where
// they have no estimate, which doesn't mean that everyone is late.
fn percent_text(percent: Percent) -> Text {
  if percent == 0 { return "-" }
  tenths = (percent * 10).to_int(:down)
  "{tenths / 10}.{tenths % 10}%"
}

expect percent_text(94.999) == "94.9%"
expect percent_text(100) == "100.0%"
expect percent_text(0) == "-"

fn signed(change: Int) -> Text {
  if change > 0 { "+{change}" } else { "{change}" }
}

fn capacity_mark(is_over_capacity: Bool) -> Text {
  if is_over_capacity { "OVER CAPACITY" } else { "" }
}
