// Lays out the staffing tables as text.
import unicode
import ./checkpoint { Checkpoint, Percent }
import ./comparison { Period }
import ./day

pub fn render(checkpoint: Checkpoint, whole_day: [Period]) -> Text {
  periods = working_hours(whole_day) else return "No passengers, so no lanes are needed.\n"
  [heading(checkpoint), old_table(periods), new_table(periods)].join("\n")
}

// Leaves out the periods before the first passenger and after the last.
fn working_hours(periods: [Period]) -> [Period]? {
  first = try periods.find_where(has_passengers)
  last = try periods.find_last_where(has_passengers)
  periods[first..=last]
}

fn has_passengers(period: Period) -> Bool {
  period.step.demand.carried_in + period.step.demand.arrivals > 0
}

fn heading(checkpoint: Checkpoint) -> Text {
  target = checkpoint.target.text().without_trailing_zeros()
  """
    Target: {target}% of passengers wait at most {checkpoint.wait}
    Lanes:  {checkpoint.lanes} available, each screening {checkpoint.rate} passengers an hour
    Staff:  {checkpoint.lane_staff} for each lane, and {checkpoint.pair_staff} that a pair can share

    """
}

fn old_table(periods: [Period]) -> Text {
  section(
    "OLD: factorial formula, no carried queue, no shared staff",
    ["period", "arrive", "lanes", "staff", "on time", ""],
    periods.map(period => [
      day.start_time(period.index),
      "{period.step.demand.arrivals}",
      "{period.legacy.lanes}",
      "{period.legacy.staff}",
      period.legacy.on_time().map(percent_text) else "NaN",
      capacity_mark(period.legacy.is_over_capacity),
    ]),
  )
}

fn new_table(periods: [Period]) -> Text {
  section(
    "NEW: recurrence, carried queue, staff shared between paired lanes",
    ["period", "carried in", "arrive", "served", "waiting", "lanes", "staff", "on time", ""],
    periods.map(period => [
      day.start_time(period.index),
      "{period.step.demand.carried_in}",
      "{period.step.demand.arrivals}",
      "{period.step.served}",
      "{period.step.waiting}",
      "{period.step.choice.lanes}",
      "{period.staff}",
      percent_text(period.step.choice.on_time),
      capacity_mark(period.step.choice.is_over_capacity),
    ]),
  )
}

// Every table has a label first and a remark last, with numbers between them.
fn section(title: Str, take header: List<Text>, take rows: List<List<Text>>) -> Text {
  alignments = List.filled_by(header.size, column => {
    if 0 < column < header.size - 1 { unicode.Align.right } else { unicode.Align.left }
  })

  rows.insert(0, header)
  "{title}\n{unicode.format_table(rows, alignments)}"
}

// Rounds down, so that a near miss doesn't look as if it met the target. Both formulas give 0 where
// they have no estimate, which doesn't mean that everyone is late.
fn percent_text(percent: Percent) -> Text {
  if percent == 0 { return "-" }
  tenths = (percent * 10).to_int(:down)
  "{tenths / 10}.{tenths % 10}%"
}

expect percent_text(94.999) == "94.9%"
expect percent_text(100) == "100.0%"
expect percent_text(0) == "-"

fn capacity_mark(is_over_capacity: Bool) -> Text {
  if is_over_capacity { "OVER CAPACITY" } else { "" }
}
