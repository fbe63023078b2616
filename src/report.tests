import ./legacy { Advice, OldModule }
import ./model { Demand, Recommendation }
import ./plan { Step }
import ./schedule { Passengers }

// Returns the last line of the CHANGES table for a day that starts with these arrivals.
fn last_change(checkpoint: Checkpoint, arrivals: [Passengers]) -> Text {
  lines = changes_table(comparison.compare(checkpoint, arrivals)).lines()
  lines[lines.size - 1].words().list().join(" ")
}

test "each kind of numerical failure is printed under its own name" {
  expect last_change(Checkpoint { lanes: 34 }, [1274])
    == "21:00-1d 34 0 0 34 204 170 numerical: missed over capacity"
  expect last_change(Checkpoint { lanes: 13, wait: 0s, target: 70 }, [375])
    == "21:00-1d 13 0 0 13 78 66 numerical: false over capacity"
  expect last_change(Checkpoint {}, [1274]) == "21:00-1d 34 +1 0 35 204 176 numerical: not a number"
  expect last_change(Checkpoint { wait: 1m, target: 99.97 }, [375])
    == "21:00-1d 14 -1 0 13 84 66 numerical: wrong lane count"
  expect last_change(Checkpoint { lanes: 13, wait: 0s }, [375])
    == "21:00-1d 13 0 0 13 78 66 numerical: wrong percentage"
}

test "a backlog gets a remark however many lanes it adds" {
  // Eight lanes screen 300 in a period, and each clears 12.5 of the rest within the wait.
  (carried_in, change) = each((12, "+1 1 0 6"), (25, "+2 2 0 10"), (100, "+8 8 0 40"))
  expect last_change(Checkpoint { lanes: 8 }, [Passengers(300 + carried_in), 0])
    == "21:15-1d 0 0 {change} backlog: {carried_in} carried in"
}

test "a backlog that only raises the alarm gets a remark, and one that changes nothing doesn't" {
  expect last_change(Checkpoint { lanes: 4 }, [300, 120])
    == "21:15-1d 4 0 0 4 24 20 backlog: 150 carried in, over capacity"
  expect last_change(Checkpoint { lanes: 4 }, [151, 120]) == "21:15-1d 4 0 0 4 24 20"
}

// What follows is a plain model of the report. It works from the two plans, and shares no code with
// report.stet or with the comparison's split, so that a slip in either shows up as a difference.

fn plain_percent(percent: Percent?) -> Text {
  known = percent else return "NaN"
  digits = known.text()
  if known == 0 { "-" } else { "{digits[..digits.size - 8]}%" }
}

fn plain_change(from: Int, to: Int) -> Text { "{if to > from { "+" } else { "" }}{to - from}" }

fn plain_mark(is_over_capacity: Bool) -> Str {
  if is_over_capacity { " OVER CAPACITY" } else { "" }
}

data PlainPeriod { time: Text, before: Advice, alone: Recommendation, step: Step, staff: Int }

fn PlainPeriod.numerical_remark(self) -> Text? {
  if @before.is_over_capacity != @alone.is_over_capacity {
    return "numerical: {if @alone.is_over_capacity { "missed" } else { "false" }} over capacity"
  }

  if @before.on_time_percent.is_nan() { return "numerical: not a number" }
  if @before.lanes != @alone.lanes { return "numerical: wrong lane count" }
  error = (@before.on_time_percent * 1e9).round() - F64(@alone.on_time.units)
  if error.abs() >= 1e8 { "numerical: wrong percentage" } else { none }
}

fn PlainPeriod.backlog_remark(self) -> Text? {
  remark = "backlog: {@step.demand.carried_in} carried in"
  if @step.choice.is_over_capacity != @alone.is_over_capacity { return "{remark}, over capacity" }
  if @step.choice.lanes != @alone.lanes { remark } else { none }
}

fn PlainPeriod.rows(self) -> [Text; 3] {
  Step { demand, choice, served, waiting } = @step
  remarks = [@numerical_remark(), @backlog_remark()].filter_map(remark => remark).join("; ")
  [
    "{@time} {demand.arrivals} {@before.lanes} {@before.staff} "
      + "{plain_percent(@before.on_time())}{plain_mark(@before.is_over_capacity)}",
    "{@time} {demand.carried_in} {demand.arrivals} {served} {waiting} {choice.lanes} {@staff} "
      + "{plain_percent(choice.on_time)}{plain_mark(choice.is_over_capacity)}",
    "{@time} {@before.lanes} {plain_change(@before.lanes, @alone.lanes)} "
      + "{plain_change(@alone.lanes, choice.lanes)} {choice.lanes} "
      + "{@before.staff} {@staff} {remarks}",
  ]
}

fn plain_day(checkpoint: Checkpoint, arrivals: [Passengers]) -> List<PlainPeriod> {
  var periods = List<PlainPeriod>()
  for at, step in plan.plan_day(checkpoint, arrivals) {
    if arrivals[..=at].sum() == 0 or arrivals[at..].sum() + step.demand.carried_in == 0 { continue }
    lanes = step.choice.lanes
    periods.push(PlainPeriod {
      time: day.start_time(at),
      before: OldModule.advise(checkpoint, arrivals[at]),
      alone: model.recommend(checkpoint, Demand { arrivals: arrivals[at] }),
      step,
      staff: lanes * checkpoint.lane_staff + (lanes + 1) / 2 * checkpoint.pair_staff,
    })
  }

  periods
}

// Takes a total as it stands at first, and then after each cause.
fn plain_totals(label: Str, stages: [Int; 4]) -> Text {
  changes = List.filled_by(3, at => plain_change(stages[at], stages[at + 1]))
  "{label} {stages[0]} {changes.join(" ")} {stages[3]}"
}

// Returns the rows of the four tables, and then the closing lines.
fn plain_sections(checkpoint: Checkpoint, arrivals: [Passengers]) -> List<List<Text>> {
  periods = plain_day(checkpoint, arrivals)
  before = periods.sum(period => period.before.lanes)
  alone = periods.sum(period => period.alone.lanes)
  after = periods.sum(period => period.step.choice.lanes)
  crew = Int(checkpoint.lane_staff) + checkpoint.pair_staff
  staff = periods.sum(period => period.staff)
  served = periods.sum(period => period.step.served)
  left = arrivals.sum() - served
  failures = periods.count(period => period.numerical_remark() is not none)
  backlogs = periods.count(period => period.backlog_remark() is not none)
  old_over = periods.count(period => period.before.is_over_capacity)
  new_over = periods.count(period => period.step.choice.is_over_capacity)

  var sections = List.filled_by(3, at => periods.map(period => period.rows()[at]))
  sections.push([
    plain_totals("lanes", [before, alone, after, after]),
    plain_totals("staff", [before * crew, alone * crew, after * crew, staff]),
  ])

  sections.push([
    "Passengers: {arrivals.sum()} arrived = {served} served + {left} still waiting",
    "Periods with a numerical failure: {failures}",
    "Periods changed by backlog: {backlogs}",
    "Periods over capacity: {old_over} old, {new_over} new",
  ])

  for period in periods {
    if period.time.ends_with("-1d") {
      sections[4].push_unique(
        "Note: periods before 00:00 leave out passengers for the previous day's flights"
      )
    } else if period.time >= "21:00" {
      sections[4].push_unique(
        "Note: periods from 21:00 leave out passengers for the next day's flights"
      )
    }
  }

  sections
}

fn squeezed(lines: [Str]) -> List<Text> { lines.map(line => line.words().list().join(" ")) }

fn expect_plain_report(checkpoint: Checkpoint, arrivals: [Passengers]) {
  report = render(checkpoint, comparison.compare(checkpoint, arrivals))
  printed = report.split_text("\n\n").list()[1..]
  expect printed.size == 5
  for at, rows in plain_sections(checkpoint, arrivals) {
    heading_lines = if at < 4 { 2 } else { 0 }
    expect squeezed(printed[at].lines()[heading_lines..]) == rows.map(row => copy row.trim_end())
  }
}

type UpTo45 = Int where 0 <= it <= 45
type Crowd = Int where 0 <= it <= 2000
type Crowds = List<Crowd> where it.size <= 20
type WholeTarget = Int where 1 <= it <= 99

test "every printed figure, mark and remark agrees with a plain model" (
  lanes: UpTo45,
  seconds: u8,
  target: WholeTarget,
  lane_staff: u8,
  pair_staff: u8,
  crowds: Crowds,
) {
  checkpoint = Checkpoint {
    lanes,
    wait: 2s * seconds,
    target: Percent.units(target * 1_000_000_000),
    lane_staff,
    pair_staff,
  }

  // A report only has tables if somebody arrives.
  var arrivals = crowds.map(crowd => Passengers(crowd))
  arrivals.extend([1, 0, 0])
  expect_plain_report(checkpoint, arrivals)
}

test "so does a day with two peaks, a lull and every kind of remark" {
  checkpoint = Checkpoint {
    lanes: each(13, 34, 40),
    wait: each(0s, 1m, 5m),
    target: each(70, 99.97),
  }

  expect_plain_report(checkpoint, [0, 375, 1274, 0, 0, 0, 0, 0, 1950, 1274, 900, 375, 0, 0])
}
