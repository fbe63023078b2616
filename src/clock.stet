// A time of day, and how it's written in the input files and the report.
//
// Every time is a `Minute`. The two records here only wrap one for a cell of CSV, since a schedule
// and a roster accept different times, and refuse the rest in different words.
import time

const minutes_per_hour = 60
pub const minutes_in_24_hours = 24 * minutes_per_hour
const day_before_suffix = "-1d"

// A time in minutes from 00:00, which is negative on the day before.
pub type Minute = Int where -minutes_in_24_hours <= it <= minutes_in_24_hours

// Returns a time as a roster would have it, so that a printed shift can be pasted into one.
pub fn time_text(minute: Minute) -> Text { RosterTime { minute, is_day_before: minute < 0 }.text() }

expect time_text(-1440) == "00:00-1d"
expect time_text(1440) == "24:00"

// A departure, from 00:00 to 23:59.
pub data ScheduleTime { minute: Minute } where 0 <= minute < minutes_in_24_hours

pub ScheduleTime is Shown {
  fn text(self) -> Text { time_text(@minute) }
}

pub ScheduleTime is FromText {
  misfit = time.TimeOfDay.misfit

  // A spreadsheet leaves out the hour's leading zero.
  fn read(text: Str) -> ScheduleTime? {
    padding = if text.get(1) == ':' { "0" } else { "" }
    exact = try time.TimeOfDay.read("{padding}{text}")
    ScheduleTime { minute: exact.hour * minutes_per_hour + exact.minute }
  }
}

// A shift's start or end, from 00:00-1d to 24:00. It keeps the day that was written, since a shift
// may start at 00:00 and not at 24:00-1d, which is the same minute.
pub data RosterTime { minute: Minute, is_day_before: Bool }
  where 0 <= minute - day_start(is_day_before) <= minutes_in_24_hours

pub fn RosterTime.is_24_00(self) -> Bool { @on_clock() == minutes_in_24_hours }

fn RosterTime.on_clock(self) -> Int { @minute - day_start(@is_day_before) }

fn day_start(is_day_before: Bool) -> Minute {
  if is_day_before { -minutes_in_24_hours } else { 0 }
}

pub RosterTime is Shown {
  fn text(self) -> Text {
    hours = @on_clock() / minutes_per_hour
    minutes = @on_clock() % minutes_per_hour
    suffix = if @is_day_before { day_before_suffix } else { "" }
    "{hours.zero_pad(2)}:{minutes.zero_pad(2)}{suffix}"
  }
}

pub RosterTime is FromText {
  misfit = "must be a time of day, such as 09:30 or 22:00-1d"

  fn read(text: Str) -> RosterTime? {
    on_clock = try read_clock(text.strip_suffix(day_before_suffix) else text)
    is_day_before = text.ends_with(day_before_suffix)
    RosterTime { minute: day_start(is_day_before) + on_clock, is_day_before }
  }
}

// Reads a departure's time, or 24:00 with any seconds that 00:00 could have.
fn read_clock(text: Str) -> Minute? {
  if text.strip_prefix("24:00") is some(seconds) {
    _ = try ScheduleTime.read("00:00{seconds}")
    return minutes_in_24_hours
  }

  ScheduleTime.read(text)?.minute
}
