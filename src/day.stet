// The day that's planned, in quarter-hour periods. It begins at 21:00 on the evening before, when
// the first passengers for a midnight flight arrive, and ends at midnight.

pub const periods_per_hour = 4
const minutes_per_period = 15
const periods_in_24_hours = 96
const evening_periods = 12

pub const period_count = evening_periods + periods_in_24_hours

// Returns the time at which a period starts, with "-1d" after it if it's on the evening before.
pub fn start_time(period: Int) -> Text {
  require 0 <= period < period_count

  minutes = (period - evening_periods).floor_mod(periods_in_24_hours) * minutes_per_period
  suffix = if period < evening_periods { "-1d" } else { "" }
  "{(minutes / 60).zero_pad(2)}:{(minutes % 60).zero_pad(2)}{suffix}"
}

expect start_time(0) == "21:00-1d"
expect start_time(11) == "23:45-1d"
expect start_time(12) == "00:00"
expect start_time(107) == "23:45"
