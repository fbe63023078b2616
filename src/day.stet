// The day that's planned, in quarter-hour periods. It begins at 21:00 on the evening before, when
// the first passengers for a midnight flight arrive, and ends at midnight.
import ./clock

pub const periods_per_hour = 4
pub const minutes_per_period = 15
const periods_in_24_hours = 96
const evening_periods = 12

pub const period_count = evening_periods + periods_in_24_hours

pub fn start_minute(period: Size) -> Int { (period - evening_periods) * minutes_per_period }
pub fn end_minute(period: Size) -> Int { start_minute(period) + minutes_per_period }

// A day's evening is also the start of the next day's plan.
pub fn overlaps_previous_day(period: Size) -> Bool { period < evening_periods }
pub fn overlaps_next_day(period: Size) -> Bool { period >= periods_in_24_hours }

pub fn start_time(period: Int) -> Text {
  require 0 <= period < period_count

  clock.time_text(start_minute(period))
}

expect start_time(0) == "21:00-1d"
expect start_time(11) == "23:45-1d"
expect start_time(12) == "00:00"
expect start_time(107) == "23:45"
