// The checkpoint's size, speed, target and staff, which both formulas are given.
import cli
import ./day
import ./schedule { max_count }

pub type Lanes = Int where 0 <= it <= max_count

// Only whole passengers are served, so a lane has to manage at least one in a period.
pub type HourlyRate = Int where day.periods_per_hour <= it <= max_count

// legacy.c depends on the number of places.
pub type Percent = Decimal(9)

// With random arrivals, no number of lanes gets everyone through on time.
pub type Target = Percent where 0 < it < 100, "must be above 0 and below 100"
pub type Wait = Duration where it >= 0s, "can't be negative"

pub data Checkpoint {
  lanes: Lanes = 36,       // how many lanes can be opened
  rate: HourlyRate = 150,  // passengers that one lane screens in an hour
  wait: Wait = 5m,         // the longest wait that counts as on time
  target: Target = 95,     // the percentage of passengers who should be on time
  lane_staff: u16 = 4,     // staff that each open lane needs for itself
  pair_staff: u16 = 2,     // further staff, whom two paired lanes can share
}

pub Checkpoint is cli.Cli { target as "--target PERCENT" }
