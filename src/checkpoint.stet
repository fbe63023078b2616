// The checkpoint's size, speed, target and staff, which both formulas are given.
import cli
import ./day
import ./schedule { max_count }

pub type Lanes = Int where 0 <= it <= max_count

// Only whole passengers are served, so a lane has to manage at least one in a period.
pub type HourlyRate = Int where day.periods_per_hour <= it <= max_count

// legacy.c depends on the number of places.
pub type Percent = Decimal(9)

// With random arrivals, no number of lanes gets everyone through on time.
pub type Target = Percent where 0 < it < 100, "must be above 0 and below 100"
pub type Wait = Duration where it >= 0s, "can't be negative"

pub data Checkpoint {
  lanes: Lanes = 36,       // how many lanes can be opened
  rate: HourlyRate = 150,  // passengers that one lane screens in an hour
  wait: Wait = 5m,         // the longest wait that counts as on time
  target: Target = 95,     // the percentage of passengers who should be on time
  lane_staff: u16 = 4,     // staff that each open lane needs for itself
  pair_staff: u16 = 2,     // further staff, whom two paired lanes can share
}

pub Checkpoint is cli.Cli { target as "--target PERCENT" }

// Lanes open two by two, and an odd lane out needs a pair's staff to itself.
pub fn Checkpoint.paired_staff(self, lanes: Lanes) -> Int {
  claim result
    == (lanes / 2) * (2 * @lane_staff + @pair_staff) + (lanes % 2) * (@lane_staff + @pair_staff)
  claim result <= @unpaired_staff(lanes)

  lanes * @lane_staff + lanes.ceil_div(2) * @pair_staff
}

pub fn Checkpoint.unpaired_staff(self, lanes: Lanes) -> Int {
  claim result == lanes * @lane_staff + lanes * @pair_staff

  lanes * (Int(@lane_staff) + @pair_staff)
}

test "the second lane of a pair needs only its own staff" {
  expect [0, 1, 2, 3, 4].map(lanes => Checkpoint {}.paired_staff(lanes)) == [0, 6, 10, 16, 20]
  expect Checkpoint {}.unpaired_staff(4) == 24
}
