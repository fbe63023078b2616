// The checkpoint's size, speed, target and staff, which both formulas are given.
import cli
import ./day
import ./legacy_limit { max_count }

pub type Lanes = Int where 0 <= it <= max_count

// Only whole passengers are served, so a lane has to manage at least one in a period.
pub type HourlyRate = Int where day.periods_per_hour <= it <= max_count

// legacy.c depends on the number of places.
pub type Percent = Decimal(9)

// Someone who writes 0.95 means 95%. With random arrivals, no number of lanes gets everyone through
// on time.
pub type Target = Percent
  where it >= 1, "is a percentage, such as 95, and must be at least 1",
    it < 100, "must be above 0 and below 100"

pub type Wait = Duration where it >= 0s, "can't be negative"

pub data Checkpoint {
  lanes: Lanes = 36,       // how many lanes can be opened
  rate: HourlyRate = 150,  // passengers that one lane screens in an hour
  wait: Wait = 5m,         // the longest wait that counts as on time
  target: Target = 95,     // the percentage of passengers who should be on time
  lane_staff: u16 = 4,     // staff that each open lane needs for itself
  pair_staff: u16 = 2,     // further staff, whom two paired lanes can share
}

pub Checkpoint is cli.Cli { target as "--target PERCENT" }

// Lanes open two by two, and an odd lane out needs a pair's staff to itself.
pub fn Checkpoint.paired_staff(self, lanes: Lanes) -> Int {
  claim result
    == (lanes / 2) * (2 * @lane_staff + @pair_staff) + (lanes % 2) * (@lane_staff + @pair_staff)
  claim result <= @unpaired_staff(lanes)

  lanes * @lane_staff + lanes.ceil_div(2) * @pair_staff
}

pub fn Checkpoint.unpaired_staff(self, lanes: Lanes) -> Int {
  claim result == lanes * @lane_staff + lanes * @pair_staff

  lanes * (Int(@lane_staff) + @pair_staff)
}

// Returns the most of the checkpoint's lanes that these staff can open, sharing between pairs.
pub fn Checkpoint.lanes_staffed_by(self, staff: Int) -> Lanes {
  require staff >= 0
  claim result <= @lanes and @paired_staff(result) <= staff
  claim every more: Lanes {
    if result < more <= @lanes { @paired_staff(more) > staff }
  }

  // This also covers lanes that need no staff, so there's no division by zero below.
  if staff >= @paired_staff(@lanes) { return @lanes }

  per_pair = @paired_staff(2)
  odd_lane = if staff % per_pair >= @paired_staff(1) { 1 } else { 0 }
  2 * (staff / per_pair) + odd_lane
}

test "the second lane of a pair needs only its own staff" {
  expect [0, 1, 2, 3, 4].map(lanes => Checkpoint {}.paired_staff(lanes)) == [0, 6, 10, 16, 20]
  expect Checkpoint {}.unpaired_staff(4) == 24
}

test "staff open only the lanes that they can fill" {
  expect [0, 5, 6, 9, 10, 15, 16, 179, 180, 999].map(staff => Checkpoint {}.lanes_staffed_by(staff))
    == [0, 0, 1, 1, 2, 2, 3, 35, 36, 36]
  expect Checkpoint { lane_staff: 0 }.lanes_staffed_by(3) == 2
  expect Checkpoint { pair_staff: 0 }.lanes_staffed_by(13) == 3
  expect Checkpoint { lane_staff: 0, pair_staff: 0 }.lanes_staffed_by(0) == 36
}
