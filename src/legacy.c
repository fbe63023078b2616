// The C side of legacy.stet, whose ranges make each narrowing to int safe.
// files: legacy
// cc: -Ilegacy legacy/staffing.c -lm
#include "staffing.h"
#include "stet.h"

static IntList legacy_spread(FlightList flights) {
  int arrivals[STAFFING_PERIODS] = {0};
  for (size_t i = 0; i < flights.size; i++) {
    Flight flight = flights.data[i];
    staffing_spread_flight((int)flight.departure.minute, (int)flight.passengers, arrivals);
  }

  IntList counts = {0};
  for (int period = 0; period < STAFFING_PERIODS; period++) stet_push(&counts, arrivals[period]);
  return counts;
}

static Advice legacy_advise(Checkpoint checkpoint, int64_t arrivals) {
  struct staffing_settings settings = {
    .available_lanes = (int)checkpoint.lanes,
    .lane_rate = (int)checkpoint.rate,
    // The old module doesn't pair lanes, so each has its own copy of the staff that a pair shares.
    .staff_per_lane = checkpoint.lane_staff + checkpoint.pair_staff,
    .target_seconds = checkpoint.wait / 1e6,
    // The old module compares floats as they are. Half a unit of slack lets an exact tie meet the
    // target, as rounding does in the new formula, so that a tie isn't taken for an overflow.
    .target_percent = (checkpoint.target.units - 0.5) / 1e9,
  };
  struct staffing_advice advice = staffing_advise(&settings, (int)arrivals);
  return (Advice){
    .lanes = advice.lanes,
    .staff = advice.staff,
    .on_time_percent = advice.on_time_percent,
    .is_over_capacity = advice.over_capacity,
  };
}
