// The C side of legacy.stet, whose ranges make each narrowing to int safe.
// files: legacy
// cc: -Ilegacy legacy/staffing.c
#include "staffing.h"
#include "stet.h"

static IntList legacy_spread(DepartureList departures) {
  int arrivals[STAFFING_PERIODS] = {0};
  for (size_t i = 0; i < departures.size; i++) {
    Departure departure = departures.data[i];
    staffing_spread_flight((int)departure.minute, (int)departure.passengers, arrivals);
  }

  IntList counts = {0};
  for (int period = 0; period < STAFFING_PERIODS; period++) stet_push(&counts, arrivals[period]);
  return counts;
}
