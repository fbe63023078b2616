#include "staffing.h"

/* The percentage of a flight that has shown up by the end of each quarter hour, starting three
   hours before the quarter hour in which it departs. */
static const int shown_up_percent[] = {2, 7, 16, 30, 48, 67, 83, 93, 98, 100};

#define CURVE_PERIODS ((int)(sizeof shown_up_percent / sizeof shown_up_percent[0]))

void staffing_spread_flight(int departure_minute, int passengers, int arrivals[STAFFING_PERIODS]) {
  /* The table starts three hours early, just as the curve does, so the two offsets cancel. */
  int first_period = departure_minute / 15;
  int placed = 0;
  for (int i = 0; i < CURVE_PERIODS; i++) {
    /* Rounding the running total, and not each share, loses nobody. */
    int shown_up = (int)(((long long)passengers * shown_up_percent[i] + 50) / 100);
    arrivals[first_period + i] += shown_up - placed;
    placed = shown_up;
  }
}
