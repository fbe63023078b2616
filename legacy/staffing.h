/* The supervisors' original lane staffing module. It stands alone, and knows nothing of Stet. */
#ifndef STAFFING_H
#define STAFFING_H

/* Passengers show up as many as 12 quarter hours early, so period 0 is 21:00 the evening before. */
#define STAFFING_LEAD_PERIODS 12
#define STAFFING_PERIODS (STAFFING_LEAD_PERIODS + 96)

/* Adds one flight's passengers to the periods in which they reach the checkpoint.
   departure_minute counts from midnight, and is below 1440. */
void staffing_spread_flight(int departure_minute, int passengers, int arrivals[STAFFING_PERIODS]);

struct staffing_settings {
  int available_lanes;
  int lane_rate; /* passengers per lane per hour */
  int staff_per_lane;
  double target_seconds;
  double target_percent;
};

struct staffing_advice {
  int lanes;
  long long staff;
  double on_time_percent;
  int over_capacity;
};

/* Chooses the lanes for one period by the Erlang C formula, as if it began with no queue. */
struct staffing_advice staffing_advise(const struct staffing_settings *settings, int arrivals);

#endif
