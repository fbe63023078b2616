/* The supervisors' original lane staffing module. It stands alone, and knows nothing of Stet. */
#ifndef STAFFING_H
#define STAFFING_H

/* Passengers show up as many as 12 quarter hours early, so period 0 is 21:00 the evening before. */
#define STAFFING_LEAD_PERIODS 12
#define STAFFING_PERIODS (STAFFING_LEAD_PERIODS + 96)

/* Adds one flight's passengers to the periods in which they reach the checkpoint.
   departure_minute counts from midnight, and is below 1440. */
void staffing_spread_flight(int departure_minute, int passengers, int arrivals[STAFFING_PERIODS]);

#endif
