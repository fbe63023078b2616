Target: 70% of passengers wait at most 0s
Lanes:  13 available, each screening 150 passengers an hour
Staff:  4 for each lane, and 2 that a pair can share

OLD: factorial formula, no carried queue, no shared staff
period  arrive  lanes  staff  on time
06:00       39      3     18    89.9%
06:15       99      5     30    84.3%
06:30      178      7     42    73.3%
06:45      276     10     60    71.8%
07:00      356     13     78    53.2%  OVER CAPACITY
07:15      375     13     78    43.7%  OVER CAPACITY
07:30      315     12     72    81.6%
07:45      198      8     48    78.8%
08:00       99      5     30    84.3%
08:15       39      3     18    89.9%

NEW: recurrence, carried queue, staff shared between paired lanes
period  carried in  arrive  served  waiting  lanes  staff  on time
06:00            0      39      39        0      3     16    89.9%
06:15            0      99      99        0      5     26    84.3%
06:30            0     178     178        0      7     36    73.3%
06:45            0     276     276        0     10     50    71.8%
07:00            0     356     356        0     13     66    78.5%
07:15            0     375     375        0     13     66    71.4%
07:30            0     315     315        0     12     60    81.6%
07:45            0     198     198        0      8     40    78.8%
08:00            0      99      99        0      5     26    84.3%
08:15            0      39      39        0      3     16    89.9%

CHANGES: from old to new, by cause
period  old lanes  numerical  backlog  new lanes  old staff  new staff
06:00           3          0        0          3         18         16
06:15           5          0        0          5         30         26
06:30           7          0        0          7         42         36
06:45          10          0        0         10         60         50
07:00          13          0        0         13         78         66  numerical: false over capacity
07:15          13          0        0         13         78         66  numerical: false over capacity
07:30          12          0        0         12         72         60
07:45           8          0        0          8         48         40
08:00           5          0        0          5         30         26
08:15           3          0        0          3         18         16

TOTALS: in quarter hours worked
of     old  numerical  backlog  pairing  new
lanes   79          0        0        0   79
staff  474          0        0      -72  402

Passengers: 1974 arrived = 1974 served + 0 still waiting
Periods with a numerical failure: 2
Periods changed by backlog: 0
Periods over capacity: 2 old, 0 new
