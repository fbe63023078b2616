Target: 99.97% of passengers wait at most 60s
Lanes:  36 available, each screening 150 passengers an hour
Staff:  4 for each lane, and 2 that a pair can share

OLD: factorial formula, no carried queue, no shared staff
period  arrive  lanes  staff  on time
06:00       39      4     24    99.9%
06:15       99      6     36    99.9%
06:30      178      8     48    99.9%
06:45      276     11     66    99.9%
07:00      356     13     78    99.9%
07:15      375     14     84    99.9%
07:30      315     12     72    99.9%
07:45      198      8     48    99.9%
08:00       99      6     36    99.9%
08:15       39      4     24    99.9%

NEW: recurrence, carried queue, staff shared between paired lanes
period  carried in  arrive  served  waiting  lanes  staff  on time
06:00            0      39      39        0      4     20    99.9%
06:15            0      99      99        0      6     30    99.9%
06:30            0     178     178        0      8     40    99.9%
06:45            0     276     276        0     11     56    99.9%
07:00            0     356     356        0     13     66    99.9%
07:15            0     375     375        0     13     66    99.9%
07:30            0     315     315        0     12     60    99.9%
07:45            0     198     198        0      8     40    99.9%
08:00            0      99      99        0      6     30    99.9%
08:15            0      39      39        0      4     20    99.9%

CHANGES: from old to new, by cause
period  old lanes  numerical  backlog  new lanes  old staff  new staff
06:00           4          0        0          4         24         20
06:15           6          0        0          6         36         30
06:30           8          0        0          8         48         40
06:45          11          0        0         11         66         56
07:00          13          0        0         13         78         66
07:15          14         -1        0         13         84         66  numerical: wrong lane count
07:30          12          0        0         12         72         60
07:45           8          0        0          8         48         40
08:00           6          0        0          6         36         30
08:15           4          0        0          4         24         20

TOTALS: in quarter hours worked
of     old  numerical  backlog  pairing  new
lanes   86         -1        0        0   85
staff  516         -6        0      -82  428

Passengers: 1974 arrived = 1974 served + 0 still waiting
Periods with a numerical failure: 1
Periods changed by backlog: 0
Periods over capacity: 0 old, 0 new
