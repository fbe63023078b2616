Target: 95% of passengers wait at most 300s
Lanes:  0 available, each screening 150 passengers an hour
Staff:  4 for each lane, and 2 that a pair can share

OLD: factorial formula, no carried queue, no shared staff
period  arrive  lanes  staff  on time
20:45        2      0      0        -  OVER CAPACITY
21:00        5      0      0        -  OVER CAPACITY
21:15        9      0      0        -  OVER CAPACITY
21:30       14      0      0        -  OVER CAPACITY
21:45       18      0      0        -  OVER CAPACITY
22:00       19      0      0        -  OVER CAPACITY
22:15       16      0      0        -  OVER CAPACITY
22:30       10      0      0        -  OVER CAPACITY
22:45        5      0      0        -  OVER CAPACITY
23:00        2      0      0        -  OVER CAPACITY
23:15        0      0      0   100.0%
23:30        0      0      0   100.0%
23:45        0      0      0   100.0%

NEW: recurrence, carried queue, staff shared between paired lanes
period  carried in  arrive  served  waiting  lanes  staff  on time
20:45            0       2       0        2      0      0        -  OVER CAPACITY
21:00            2       5       0        7      0      0        -  OVER CAPACITY
21:15            7       9       0       16      0      0        -  OVER CAPACITY
21:30           16      14       0       30      0      0        -  OVER CAPACITY
21:45           30      18       0       48      0      0        -  OVER CAPACITY
22:00           48      19       0       67      0      0        -  OVER CAPACITY
22:15           67      16       0       83      0      0        -  OVER CAPACITY
22:30           83      10       0       93      0      0        -  OVER CAPACITY
22:45           93       5       0       98      0      0        -  OVER CAPACITY
23:00           98       2       0      100      0      0        -  OVER CAPACITY
23:15          100       0       0      100      0      0        -  OVER CAPACITY
23:30          100       0       0      100      0      0        -  OVER CAPACITY
23:45          100       0       0      100      0      0        -  OVER CAPACITY

CHANGES: from old to new, by cause
period  old lanes  numerical  backlog  new lanes  old staff  new staff
20:45           0          0        0          0          0          0
21:00           0          0        0          0          0          0
21:15           0          0        0          0          0          0
21:30           0          0        0          0          0          0
21:45           0          0        0          0          0          0
22:00           0          0        0          0          0          0
22:15           0          0        0          0          0          0
22:30           0          0        0          0          0          0
22:45           0          0        0          0          0          0
23:00           0          0        0          0          0          0
23:15           0          0        0          0          0          0  backlog: 100 carried in, over capacity
23:30           0          0        0          0          0          0  backlog: 100 carried in, over capacity
23:45           0          0        0          0          0          0  backlog: 100 carried in, over capacity

TOTALS: in quarter hours worked
of     old  numerical  backlog  pairing  new
lanes    0          0        0        0    0
staff    0          0        0        0    0

Passengers: 100 arrived = 0 served + 100 still waiting
Periods with a numerical failure: 0
Periods changed by backlog: 3
Periods over capacity: 10 old, 13 new
Note: periods from 21:00 leave out passengers for the next day's flights

ROSTER: the new formula, with only the lanes that the staff on duty can open
period  on duty  carried in  arrive  served  waiting  lanes  staff  on time  clears in
20:45        12           0       2       0        2      0      0        -      never  OVER CAPACITY
21:00        12           2       5       0        7      0      0        -      never  OVER CAPACITY
21:15        12           7       9       0       16      0      0        -      never  OVER CAPACITY
21:30        12          16      14       0       30      0      0        -      never  OVER CAPACITY
21:45        12          30      18       0       48      0      0        -      never  OVER CAPACITY
22:00        12          48      19       0       67      0      0        -      never  OVER CAPACITY
22:15        12          67      16       0       83      0      0        -      never  OVER CAPACITY
22:30        12          83      10       0       93      0      0        -      never  OVER CAPACITY
22:45        12          93       5       0       98      0      0        -      never  OVER CAPACITY
23:00        12          98       2       0      100      0      0        -      never  OVER CAPACITY
23:15        12         100       0       0      100      0      0        -      never  OVER CAPACITY
23:30        12         100       0       0      100      0      0        -      never  OVER CAPACITY
23:45        12         100       0       0      100      0      0        -      never  OVER CAPACITY

CALL IN: nobody

Roster passengers: 100 arrived = 0 served + 100 still waiting
Periods short of staff: 0
Slowest queue to clear: never, left by 20:45
Staff quarter hours: 192 on duty = 0 on lanes + 192 spare
