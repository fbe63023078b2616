Target: 95% of passengers wait at most 300s
Lanes:  36 available, each screening 110 passengers an hour
Staff:  3 for each lane, and 1 that a pair can share

OLD: factorial formula, no carried queue, no shared staff
period    arrive  lanes  staff  on time
22:30-1d       8      1      4    99.9%
22:45-1d      20      2      8    99.9%
23:00-1d      36      2      8    99.9%
23:15-1d      56      3     12    99.9%
23:30-1d      72      3     12    97.6%
23:45-1d      76      4     16    99.9%
00:00         74      3     12    95.2%
00:15         65      3     12    99.8%
00:30         65      3     12    99.8%
00:45         78      4     16    99.9%
01:00         90      4     16    99.9%
01:15         95      4     16    99.5%
01:30         80      4     16    99.9%
01:45         50      3     12    99.9%
02:00         25      2      8    99.9%
02:15         10      1      4    99.8%

NEW: recurrence, carried queue, staff shared between paired lanes
period    carried in  arrive  served  waiting  lanes  staff  on time
22:30-1d           0       8       8        0      1      4    99.9%
22:45-1d           0      20      20        0      2      7    99.9%
23:00-1d           0      36      36        0      2      7    99.9%
23:15-1d           0      56      56        0      3     11    99.9%
23:30-1d           0      72      72        0      3     11    97.6%
23:45-1d           0      76      76        0      4     14    99.9%
00:00              0      74      74        0      3     11    95.2%
00:15              0      65      65        0      3     11    99.8%
00:30              0      65      65        0      3     11    99.8%
00:45              0      78      78        0      4     14    99.9%
01:00              0      90      90        0      4     14    99.9%
01:15              0      95      95        0      4     14    99.5%
01:30              0      80      80        0      4     14    99.9%
01:45              0      50      50        0      3     11    99.9%
02:00              0      25      25        0      2      7    99.9%
02:15              0      10      10        0      1      4    99.8%

CHANGES: from old to new, by cause
period    old lanes  numerical  backlog  new lanes  old staff  new staff
22:30-1d          1          0        0          1          4          4
22:45-1d          2          0        0          2          8          7
23:00-1d          2          0        0          2          8          7
23:15-1d          3          0        0          3         12         11
23:30-1d          3          0        0          3         12         11
23:45-1d          4          0        0          4         16         14
00:00             3          0        0          3         12         11
00:15             3          0        0          3         12         11
00:30             3          0        0          3         12         11
00:45             4          0        0          4         16         14
01:00             4          0        0          4         16         14
01:15             4          0        0          4         16         14
01:30             4          0        0          4         16         14
01:45             3          0        0          3         12         11
02:00             2          0        0          2          8          7
02:15             1          0        0          1          4          4

TOTALS: in quarter hours worked
of     old  numerical  backlog  pairing  new
lanes   46          0        0        0   46
staff  184          0        0      -19  165

Passengers: 900 arrived = 900 served + 0 still waiting
Periods with a numerical failure: 0
Periods changed by backlog: 0
Periods over capacity: 0 old, 0 new
Note: periods before 00:00 leave out passengers for the previous day's flights

ROSTER: the new formula, with only the lanes that the staff on duty can open
period    on duty  carried in  arrive  served  waiting  lanes  staff  on time  clears in
22:30-1d        7           0       8       8        0      1      4    99.9%         0m
22:45-1d        7           0      20      20        0      2      7    99.9%         0m
23:00-1d        7           0      36      36        0      2      7    99.9%         0m
23:15-1d        7           0      56      55        1      2      7        -         1m  OVER CAPACITY, short of staff
23:30-1d        7           1      72      55       18      2      7        -         5m  OVER CAPACITY, short of staff
23:45-1d        7          18      76      55       39      2      7        -       152m  OVER CAPACITY, short of staff
00:00           3          39      74       0      113      0      0        -       141m  OVER CAPACITY, short of staff
00:15           3         113      65       0      178      0      0        -       129m  OVER CAPACITY, short of staff
00:30           3         178      65       0      243      0      0        -       117m  OVER CAPACITY, short of staff
00:45           3         243      78       0      321      0      0        -       105m  OVER CAPACITY, short of staff
01:00           3         321      90       0      411      0      0        -        94m  OVER CAPACITY, short of staff
01:15           3         411      95       0      506      0      0        -        83m  OVER CAPACITY, short of staff
01:30           3         506      80       0      586      0      0        -        72m  OVER CAPACITY, short of staff
01:45           3         586      50       0      636      0      0        -        59m  OVER CAPACITY, short of staff
02:00           3         636      25       0      661      0      0        -        46m  OVER CAPACITY, short of staff
02:15           3         661      10       0      671      0      0        -        33m  OVER CAPACITY, short of staff
02:30          43         671       0     330      341     12     42        -        18m  OVER CAPACITY, short of staff
02:45          43         341       0     330       11     12     42        -         3m  OVER CAPACITY, short of staff
03:00          43          11       0      11        0      2      7   100.0%         0m

CALL IN: further shifts that would staff the new table
start       end  staff
23:15-1d  00:45      8
00:45     02:15     11
02:15     02:30      1

Roster passengers: 900 arrived = 900 served + 0 still waiting
Periods short of staff: 15
Slowest queue to clear: 152m, left by 23:45-1d
Staff quarter hours: 692 on duty = 130 on lanes + 562 spare
