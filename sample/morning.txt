Target: 95% of passengers wait at most 180s
Lanes:  36 available, each screening 150 passengers an hour
Staff:  4 for each lane, and 2 that a pair can share

OLD: factorial formula, no carried queue, no shared staff
period  arrive  lanes  staff  on time
03:30        5      1      6    99.9%
03:45       12      1      6    99.8%
04:00       36      2     12    99.9%
04:15       66      3     18    99.9%
04:30      118      4     24    99.9%
04:45      206      6     36    98.2%
05:00      364     11     66    99.9%
05:15      588     17    102    99.9%
05:30      869     24    144    99.7%
05:45     1170     32    192    99.7%
06:00     1397     36    216        -  OVER CAPACITY
06:15     1480     36    216        -  OVER CAPACITY
06:30     1334     36    216      NaN
06:45     1057     29    174    99.7%
07:00      739     21    126    99.9%
07:15      491     14     84    99.8%
07:30      330     10     60    99.9%
07:45      244      7     42    98.0%
08:00      194      6     36    99.8%
08:15      150      5     30    99.9%
08:30      107      4     24    99.9%
08:45       63      3     18    99.9%
09:00       34      2     12    99.9%
09:15       12      1      6    99.8%
09:30        5      1      6    99.9%

NEW: recurrence, carried queue, staff shared between paired lanes
period  carried in  arrive  served  waiting  lanes  staff  on time
03:30            0       5       5        0      1      6    99.9%
03:45            0      12      12        0      1      6    99.8%
04:00            0      36      36        0      2     10    99.9%
04:15            0      66      66        0      3     16    99.9%
04:30            0     118     118        0      4     20    99.9%
04:45            0     206     206        0      6     30    98.2%
05:00            0     364     364        0     11     56    99.9%
05:15            0     588     588        0     17     86    99.9%
05:30            0     869     869        0     24    120    99.8%
05:45            0    1170    1170        0     32    160    99.7%
06:00            0    1397    1350       47     36    180        -  OVER CAPACITY
06:15           47    1480    1350      177     36    180        -  OVER CAPACITY
06:30          177    1334    1350      161     36    180        -  OVER CAPACITY
06:45          161    1057    1218        0     33    166    99.9%
07:00            0     739     739        0     21    106    99.9%
07:15            0     491     491        0     14     70    99.9%
07:30            0     330     330        0     10     50    99.9%
07:45            0     244     244        0      7     36    98.0%
08:00            0     194     194        0      6     30    99.8%
08:15            0     150     150        0      5     26    99.9%
08:30            0     107     107        0      4     20    99.9%
08:45            0      63      63        0      3     16    99.9%
09:00            0      34      34        0      2     10    99.9%
09:15            0      12      12        0      1      6    99.8%
09:30            0       5       5        0      1      6    99.9%

CHANGES: from old to new, by cause
period  old lanes  numerical  backlog  new lanes  old staff  new staff
03:30           1          0        0          1          6          6
03:45           1          0        0          1          6          6
04:00           2          0        0          2         12         10
04:15           3          0        0          3         18         16
04:30           4          0        0          4         24         20
04:45           6          0        0          6         36         30
05:00          11          0        0         11         66         56
05:15          17          0        0         17        102         86
05:30          24          0        0         24        144        120
05:45          32          0        0         32        192        160
06:00          36          0        0         36        216        180
06:15          36          0        0         36        216        180
06:30          36          0        0         36        216        180  numerical: not a number; backlog: 177 carried in, over capacity
06:45          29          0       +4         33        174        166  backlog: 161 carried in
07:00          21          0        0         21        126        106
07:15          14          0        0         14         84         70
07:30          10          0        0         10         60         50
07:45           7          0        0          7         42         36
08:00           6          0        0          6         36         30
08:15           5          0        0          5         30         26
08:30           4          0        0          4         24         20
08:45           3          0        0          3         18         16
09:00           2          0        0          2         12         10
09:15           1          0        0          1          6          6
09:30           1          0        0          1          6          6

TOTALS: in quarter hours worked
of      old  numerical  backlog  pairing   new
lanes   312          0       +4        0   316
staff  1872          0      +24     -304  1592

Passengers: 11071 arrived = 11071 served + 0 still waiting
Periods with a numerical failure: 1
Periods changed by backlog: 2
Periods over capacity: 2 old, 3 new
