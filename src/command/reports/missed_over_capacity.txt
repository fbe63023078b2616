Target: 95% of passengers wait at most 300s
Lanes:  34 available, each screening 150 passengers an hour
Staff:  4 for each lane, and 2 that a pair can share

OLD: factorial formula, no carried queue, no shared staff
period  arrive  lanes  staff  on time
06:00      134      4     24    99.6%
06:15      335     10     60    99.9%
06:30      603     17    102    99.9%
06:45      938     26    156    99.9%
07:00     1206     33    198    99.9%
07:15     1273     34    204      NaN
07:30     1072     29    174    99.4%
07:45      670     19    114    99.9%
08:00      335     10     60    99.9%
08:15      134      4     24    99.6%

NEW: recurrence, carried queue, staff shared between paired lanes
period  carried in  arrive  served  waiting  lanes  staff  on time
06:00            0     134     134        0      4     20    99.6%
06:15            0     335     335        0     10     50    99.9%
06:30            0     603     603        0     17     86    99.9%
06:45            0     938     938        0     26    130    99.9%
07:00            0    1206    1206        0     33    166    99.9%
07:15            0    1273    1273        0     34    170    49.2%  OVER CAPACITY
07:30            0    1072    1072        0     29    146    99.4%
07:45            0     670     670        0     19     96    99.9%
08:00            0     335     335        0     10     50    99.9%
08:15            0     134     134        0      4     20    99.6%

CHANGES: from old to new, by cause
period  old lanes  numerical  backlog  new lanes  old staff  new staff
06:00           4          0        0          4         24         20
06:15          10          0        0         10         60         50
06:30          17          0        0         17        102         86
06:45          26          0        0         26        156        130
07:00          33          0        0         33        198        166
07:15          34          0        0         34        204        170  numerical: missed over capacity
07:30          29          0        0         29        174        146
07:45          19          0        0         19        114         96
08:00          10          0        0         10         60         50
08:15           4          0        0          4         24         20

TOTALS: in quarter hours worked
of      old  numerical  backlog  pairing  new
lanes   186          0        0        0  186
staff  1116          0        0     -182  934

Passengers: 6700 arrived = 6700 served + 0 still waiting
Periods with a numerical failure: 1
Periods changed by backlog: 0
Periods over capacity: 0 old, 1 new
