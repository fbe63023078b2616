ROSTER: the new formula, with only the lanes that the staff on duty can open
period  on duty  carried in  arrive  served  waiting  lanes  staff  on time  clears in
03:30        30           0       5       5        0      1      6    99.9%         0m
03:45        30           0      12      12        0      1      6    99.9%         0m
04:00        30           0      36      36        0      2     10    99.9%         0m
04:15        30           0      66      66        0      2     10    95.8%         0m
04:30        30           0     118     118        0      4     20    99.9%         0m
04:45        30           0     206     206        0      6     30    99.8%         0m
05:00        96           0     364     364        0     10     50    97.7%         0m
05:15        96           0     588     588        0     16     80    98.3%         0m
05:30        96           0     869     712      157     19     96        -         4m  OVER CAPACITY, short of staff
05:45        96         157    1170     712      615     19     96        -        10m  OVER CAPACITY, short of staff
06:00       135         615    1397     975     1037     26    130        -        16m  OVER CAPACITY, short of staff
06:15       135        1037    1480     975     1542     26    130        -        24m  OVER CAPACITY, short of staff
06:30       135        1542    1334     975     1901     26    130        -        30m  OVER CAPACITY, short of staff
06:45       135        1901    1057     975     1983     26    130        -        31m  OVER CAPACITY, short of staff
07:00       135        1983     739     975     1747     26    130        -        27m  OVER CAPACITY, short of staff
07:15       135        1747     491     975     1263     26    130        -        22m  OVER CAPACITY, short of staff
07:30       135        1263     330     975      618     26    130        -        14m  OVER CAPACITY, short of staff
07:45        96         618     244     712      150     19     96        -         5m  OVER CAPACITY, short of staff
08:00        96         150     194     344        0     12     60    99.2%         0m
08:15        96           0     150     150        0      5     26    99.9%         0m
08:30        96           0     107     107        0      4     20    99.9%         0m
08:45        96           0      63      63        0      2     10    98.5%         0m
09:00        30           0      34      34        0      2     10    99.9%         0m
09:15        30           0      12      12        0      1      6    99.9%         0m
09:30        30           0       5       5        0      1      6    99.9%         0m

CALL IN: further shifts that would staff the new table
start    end  staff
05:30  07:00     64

Roster passengers: 11071 arrived = 11071 served + 0 still waiting
Periods short of staff: 10
Slowest queue to clear: 31m, left by 06:45
Staff quarter hours: 2289 on duty = 1548 on lanes + 741 spare
