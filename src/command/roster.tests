// What a roster adds to the report, and above all its ROSTER table.
import server/scenarios { CommandResult, run_command }
import /src/clock
import /src/main { with_tool }
import ./helpers {
  UpTo12, morning_flights, morning_shifts, one_flight, report_for, roster_of, roster_parts,
  rows_for, schedule_of, table_rows,
}

const shifts_report: [u8] = embed "../../sample/shifts.txt"

test "the README's roster example prints its sample report" with scenarios {
  with_tool(() => {
    expect roster_parts("", morning_flights, morning_shifts) == shifts_report.utf8_lossy()
  })
}

test "the sample roster is enough once its CALL IN shift is added" with scenarios {
  with_tool(() => {
    shifts = concat([morning_shifts, "05:30,07:00,64\n"])
    expect roster_parts("", morning_flights, shifts) == """
      ROSTER: the new formula, with only the lanes that the staff on duty can open
      period  on duty  carried in  arrive  served  waiting  lanes  staff  on time  clears in
      03:30        30           0       5       5        0      1      6    99.9%         0m
      03:45        30           0      12      12        0      1      6    99.9%         0m
      04:00        30           0      36      36        0      2     10    99.9%         0m
      04:15        30           0      66      66        0      2     10    95.8%         0m
      04:30        30           0     118     118        0      4     20    99.9%         0m
      04:45        30           0     206     206        0      6     30    99.8%         0m
      05:00        96           0     364     364        0     10     50    97.7%         0m
      05:15        96           0     588     588        0     16     80    98.3%         0m
      05:30       160           0     869     869        0     24    120    99.9%         0m
      05:45       160           0    1170    1170        0     32    160    99.9%         0m
      06:00       199           0    1397    1350       47     36    180        -         1m  OVER CAPACITY
      06:15       199          47    1480    1350      177     36    180        -         2m  OVER CAPACITY
      06:30       199         177    1334    1350      161     36    180        -         2m  OVER CAPACITY
      06:45       199         161    1057    1218        0     33    166   100.0%         0m
      07:00       135           0     739     739        0     20    100    97.6%         0m
      07:15       135           0     491     491        0     14     70    99.9%         0m
      07:30       135           0     330     330        0     10     50    99.9%         0m
      07:45        96           0     244     244        0      7     36    99.8%         0m
      08:00        96           0     194     194        0      6     30    99.9%         0m
      08:15        96           0     150     150        0      5     26    99.9%         0m
      08:30        96           0     107     107        0      4     20    99.9%         0m
      08:45        96           0      63      63        0      2     10    98.5%         0m
      09:00        30           0      34      34        0      2     10    99.9%         0m
      09:15        30           0      12      12        0      1      6    99.9%         0m
      09:30        30           0       5       5        0      1      6    99.9%         0m

      CALL IN: nobody

      Roster passengers: 11071 arrived = 11071 served + 0 still waiting
      Periods short of staff: 0
      Slowest queue to clear: 2m, left by 06:15
      Staff quarter hours: 2673 on duty = 1562 on lanes + 1111 spare

      """
  })
}

test "with no passengers, a roster adds nothing" with scenarios {
  with_tool(() => {
    scenarios.write_file("none.csv", schedule_of(""))
    expect run_command("none.csv --roster -", input: roster_of("06:00,14:00,20\n"))
      == CommandResult { stdout: "No passengers, so no lanes are needed.\n" }
    expect report_for("", schedule_of("09:00,0\n"), roster_of("06:00,14:00,20\n"))
      == "No passengers, so no lanes are needed.\n"
  })
}

test "lanes that need no staff open with an empty roster" with scenarios {
  with_tool(() => {
    shifts = roster_of("")
    parts = roster_parts("--lane-staff 0 --pair-staff 0", schedule_of("09:00,200\n"), shifts)
    expect parts == """
      ROSTER: the new formula, with only the lanes that the staff on duty can open
      period  on duty  carried in  arrive  served  waiting  lanes  staff  on time  clears in
      06:00         0           0       4       4        0      1      0    99.9%         0m
      06:15         0           0      10      10        0      1      0    99.9%         0m
      06:30         0           0      18      18        0      1      0    99.9%         0m
      06:45         0           0      28      28        0      1      0    96.8%         0m
      07:00         0           0      36      36        0      2      0    99.9%         0m
      07:15         0           0      38      38        0      2      0    99.9%         0m
      07:30         0           0      32      32        0      2      0    99.9%         0m
      07:45         0           0      20      20        0      1      0    99.8%         0m
      08:00         0           0      10      10        0      1      0    99.9%         0m
      08:15         0           0       4       4        0      1      0    99.9%         0m

      CALL IN: nobody

      Roster passengers: 200 arrived = 200 served + 0 still waiting
      Periods short of staff: 0
      Slowest queue to clear: none
      Staff quarter hours: 0 on duty = 0 on lanes + 0 spare

      """
  })
}

test "a roster may run from the evening before, with gaps" with scenarios {
  with_tool(() => {
    shifts = "Team,Staff,START,End\r\nA,6,20:00-1d,23:20-1d\r\n"
      + "B,5,23:30:45-1d,0:40\r\nB,5,23:30:45-1d,0:40\r\nC,9,1:00,24:00\r\n"
    parts = roster_parts("", schedule_of("01:30,300\n"), shifts)
    expect parts == """
      ROSTER: the new formula, with only the lanes that the staff on duty can open
      period    on duty  carried in  arrive  served  waiting  lanes  staff  on time  clears in
      22:30-1d        6           0       6       6        0      1      6    99.9%         0m
      22:45-1d        6           0      15      15        0      1      6    99.9%         0m
      23:00-1d        6           0      27      27        0      1      6    97.8%         0m
      23:15-1d        0           0      42       0       42      0      0        -         9m  OVER CAPACITY, short of staff
      23:30-1d       10          42      54      75       21      2     10        -         5m  OVER CAPACITY, short of staff
      23:45-1d       10          21      57      75        3      2     10        -         1m  OVER CAPACITY, short of staff
      00:00          10           3      48      51        0      2     10    99.9%         0m
      00:15          10           0      30      30        0      2     10    99.9%         0m
      00:30           0           0      15       0       15      0      0        -        21m  OVER CAPACITY, short of staff
      00:45           0          15       6       0       21      0      0        -         9m  OVER CAPACITY, short of staff
      01:00           9          21       0      21        0      1      6        -         0m  OVER CAPACITY, short of staff

      CALL IN: further shifts that would staff the new table
      start          end  staff
      23:15-1d  23:30-1d     10
      00:30        01:00      6

      Roster passengers: 300 arrived = 300 served + 0 still waiting
      Periods short of staff: 6
      Slowest queue to clear: 21m, left by 00:30
      Staff quarter hours: 922 on duty = 64 on lanes + 858 spare

      """
  })
}

test "a handover inside a period leaves everyone on duty" with scenarios {
  with_tool(() => {
    parts = roster_parts("", morning_flights, roster_of("03:00,06:10,180\n06:10,12:00,180\n"))
    expect rows_for("06:00", parts) == ["06:00 180 0 1397 1350 47 36 180 - 1m OVER CAPACITY"]
    expect parts.contains("CALL IN: nobody")
    expect parts.ends_with("Staff quarter hours: 6480 on duty = 1562 on lanes + 4918 spare\n")
    expect parts == roster_parts("", morning_flights, roster_of("03:00,12:00,180\n"))
  })
}

test "a period has the staff of its thinnest minute, so a gap of one minute counts" with scenarios {
  with_tool(() => {
    shifts = roster_of(
      "05:00,06:10,20\n06:10,06:40,16\n06:35,07:05,20\n"
        + "07:06,07:35,20\n07:35,07:40,10\n07:40:30,09:00,20\n"
    )
    expect roster_parts("", schedule_of("09:00,600\n"), shifts) == """
      ROSTER: the new formula, with only the lanes that the staff on duty can open
      period  on duty  carried in  arrive  served  waiting  lanes  staff  on time  clears in
      06:00        16           0      12      12        0      1      6    99.9%         0m
      06:15        16           0      30      30        0      2     10    99.9%         0m
      06:30        16           0      54      54        0      2     10    99.9%         0m
      06:45        20           0      84      84        0      3     16    99.9%         0m
      07:00         0           0     108       0      108      0      0        -        11m  OVER CAPACITY, short of staff
      07:15        20         108     114     150       72      4     20        -        15m  OVER CAPACITY, short of staff
      07:30        10          72      96      75       93      2     10        -        10m  OVER CAPACITY, short of staff
      07:45        20          93      60     150        3      4     20        -         1m  OVER CAPACITY, short of staff
      08:00        20           3      30      33        0      2     10    99.9%         0m
      08:15        20           0      12      12        0      1      6    99.9%         0m

      CALL IN: further shifts that would staff the new table
      start    end  staff
      07:00  07:15     20
      07:30  07:45      6

      Roster passengers: 600 arrived = 600 served + 0 still waiting
      Periods short of staff: 4
      Slowest queue to clear: 15m, left by 07:15
      Staff quarter hours: 278 on duty = 108 on lanes + 170 spare

      """
  })
}

type Minutes = Int where 1 <= it <= 90
type MorningMinute = Int where 300 <= it <= 540

test "cutting shifts in two never changes the report" (
  rostered: List<(MorningMinute, Minutes, Minutes, UpTo12)>,
) with scenarios {
  var whole = roster_of(""), halves = roster_of("")
  for (handover, before, after, staff) in rostered {
    times = [handover - before, handover, handover + after].map(minute => clock.time_text(minute))
    whole.add("{times[0]},{times[2]},{staff}\n")
    halves.add("{times[0]},{times[1]},{staff}\n{times[1]},{times[2]},{staff}\n")
  }

  with_tool(() => {
    expect roster_parts("", one_flight, halves) == roster_parts("", one_flight, whole)
  })
}

test "a roster's table runs until its own queue has gone" with scenarios {
  with_tool(() => {
    rows = table_rows(roster_parts("", one_flight, roster_of("10:00,12:00,999\n")), "ROSTER")
    expect rows.size == 17
    expect rows[0].join(" ") == "06:00 0 0 8 0 8 0 0 - 226m OVER CAPACITY, short of staff"
    expect rows[16].join(" ") == "10:00 999 400 0 400 0 32 160 100.0% 0m"
  })
}

test "a queue that outlasts the last shift never clears" with scenarios {
  with_tool(() => {
    shifts = roster_of("20:00,23:00,10\n")
    parts = roster_parts("--lanes 2", schedule_of("23:50,900\n"), shifts)
    expect parts == """
      ROSTER: the new formula, with only the lanes that the staff on duty can open
      period  on duty  carried in  arrive  served  waiting  lanes  staff  on time  clears in
      20:45        10           0      18      18        0      1      6    99.9%         0m
      21:00        10           0      45      45        0      2     10    99.9%         0m
      21:15        10           0      81      75        6      2     10        -         2m  OVER CAPACITY
      21:30        10           6     126      75       57      2     10        -        12m  OVER CAPACITY
      21:45        10          57     162      75      144      2     10        -        29m  OVER CAPACITY
      22:00        10         144     171      75      240      2     10        -      never  OVER CAPACITY
      22:15        10         240     144      75      309      2     10        -      never  OVER CAPACITY
      22:30        10         309      90      75      324      2     10        -      never  OVER CAPACITY
      22:45        10         324      45      75      294      2     10        -      never  OVER CAPACITY
      23:00         0         294      18       0      312      0      0        -      never  OVER CAPACITY, short of staff
      23:15         0         312       0       0      312      0      0        -      never  OVER CAPACITY, short of staff
      23:30         0         312       0       0      312      0      0        -      never  OVER CAPACITY, short of staff
      23:45         0         312       0       0      312      0      0        -      never  OVER CAPACITY, short of staff

      CALL IN: further shifts that would staff the new table
      start    end  staff
      23:00  24:00     10

      Roster passengers: 900 arrived = 588 served + 312 still waiting
      Periods short of staff: 4
      Slowest queue to clear: never, left by 22:00
      Staff quarter hours: 120 on duty = 86 on lanes + 34 spare

      """
  })
}

test "a period can be short of staff with nobody left waiting" with scenarios {
  with_tool(() => {
    shifts = roster_of("06:00,09:00,9\n")
    parts = roster_parts("", schedule_of("09:00,180\n"), shifts)
    expect parts == """
      ROSTER: the new formula, with only the lanes that the staff on duty can open
      period  on duty  carried in  arrive  served  waiting  lanes  staff  on time  clears in
      06:00         9           0       4       4        0      1      6    99.9%         0m
      06:15         9           0       9       9        0      1      6    99.9%         0m
      06:30         9           0      16      16        0      1      6    99.9%         0m
      06:45         9           0      25      25        0      1      6    98.9%         0m
      07:00         9           0      32      32        0      1      6    86.3%         0m  OVER CAPACITY, short of staff
      07:15         9           0      35      35        0      1      6    59.4%         0m  OVER CAPACITY, short of staff
      07:30         9           0      28      28        0      1      6    96.8%         0m
      07:45         9           0      18      18        0      1      6    99.9%         0m
      08:00         9           0       9       9        0      1      6    99.9%         0m
      08:15         9           0       4       4        0      1      6    99.9%         0m

      CALL IN: further shifts that would staff the new table
      start    end  staff
      07:00  07:30      1

      Roster passengers: 180 arrived = 180 served + 0 still waiting
      Periods short of staff: 2
      Slowest queue to clear: none
      Staff quarter hours: 108 on duty = 60 on lanes + 48 spare

      """
  })
}

const no_lanes: [u8] = embed "reports/no_lanes.txt"

test "a checkpoint with no lanes is never short of staff, and calls in nobody" with scenarios {
  with_tool(() => {
    expect report_for("--lanes 0", schedule_of("23:50,100\n"), roster_of("20:00,24:00,12\n"))
      == no_lanes.utf8_lossy()
  })
}
