# lanes

This command tells an airport supervisor how many screening lanes to open in each quarter hour of a
day, and how many staff they need. It can also check a staff roster, and say whom to call in.

It gives the answer by two formulas, and explains where they differ. The old one, a C module in
legacy/, uses factorials that overflow. The new one starts from the same arrivals, but uses a stable
recurrence, carries waiting passengers forward and shares staff between paired lanes.

## Planning a day
Build the program, and give it the day's flights. Here, 7200 passengers leave at 09:00:

    stet build
    printf 'departure,passengers\n09:00,7200\n' | tmp/main -

Building needs a C compiler, and the program needs the folder main.foreign beside it.

The report's tables have a row for each quarter hour, or *period*, from 06:00 to 08:15. This is the
report with only the three busiest periods shown:

```text
Target: 95% of passengers wait at most 300s
Lanes:  36 available, each screening 150 passengers an hour
Staff:  4 for each lane, and 2 that a pair can share

OLD: factorial formula, no carried queue, no shared staff
period  arrive  lanes  staff  on time
07:00     1296     35    210      NaN
07:15     1368     36    216        -  OVER CAPACITY
07:30     1152     31    186    96.9%

NEW: recurrence, carried queue, staff shared between paired lanes
period  carried in  arrive  served  waiting  lanes  staff  on time
07:00            0    1296    1296        0     35    176    99.6%
07:15            0    1368    1350       18     36    180        -  OVER CAPACITY
07:30           18    1152    1170        0     32    160    99.9%

CHANGES: from old to new, by cause
period  old lanes  numerical  backlog  new lanes  old staff  new staff
07:00          35          0        0         35        210        176  numerical: not a number
07:15          36          0        0         36        216        180
07:30          31          0       +1         32        186        160  numerical: wrong percentage; backlog: 18 carried in

TOTALS: in quarter hours worked
of      old  numerical  backlog  pairing  new
lanes   198          0       +1        0  199
staff  1188          0       +6     -196  998

Passengers: 7200 arrived = 7200 served + 0 still waiting
Periods with a numerical failure: 2
Periods changed by backlog: 1
Periods over capacity: 1 old, 1 new
```

### Reading the report
**NEW is the table to staff by.** At 07:00, 1296 passengers arrive. It takes 35 lanes and 176 staff
to meet the target, and then 99.6% of them wait five minutes or less. At 07:15, even all 36 lanes
fall short, so the period is marked `OVER CAPACITY`. It leaves 18 people waiting, who are carried
into 07:30.

OLD is the old formula's answer. CHANGES and TOTALS go from OLD to NEW, one cause at a time:

- **Numerical** is the change from replacing the factorials with the recurrence, and nothing else.
  Here the overflow spoils the old percentages at 07:00 and 07:30. With 6700 passengers in place of
  7200, it leaves the old table a lane short at 07:15.
- **Backlog** is the further change from carrying the queue forward. Here it adds a lane at 07:30.
- **Pairing** is the further change from sharing staff between paired lanes. Here it saves 196
  quarter hours of work.

Under "on time", `NaN` is an overflow. `-` means that the lanes can't keep ahead of the arrivals,
can't clear the carried queue within the target's wait, or leave someone waiting at the period's end.

### Using your own flights and settings
    tmp/main sample/morning.csv --wait 3m

That plans a whole morning for a shorter wait, and prints [sample/morning.txt](sample/morning.txt).

The schedule is a CSV file, or `-` for standard input, with the columns `departure` and `passengers`.
The two headings may have any mix of capitals, and other columns are ignored. A departure is H:MM or
HH:MM on the 24-hour clock, and any seconds are ignored.

`--help` lists the options for lanes, screening rate, target and staff, with their defaults.
`--target` is a percentage, such as 95, and has to be at least 1 and below 100. An option that takes
a value is refused if it's given twice.

The command exits with 0 after a report, even one that's over capacity. It exits with 1 for a bad
schedule or roster, 2 for a bad option or an unreadable file, and 3 if output was lost.

## Checking a roster
    tmp/main sample/morning.csv --roster sample/shifts.csv

That prints the usual report, and then [sample/shifts.txt](sample/shifts.txt). The roster is:

    start,end,staff
    03:30,11:30,30
    05:00,09:00,66
    05:50,07:50,39

Headings and times are written as in the schedule. `-1d` after a time means the day before, and an end
may be `24:00`. A shift must end after it starts, so a night shift is `22:00-1d,06:00`. Staff is a
whole number from 0 to 2147483647. All the shifts go in one roster. Either file may be `-`, but not
both.

A period's staff on duty are the fewest present in any of its minutes, adding up all shifts. A shift
is present from its start until just before its end. So a handover at 06:10 loses nobody, and a gap
of one minute counts.

- **ROSTER** plans the day again, with its own queue and only the lanes that the staff on duty can
  open. A period that's over capacity is also `short of staff` if a lane had to stay shut.
- **Clears in** is the time from a period's end until everyone then waiting has been screened, first
  come, first served, rounded up to a minute. It's `never` if some are still there at midnight.
- **CALL IN** has a shift for each run of periods with fewer on duty than the NEW table's staff, with
  the run's largest shortfall. Here, adding `05:30,07:00,64` to the roster gives the NEW table's
  lanes and queues.
- **The closing lines** cover the whole day, from 21:00-1d to midnight.

### Limiting a called-in shift
    tmp/main sample/morning.csv --roster sample/shifts.csv --longest-shift 1h

With `--longest-shift TIME`, a run that's longer than TIME gets several shifts, one straight after
another from its start. Each is as many whole quarter hours as fit in TIME, and the last takes what's
left. Each has the largest shortfall of its own part, and its own row. Here CALL IN's rows become:

    05:30  06:30     64
    06:30  07:00     45

The rest of the report is the same, and the roster's own shifts may be longer. TIME is written as for
`--wait`, such as `8h` or `7h30m`. It has to be at least an hour, and the option needs `--roster`.

## Limits that a supervisor should know
- **Real waits can be worse than shown for an hour or two after any peak,** while lanes close. The
  carried queue is worked out from average rates, and a real one can linger.
- **Passengers who are screened after their flight has gone count as served.** Nobody leaves the
  queue, and the report doesn't warn of missed flights.
- **A schedule is one day's flights.** Every row is taken as a flight of that day, whatever a date or
  status column says, and a repeated row is another flight.
- **A rush around midnight can be over capacity though neither day's report marks it.** Periods
  before 00:00 leave out passengers for the previous day's flights, and periods from 21:00 leave out
  those for the next day's. If the NEW table has rows at either end, a note after "Periods over
  capacity" says what they leave out.
- **The OLD table can be wrong from 13 lanes up.** Its overflow is kept on purpose, for comparison.
- **A file that's cut short inside its last number is read as whole.** If a roster's last row loses
  the 9 of `05:50,07:50,39`, that shift has 3 staff, and there's no warning.
- **A ditto mark (`"`) that's followed by a tab isn't caught, and can still swallow rows.** In CSV,
  two such marks make one cell of the rows between them. To catch the usual cases, a quoted cell is
  refused if it both runs over more than one line and begins, after any spaces, with a comma or a line
  ending. A tab doesn't count as a space. The rule covers any column of a schedule or a roster, and
  the message gives the line where the row starts. Other quoted cells, such as a note of two lines,
  are read as usual.
- **A CALL IN shift can be too large for one row of a roster.** One of more than 2147483647 staff is
  printed as one row, with the true figure, and has to be split into several to go in a roster.

## The model
A period has c lanes that each screen μ passengers an hour, λ arrivals an hour, and Q passengers
carried in. With a = λ/μ and a target wait of T:

    B(0) = 1,  B(c) = a·B(c-1) / (c + a·B(c-1))
    C = c·B(c) / (c·B(c) + (c - a)·(1 - B(c)))
    on time = 1 - C·exp(-(cμ - λ)·(T - Q/(cμ)))

With Q = 0 this is the usual Erlang C formula. Otherwise it's an approximation, in which the carried
queue uses up part of the allowed wait. The period serves up to cμ/4 whole passengers, and the rest
are carried on. If anyone is there, the target is missed when cμ ≤ λ, when Q/(cμ) > T, or when
anyone would be carried on. Serving exactly everyone is enough. The lanes and marks that the carried
queue adds are put down to backlog.

## How it's checked
`stet prove` checks the proofs, which cover every input. `stet test --scripts` runs the tests, which
cover chosen and generated examples. Each module's tests are beside it in src/, those of the whole
command are in src/command/, and test/run.sh tries the built program.

### What is proved
These rules are proved of the NEW table:
- By the end of each period, everyone who has arrived has been served or is still waiting. Lanes
  serve no more than their rate allows, and leave nobody whom they had time for.
- The recommended lane count is the smallest that meets the target in the model. A period is marked
  over capacity exactly when no count does, and then every available lane is open. The percentage
  on time is the model's for the open lanes.
- Whatever the wait, nobody is left waiting at the end of a period unless every lane is open, the
  period is marked over capacity, and nobody in it is counted as on time.
- In a period that isn't marked, the lanes clear the carried queue within the target's wait, to a
  millisecond.
- An empty period opens no lanes.
- Each pair of lanes, and any odd lane, has its full staff, and sharing never takes more.
- The model's B and C stay between 0 and 1. The search for a lane count always ends, and nothing can
  crash it but the check on its percentage, below.

These rules are proved of the comparison:
- Each period keeps its place in the day, and its old answer is what the C module gave for the same
  settings and arrivals.
- The causes add up to the whole change in a period's lanes and staff. The numerical part is the
  change to the recurrence's answer with no queue, so no queue can alter it. Backlog is the rest of
  the change in lanes, with their full staff. Pairing saves one set of shared staff for each pair.
- A numerical failure is found exactly when the old answer isn't a number, or differs from the
  recurrence's with no queue: in its lanes, in its over-capacity mark, or by at least a tenth of a
  point on time. The worst kind is the one named. Every numerical change in lanes or staff counts as
  a failure.
- A period counts as changed by backlog exactly when the queue changes its lanes or puts it over
  capacity. That never happens when nobody was carried in.

These rules are proved of ROSTER and CALL IN:
- The staff on duty are the fewest present in any minute of the period, and cutting a shift in two
  never changes them. The open lanes never need more, and nobody is left waiting while they could
  open another of the checkpoint's lanes.
- The lane count is the smallest that meets the target in the model. A period is marked over capacity
  exactly when the staff can't open enough lanes for that, and then they open all that they can. It's
  short of staff exactly when it's marked with a lane shut.
- By the end of each period, everyone who has arrived has been served or is still waiting.
- A queue clears in no time exactly when it's empty, and never clears exactly when the rest of the
  day serves fewer than are in it.
- Adding the CALL IN shifts gives exactly the NEW table, with no period short of staff. Nobody is
  called in for a period that already has the NEW table's staff. Both hold with any longest shift.
- Each CALL IN shift has enough staff for the largest shortfall of its own periods. That it has no
  more than that is only tested.
- No CALL IN shift is longer than `--longest-shift`, and a run is split only where another quarter
  hour would make the shift too long.
- That limit never has more people called in for a period than there would be without it.

**Where the proofs stop.** "The model" in these rules is the formula as it's coded. A mistake in it
could leave them all true, even one that marked every period with passengers as over capacity. The
proofs start from the arrivals, the shifts and the settings, and end before the report is laid out.
They say nothing about what the C module works out. They cover any run that finishes, but don't rule
out a crash, except in the search for a lane count.

### What is checked on every run
The command stops with exit code 101 if one of these fails:
- The C module's arrivals add up to the schedule's passengers.
- Its staff match its lanes, it opens no more lanes than there are, and it marks a period only when
  they're all open.
- The new formula's percentage is a number from 0 to 100.

### What is only tested
- The code's model is the formula above. Tests compare it with exact fractions and with the textbook
  formula.
- Another lane never lowers the percentage, and backlog never removes lanes.
- The C module spreads passengers over the right periods, and is given every setting. Its percentage
  is read rightly, and it agrees with the recurrence up to 12 lanes.
- The schedule, the roster and the options are read as described, and the exit codes are right. That
  includes refusing ditto marks, a repeated option and a target below 1.
- The report prints the right figures, totals and notes. Each row of the usual report is compared
  with a plain model of it, and the roster's parts with worked examples.
- Cutting a shift in two leaves the whole printed report the same.
- The minutes that a queue takes to clear agree with following each passenger.
- The printed CALL IN shifts can be read back as a roster's rows, unless one is too large for a row.
