# Notes

## Rules that must always hold
Rules 2 to 5 hold with or without a roster. Under one, a period's available lanes are those of the
checkpoint's that the staff on duty can open.

1. Every passenger on a flight arrives at the checkpoint once, and every table uses the same arrivals.
2. Passengers arriving always equal those served plus those still waiting.
3. The recommended lane count is the smallest that meets the target in the model for that period.
4. A period is marked over capacity exactly when all available lanes fall short. Nobody is left
   waiting at the end of a period unless every available lane is open and the period is marked.
5. Every open lane is fully staffed, so a roster's lanes never need more staff than are on duty.
   Sharing never takes more staff than not sharing.
6. Every difference between the tables is put down to its cause. Backlog is never blamed when nobody
   was carried in, and never changes what counts as a numerical failure.
7. The new formula gives a real probability however many lanes there are.
8. A period never counts more staff than are present in any of its minutes, and cutting a shift in
   two at any minute never changes the report.
9. Adding the CALL IN shifts to the roster gives exactly the NEW table's lanes and queues, with no
   period short of staff.
10. No CALL IN shift is longer than `--longest-shift`, and that limit never has more people called in
    for a period than there would be without it.

## Other rules
### The plan and the report
- Passengers show up in the ten periods that start three hours before their flight's quarter hour,
  by the curve in legacy/staffing.c. No option changes that curve.
- The day starts with no queue, and anyone left at midnight is reported as still waiting.
- The tables run from the first period with passengers to the last.
- The wait that's judged is that of a passenger who arrives as the period starts, behind the whole
  carried queue, even if nobody arrives. So with `--wait 0s`, any carried queue opens every lane and
  marks the period.
- The old table gives every lane its own copy of the staff that a pair could share.
- The old factorials are 32 bits wide, and wrap to zero from 34 lanes.
- From the worst down, the numerical failures are a wrong mark, not a number, a wrong lane count and
  a wrong percentage.
- An exact tie meets the target in both tables, to nine decimal places. A difference in rounding
  there can count as a numerical failure, though nothing has overflowed.
- Printed percentages have one decimal place, rounded down, so with `--target 99.95` a period that
  meets the target can show 99.9%.

### Refusals
- The options are checked first, then the schedule and then the roster, even on a day with no
  passengers. The first fault is the one that's reported, and no later file is read.
- A file needs exactly one of each heading that's read, even if it has no rows. So `passengers` beside
  `Passengers` is refused. Ignored columns may be called anything, and may share a name.
- The rule on ditto marks covers the headings too. A line ends in LF or CR LF, and not in a lone CR.
- A ditto mark is reported ahead of a file's other faults, except one on an earlier line, or broken
  quoting or a lone CR in the row that the marks make.
- A day's passengers, the lanes and the rate have to fit in the old module's 32-bit int, and each
  staff option in 16 bits. The rate is at least 4, which is one passenger a period.

### Rosters
- A roster's seconds are dropped before anything else, so a shift from `06:00:45` covers the 06:00
  period, and one that starts and ends in the same minute is refused.
- An end of `24:00` may have seconds or `-1d`, like any other time. A start is never `24:00`, even on
  the day before. CALL IN writes the midnight that starts the day as `00:00`.
- Any part of a shift before `21:00-1d` counts for nothing.
- CALL IN goes by the NEW table's staff, and "short of staff" by the roster's own queue. So a period
  can be short of staff and have no CALL IN shift, if an earlier shift would prevent its queue.
