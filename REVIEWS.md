# Reviews

## 2027-01-08, at c002285
**No bug found.**

### What I tried
- 2,500 random days, rosters, settings and shift limits, against a separate model in high-precision
  decimals. Every row of NEW, ROSTER and CALL IN, the roster's closing lines and the new totals
  agreed. No numerical failure was reported with 12 lanes or fewer.
- About 120 odd schedules and rosters: byte-order marks, line endings, blank rows, stray quotes, cells
  over several lines, repeated headings, other encodings, and the edges of `24:00` and `-1d`. Each
  was read rightly, or refused with a message. So were the edges of the time and target options.
- Links, pipes, closed input and output, the report fed back in, and the README's sample commands.
- The largest input, 2147483647 passengers with `--lanes 2147483647 --rate 4`, which took 55 s.
  600,000 passengers with a roster took 0.01 s.

### Gaps for the owner to decide
Each follows the rules as they're written, but could hurt a user. The worst is first.

1. **A rush that spans midnight is split between two reports, and neither warns.** Take flights of
   5000 passengers at 23:45 and at 00:15 the next day. Each day's report has at most 26 lanes and no
   mark. Their passengers really share the hall from 21:15, and the same flights at 11:45 and 12:15
   give five periods over capacity and a queue of 750. NOTES.md gives the day's bounds, but nothing
   says that the rows from 21:00 on leave out the neighbouring day's passengers.
2. **A handover inside a quarter hour counts as nobody on duty.** With sample/morning.csv and the
   shifts `03:00,06:10,180` and `06:10,12:00,180`, 06:00 has 0 on duty and 1397 left waiting, and
   CALL IN asks for `06:00 06:15 180`. There are 180 people there all along. The roster's ticket
   asked for whole periods, shift by shift.
3. **Waits stay worse than shown for two hours after a short overload.** README.md warns of the time
   "just after a long overload". With the defaults, sample/morning.csv is over capacity for 45
   minutes, to 06:45. The rows from 07:15 to 08:45 then show 98.5% to 99.9% on time. In 400
   simulated mornings, with random arrivals and screening times, they got 87% to 94%, under the
   target of 95%.
4. **Passengers who miss their flight count as served.** With `sample/morning.csv --lanes 8`, 4028
   are still waiting at 10:30, after the last flight has gone, and the report closes with
   "11071 served + 0 still waiting". The periods are marked, and the owner has chosen this before.

A CALL IN shift of more than 2147483647 staff is refused when it's pasted into a roster, as README.md
says. No real checkpoint could meet that.

## 2027-01-08, at 2918f6c
**No bug found.** This review looked where the one above didn't.

### What I tried
- 6,000 random days with up to 70 lanes, against a separate model that wraps its factorials at 32
  bits. Every row of OLD, NEW, CHANGES and TOTALS agreed, and so did the closing lines. Each of the
  five numerical failures came up over 1,500 times.
- Input built from a known answer: 864 targets that tie exactly with the formula, and 1,744 waits
  that equal the carried queue's time or are a microsecond short of it. All got the right lanes.
- Changing one thing at a time. More lanes, a higher rate, a longer wait or a lower target never
  marked more periods of the sample. In 1,500 rosters, another shift never left more people waiting.
  Three times it added a minute to a "clears in", which goes by the lanes that open later.
- Both samples cut short at every byte, a file replaced while in use, a pipe that stalls for 70 s,
  60 runs at once, odd file names, and the program run through a link or without main.foreign.
- Cells that resemble a count or a time, such as `1,200`, `1.200`, `9.30`, `09:00+02:00` and a row of
  totals. Each was refused, with its line. Three million rows under capital headings took 1.5 s, and
  200,000 columns took 4 s.

### Gaps for the owner to decide
No written rule forbids these, but each gives a report with exit code 0 and no warning. The worst is
first.

1. **A second `--roster` replaces the first.** README.md speaks of adding `05:30,07:00,64` to the
   sample roster. With that shift in extra.csv, `sample/morning.csv --roster sample/shifts.csv
   --roster extra.csv` uses extra.csv alone, and calls in 116 people from 03:30 to 09:45. With all
   four shifts in one file, it calls in nobody. The first file needn't even exist, and the report
   doesn't name the one that it used. A second schedule is refused.
2. **Ditto marks in an ignored column can swallow rows.** Under `departure,passengers,gate`, the rows
   `09:00,300,A1`, `09:10,300,"`, `09:20,300,"` and `09:30,300,B2` give 900 passengers, not 1200. By
   CSV's rules, the two marks enclose one cell. A roster loses shifts in the same way. It takes a
   file typed by hand, since a spreadsheet would quote the marks.
3. **A schedule of several days is planned as one.** Under `date,departure,passengers,status`, the
   rows `2027-01-08,09:00,4000,` and `2027-01-09,09:00,4000,cancelled` give one morning of 8000, with
   three periods over capacity. NOTES.md says that other columns are ignored.
4. **A file cut short can pass for a whole one.** Without its last two bytes, sample/shifts.csv ends
   in a shift of 3 and not 39, and CALL IN asks for 81 people in place of 64. The only sign is the
   missing line ending, which CSV allows.
5. **`--target 0.95` means 0.95%.** Someone who meant 95% gets a likely-looking table for the sample,
   with 307 lane quarter hours in place of 311, but 04:00 is 41.7% on time and isn't marked. The
   report's first line does say 0.95%.

NOTES.md says that rounding can count as a numerical failure. It does, with one flight of 16 and
`--rate 16384 --wait 0s --target 99.926757813`, but I found no everyday setting that shows it.
