# Reviews

## 2027-01-08, at c002285
**No bug found.**

### What I tried
- 2,500 random days, rosters, settings and shift limits, against a separate model in high-precision
  decimals. Every row of NEW, ROSTER and CALL IN, the roster's closing lines and the new totals
  agreed. No numerical failure was reported with 12 lanes or fewer.
- About 120 odd schedules and rosters: byte-order marks, line endings, blank rows, stray quotes, cells
  over several lines, repeated headings, other encodings, and the edges of `24:00` and `-1d`. Each
  was read rightly, or refused with a message. So were the edges of the time and target options.
- Links, pipes, closed input and output, the report fed back in, and the README's sample commands.
- The largest input, 2147483647 passengers with `--lanes 2147483647 --rate 4`, which took 55 s.
  600,000 passengers with a roster took 0.01 s.

### Gaps for the owner to decide
Each follows the rules as they're written, but could hurt a user. The worst is first.

1. **A rush that spans midnight is split between two reports, and neither warns.** Take flights of
   5000 passengers at 23:45 and at 00:15 the next day. Each day's report has at most 26 lanes and no
   mark. Their passengers really share the hall from 21:15, and the same flights at 11:45 and 12:15
   give five periods over capacity and a queue of 750. NOTES.md gives the day's bounds, but nothing
   says that the rows from 21:00 on leave out the neighbouring day's passengers.
2. **A handover inside a quarter hour counts as nobody on duty.** With sample/morning.csv and the
   shifts `03:00,06:10,180` and `06:10,12:00,180`, 06:00 has 0 on duty and 1397 left waiting, and
   CALL IN asks for `06:00 06:15 180`. There are 180 people there all along. The roster's ticket
   asked for whole periods, shift by shift.
3. **Waits stay worse than shown for two hours after a short overload.** README.md warns of the time
   "just after a long overload". With the defaults, sample/morning.csv is over capacity for 45
   minutes, to 06:45. The rows from 07:15 to 08:45 then show 98.5% to 99.9% on time. In 400
   simulated mornings, with random arrivals and screening times, they got 87% to 94%, under the
   target of 95%.
4. **Passengers who miss their flight count as served.** With `sample/morning.csv --lanes 8`, 4028
   are still waiting at 10:30, after the last flight has gone, and the report closes with
   "11071 served + 0 still waiting". The periods are marked, and the owner has chosen this before.

A CALL IN shift of more than 2147483647 staff is refused when it's pasted into a roster, as README.md
says. No real checkpoint could meet that.
