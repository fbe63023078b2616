# Notes

## Open questions
SPEC.md is a short brief, so these were decided without the owner.

- **What are the airport's real figures?** The show-up curve, and the defaults for lanes, screening
  rate, target and staff, are plausible guesses. All but the curve are options.
- **How wide were the old factorials?** They're taken to be 32 bits, so that they fail at the size
  of a real checkpoint: they're wrong from 13 lanes, and zero from 34.
- **Whose wait does the target judge when a queue is carried in?** That of a passenger who arrives
  as the period starts, behind the whole queue. That is the period's worst case, so it errs toward
  more lanes.
- **Is a short burst above the lanes' rate over capacity?** It's taken to be, even if the queue that
  it leaves is short, since the Erlang formula has no answer for a queue that grows.

## Rules that must always hold
1. Every passenger on a flight arrives at the checkpoint once, and both tables use the same arrivals.
2. Passengers arriving always equal those served plus those still waiting.
3. The recommended lane count is the smallest that meets the target in the model for that period.
4. A period is marked over capacity exactly when all available lanes fall short. The queue never
   grows in a period that isn't marked.
5. Every open lane is fully staffed, and sharing never takes more staff than not sharing.
6. Every difference between the tables is put down to its cause. Backlog is never blamed when nobody
   was carried in, and never changes what counts as a numerical failure.
7. The new formula gives a real probability however many lanes there are.
