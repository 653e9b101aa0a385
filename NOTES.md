# Notes

## Open questions
None.

## Rules that must always hold
1. A subject never has two remedies in progress.
2. A remedy gets credit for a cure only once the subject has stayed healthy for the whole probation.
   A relapse before then counts as a failure. No cure is credited until a whole probation after the
   remedy finished, and after every symptom reported so far in that incident, even if the reports
   came out of order.
3. Within one incident, I'm never told to try a remedy that has failed, or one that's covered by a
   remedy that has failed, even if the policy has changed since.
4. No remedy is ever started beyond its fleet-wide limits, even if it was out of the policy for a
   while. A rate limit of up to 1,000 starts counts all those from before I set it.
5. An unhealthy subject isn't given up on while there's a remedy left to try.
6. The plan is the sequence with the lowest expected cost, going by what has cured that symptom. An
   incident departs from it only to explore, as one in 20 does by default.

## Other rules
- A remedy is in progress until the user calls `finish`, and its watch starts then. An order that's
  never finished keeps its subject, and its place under the limit, for good.
- If the best remedy is at its limit, the subject is held until there's room. It isn't given another
  remedy, since a limit on restarts would then turn an outage into a wave of reinstalls.
- A different symptom during probation is a relapse, since an incident belongs to a subject.
- If a new policy drops a remedy or its covers, what was ruled out stays ruled out for that
  incident, and a remedy that's being tried keeps all that it has covered since it was ordered. If
  the old covers were a mistake, `forget` gives the subject a fresh start.
- A wait that the ladder didn't ask for, as when a subject is held or recovers before the next poll,
  is tallied but not learned from. While the plan skips waiting, only exploring checks on it.
- The time to watch isn't learned. The user gives it for each remedy.
- A remedy covers waiting if its watch is at least as long as the wait, or if it lists `"wait"`. Two
  remedies may cover each other.
- Any time that a subject is left alone counts as waiting, even while it's held at a limit. If it
  recovers by itself once waiting is ruled out, nothing is credited.
- A watch or a wait fails only when `next` or `poll` finds that it's over. A recovery that's reported
  before then counts, even if it's late.
- A recovery during a remedy starts probation when the remedy finishes. A symptom before then cancels
  the recovery, and isn't a relapse.
- A symptom at the very moment that probation ends opens a new incident. Silence during probation
  counts as health.
- A remedy is chosen for the symptom that was reported last, and is credited or blamed under that one.
- A failure is tallied and rules its remedy out at once, but moves the chances only a probation later.
- Calls take effect in the order that they're made, whatever their times. A start that's dated in the
  future takes one place under a rate limit, until a whole period after that date.
- A recovery that's repeated during probation counts as a report for any later probation in that
  incident.
- A save from before incidents kept their latest report goes by the later of an incident's first
  symptom and the start of its watch, probation or idle time, even for a probation that's under way.
  It doesn't say whether a relapse or a `next` left a subject idle, so that time counts either way.
- A save that's cut short is refused, but a changed byte may load as a different name, time or count.
- A tie between plans goes to waiting, and then to the remedy that's listed first.
- A new policy's probation and wait apply to those that are under way. An order keeps its watch.
- A save from the package's first version doesn't say what covered what, so it's restored under its
  own policy first. No version can read a later one's saves.
