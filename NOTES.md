# Notes

## Open questions
- **When does a remedy stop being in progress?** The spec has the user report only symptoms and
  recoveries, but neither shows that a reinstall has stopped running, and nor does a timer. So the
  user also calls `finish`, and the watch starts then. An order that's never finished keeps its
  subject, and its place under the limit, for good.
- **What if the best remedy is at its limit?** The subject is held until there's room. It isn't given
  another remedy, since a limit on restarts would then turn an outage into a wave of reinstalls.
- **Is a different symptom during probation a relapse?** Yes. An incident belongs to a subject, and
  not to a symptom. Otherwise a machine that alternates between two would be restarted forever.
- **What if a new policy drops a remedy that has failed, or what it covers?** What was ruled out
  stays ruled out for that incident, and a remedy that's being tried keeps all that it has covered
  since it was ordered. If the old covers were a mistake, `forget` gives the subject a fresh start.
- **Should a wrong time be distrusted?** It's believed, though it can't begin a probation before
  the incident's latest report. Starts that are dated next year keep their places under a rate limit
  until then, and no call clears them.
- **Should a damaged save be noticed?** A save has no checksum. One that's cut short is refused, but
  a changed byte often loads as a different name, time or count.
- **May an incident depart from the cheapest plan?** One in 20 does by default, and tries the cheapest
  remedies first. Otherwise a remedy that the first plan leaves out may never be tried.
- **Is a wait that the ladder didn't ask for learned from?** No, it's only tallied, as when a subject
  is held, or recovers before the next poll. An order can cut such a wait short, so counting it would
  make waiting look better than it is. While the plan skips waiting, only exploring checks on it.
- **Is the time to watch learned?** No, the user gives it for each remedy. A watch that shrank would
  never see the slow cures that could show it to be too short.

## Rules that must always hold
1. A subject never has two remedies in progress.
2. A remedy gets credit for a cure only once the subject has stayed healthy for the whole probation.
   A relapse before then counts as a failure. No cure is credited until a whole probation after the
   remedy finished, and after every symptom reported so far in that incident, even if the reports
   came out of order.
3. Within one incident, I'm never told to try a remedy that has failed, or one that's covered by a
   remedy that has failed, even if the policy has changed since.
4. No remedy is ever started beyond its fleet-wide limits, even if it was out of the policy for a
   while. A rate limit of up to 1,000 starts counts all those from before I set it.
5. An unhealthy subject isn't given up on while there's a remedy left to try.
6. The plan is the sequence with the lowest expected cost, going by what has cured that symptom.

## Other rules
- A remedy covers waiting if its watch is at least as long as the wait, or if it lists `"wait"`. Two
  remedies may cover each other.
- Any time that a subject is left alone counts as waiting, even while it's held at a limit. If it
  recovers by itself once waiting is ruled out, nothing is credited.
- A watch or a wait fails only when `next` or `poll` finds that it's over. A recovery that's reported
  before then counts, even if it's late.
- A recovery during a remedy starts probation when the remedy finishes. A symptom before then cancels
  the recovery, and isn't a relapse.
- A symptom at the very moment that probation ends opens a new incident. Silence during probation
  counts as health.
- A remedy is chosen for the symptom that was reported last, and is credited or blamed under that one.
- A failure is tallied and rules its remedy out at once, but moves the chances only a probation later.
- Calls take effect in the order that they're made, whatever their times. A start that's dated in the
  future takes one place under a rate limit, until a whole period after that date.
- A recovery that's repeated during probation counts as a report for any later probation in that
  incident.
- A save from before incidents kept their latest report goes by the later of an incident's first
  symptom and the start of its watch, probation or idle time, even for a probation that's under way.
  It doesn't say whether a relapse or a `next` left a subject idle, so that time counts either way.
- A tie between plans goes to waiting, and then to the remedy that's listed first.
- A new policy's probation and wait apply to those that are under way. An order keeps its watch.
- A save from the package's first version doesn't say what covered what, so restore it under its own
  policy and save again before you change that. No version can read a later one's saves.
