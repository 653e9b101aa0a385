# Notes

## Rules that must always hold
1. A subject never has two remedies in progress.
2. A remedy gets credit for a cure only once the subject has stayed healthy for the whole probation.
   That's at least a probation after the remedy finished, and after every symptom reported so far in
   that incident, even if the reports came out of order.
3. A stale symptom changes nothing. Any other during probation ends it, even a different symptom, and
   counts as a failure unless it's during a pause or the remedy is spoiled.
4. Within one incident, I'm never told to try a remedy that has failed, or one that's covered by a
   remedy that has failed, even if the policy has changed since.
5. No remedy is ever started beyond its fleet-wide limits, even if it was out of the policy for a
   while. A rate limit of up to 1,000 starts counts all those from before I set it.
6. An unhealthy subject isn't given up on while there's a remedy left to try.
7. The plan is the sequence with the lowest expected cost, going by what has cured that symptom. An
   incident departs from it only to explore, as one in 20 does by default, or for an order by hand.
8. A paused subject is never given an order. Once its pause is over, an ill subject carries on up the
   ladder, with all its earlier failures and under the same limits.
9. A remedy that's in progress or being watched at any point in a pause is spoiled. It never adds to
   a tally or moves a chance, and it rules nothing out.
10. An order by hand is for the subject and the remedy that I named, and leaves every other incident
    as it was. It can't override rules 1, 4, 5 or 8, and a request that's refused changes nothing.
11. A wait or a watch that I cut short never adds to a tally or moves a chance.
12. A wait that I was told to make is credited or blamed only under the symptom that I was first told
    it for.
13. No recovery's date teaches a downtime that runs past the end of its watch or wait.

## Other rules

### Incidents
- Calls take effect in the order that they're made, whatever their times.
- A watch or a wait lasts until `next` or `poll` finds that it's over. A recovery that's reported
  before then counts even if it's late, and a pause before then spoils the remedy even if its time
  had run out.
- A recovery during a remedy starts probation when the remedy finishes. A symptom before then cancels
  the recovery, and isn't a relapse.
- Silence during probation counts as health, and a symptom at the very moment that it ends opens a new
  incident.
- A recovery that's repeated during probation counts as a report for any later probation in that
  incident.

### Choosing and learning
- A remedy is chosen for the symptom that was reported last, and is credited or blamed under that one.
- A tie between plans goes to waiting, and then to the remedy that's listed first.
- If the best remedy is at its limit, the subject is held until there's room. It isn't given another
  remedy, since a limit on restarts would then turn an outage into a wave of reinstalls.
- A remedy covers waiting if its watch is at least as long as the wait, or if it lists `"wait"`. Two
  remedies may cover each other.
- A failure is tallied and rules its remedy out at once, but moves the chances only a probation later.
- The time to watch isn't learned. The user gives it for each remedy.

### Waiting
- Any time that a subject is left alone outside a pause counts as waiting, even while it's held at a
  limit. A wait that follows a remedy is a new one. If the subject recovers by itself once waiting is
  ruled out, nothing is credited.
- A wait that the ladder didn't ask for, as when a subject is held or recovers before the next poll,
  is tallied under the latest symptom but not learned from. While the plan skips waiting, only
  exploring checks on it.

### Orders by hand
- An order by hand doesn't queue. It takes any room under a limit ahead of the subjects that are held.
- Nothing can be ordered for an exhausted subject until you `forget` it and report its symptom again.
- A paused subject is refused until its outage and the grace have ended, or it leaves the group. The
  request doesn't end an outage that has gone under its threshold, as `next` and `poll` do.
- A remedy that's cut short still counts toward its rate limits, and is ruled out if the order by hand
  fails and covers it.
- An exploring incident goes on exploring after an order by hand fails, so it tries the cheapest
  remedy that's left.

### Groups and outages
- A group needs no members to have a threshold or an outage. Joining twice, or leaving a group that
  the subject isn't in, is no error.
- A repeated symptom can begin an outage. Joining a group or lowering its threshold can't.
- Removing a group's threshold counts as being under it. So after you end an outage at or over the
  threshold, removing it and setting it again lets the next symptom begin an outage.
- An outage is on from the call that begins it to the call that ends it, whatever their times. The
  grace runs from the time of the call that ended the group's last outage. Any later call that's
  dated before the end of the grace is inside the pause, though it doesn't spoil a remedy that was
  ordered after the grace.
- A paused subject with no remedy left is `:exhausted`, even if it was the pause that ruled out
  waiting.

### A new policy
- A new policy's probation, wait and grace apply to those that are under way, and its grace to an
  outage that has already ended. An order keeps its watch.
- A pause that a longer grace brings back spoils a remedy that's in progress or being watched at the
  restore, if the subject is still in that group, and both its order and its joining came before the
  pause's new end. That also rules out waiting if the subject is ill.
- For a subject that was ill in such a pause with no remedy under way, waiting is ruled out only if a
  call is dated inside the pause. Otherwise the wait can get a cure or a failure.
- A remedy that's being tried keeps all that it has covered since it was ordered, under any policy. If
  the old covers were a mistake, `forget` gives the subject a fresh start.
- An outcome that followed a dropped remedy's failure is left out of the expected downtime as well as
  the chances, and goes on fading meanwhile. In an incident that's open when a remedy is dropped, that
  remedy counts as having failed if one that covered it has.

### Older saves
- A save from before incidents kept their latest report goes by the later of an incident's first
  symptom and the start of its watch, probation or idle time, even for a probation that's under way.
  It doesn't say whether a relapse or a `next` left a subject idle, so that time counts either way.
- A wait in a save from before waits kept their symptom is for the symptom that the save holds.
- A save from before joins kept their times doesn't say when a subject joined a group. It counts as a
  member since its order, for an outage that had ended by then, and as having joined too late for any
  other.
