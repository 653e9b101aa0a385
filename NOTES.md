# Notes

## Rules that must always hold
1. A subject never has two remedies in progress.
2. A remedy gets credit for a cure only once the subject has stayed healthy for the whole probation.
   A relapse before then counts as a failure, unless it's during a pause or the remedy is spoiled.
   No cure is credited until a whole probation after the remedy finished, and after every symptom
   reported so far in that incident, even if the reports came out of order.
3. Within one incident, I'm never told to try a remedy that has failed, or one that's covered by a
   remedy that has failed, even if the policy has changed since.
4. No remedy is ever started beyond its fleet-wide limits, even if it was out of the policy for a
   while. A rate limit of up to 1,000 starts counts all those from before I set it.
5. An unhealthy subject isn't given up on while there's a remedy left to try.
6. The plan is the sequence with the lowest expected cost, going by what has cured that symptom. An
   incident departs from it only to explore, as one in 20 does by default, or for an order by hand.
7. A paused subject is never given an order.
8. A remedy that's in progress or being watched at any point in a pause is spoiled. It never adds to
   a tally or moves a chance, and it rules nothing out.
9. Once its pause is over, an ill subject carries on up the ladder, with all its earlier failures and
   under the same limits.
10. An order by hand is for the subject and the remedy that I named, and leaves every other incident
    as it was.
11. A wait or a watch that I cut short never adds to a tally or moves a chance.
12. A refused request for an order by hand changes nothing.
13. A wait that I was told to make is credited or blamed only under the symptom that I was first told
    it for.
14. A stale symptom changes nothing, and any other symptom during probation ends it.
15. No recovery's date teaches a downtime that runs past the end of its watch or wait.

## Other rules
- A remedy is in progress until the user calls `finish`, and its watch starts then. An order that's
  never finished keeps its subject, and its place under the limit, for good.
- If the best remedy is at its limit, the subject is held until there's room. It isn't given another
  remedy, since a limit on restarts would then turn an outage into a wave of reinstalls.
- A different symptom during probation is a relapse unless it's stale, since an incident belongs to a
  subject.
- If a new policy drops a remedy or its covers, what was ruled out stays ruled out for that
  incident, and a remedy that's being tried keeps all that it has covered since it was ordered. If
  the old covers were a mistake, `forget` gives the subject a fresh start.
- An outcome that followed a dropped remedy's failure is left out of the expected downtime as well as
  the chances, and goes on fading meanwhile. In an incident that's open when a remedy is dropped, that
  remedy counts as having failed if one that covered it has.
- A wait that the ladder didn't ask for, as when a subject is held or recovers before the next poll,
  is tallied but not learned from. While the plan skips waiting, only exploring checks on it.
- The time to watch isn't learned. The user gives it for each remedy.
- A remedy covers waiting if its watch is at least as long as the wait, or if it lists `"wait"`. Two
  remedies may cover each other.
- Any time that a subject is left alone outside a pause counts as waiting, even while it's held at a
  limit. If it recovers by itself once waiting is ruled out, nothing is credited.
- A watch or a wait fails only when `next` or `poll` finds that it's over. A recovery that's reported
  before then counts, even if it's late.
- A recovery during a remedy starts probation when the remedy finishes. A symptom before then cancels
  the recovery, and isn't a relapse.
- A symptom at the very moment that probation ends opens a new incident. Silence during probation
  counts as health.
- A remedy is chosen for the symptom that was reported last, and is credited or blamed under that one.
  A wait that the ladder didn't ask for goes by the latest symptom too. A wait that follows a remedy
  is a new one.
- A wait in a save from before waits kept their symptom is for the symptom that the save holds.
- A failure is tallied and rules its remedy out at once, but moves the chances only a probation later.
- Calls take effect in the order that they're made, whatever their times. A start that's dated in the
  future takes one place under a rate limit, until a whole period after that date.
- A recovery that's repeated during probation counts as a report for any later probation in that
  incident.
- A save from before incidents kept their latest report goes by the later of an incident's first
  symptom and the start of its watch, probation or idle time, even for a probation that's under way.
  It doesn't say whether a relapse or a `next` left a subject idle, so that time counts either way.
- A save that's cut short is refused, but a changed byte may load as a different name, time or count.
- A tie between plans goes to waiting, and then to the remedy that's listed first.
- A new policy's probation, wait and grace apply to those that are under way. An order keeps its
  watch. The grace also applies to an outage that has already ended, so a longer one can bring back a
  pause that was over.
- Such a pause spoils a remedy that's in progress or being watched at the restore, if the subject is
  still in that group, and both its order and its joining came before the pause's new end. That also
  rules out waiting if the subject is ill. A probation that has begun is left as it is.
- For a subject that was ill in such a pause with no remedy under way, waiting is ruled out only if a
  call is dated inside the pause. Otherwise the wait can get a cure or a failure.
- A save from before joins kept their times doesn't say when a subject joined a group. It counts as a
  member since its order, for an outage that had ended by then, and as having joined too late for any
  other.
- A save from the package's first version doesn't say what covered what, so it's restored under its
  own policy first. No version can read a later one's saves.
- Only a member's symptom begins an outage by threshold, and a repeated one will do. Joining a group
  or lowering its threshold doesn't.
- A group needs no members to have a threshold or an outage. Joining twice, or leaving a group that
  the subject isn't in, is no error.
- A paused subject with no remedy left is `:exhausted`, even if it was the pause that ruled out
  waiting.
- An outage is on from the call that begins it to the call that ends it, whatever their times. After
  that, any call that's dated before the end of the grace is inside the pause, though it doesn't
  spoil a remedy that was ordered after the grace.
- A grace runs from the time of the call that ended the group's last outage. If that was dated in the
  future, the way out is to declare another and end it.
- A watch lasts until `next` or `poll` finds that it's over, so a remedy is spoiled even if its watch
  ran out just before a pause, with no poll to notice.
- Removing a group's threshold counts as being under it. So after you end an outage at or over the
  threshold, removing it and setting it again lets the next symptom begin an outage.
- An order by hand doesn't queue. It takes any room under a limit ahead of the subjects that are held,
  and one that's refused isn't remembered.
- A request for an order by hand doesn't end an outage that has gone under its threshold. Its subject
  stays paused until `next` or `poll` has done so, and the grace has passed.
- A remedy that's cut short still counts toward its rate limits. If the order by hand then fails and
  covers it, it's ruled out like anything else that the order covers.
- An order by hand can't override rules 1, 3, 4 or 7. So nothing can be ordered for an exhausted
  subject until you `forget` it and report its symptom again, and a declared outage has to end, with
  its grace, or the subject leave the group.
- If an order by hand fails in an incident that's exploring, the incident goes on exploring, so it
  tries the cheapest remedy that's left.
