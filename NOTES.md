# Notes

## Open questions
- **When does a remedy stop being in progress?** The spec has the user report only symptoms and
  recoveries, but neither shows that a reinstall has stopped running, and nor does a timer. So the
  user also calls `finish`, and the watch starts then. An order that's never finished keeps its
  subject, and its place under the limit, for good.
- **What if the best remedy is at its limit?** The subject is held until there's room. It isn't given
  another remedy, since a limit on restarts would then turn an outage into a wave of reinstalls.
- **Is a different symptom during probation a relapse?** Yes. An incident belongs to a subject, and
  not to a symptom. Otherwise a machine that alternates between two would be restarted forever.
- **Is the time to watch learned?** No, the user gives it for each remedy. A watch that shrank would
  never see the slow cures that could show it to be too short.

## Rules that must always hold
1. A subject never has two remedies in progress.
2. A remedy gets credit for a cure only once the subject has stayed healthy for the whole probation.
   A relapse before then counts as a failure.
3. Within one incident, I'm never told to try a remedy that has failed, or one that's covered by a
   remedy that has failed.
4. No remedy is ever started beyond its fleet-wide limits.
5. An unhealthy subject isn't given up on while there's a remedy left to try.
6. The plan is the sequence with the lowest expected cost, going by what has cured that symptom.
