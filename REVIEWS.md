# Reviews

## 2027-01-08, at 9c8c581

Two bugs, neither in orders by hand. Unless a case says otherwise, the policy has the default settings
and two remedies: restart, which costs 10, and reinstall, which costs 100 and covers restart. The
symptom is "down", and times are hours and minutes.

### Bugs

**1. One recovery that's dated in the future has the whole fleet reinstalled in place of restarted.**

- *Input.* On a new ladder, a has the symptom at 0:00. `next` at 0:02 orders a restart, which
  finishes at 0:03. A recovery is reported with the time 0:04 plus a year. At 0:05 a has the symptom
  again. Then `forget("a")`, and `poll` at 0:40. After that, 2,000 other machines fall ill, one an
  hour, and each is cured by the first remedy that it's given.
- *Right answer.* They're restarted, as all 2,000 are when that recovery is dated 0:04. README.md
  says that a report that's dated in the future "lengthens only its own subject's probation, and
  `forget` ends that".
- *What it did.* The plan became wait and then reinstall, with no restart, and 1,234 of the 2,000
  were reinstalled. With 100 cures by restart on record beforehand, 1,221 were. On a new ladder, a
  recovery that's a day ahead causes 94 reinstalls, and one that's 8 hours ahead, as from a wrong
  time zone, causes 37. Nothing warns of it, and `forget` doesn't end it.

**2. A remedy that's watched in a pause is blamed, if a longer grace brought that pause back.**

- *Input.* At 0:00 a joins g and has the symptom, and an outage of g is declared. It's ended at 0:01.
  `next` at 0:06 orders a restart, which finishes at once. Save, and restore with `grace: 9m`, so
  that the pause lasts until 0:10. Call `next` for a at 0:11.
- *Right answer.* Another restart, and no failure. NOTES.md says that a longer grace "can bring back
  a pause that was over", and its rule 8 spoils a remedy that's watched "at any point in a pause".
  That's the answer if there's also a poll at 0:08.
- *What it did.* It tallied a failure for restart, and ordered a reinstall.

### For the owner to decide

I saw each of these. They follow from the ticket or the notes, or could be meant, but could hurt.

1. **Cutting short the watches that look bad makes a poor remedy look good.** In 300 incidents a
   restart cured 15, and I ordered a reinstall by hand 4 minutes into each other watch. Restart then
   had 15 cures, no failures and a chance of 87%, and was planned ahead of reinstall. With the
   watches left to run out, the plan dropped it. The wait was 0, and the plan gave even that 87%.
2. **Other dates in the future do more than README.md says.** A first symptom that's a year ahead
   got its subject no remedy in a week of rightly dated symptoms, even with a wait of 0. It's told to
   wait for the year. Either report, dated a year ahead during a probation, credits the cure at
   once, so a real relapse two minutes into that probation counted no failure.
3. **A stale symptom is a relapse.** A restart finishes at 0:03 and a recovers at 0:04. Then a
   symptom from 0:01 arrives. Restart gets a failure, and the healthy machine gets a reinstall.
4. **A late `finish` counts as downtime, though the subject has recovered.** With a recovery one
   minute into a restart and the finish 8 hours later, that one cure took restart out of the plan.
5. **Nothing can be ordered by hand for an exhausted or a paused subject** (NOTES.md, question 1).
   Two dead machines in a rack with a threshold of 2 were still paused, and refused, after 30 days.
   They need `end_outage` and its grace first.
6. **After an order by hand fails, an exploring incident doesn't go by the plan** (question 2),
   though the ticket says that the ladder does. It chose a remedy with a watch of 10 hours over the
   plan's, which cost 1 more and had a watch of 5 minutes.
7. **An order that's never finished holds its place for good.** With `max_at_once: 1`, the next
   machine was still held after 30 days.
8. **A new rate limit of more than 1,000 can be exceeded,** though SPEC.md says that limits always
   hold. After 3,000 starts, a new limit of 2,000 an hour allowed 1,000 more in the next minute.
9. **A save has no checksum.** Of the 5,344 ways to flip one bit of a small save, 2,718 loaded.
10. **A very large rate limit slows polls.** With a limit of 1,000,000 and that many starts behind
    it, a poll that gave 100,000 orders took 33 s, where the first took 0.07 s.

### What else I tried, and found nothing wrong with

- 200,000 random calls with groups, limits and restores, and none by hand, gave the same answers and
  the same saves as the version before orders by hand.
- Faults with known chances were learned closely, for a chain of 3 remedies on 100,000 machines, and
  for 8 and 12 unrelated ones over up to 10 days. No poll in those days took 0.1 s.
- Tied remedies kept their listed order in 60 cases. For 60 policies of 16 remedies, the plan cost
  no more than with a far higher `search_limit`.
- Empty and odd names, no remedies, the largest costs and limits, durations from zero to forever and
  the first and last moments caused no panic. Nor did carrying on from the damaged saves that loaded.
  Saves that were cut short or doubled were refused.
