# Reviews

## 2027-01-08, at 9c8c581

Two bugs, neither in orders by hand. Unless a case says otherwise, the policy has the default settings
and two remedies: restart, which costs 10, and reinstall, which costs 100 and covers restart. The
symptom is "down", and times are hours and minutes.

### Bugs

**1. One recovery that's dated in the future has the whole fleet reinstalled in place of restarted.**

- *Input.* On a new ladder, a has the symptom at 0:00. `next` at 0:02 orders a restart, which
  finishes at 0:03. A recovery is reported with the time 0:04 plus a year. At 0:05 a has the symptom
  again. Then `forget("a")`, and `poll` at 0:40. After that, 2,000 other machines fall ill, one an
  hour, and each is cured by the first remedy that it's given.
- *Right answer.* They're restarted, as all 2,000 are when that recovery is dated 0:04. README.md
  says that a report that's dated in the future "lengthens only its own subject's probation, and
  `forget` ends that".
- *What it did.* The plan became wait and then reinstall, with no restart, and 1,234 of the 2,000
  were reinstalled. With 100 cures by restart on record beforehand, 1,221 were. On a new ladder, a
  recovery that's a day ahead causes 94 reinstalls, and one that's 8 hours ahead, as from a wrong
  time zone, causes 37. Nothing warns of it, and `forget` doesn't end it.

**2. A remedy that's watched in a pause is blamed, if a longer grace brought that pause back.**

- *Input.* At 0:00 a joins g and has the symptom, and an outage of g is declared. It's ended at 0:01.
  `next` at 0:06 orders a restart, which finishes at once. Save, and restore with `grace: 9m`, so
  that the pause lasts until 0:10. Call `next` for a at 0:11.
- *Right answer.* Another restart, and no failure. NOTES.md says that a longer grace "can bring back
  a pause that was over", and its rule 8 spoils a remedy that's watched "at any point in a pause".
  That's the answer if there's also a poll at 0:08.
- *What it did.* It tallied a failure for restart, and ordered a reinstall.

### For the owner to decide

I saw each of these. They follow from the ticket or the notes, or could be meant, but could hurt.

1. **Cutting short the watches that look bad makes a poor remedy look good.** In 300 incidents a
   restart cured 15, and I ordered a reinstall by hand 4 minutes into each other watch. Restart then
   had 15 cures, no failures and a chance of 87%, and was planned ahead of reinstall. With the
   watches left to run out, the plan dropped it. The wait was 0, and the plan gave even that 87%.
2. **Other dates in the future do more than README.md says.** A first symptom that's a year ahead
   got its subject no remedy in a week of rightly dated symptoms, even with a wait of 0. It's told to
   wait for the year. Either report, dated a year ahead during a probation, credits the cure at
   once, so a real relapse two minutes into that probation counted no failure.
3. **A stale symptom is a relapse.** A restart finishes at 0:03 and a recovers at 0:04. Then a
   symptom from 0:01 arrives. Restart gets a failure, and the healthy machine gets a reinstall.
4. **A late `finish` counts as downtime, though the subject has recovered.** With a recovery one
   minute into a restart and the finish 8 hours later, that one cure took restart out of the plan.
5. **Nothing can be ordered by hand for an exhausted or a paused subject** (NOTES.md, question 1).
   Two dead machines in a rack with a threshold of 2 were still paused, and refused, after 30 days.
   They need `end_outage` and its grace first.
6. **After an order by hand fails, an exploring incident doesn't go by the plan** (question 2),
   though the ticket says that the ladder does. It chose a remedy with a watch of 10 hours over the
   plan's, which cost 1 more and had a watch of 5 minutes.
7. **An order that's never finished holds its place for good.** With `max_at_once: 1`, the next
   machine was still held after 30 days.
8. **A new rate limit of more than 1,000 can be exceeded,** though SPEC.md says that limits always
   hold. After 3,000 starts, a new limit of 2,000 an hour allowed 1,000 more in the next minute.
9. **A save has no checksum.** Of the 5,344 ways to flip one bit of a small save, 2,718 loaded.
10. **A very large rate limit slows polls.** With a limit of 1,000,000 and that many starts behind
    it, a poll that gave 100,000 orders took 33 s, where the first took 0.07 s.

### What else I tried, and found nothing wrong with

- 200,000 random calls with groups, limits and restores, and none by hand, gave the same answers and
  the same saves as the version before orders by hand.
- Faults with known chances were learned closely, for a chain of 3 remedies on 100,000 machines, and
  for 8 and 12 unrelated ones over up to 10 days. No poll in those days took 0.1 s.
- Tied remedies kept their listed order in 60 cases. For 60 policies of 16 remedies, the plan cost
  no more than with a far higher `search_limit`.
- Empty and odd names, no remedies, the largest costs and limits, durations from zero to forever and
  the first and last moments caused no panic. Nor did carrying on from the damaged saves that loaded.
  Saves that were cut short or doubled were refused.

## 2027-01-08, a second review, at 862b8e5

Two more bugs, both in the learning. The policy and the symptom are as above unless a case says
otherwise. A monitor reports on each machine and then polls, once a minute, as README.md's does, and
every order finishes at once.

### Bugs

**1. If a symptom changes during a wait, the ladder learns the wrong chance for waiting, and restarts
machines that would have recovered.**

- *Input.* 1,100 machines fall ill, one an hour. Ten in every 11 are "down" at minute 0, "slow" at
  minute 1, and healthy by themselves at minute 2. The eleventh stays "down" until it's restarted.
- *Right answer.* Waiting cures 91% of the machines that are "down", so the plan waits, and 100 are
  restarted. That's what happens if minute 1's report is "down" too. README.md says that waiting is
  a remedy whose chance "is learned from the subjects that were told to wait", and NOTES.md that a
  remedy is credited or blamed under the symptom that it was chosen for.
- *What it did.* It restarted 932, of which 832 needed nothing, and ended with no wait in the plan for
  "down". Of the 191 that were told to wait for "down", 168 recovered. Yet waiting had no cures and
  23 failures under "down", and all 168 cures under "slow". Exploring doesn't put it right.
- *The other way round.* Let 10 in 11 go from "slow" to "down" at minute 2 and need a restart, while
  the eleventh recovers then, with `downtime_cost: 10.0`. Waiting was rated 99% for "slow", where it
  cured 9%, and all 1,100 were made to wait. If the symptom stays "slow", 56 are.
- *The smallest case.* a is "down" at 0:00, and `next` says to wait. It's "slow" at 0:01, and `next`
  at 0:02 orders a restart. Waiting has a failure under "slow", and none under "down".

**2. Dropping a remedy from the policy makes the one that covered it look useless, so a person is
called in its place.**

- *Input.* Add a third remedy, person, which costs 1,000 and covers reinstall. Any remedy cures 10 in
  every 11 machines, and only a person cures the eleventh. After 1,100 machines, one an hour, restart
  has 1,000 cures, and reinstall has 39 failures, each after a failed restart. Save, and restore under
  the same policy without restart. Then 330 such machines fall ill together.
- *Right answer.* 330 reinstalls and 30 calls to a person. A new ladder gives that, and so does this
  one if restart is kept at a cost of 1e9, when it rates reinstall 91%. Reinstall has only failed
  where a restart had. README.md says that a remedy's record overrules its chance only "after those
  same failures", and SPEC.md that a chance is "given what has already failed".
- *What it did.* The plan was wait and then person, with no reinstall. It called a person for 315, and
  reinstalled only the 16 that were exploring. Nothing warns of it. If the machines fall ill one an
  hour instead, it soon relearns, and calls a person for 31.

### For the owner to decide

I saw each of these. They follow from the notes or the tickets, or could be meant, but could hurt.

1. **A neighbor that flaps can have a machine restarted without end.** In a group with a threshold of
   2, a needs a reinstall, and b has the symptom for one minute in every 10. In a day a was restarted
   144 times and never reinstalled, since each restart was spoiled.
2. **An exploring incident is held for a remedy that the plan doesn't want.** Restart was limited to 1
   a day, reinstall cost 15 and had no limit, and the wait was 0. Of 300 machines that fell ill
   together, the 285 that went by the plan were reinstalled. Eight others were still held a week later.
3. **A regular pattern can stop all exploring.** It's exactly every 20th incident that explores, even
   one that's over before a poll. Reinstall cost 12, restart would have cured every fault, and each
   fault was followed by a 10-second blip on another machine. All 1,000 faults got a reinstall. With
   the blip coming first, 27 did.
4. **With slow polls, waiting looks cheaper than it is.** A failed wait counts as 2 minutes, however
   long it was until the poll. With a poll every 15 minutes, and 3 in 11 recovering by themselves, all
   1,100 machines were made to wait. The plan's expected cost was 24. By the times that the ladder was
   given it was 33, and restarting at once would have cost 25.
5. **One large outage outside any group can outweigh all that's known,** though src/policy.stet says
   that it can't erase it. On bug 2's ladder, before the restore, 30,000 machines were down for 3
   hours. The plan became person alone, who was called for 323 of the next 1,100, in place of 100.
   After an outage of 3,000 it was still 100.
6. **Plans slow down as the record grows.** With 12 unrelated remedies, 120 incidents an hour and at
   most one remedy that cures each, a plan took about 50 ms after 14 days, where README.md says 4 ms.
   It was still growing. The slowest poll took 0.3 s.

### What else I tried, and found nothing wrong with

- 800 random policies of 2 to 5 remedies, and 100 of 6 to 8, with covers and with faults whose cures
  aren't independent. Once the ladder had learned, the incidents that didn't explore never cost over a
  quarter more than the best sequence that a full search found.
- 300 saves from each of five earlier versions, back to the first, each written by that version's own
  code. All loaded, with the same tallies and expected costs, and the same advice over 60 more calls.
- A save of 1,000,000 incidents in 25,000 groups was restored and saved again unchanged, in 3 s.
- README.md's three examples ran as it says, from another project that added the package by `stet add`.
