// The terms in which claims speak of failures. A failure rules remedies out in its incident. To
// blame a remedy is to add a failure to its tally. None of this is compiled.

part of ladder

// The remedy joins the incident's failures, with all that it has covered since it was ordered.
spec fn rules_out(remedy: Text, was: Incident, open: Incident) -> Bool {
  open.failed == was.failed + [remedy] + was.once_covered and open.once_covered.is_empty()
}

// An incident stays open and keeps its failures, unless it has passed probation. A claim that gives
// no time says nothing of an incident that's on probation.
spec fn keeps_failures(before: Ladder, after: Ladder, time: Moment?) -> Bool {
  every subject: Text {
    if before.incidents.get(subject) is some(was)
        and not may_have_passed(was, before.catalog.policy.probation, time) {
      after.incidents.get(subject) is some(open)
        and continues(was, open, is_grouped: before.groups.memberships.has(subject))
    }
  }
}

spec fn may_have_passed(open: Incident, probation: Duration, time: Moment?) -> Bool {
  if time is some(now) { open.has_passed(probation, now) } else { open.phase is :probation(_, _) }
}

// No failure is lost and the cure is never brought forward. A watch ends only in a recovery or a
// failure, unless it may be spoiled.
spec fn continues(was: Incident, open: Incident, is_grouped: Bool) -> Bool {
  (every remedy in was.failed { open.failed.has(remedy) })
    and open.earliest_probation() >= was.earliest_probation()
    and if was.phase is :watching(order, _) and not was.is_spoiled and not is_grouped {
      open.phase == was.phase or open.phase is :probation(_, _) or open.failed.has(order.remedy)
    }
}

// No remedy is proposed that has failed or is covered by one that has.
spec fn respects_failures(advice: Advice, subject: Str, ladder: Ladder) -> Bool {
  open = ladder.incidents.get(subject) else return advice is :healthy
  match advice {
    :start(order) => not ladder.catalog.is_covered(order.remedy, open.failed)
    :held(remedy, _) => not ladder.catalog.is_covered(remedy, open.failed)
    :healthy => false
    else => true
  }
}

spec fn blames_nothing(before: Ladder, after: Ladder) -> Bool {
  every symptom: Text {
    every remedy: Text {
      after.tally(symptom, remedy).failures == before.tally(symptom, remedy).failures
    }
  }
}

// A symptom tallies a failure only for the attempt that was on probation.
spec fn blames_only_relapse(subject: Str, before: Ladder, after: Ladder) -> Bool {
  every symptom: Text {
    every remedy: Text {
      after.tally(symptom, remedy).failures == before.tally(symptom, remedy).failures
        or before.incidents.get(subject) is some(open)
          and open.phase is :probation(some(attempt), _)
          and attempt.symptom == symptom
          and attempt.remedy == remedy
    }
  }
}

// The same, for a call about one subject.
spec fn blames_only_its_trial(subject: Str, before: Ladder, after: Ladder) -> Bool {
  every symptom: Text {
    every remedy: Text {
      after.tally(symptom, remedy).failures == before.tally(symptom, remedy).failures
        or before.is_fairly_tried(subject, symptom, remedy)
    }
  }
}

// Without a report, a failure is tallied only for a wait, or for a watch that isn't spoiled.
spec fn blames_nothing_spoiled(before: Ladder, after: Ladder) -> Bool {
  every symptom: Text {
    every remedy: Text {
      after.tally(symptom, remedy).failures == before.tally(symptom, remedy).failures
        or any subject: Text { before.is_fairly_tried(subject, symptom, remedy) }
    }
  }
}

spec fn Ladder.is_fairly_tried(self, subject: Str, symptom: Str, remedy: Str) -> Bool {
  open = @incidents.get(subject) else return false
  match open.phase {
    :idle(_) => remedy == waiting and symptom == open.wait_symptom()
    :watching(order, _) =>
      order.symptom == symptom and order.remedy == remedy and not @is_spoiled(subject)
    else => false
  }
}
