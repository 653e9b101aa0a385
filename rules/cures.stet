// The terms in which claims speak of probations and cures. To credit a remedy is to add a cure to
// its tally. None of this is compiled.

part of ladder

spec fn Ladder.probation_start(self, subject: Str) -> Moment? {
  if @incidents.get(subject) is some(open) and open.phase is :probation(_, since) {
    since
  } else {
    none
  }
}

spec fn Ladder.has_passed(self, subject: Str, now: Moment) -> Bool {
  @probation_start(subject) is some(since) and now - since >= @catalog.policy.probation
}

// A probation is never backdated. Any that's new runs from this report or from its incident's
// latest, whichever is later. With no report, there's no new one.
spec fn new_probations_follow(report: Moment?, before: Ladder, after: Ladder) -> Bool {
  every subject: Text {
    if after.probation_start(subject) is some(since) {
      before.probation_start(subject) == since
        or report is some(now)
          and before.incidents.get(subject) is some(was)
          and since == max(was.latest_report, now)
    }
  }
}

spec fn begins_probation(open: Incident, symptom: Str, remedy: Str, is_evidence: Bool) -> Bool {
  open.phase is :probation(some(attempt), since)
    and since == open.latest_report
    and attempt.symptom == symptom
    and attempt.remedy == remedy
    and attempt.failed_before == open.failed
    and attempt.is_evidence == is_evidence
}

// A spoiled remedy leaves nothing to credit or blame, but its subject is still on probation.
spec fn begins_probation_for(order: Order, open: Incident) -> Bool {
  if open.is_spoiled {
    open.phase == :probation(attempt: none, since: open.latest_report)
  } else {
    begins_probation(open, order.symptom, order.remedy, is_evidence: true)
  }
}

// A report that begins a probation fixes the downtime that its cure or relapse will teach. That
// runs until the recovery, but never past the end of the watch or the wait. If the recovery came
// during the remedy, it runs until the finish.
spec fn counts_downtime(subject: Str, before: Ladder, after: Ladder, now: Moment) -> Bool {
  was = before.incidents.get(subject) else return true
  open = after.incidents.get(subject) else return true
  :probation(some(attempt), _) = open.phase else return true
  match was.phase {
    :idle(since) => attempt.downtime == max(min(now - since, before.catalog.policy.wait), 0s)
    :applying(order, _) => attempt.downtime == max(now - order.started_at, 0s)
    :watching(order, since) =>
      attempt.downtime == max(min(now, since + order.watch) - order.started_at, 0s)
    :probation(_, _) => open.phase == was.phase
  }
}

// This remedy has been on probation for this symptom for the whole time.
spec fn has_earned_cure(
  open: Incident,
  symptom: Str,
  remedy: Str,
  probation: Duration,
  now: Moment,
) -> Bool {
  open.phase is :probation(some(attempt), since)
    and attempt.symptom == symptom
    and attempt.remedy == remedy
    and now - since >= probation
}

spec fn credits_nothing(before: Ladder, after: Ladder) -> Bool {
  every symptom: Text {
    every remedy: Text {
      after.tally(symptom, remedy).cures == before.tally(symptom, remedy).cures
    }
  }
}

// The cure that this subject has earned adds exactly one to its tally, and no other is credited.
// Its probation is then over, so it can't be credited again.
spec fn credits_what_is_earned(subject: Str, before: Ladder, after: Ladder, now: Moment) -> Bool {
  (if before.has_passed(subject, now) { after.probation_start(subject) is none } else { true })
    and every symptom: Text {
      every remedy: Text {
        after.tally(symptom, remedy).cures
          == before.tally(symptom, remedy).cures + Int(
            before.incidents.get(subject) is some(open)
              and has_earned_cure(open, symptom, remedy, before.catalog.policy.probation, now)
          )
      }
    }
}

// A remedy's cures go up only if some subject has earned it one. This is for a poll, since
// `credits_what_is_earned` says more of a call about one subject.
spec fn credits_only_after_probation(before: Ladder, after: Ladder, now: Moment) -> Bool {
  every symptom: Text {
    every remedy: Text {
      after.tally(symptom, remedy).cures == before.tally(symptom, remedy).cures
        or any subject: Text {
          before.incidents.get(subject) is some(open)
            and has_earned_cure(open, symptom, remedy, before.catalog.policy.probation, now)
        }
    }
  }
}

spec fn Ladder.cures_owed(self, symptom: Str, remedy: Str, now: Moment) -> Int {
  @incidents.count(
    (_, open) => has_earned_cure(open, symptom, remedy, @catalog.policy.probation, now)
  )
}

// A tally goes up by exactly as many cures as are no longer owed.
spec fn conserves_cures(before: Ladder, after: Ladder, now: Moment) -> Bool {
  every symptom: Text {
    every remedy: Text {
      after.tally(symptom, remedy).cures + after.cures_owed(symptom, remedy, now)
        == before.tally(symptom, remedy).cures + before.cures_owed(symptom, remedy, now)
    }
  }
}

// The chances come from the evidence, which gains a cure only when the tally does.
spec fn learns_only_tallied_cures(before: Ladder, after: Ladder) -> Bool {
  every symptom: Text {
    every remedy: Text {
      was = before.tally(symptom, remedy).cures
      after.tally(symptom, remedy).cures > was
        or after.tally(symptom, remedy).cures == was
          and gains_no_cures(
            before.experience.evidence(symptom),
            after.experience.evidence(symptom),
            remedy,
          )
    }
  }
}

// The cure that this subject has earned enters the evidence and counts for one, unless it's from a
// wait that wasn't asked for.
spec fn learns_what_is_earned(subject: Str, before: Ladder, after: Ladder, now: Moment) -> Bool {
  if before.has_passed(subject, now)
      and before.incidents[subject].phase is :probation(some(cure), _) {
    was = before.experience.evidence(cure.symptom)
    evidence = after.experience.evidence(cure.symptom)
    if cure.is_evidence { gains_one_cure(was, evidence, cure) } else { identical(evidence, was) }
  }
}
