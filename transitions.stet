// What each call does to its subject's incident. The rules in rules.stet speak of an incident's
// failures and its probation, and these tie both to what the caller reported. None of this is
// compiled.

part of ladder

// An incident that has passed its probation is over, whether or not a call has noticed.
spec fn Ladder.open_incident(self, subject: Str, now: Moment) -> Incident? {
  if @has_passed(subject, now) { none } else { @incidents.get(subject) }
}

// A symptom opens an incident, cancels a recovery during a remedy, or fails the remedy on
// probation.
spec fn follows_symptom(before: Incident?, open: Incident, symptom: Str, now: Moment) -> Bool {
  if open.symptom != symptom { return false }
  was = before
    else return open.phase == :idle(since: now)
      and open.latest_report == now
      and open.failed.is_empty()
      and open.once_covered.is_empty()
  notes_report(was, open, now) and match was.phase {
    :idle(_) | :watching(_, _) => open.phase == was.phase and blames_nothing(was, open)
    :applying(order, _) =>
      open.phase == :applying(order, is_healthy: false) and blames_nothing(was, open)
    :probation(some(attempt), _) =>
      open.phase == :idle(since: now) and blames(attempt.remedy, was, open)
    :probation(none, _) =>
      open.phase == :idle(since: now) and open.failed == was.failed and open.once_covered.is_empty()
  }
}

// A recovery puts on probation the remedy that was being watched, or else waiting. A remedy that's
// in progress has to finish first.
spec fn follows_recovery(was: Incident, open: Incident, catalog: Catalog, now: Moment) -> Bool {
  if not notes_report(was, open, now) { return false }
  open.symptom == was.symptom and blames_nothing(was, open) and match was.phase {
    :idle(_) => if catalog.is_covered(waiting, was.failed) {
      open.phase == :probation(attempt: none, since: open.latest_report)
    } else {
      begins_probation(open, was.symptom, waiting, is_evidence: was.is_told_to_wait)
    }
    :applying(order, _) => open.phase == :applying(order, is_healthy: true)
    :watching(order, _) => begins_probation(open, order.symptom, order.remedy, is_evidence: true)
    :probation(_, _) => open.phase == was.phase
  }
}

spec fn follows_finish(was: Incident, open: Incident, now: Moment) -> Bool {
  :applying(order, is_healthy) = was.phase else return false
  open.symptom == was.symptom
    and notes_report(was, open, now)
    and blames_nothing(was, open)
    and if is_healthy {
      begins_probation(open, order.symptom, order.remedy, is_evidence: true)
    } else {
      open.phase == :watching(order, since: now)
    }
}

// Without a report, a remedy or a wait fails only when its time is up. If `may_start`, a subject
// that's left idle may then have been given an order.
spec fn follows_time(
  subject: Str,
  before: Ladder,
  after: Ladder,
  now: Moment,
  may_start: Bool,
) -> Bool {
  was = before.open_incident(subject, now) else return not after.incidents.has(subject)
  open = after.incidents.get(subject) else return false
  has_order = may_start and open.phase is :applying(_, false)
  open.symptom == was.symptom and open.latest_report == was.latest_report and match was.phase {
    :watching(order, since) if now - since >= order.watch =>
      (has_order or open.phase == :idle(since: now)) and blames(order.remedy, was, open)
    :idle(since) => (has_order or open.phase == was.phase)
      and open.once_covered == was.once_covered
      and if now - since >= before.catalog.policy.wait
          and not before.catalog.is_covered(waiting, was.failed) {
            open.failed == was.failed + [waiting]
          } else {
            open.failed == was.failed
          }
    else => open == was
  }
}

spec fn notes_report(was: Incident, open: Incident, now: Moment) -> Bool {
  open.latest_report == max(was.latest_report, now)
}

spec fn begins_probation(open: Incident, symptom: Str, remedy: Str, is_evidence: Bool) -> Bool {
  open.phase is :probation(some(attempt), since)
    and since == open.latest_report
    and attempt.symptom == symptom
    and attempt.remedy == remedy
    and attempt.failed_before == open.failed
    and attempt.is_evidence == is_evidence
}

spec fn blames(remedy: Text, was: Incident, open: Incident) -> Bool {
  open.failed == was.failed + [remedy] + was.once_covered and open.once_covered.is_empty()
}

spec fn blames_nothing(was: Incident, open: Incident) -> Bool {
  open.failed == was.failed and open.once_covered == was.once_covered
}
