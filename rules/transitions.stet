// What each call does to its subject's incident. The other rules speak of an incident's failures
// and its probation, and these tie both to what the caller reported. None of this is compiled.

part of ladder

spec fn leaves_others_alone(subject: Str, before: Ladder, after: Ladder) -> Bool {
  every other: Text {
    other == subject or after.incidents.get(other) == before.incidents.get(other)
  }
}

// An incident that has passed its probation is over, whether or not a call has noticed.
spec fn Ladder.open_incident(self, subject: Str, now: Moment) -> Incident? {
  if @has_passed(subject, now) { none } else { @incidents.get(subject) }
}

// A symptom opens an incident, cancels a recovery during a remedy, or ends a probation. Outside a
// pause, that fails the remedy.
spec fn follows_symptom(
  before: Incident?,
  open: Incident,
  symptom: Str,
  meets_pause: Bool,
  is_paused: Bool,
  now: Moment,
) -> Bool {
  if open.symptom != symptom { return false }
  was = before
    else return open.phase == :idle(since: now)
      and open.latest_report == now
      and (if is_paused { open.failed == [waiting] } else { open.failed.is_empty() })
      and open.once_covered.is_empty()
      and open.told_to_wait_for is none
  told_to_wait_for = if was.phase is :probation(_, _) { none } else { was.told_to_wait_for }
  if open.told_to_wait_for != told_to_wait_for { return false }
  failed = failures_after(was, is_paused or meets_pause and was.is_ill())
  goes_on = open.failed == failed and keeps_trial(was, open, meets_pause)
  notes_report(was, open, now) and match was.phase {
    :idle(_) | :watching(_, _) => open.phase == was.phase and goes_on
    :applying(order, _) => open.phase == :applying(order, is_healthy: false) and goes_on
    :probation(some(attempt), _) if not is_paused =>
      open.phase == :idle(since: now) and rules_out(attempt.remedy, was, open)
    :probation(_, _) =>
      open.phase == :idle(since: now) and open.failed == failed and open.once_covered.is_empty()
  }
}

// A recovery puts on probation the remedy that was being watched, or else waiting. A remedy that's
// in progress has to finish first.
spec fn follows_recovery(
  was: Incident,
  open: Incident,
  catalog: Catalog,
  meets_pause: Bool,
  now: Moment,
) -> Bool {
  if not notes_report(was, open, now) { return false }
  open.symptom == was.symptom and feels_only_pause(was, open, meets_pause) and match was.phase {
    :idle(_) => if catalog.is_covered(waiting, open.failed) {
      open.phase == :probation(attempt: none, since: open.latest_report)
    } else {
      begins_probation(
        open,
        was.wait_symptom(),
        waiting,
        is_evidence: was.told_to_wait_for is not none,
      )
    }
    :applying(order, _) => open.phase == :applying(order, is_healthy: true)
    :watching(order, _) => begins_probation_for(order, open)
    :probation(_, _) => open.phase == was.phase
  }
}

spec fn follows_finish(was: Incident, open: Incident, meets_pause: Bool, now: Moment) -> Bool {
  :applying(order, is_healthy) = was.phase else return false
  open.symptom == was.symptom
    and notes_report(was, open, now)
    and feels_only_pause(was, open, meets_pause)
    and if is_healthy {
      begins_probation_for(order, open)
    } else {
      open.phase == :watching(order, since: now)
    }
}

// An order by hand leaves nothing of a wait or a watch to be credited, blamed or ruled out later.
// Only the new remedy is at stake.
spec fn follows_order_by_hand(was: Incident, open: Incident, meets_pause: Bool) -> Bool {
  open.phase is :applying(order, false)
    and open.stakes() == [order.remedy]
    and open.told_to_wait_for is none
    and open.failed == failures_after(was, meets_pause)
    and open.symptom == was.symptom
    and open.latest_report == was.latest_report
    and open.is_exploring == was.is_exploring
}

// Without a report, a remedy or a wait fails only when its time is up, and only if no pause has
// touched it. If `may_start`, a subject that's left idle may then have been given an order.
spec fn follows_time(
  subject: Str,
  before: Ladder,
  after: Ladder,
  now: Moment,
  may_start: Bool,
) -> Bool {
  was = before.open_incident(subject, now) else return not after.incidents.has(subject)
  open = after.incidents.get(subject) else return false
  has_aged(was, open, before.catalog, after.meets_pause(subject, was, now), now, may_start)
}

spec fn has_aged(
  was: Incident,
  open: Incident,
  catalog: Catalog,
  meets_pause: Bool,
  now: Moment,
  may_start: Bool,
) -> Bool {
  has_order = may_start and open.phase is :applying(_, false)
  failed = failures_after(was, meets_pause)
  if not keeps_wait_symptom(was, open, may_start) { return false }
  open.symptom == was.symptom and open.latest_report == was.latest_report and match was.phase {
    :watching(order, since) if now - since >= order.watch => (has_order
        or open.phase == :idle(since: now))
      and if was.is_spoiled or meets_pause {
        open.failed == failed and open.once_covered.is_empty()
      } else {
        rules_out(order.remedy, was, open)
      }
    :idle(since) => (has_order or open.phase == was.phase)
      and open.once_covered == was.once_covered
      and if now - since >= catalog.policy.wait
          and not meets_pause
          and not catalog.is_covered(waiting, was.failed) {
            open.failed == was.failed + [waiting]
          } else {
            open.failed == failed
          }
    else => follows_pause(was, open, meets_pause)
  }
}

// Once a subject has been told to wait, that wait keeps its symptom. Until then, and after a watch,
// it goes by the latest.
spec fn keeps_wait_symptom(was: Incident, open: Incident, may_be_told: Bool) -> Bool {
  if open.phase is not :idle(_) { return true }
  told_for = if was.phase is :idle(_) { was.told_to_wait_for } else { none }
  open.told_to_wait_for == told_for
    or may_be_told and told_for is none and open.told_to_wait_for == was.symptom
}

spec fn notes_report(was: Incident, open: Incident, now: Moment) -> Bool {
  open.latest_report == max(was.latest_report, now)
}

// A call applies the pauses and then the time, which is the same as doing both at once.
proof fn pause_then_time(
  was: Incident,
  paused: Incident,
  open: Incident,
  catalog: Catalog,
  meets_pause: Bool,
  now: Moment,
) {
  require follows_pause(was, paused, meets_pause)
  require has_aged(paused, open, catalog, meets_pause: false, now, may_start: false)
  claim has_aged(was, open, catalog, meets_pause, now, may_start: false)
}

// The same goes for the pauses and then a recovery.
proof fn pause_then_recovery(
  was: Incident,
  paused: Incident,
  open: Incident,
  catalog: Catalog,
  meets_pause: Bool,
  now: Moment,
) {
  require follows_pause(was, paused, meets_pause)
  require follows_recovery(paused, open, catalog, meets_pause: false, now)
  claim follows_recovery(was, open, catalog, meets_pause, now)
}
