// The terms in which claims speak of pauses and the remedies that they spoil. steps/pausing.stet
// says how a pause reaches an incident. None of this is compiled.

part of ladder

spec fn Ladder.is_ill(self, subject: Str) -> Bool {
  @incidents.get(subject) is some(open)
    and open.phase is not :probation(_, _)
    and open.phase is not :applying(_, true)
}

// The ill members that a group counts are just those that are.
spec fn Ladder.counts_the_ill(self) -> Bool {
  opaque

  every name: Text {
    every subject: Text {
      @groups.counts_as_ill(subject, name)
        == (@groups.is_member(subject, name) and @is_ill(subject))
    }
  }
}

spec fn Ladder.is_paused(self, subject: Str, now: Moment) -> Bool {
  @groups.is_paused(subject, @catalog.policy.grace, now)
}

// A paused subject is never given an order, held or told to wait.
spec fn respects_pause(advice: Advice, subject: Str, ladder: Ladder, now: Moment) -> Bool {
  if ladder.is_paused(subject, now) {
    match advice {
      :start(_) | :held(_, _) => false
      :watch(_, _) => ladder.incidents.get(subject) is some(open) and open.phase is :watching(_, _)
      else => true
    }
  }
}

// No incident has heard of more outages than there have been, so it can't miss the next.
spec fn Ladder.hears_of_outages(self) -> Bool {
  every _, open in @incidents { open.outages_seen <= @groups.outages_ended }
}

// The subject has been paused at some point since the last call about it, or is now.
spec fn Ladder.meets_pause(self, subject: Str, was: Incident, now: Moment) -> Bool {
  @groups.has_had_outage(subject, was.outages_seen)
    or @is_paused(subject, was.not_before_order(now))
}

// Waiting is ruled out for a subject that's ill during a pause.
spec fn failures_after(was: Incident, is_ill_in_pause: Bool) -> [Text] {
  if is_ill_in_pause and not was.failed.has(waiting) { was.failed + [waiting] } else { was.failed }
}

// The remedy that's being tried covers what it did, and is spoiled if it's under way in a pause.
spec fn keeps_trial(was: Incident, open: Incident, meets_pause: Bool) -> Bool {
  open.once_covered == was.once_covered
    and open.is_spoiled == (was.is_spoiled or meets_pause and was.has_remedy_under_way())
}

// A pause changes nothing in an incident but this.
spec fn feels_only_pause(was: Incident, open: Incident, meets_pause: Bool) -> Bool {
  open.failed == failures_after(was, meets_pause and was.is_ill())
    and keeps_trial(was, open, meets_pause)
}

spec fn follows_pause(was: Incident, open: Incident, meets_pause: Bool) -> Bool {
  feels_only_pause(was, open, meets_pause)
    and open.phase == was.phase
    and open.symptom == was.symptom
    and open.latest_report == was.latest_report
    and open.told_to_wait_for == was.told_to_wait_for
    and open.is_exploring == was.is_exploring
    and open.opened_at == was.opened_at
}

// Joining or leaving a group does no more to an incident than a pause can.
spec fn follows_move(subject: Str, before: Ladder, after: Ladder) -> Bool {
  was = before.incidents.get(subject) else return not after.incidents.has(subject)
  open = after.incidents.get(subject) else return false
  follows_pause(was, open, meets_pause: true) or follows_pause(was, open, meets_pause: false)
}

spec fn follows_grace(
  subject: Str,
  was: Incident,
  open: Incident,
  groups: Groups,
  grace: Duration,
) -> Bool {
  follows_pause(was, open, is_spoiled_by_grace(subject, was, groups, grace))
    and open.outages_seen == was.outages_seen
    and open.joins == was.joins
}

spec fn is_spoiled_by_grace(subject: Str, was: Incident, groups: Groups, grace: Duration) -> Bool {
  was.phase is :applying(order, _) | :watching(order, _)
    and not was.is_spoiled
    and was_in_grace(subject, was, order.started_at, groups, grace)
}

// The subject's remedy has met a pause, whether or not its incident has heard yet. A probation with
// no attempt is all that can come of that.
spec fn Ladder.is_spoiled(self, subject: Str) -> Bool {
  open = @incidents.get(subject) else return false
  open.phase is :probation(none, _)
    or open.has_remedy_under_way()
      and (open.is_spoiled or @groups.has_had_outage(subject, open.outages_seen))
}

// A spoiled remedy stays so until its subject is left idle, gets a new order or has no incident.
spec fn keeps_spoiled(before: Ladder, after: Ladder) -> Bool {
  opaque

  every subject: Text {
    if before.is_spoiled(subject) and after.incidents.get(subject) is some(open) {
      after.is_spoiled(subject)
        or before.in_progress(subject) is none and open.phase is :idle(_) | :applying(_, _)
    }
  }
}

spec fn learns_nothing_if_spoiled(subject: Str, before: Ladder, after: Ladder) -> Bool {
  if before.is_spoiled(subject) { after.experience.has_same_outcomes(before.experience) }
}
