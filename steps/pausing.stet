// How a pause reaches an incident.

part of ladder

// An outage doesn't visit its group's members, which would be slow in a large group that keeps
// crossing its threshold. Instead, this comes before each change to an incident's phase or to its
// subject's groups, and applies the pauses that there have been since the last.
fn Ladder.note_pauses(edit self, subject: Str, now: Moment) {
  claim identical(self, Ladder { ..old self, incidents: @incidents })
  claim leaves_others_alone(subject, old self, self)
  claim conserves_cures(old self, self, now)
  claim if (old @incidents).get(subject) is some(was) {
    @incidents.get(subject) is some(open)
      and follows_pause(was, open, @meets_pause(subject, was, now))
      and open.outages_seen == @groups.outages_ended
  } else {
    not @incidents.has(subject)
  }

  edit incident = @incidents.get(subject) else return
  time = incident.not_before_order(now)
  has_paused = @groups.has_paused(subject, incident.outages_seen, @catalog.policy.grace, time)
  incident.note_pauses(has_paused, @groups.outages_ended)
}

// A longer grace can bring back a pause that no later call will be dated in, so `note_pauses` would
// never find it.
fn apply_grace(edit incidents: Map<Text, Incident>, groups: Groups, grace: Duration) {
  claim every subject: Text { incidents.has(subject) == (old incidents).has(subject) }
  claim every subject, was in old incidents {
    follows_grace(subject, was, incidents[subject], groups, grace)
  }

  for subject, edit incident in incidents {
    :applying(order, _) | :watching(order, _) = incident.phase else continue
    if incident.is_spoiled { continue }
    seen = incident.outages_seen
    has_paused = groups.was_in_grace(subject, seen, grace, order.started_at, incident.joins)
    incident.note_pauses(has_paused, seen)
  }
}
