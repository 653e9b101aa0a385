// How a pause reaches an incident.
//
// A pause does two things, both in `Incident.feel_pause`. It spoils a remedy that's under way, and
// it rules out waiting for a subject that's ill.
//
// An outage doesn't visit its group's members, which would be slow in a large group that keeps
// crossing its threshold. Instead, outages are numbered as they end, and an incident keeps how many
// it has seen. It then finds out about a pause in one of three ways.
//
// 1. `apply_pauses` runs before each change to the incident's phase or to its subject's groups. It
//    finds a pause that's on, and any outage that has come and gone since it last ran. `join_group`
//    runs it after the change too, since the new group may be paused.
// 2. A symptom can itself begin an outage, or make its subject ill in one. So `report_symptom` then
//    asks again whether the subject is paused, and tells the incident along with the symptom. If
//    so, waiting is ruled out, and a probation ends with no failure.
// 3. A restore with a longer grace can bring back the pause of an outage that's been seen already.
//    No later call need be dated inside it, so the restore runs `apply_new_grace`. That goes by
//    when the remedy was ordered, or by when the subject joined the group if `join_group` noted a
//    later time.

part of ladder

fn Ladder.apply_pauses(edit self, subject: Str, now: Moment) {
  claim identical(self, Ladder { ..old self, incidents: @incidents })
  claim leaves_others_alone(subject, old self, self)
  claim conserves_cures(old self, self, now)
  claim if (old @incidents).get(subject) is some(was) {
    @incidents.get(subject) is some(open)
      and follows_pause(was, open, @meets_pause(subject, was, now))
      and open.outages_seen == @groups.outages_ended
  } else {
    not @incidents.has(subject)
  }

  edit incident = @incidents.get(subject) else return
  time = incident.not_before_order(now)
  if @groups.has_paused_since(subject, incident.outages_seen, @catalog.policy.grace, time) {
    incident.feel_pause()
  }

  incident.note_outages_seen(@groups.outages_ended)
}

fn apply_new_grace(edit incidents: Map<Text, Incident>, groups: Groups, grace: Duration) {
  claim every subject: Text { incidents.has(subject) == (old incidents).has(subject) }
  claim every subject, was in old incidents {
    follows_grace(subject, was, incidents[subject], groups, grace)
  }

  for subject, edit incident in incidents {
    :applying(order, _) | :watching(order, _) = incident.phase else continue
    if incident.is_spoiled { continue }
    if was_in_grace(subject, incident, order.started_at, groups, grace) { incident.feel_pause() }
  }
}

// Says whether a subject was in the grace after an outage that its incident has seen, either as it
// got its order or as it joined that group later on. An outage that ended after that moment would
// have spoiled the remedy already, unless the subject joined later still and an older save doesn't
// say so.
fn was_in_grace(
  subject: Str,
  incident: Incident,
  ordered_at: Moment,
  groups: Groups,
  grace: Duration,
) -> Bool {
  names = groups.memberships.get(subject) else return false
  names.any(name => {
    end = groups.seen_end(name, incident.outages_seen) else return false
    since = incident.joins.get(name) else ordered_at
    0s <= since - end < grace
  })
}
