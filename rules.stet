// The terms in which a ladder's claims state its rules. None of this is compiled.

part of ladder

// The catalog is waiting, and then the policy's remedies.
spec fn Ladder.follows(self, given: Policy) -> Bool {
  identical(@catalog.policy, given)
    and @catalog.remedies.size >= 1
    and identical(@catalog.remedies[1..], given.remedies)
}

spec fn Ladder.count_in_progress(self, remedy: Str) -> Int {
  @incidents.count((_, incident) => incident.is_applying(remedy))
}

// Each remedy's limiter has the policy's limits, and knows how many orders are in progress.
spec fn limiters_match(
  limiters: [Limiter],
  remedies: [Remedy],
  incidents: Map<Text, Incident>,
) -> Bool {
  limiters.size == remedies.size and every at, remedy in remedies {
    limiters[at].max_at_once == remedy.max_at_once
      and limiters[at].rate_limits == remedy.rate_limits
      and limiters[at].in_progress
        == incidents.count((_, incident) => incident.is_applying(remedy.name))
  }
}

// Every order that was in progress still is.
spec fn keeps_orders(before: Ladder, after: Ladder) -> Bool {
  every subject: Text {
    if before.in_progress(subject) is some(order) { after.in_progress(subject) == order }
  }
}

// An order goes only to a subject that had none, and is in progress afterward. No other advice
// starts one.
spec fn is_only_order(advice: Advice, subject: Str, before: Ladder, after: Ladder) -> Bool {
  if advice is :start(order) {
    order.subject == subject
      and before.in_progress(subject) is none
      and after.in_progress(subject) == order
  } else {
    after.in_progress(subject) == before.in_progress(subject)
  }
}

// A count can be over its limit only if a restore lowered the limit, and then it can't grow.
spec fn stays_within_capacity(before: Ladder, after: Ladder) -> Bool {
  every remedy in before.catalog.remedies {
    if remedy.max_at_once is some(limit) {
      after.count_in_progress(remedy.name) <= max(limit, before.count_in_progress(remedy.name))
    }
  }
}

// No limiter shortens its memory, and the starts of dropped remedies are left as they are.
spec fn keeps_start_logs(before: Ladder, after: Ladder) -> Bool {
  identical(after.dropped_logs, before.dropped_logs) and every at, limiter in after.limiters {
    before.limiters.get(at) is some(was)
      and limiter.log.memory == was.log.memory
      and limiter.inherited == was.inherited
  }
}

spec fn Advice.starts(self, remedy: Str) -> Bool {
  self is :start(order) and order.remedy == remedy
}

// A remedy's cures go up only if a subject that it treated has been on probation for long enough.
spec fn credits_only_after_probation(before: Ladder, after: Ladder, now: Moment) -> Bool {
  every symptom: Text {
    every remedy: Text {
      after.tally(symptom, remedy).cures == before.tally(symptom, remedy).cures
        or any subject: Text {
          before.incidents.get(subject) is some(open)
            and open.phase is :probation(some(attempt), since)
            and attempt.symptom == symptom
            and attempt.remedy == remedy
            and now - since >= before.catalog.policy.probation
        }
    }
  }
}

// This remedy has been on probation for this symptom for the whole time.
spec fn has_earned_cure(
  open: Incident,
  symptom: Str,
  remedy: Str,
  probation: Duration,
  now: Moment,
) -> Bool {
  open.phase is :probation(some(attempt), since)
    and attempt.symptom == symptom
    and attempt.remedy == remedy
    and now - since >= probation
}

spec fn Ladder.has_passed(self, subject: Str, now: Moment) -> Bool {
  @probation_start(subject) is some(since) and now - since >= @catalog.policy.probation
}

// The cure that this subject has earned adds exactly one to its tally, and no other is credited.
// Its probation is then over, so it can't be credited again.
spec fn credits_what_is_earned(subject: Str, before: Ladder, after: Ladder, now: Moment) -> Bool {
  (if before.has_passed(subject, now) { after.probation_start(subject) is none } else { true })
    and every symptom: Text {
      every remedy: Text {
        after.tally(symptom, remedy).cures
          == before.tally(symptom, remedy).cures + Int(
            before.incidents.get(subject) is some(open)
              and has_earned_cure(open, symptom, remedy, before.catalog.policy.probation, now)
          )
      }
    }
}

spec fn Ladder.cures_owed(self, symptom: Str, remedy: Str, now: Moment) -> Int {
  @incidents.count(
    (_, open) => has_earned_cure(open, symptom, remedy, @catalog.policy.probation, now)
  )
}

// A tally goes up by exactly as many cures as are no longer owed.
spec fn conserves_cures(before: Ladder, after: Ladder, now: Moment) -> Bool {
  every symptom: Text {
    every remedy: Text {
      after.tally(symptom, remedy).cures + after.cures_owed(symptom, remedy, now)
        == before.tally(symptom, remedy).cures + before.cures_owed(symptom, remedy, now)
    }
  }
}

// The chances come from the evidence, which gains a cure only when the tally does.
spec fn learns_only_tallied_cures(before: Ladder, after: Ladder) -> Bool {
  every symptom: Text {
    every remedy: Text {
      was = before.tally(symptom, remedy).cures
      after.tally(symptom, remedy).cures > was
        or after.tally(symptom, remedy).cures == was
          and gains_no_cures(
            before.experience.evidence(symptom),
            after.experience.evidence(symptom),
            remedy,
          )
    }
  }
}

// The cure that this subject has earned enters the evidence and counts for one, unless it's from a
// wait that wasn't asked for.
spec fn learns_what_is_earned(subject: Str, before: Ladder, after: Ladder, now: Moment) -> Bool {
  if before.has_passed(subject, now)
      and before.incidents[subject].phase is :probation(some(cure), _) {
    was = before.experience.evidence(cure.symptom)
    evidence = after.experience.evidence(cure.symptom)
    if cure.is_evidence { gains_one_cure(was, evidence, cure) } else { identical(evidence, was) }
  }
}

spec fn credits_nothing(before: Ladder, after: Ladder) -> Bool {
  every symptom: Text {
    every remedy: Text {
      after.tally(symptom, remedy).cures == before.tally(symptom, remedy).cures
    }
  }
}

spec fn Ladder.probation_start(self, subject: Str) -> Moment? {
  if @incidents.get(subject) is some(open) and open.phase is :probation(_, since) {
    since
  } else {
    none
  }
}

// A probation is never backdated. Any that's new runs from this report or from its incident's
// latest, whichever is later. With no report, there's no new one.
spec fn new_probations_follow(report: Moment?, before: Ladder, after: Ladder) -> Bool {
  every subject: Text {
    if after.probation_start(subject) is some(since) {
      before.probation_start(subject) == since
        or report is some(now)
          and before.incidents.get(subject) is some(was)
          and since == max(was.latest_report, now)
    }
  }
}

// No remedy is proposed that has failed or is covered by one that has.
spec fn respects_failures(advice: Advice, subject: Str, ladder: Ladder) -> Bool {
  open = ladder.incidents.get(subject) else return advice is :healthy
  match advice {
    :start(order) => not ladder.catalog.is_covered(order.remedy, open.failed)
    :held(remedy, _) => not ladder.catalog.is_covered(remedy, open.failed)
    :healthy => false
    else => true
  }
}

spec fn Ladder.is_paused(self, subject: Str, now: Moment) -> Bool {
  @groups.is_paused(subject, @catalog.policy.grace, now)
}

// A paused subject is never given an order, held or told to wait.
spec fn respects_pause(advice: Advice, subject: Str, ladder: Ladder, now: Moment) -> Bool {
  if ladder.is_paused(subject, now) {
    match advice {
      :start(_) | :held(_, _) => false
      :watch(_, _) => ladder.incidents.get(subject) is some(open) and open.phase is :watching(_, _)
      else => true
    }
  }
}

// The subject's remedy has met a pause, whether or not its incident has heard yet. A probation with
// no attempt is all that can come of that.
spec fn Ladder.is_spoiled(self, subject: Str) -> Bool {
  open = @incidents.get(subject) else return false
  open.phase is :probation(none, _)
    or open.has_remedy_under_way()
      and (open.is_spoiled or @groups.has_had_outage(subject, open.outages_seen))
}

// A spoiled remedy stays so until its subject is left idle, gets a new order or has no incident.
spec fn keeps_spoiled(before: Ladder, after: Ladder) -> Bool {
  opaque

  every subject: Text {
    if before.is_spoiled(subject) and after.incidents.get(subject) is some(open) {
      after.is_spoiled(subject)
        or before.in_progress(subject) is none and open.phase is :idle(_) | :applying(_, _)
    }
  }
}

// No incident has heard of more outages than there have been, so it can't miss the next.
spec fn Ladder.hears_of_outages(self) -> Bool {
  every _, open in @incidents { open.outages_seen <= @groups.outages_ended }
}

spec fn learns_nothing_if_spoiled(subject: Str, before: Ladder, after: Ladder) -> Bool {
  if before.is_spoiled(subject) { after.experience.has_same_outcomes(before.experience) }
}

// Without a report, a failure is tallied only for a wait, or for a watch that isn't spoiled.
spec fn blames_nothing_spoiled(before: Ladder, after: Ladder) -> Bool {
  every symptom: Text {
    every remedy: Text {
      after.tally(symptom, remedy).failures == before.tally(symptom, remedy).failures
        or any subject: Text { before.is_fairly_tried(subject, symptom, remedy) }
    }
  }
}

// The same, for a call about one subject.
spec fn blames_only_its_trial(subject: Str, before: Ladder, after: Ladder) -> Bool {
  every symptom: Text {
    every remedy: Text {
      after.tally(symptom, remedy).failures == before.tally(symptom, remedy).failures
        or before.is_fairly_tried(subject, symptom, remedy)
    }
  }
}

spec fn Ladder.is_fairly_tried(self, subject: Str, symptom: Str, remedy: Str) -> Bool {
  open = @incidents.get(subject) else return false
  match open.phase {
    :idle(_) => remedy == waiting and symptom == open.wait_symptom()
    :watching(order, _) =>
      order.symptom == symptom and order.remedy == remedy and not @is_spoiled(subject)
    else => false
  }
}

// A symptom tallies a failure only for the attempt that was on probation.
spec fn blames_only_relapse(subject: Str, before: Ladder, after: Ladder) -> Bool {
  every symptom: Text {
    every remedy: Text {
      after.tally(symptom, remedy).failures == before.tally(symptom, remedy).failures
        or before.incidents.get(subject) is some(open)
          and open.phase is :probation(some(attempt), _)
          and attempt.symptom == symptom
          and attempt.remedy == remedy
    }
  }
}

spec fn blames_no_remedy(before: Ladder, after: Ladder) -> Bool {
  every symptom: Text {
    every remedy: Text {
      after.tally(symptom, remedy).failures == before.tally(symptom, remedy).failures
    }
  }
}

// The ill members that a group counts are just those that are.
spec fn Ladder.counts_the_ill(self) -> Bool {
  opaque

  every name: Text {
    every subject: Text {
      @groups.counts_as_ill(subject, name)
        == (@groups.is_member(subject, name) and @is_ill(subject))
    }
  }
}

spec fn Ladder.is_ill(self, subject: Str) -> Bool {
  @incidents.get(subject) is some(open)
    and open.phase is not :probation(_, _)
    and open.phase is not :applying(_, true)
}

// Any advice but an order has a reason, so a subject that has none of these reasons gets an order.
spec fn is_justified(advice: Advice, subject: Str, ladder: Ladder, now: Moment) -> Bool {
  open = ladder.incidents.get(subject) else return advice is :healthy
  catalog = ladder.catalog
  match advice {
    :start(order) => open.phase == :applying(order, is_healthy: false)
      and order.symptom == open.symptom
      and order.started_at == now
      and any remedy in catalog.remedies {
        remedy.name == order.remedy and remedy.watch == order.watch
      }
    :in_progress(order) => open.order() == order
    :watch(remedy, until) => match open.phase {
      :watching(order, since) => remedy == order.remedy and until == since + order.watch
      :idle(since) => remedy == waiting
        and open.told_to_wait_for is not none
        and until == since + catalog.policy.wait
        and not catalog.is_covered(waiting, open.failed)
      else => false
    }
    :held(name, hold) => open.phase is :idle(_) and any at, remedy in catalog.remedies {
      remedy.name == name and ladder.limiters[at].is_held_by(hold, now)
    }
    :paused(group, until) => open.phase is :idle(_)
      and ladder.groups.is_last_pause(subject, group, until, catalog.policy.grace, now)
      and any remedy in catalog.remedies { not catalog.is_covered(remedy.name, open.failed) }
    :probation(until) =>
      open.phase is :probation(_, since) and until == since + catalog.policy.probation
    :exhausted => open.phase is :idle(_)
      and every remedy in catalog.remedies { catalog.is_covered(remedy.name, open.failed) }
    :healthy => false
  }
}

// Nothing but these can stop an order by hand. In particular, the plan can't.
spec fn Ladder.allows_by_hand(self, subject: Str, name: Str, now: Moment) -> Bool {
  name != waiting
    and @is_ill(subject)
    and @in_progress(subject) is none
    and not @catalog.is_covered(name, @incidents[subject].failed)
    and not @is_paused(subject, now)
    and any at, remedy in @catalog.remedies { remedy.name == name and @limiters[at].has_room(now) }
}

// The reason that's given for refusing an order by hand is true.
spec fn explains(reason: Refusal, subject: Str, name: Str, ladder: Ladder, now: Moment) -> Bool {
  catalog = ladder.catalog
  match reason {
    :unknown_remedy => every remedy in catalog.remedies { remedy.name != name }
    :wait => name == waiting
    :not_ill => not ladder.is_ill(subject)
    :still_in_progress => ladder.in_progress(subject) is not none
    :ruled_out =>
      ladder.incidents.get(subject) is some(open) and catalog.is_covered(name, open.failed)
    :paused(group, until) =>
      ladder.groups.is_last_pause(subject, group, until, catalog.policy.grace, now)
    :held(hold) => any at, remedy in catalog.remedies {
      remedy.name == name and ladder.limiters[at].is_held_by(hold, now)
    }
  }
}

// The remedy that's ordered, held or waited for is the one that this subject's own incident calls
// for.
spec fn proposes_best_remedy(advice: Advice, subject: Str, ladder: Ladder) -> Bool {
  open = ladder.incidents.get(subject) else return true
  match advice {
    :start(order) => is_best_remedy(order.remedy, open, ladder.catalog, ladder.experience)
    :held(remedy, _) => is_best_remedy(remedy, open, ladder.catalog, ladder.experience)
    :watch(remedy, _) if open.phase is :idle(_) =>
      is_best_remedy(remedy, open, ladder.catalog, ladder.experience)
    else => true
  }
}

spec fn is_best_remedy(
  name: Str,
  open: Incident,
  catalog: Catalog,
  experience: Experience,
) -> Bool {
  own_ranking(catalog, experience, open.symptom, open.failed, open.is_exploring) is some(ranking)
    and any at, remedy in catalog.remedies {
      remedy.name == name and every rival, other in catalog.remedies {
        catalog.is_covered(other.name, open.failed) or not ranking.prefers(rival, at)
      }
    }
}

// Only claims call this. Its result is optional so that they needn't prove that the search returns.
fn own_ranking(
  catalog: Catalog,
  experience: Experience,
  symptom: Str,
  failed: [Text],
  is_exploring: Bool,
) -> planner.Ranking? {
  if is_exploring { return planner.rank_to_explore(catalog) }
  planner.rank(catalog, experience.evidence(symptom), failed)
}

spec fn are_fresh(rankings: Rankings, catalog: Catalog, experience: Experience) -> Bool {
  every situation, ranking in rankings {
    own_ranking(catalog, experience, situation.symptom, situation.failed, situation.is_exploring)
        is some(own)
      and identical(ranking, own)
  }
}

// The subject has no probation, watch or wait whose time is up. A wait may have only just begun.
spec fn Ladder.is_up_to_date(self, subject: Str, now: Moment) -> Bool {
  open = @incidents.get(subject) else return true
  match open.phase {
    :idle(since) => now - since < @catalog.policy.wait
      or since == now
      or @catalog.is_covered(waiting, open.failed)
    :applying(_, _) => true
    :watching(order, since) => now - since < order.watch
    :probation(_, since) => now - since < @catalog.policy.probation
  }
}

// Nothing is learned, and the only change to an incident is that an idle one may get an order, or
// be told to wait.
spec fn only_starts_remedies(before: Ladder, after: Ladder) -> Bool {
  if not identical(after.groups, before.groups) { return false }
  identical(after.experience, before.experience) and every subject: Text {
    if before.incidents.get(subject) is some(was) {
      after.incidents.get(subject) is some(open)
        and (open == was or has_started(was, open) or has_been_told_to_wait(was, open))
    } else {
      not after.incidents.has(subject)
    }
  }
}

// An incident stays open and keeps its failures until it has passed probation. Its cure is never
// brought forward, and a watch ends only in a recovery or a failure, unless it may be spoiled.
spec fn remembers_failures(before: Ladder, after: Ladder, now: Moment) -> Bool {
  every subject: Text {
    if before.incidents.get(subject) is some(was)
        and not was.has_passed(before.catalog.policy.probation, now) {
      after.incidents.get(subject) is some(open)
        and continues(was, open, is_grouped: before.groups.memberships.has(subject))
    }
  }
}

spec fn has_started(was: Incident, open: Incident) -> Bool {
  was.phase is :idle(_)
    and open.phase is :applying(_, false)
    and open.symptom == was.symptom
    and open.latest_report == was.latest_report
    and open.is_exploring == was.is_exploring
    and open.failed == was.failed
    and open.once_covered == was.once_covered
}

spec fn has_been_told_to_wait(was: Incident, open: Incident) -> Bool {
  was.phase is :idle(_)
    and open.phase == was.phase
    and open.told_to_wait_for == was.wait_symptom()
    and open.symptom == was.symptom
    and open.latest_report == was.latest_report
    and open.is_exploring == was.is_exploring
    and blames_nothing(was, open)
}

spec fn continues(was: Incident, open: Incident, is_grouped: Bool) -> Bool {
  (every remedy in was.failed { open.failed.has(remedy) })
    and open.earliest_probation() >= was.earliest_probation()
    and if was.phase is :watching(order, _) and not was.is_spoiled and not is_grouped {
      open.phase == was.phase or open.phase is :probation(_, _) or open.failed.has(order.remedy)
    }
}

// This is the part of `remembers_failures` that needs no time, so any later method has to keep it.
spec fn keeps_failures(before: Ladder, after: Ladder) -> Bool {
  every subject: Text {
    if before.incidents.get(subject) is some(was) and was.phase is not :probation(_, _) {
      after.incidents.get(subject) is some(open)
        and continues(was, open, is_grouped: before.groups.memberships.has(subject))
    }
  }
}

spec fn leaves_others_alone(subject: Str, before: Ladder, after: Ladder) -> Bool {
  every other: Text {
    other == subject or after.incidents.get(other) == before.incidents.get(other)
  }
}

spec fn are_distinct(subjects: [Text]) -> Bool {
  every at, subject in subjects {
    every earlier in 0..at { subjects[earlier] != subject }
  }
}
