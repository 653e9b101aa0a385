// The terms in which claims say what advice is right. None of this is compiled.

part of ladder

// Any advice but an order has a reason, so a subject that has none of these reasons gets an order.
spec fn is_justified(advice: Advice, subject: Str, ladder: Ladder, now: Moment) -> Bool {
  open = ladder.incidents.get(subject) else return advice is :healthy
  catalog = ladder.catalog
  match advice {
    :start(order) => open.phase == :applying(order, is_healthy: false)
      and order.symptom == open.symptom
      and order.started_at == now
      and any remedy in catalog.remedies {
        remedy.name == order.remedy and remedy.watch == order.watch
      }
    :in_progress(order) => open.order() == order
    :watch(remedy, until) => match open.phase {
      :watching(order, since) => remedy == order.remedy and until == since + order.watch
      :idle(since) => remedy == waiting
        and open.told_to_wait_for is not none
        and until == since + catalog.policy.wait
        and not catalog.is_covered(waiting, open.failed)
      else => false
    }
    :held(name, hold) => open.phase is :idle(_) and any at, remedy in catalog.remedies {
      remedy.name == name and ladder.limiters[at].is_held_by(hold, now)
    }
    :paused(group, until) => open.phase is :idle(_)
      and ladder.groups.is_last_pause(subject, group, until, catalog.policy.grace, now)
      and any remedy in catalog.remedies { not catalog.is_covered(remedy.name, open.failed) }
    :probation(until) =>
      open.phase is :probation(_, since) and until == since + catalog.policy.probation
    :exhausted => open.phase is :idle(_)
      and every remedy in catalog.remedies { catalog.is_covered(remedy.name, open.failed) }
    :healthy => false
  }
}

// The subject has no probation, watch or wait whose time is up. A wait may have only just begun.
spec fn Ladder.is_up_to_date(self, subject: Str, now: Moment) -> Bool {
  open = @incidents.get(subject) else return true
  match open.phase {
    :idle(since) => now - since < @catalog.policy.wait
      or since == now
      or @catalog.is_covered(waiting, open.failed)
    :applying(_, _) => true
    :watching(order, since) => now - since < order.watch
    :probation(_, since) => now - since < @catalog.policy.probation
  }
}

// The remedy that's ordered, held or waited for is the one that this subject's own incident calls
// for.
spec fn proposes_best_remedy(advice: Advice, subject: Str, ladder: Ladder) -> Bool {
  open = ladder.incidents.get(subject) else return true
  match advice {
    :start(order) => is_best_remedy(order.remedy, open, ladder.catalog, ladder.experience)
    :held(remedy, _) => is_best_remedy(remedy, open, ladder.catalog, ladder.experience)
    :watch(remedy, _) if open.phase is :idle(_) =>
      is_best_remedy(remedy, open, ladder.catalog, ladder.experience)
    else => true
  }
}

spec fn is_best_remedy(
  name: Str,
  open: Incident,
  catalog: Catalog,
  experience: Experience,
) -> Bool {
  own_ranking(catalog, experience, open.symptom, open.failed, open.is_exploring) is some(ranking)
    and any at, remedy in catalog.remedies {
      remedy.name == name and every rival, other in catalog.remedies {
        catalog.is_covered(other.name, open.failed) or not ranking.prefers(rival, at)
      }
    }
}

// Only claims call this. Its result is optional so that they needn't prove that the search returns.
fn own_ranking(
  catalog: Catalog,
  experience: Experience,
  symptom: Str,
  failed: [Text],
  is_exploring: Bool,
) -> planner.Ranking? {
  if is_exploring { return planner.rank_to_explore(catalog) }
  planner.rank(catalog, experience.evidence(symptom), failed)
}

spec fn are_fresh(rankings: Rankings, catalog: Catalog, experience: Experience) -> Bool {
  every situation, ranking in rankings {
    own_ranking(catalog, experience, situation.symptom, situation.failed, situation.is_exploring)
        is some(own)
      and identical(ranking, own)
  }
}

// Nothing is learned, and the only change to an incident is that an idle one may get an order, or
// be told to wait.
spec fn only_orders_or_tells_to_wait(before: Ladder, after: Ladder) -> Bool {
  if not identical(after.groups, before.groups) { return false }
  identical(after.experience, before.experience) and every subject: Text {
    if before.incidents.get(subject) is some(was) {
      after.incidents.get(subject) is some(open) and (open == was or has_order_or_wait(was, open))
    } else {
      not after.incidents.has(subject)
    }
  }
}

spec fn has_order_or_wait(was: Incident, open: Incident) -> Bool {
  is_told_to_wait = open.phase == was.phase and open.told_to_wait_for == was.wait_symptom()
  was.phase is :idle(_)
    and (open.phase is :applying(_, false) or is_told_to_wait)
    and open.symptom == was.symptom
    and open.latest_report == was.latest_report
    and open.is_exploring == was.is_exploring
    and open.failed == was.failed
    and open.once_covered == was.once_covered
}

spec fn are_distinct(subjects: [Text]) -> Bool {
  every at, subject in subjects {
    every earlier in 0..at { subjects[earlier] != subject }
  }
}
