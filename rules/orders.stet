// The terms in which claims speak of orders and their limits. None of this is compiled.

part of ladder

// The catalog is waiting, and then the policy's remedies.
spec fn Ladder.follows(self, given: Policy) -> Bool {
  identical(@catalog.policy, given)
    and @catalog.remedies.size >= 1
    and identical(@catalog.remedies[1..], given.remedies)
}

// Every order that was in progress still is.
spec fn keeps_orders(before: Ladder, after: Ladder) -> Bool {
  every subject: Text {
    if before.in_progress(subject) is some(order) { after.in_progress(subject) == order }
  }
}

// An order goes only to a subject that had none, and is in progress afterward. No other advice
// starts one.
spec fn is_only_order(advice: Advice, subject: Str, before: Ladder, after: Ladder) -> Bool {
  if advice is :start(order) {
    order.subject == subject
      and before.in_progress(subject) is none
      and after.in_progress(subject) == order
  } else {
    after.in_progress(subject) == before.in_progress(subject)
  }
}

spec fn Advice.starts(self, remedy: Str) -> Bool {
  self is :start(order) and order.remedy == remedy
}

spec fn Ladder.count_in_progress(self, remedy: Str) -> Int {
  @incidents.count((_, incident) => incident.is_applying(remedy))
}

// Each remedy's limiter has the policy's limits, and knows how many orders are in progress.
spec fn limiters_match(
  limiters: [Limiter],
  remedies: [Remedy],
  incidents: Map<Text, Incident>,
) -> Bool {
  limiters.size == remedies.size and every at, remedy in remedies {
    limiters[at].max_at_once == remedy.max_at_once
      and limiters[at].rate_limits == remedy.rate_limits
      and limiters[at].in_progress
        == incidents.count((_, incident) => incident.is_applying(remedy.name))
  }
}

// A count can be over its limit only if a restore lowered the limit, and then it can't grow.
spec fn stays_within_capacity(before: Ladder, after: Ladder) -> Bool {
  every remedy in before.catalog.remedies {
    if remedy.max_at_once is some(limit) {
      after.count_in_progress(remedy.name) <= max(limit, before.count_in_progress(remedy.name))
    }
  }
}

// No limiter shortens its memory, and the starts of dropped remedies are left as they are.
spec fn keeps_start_logs(before: Ladder, after: Ladder) -> Bool {
  identical(after.dropped_logs, before.dropped_logs) and every at, limiter in after.limiters {
    before.limiters.get(at) is some(was)
      and limiter.log.memory == was.log.memory
      and limiter.inherited == was.inherited
  }
}

// Nothing but these can stop an order by hand. In particular, the plan can't.
spec fn Ladder.allows_by_hand(self, subject: Str, name: Str, now: Moment) -> Bool {
  name != waiting
    and @is_ill(subject)
    and @in_progress(subject) is none
    and not @catalog.is_covered(name, @incidents[subject].failed)
    and not @is_paused(subject, now)
    and any at, remedy in @catalog.remedies { remedy.name == name and @limiters[at].has_room(now) }
}

// The reason that's given for refusing an order by hand is true.
spec fn explains(reason: Refusal, subject: Str, name: Str, ladder: Ladder, now: Moment) -> Bool {
  catalog = ladder.catalog
  match reason {
    :unknown_remedy => every remedy in catalog.remedies { remedy.name != name }
    :wait => name == waiting
    :not_ill => not ladder.is_ill(subject)
    :still_in_progress => ladder.in_progress(subject) is not none
    :ruled_out =>
      ladder.incidents.get(subject) is some(open) and catalog.is_covered(name, open.failed)
    :paused(group, until) =>
      ladder.groups.is_last_pause(subject, group, until, catalog.policy.grace, now)
    :held(hold) => any at, remedy in catalog.remedies {
      remedy.name == name and ladder.limiters[at].is_held_by(hold, now)
    }
  }
}
