// The policies and steps that the tests share. A time that's a Duration counts from the epoch.

import ladder { Advice, Ladder, Order, Policy, RateLimit, Refusal, Remedy }

pub fn at(offset: Duration) -> Moment { Moment.epoch() + offset }

const restart = Remedy { name: "restart", cost: 10.0 }
const reinstall = Remedy { name: "reinstall", cost: 100.0, covers: ["restart"] }

// Probation is 30 minutes, the wait is 2, each watch is 5 and the grace is 5.
pub fn usual_policy() -> Policy { Policy { remedies: [restart, reinstall] } }

// With no time to wait and no exploring, a new incident goes straight to a restart. A reinstall is
// a last resort, and is watched for 10 minutes.
pub fn prompt_policy(wait: Duration = 0s) -> Policy {
  last_resort = Remedy { ..reinstall, cost: 1000.0, watch: 10m }
  Policy { remedies: [restart, last_resort], wait, explore_every: none }
}

// The prompt policy, with a remedy between its two that neither covers nor is covered by them.
pub fn with_reseat(wait: Duration = 0s) -> Policy {
  var policy = prompt_policy(wait)
  policy.remedies.insert(1, Remedy { name: "reseat", cost: 300.0 })
  policy
}

// The prompt policy, with just one of its remedies.
pub fn one_remedy(name: Str, rate_limits: [RateLimit] = [], wait: Duration = 0s) -> Policy {
  policy = prompt_policy(wait)
  remedies = policy.remedies
    .filter(remedy => remedy.name == name)
    .map(remedy => Remedy { ..remedy, covers: [], rate_limits })
  Policy { ..policy, remedies }
}

// Allows one restart at a time, and one reinstall a day, which is watched for 20 minutes.
pub fn limited_policy(wait: Duration = 0s) -> Policy {
  Policy {
    wait,
    remedies: [
      Remedy { ..restart, max_at_once: 1 },
      Remedy { ..reinstall, watch: 20m, rate_limits: [RateLimit { starts: 1, per: 24h }] },
    ],
  }
}

pub fn per_hour(starts: Int) -> RateLimit { RateLimit { starts, per: 1h } }

// Reports each of these subjects as down. They're separated by spaces, here and in the next two.
pub fn fall_ill(edit repairs: Ladder, subjects: Str, time: Duration) {
  for subject in subjects.words() { repairs.report_symptom(subject, "down", at(time)) }
}

pub fn recover(edit repairs: Ladder, subjects: Str, time: Duration) {
  for subject in subjects.words() { repairs.report_recovery(subject, at(time)) }
}

pub fn finish_orders(edit repairs: Ladder, subjects: Str, time: Duration) {
  for subject in subjects.words() {
    order = repairs.in_progress(subject) else panic("{subject} has no order")
    repairs.finish(subject, order.id, at(time))
  }
}

// Asks about a subject that has to be given an order.
pub fn next_order(edit repairs: Ladder, subject: Str, time: Duration) -> Order {
  advice = repairs.next(subject, at(time))
  :start(order) = advice else panic("expected an order for {subject}, but got {advice}")
  order
}

// Applies a subject's next remedy, which finishes at once, and returns its name.
pub fn treat(edit repairs: Ladder, subject: Str, time: Duration) -> Text {
  order = next_order(edit repairs, subject, time)
  repairs.finish(subject, order.id, at(time))
  order.remedy
}

pub fn report_and_treat(edit repairs: Ladder, subject: Str, symptom: Str, time: Duration) -> Text {
  repairs.report_symptom(subject, symptom, at(time))
  treat(edit repairs, subject, time)
}

// Orders a remedy by hand, and finishes it.
pub fn apply_by_hand(
  edit repairs: Ladder,
  subject: Str,
  remedy: Str,
  start: Duration,
  end: Duration,
) {
  order = repairs.order_by_hand(subject, remedy, at(start))
  repairs.finish(subject, order.id, at(end))
}

// Makes a request by hand that has to be refused and change nothing, and returns the reason.
pub fn refusal(edit repairs: Ladder, subject: Str, remedy: Str, time: Duration) -> Refusal {
  saved = repairs.save()
  order = repairs.order_by_hand(subject, remedy, at(time)) catch reason {
    expect repairs.save() == saved
    return reason
  }

  panic("{order.remedy} was ordered")
}

// Returns a poll's advice, in the order of the subjects' names.
pub fn poll_advice(edit repairs: Ladder, time: Duration) -> List<Advice> {
  repairs.poll(at(time)).sorted_by(each => each.0[..]).map(each => each.1)
}

// Returns the remedies that a poll orders, in the order of the subjects' names.
pub fn poll_orders(edit repairs: Ladder, time: Duration) -> List<Text> {
  poll_advice(edit repairs, time)
    .filter_map(advice => if advice is :start(order) { some(order.remedy) } else { none })
}

pub fn have_outage(edit repairs: Ladder, group: Str, start: Duration, end: Duration) {
  repairs.declare_outage(group, at(start))
  repairs.end_outage(group, at(end))
}

pub fn paused(group: Str, until: Duration? = none) -> Advice {
  :paused(group, until: until.map(time => at(time)))
}

// Subject a is down at 0:00, and gets a restart at 0:02, which finishes at 0:03.
pub fn restarted(group: Str? = none) -> Ladder {
  var repairs = Ladder.new(usual_policy())
  if group is some(name) { repairs.join_group("a", name, at(0s)) }
  repairs.report_symptom("a", "down", at(0s))
  expect repairs.next("a", at(2m)) is :start(order) and order.remedy == "restart"
  repairs.finish("a", 1, at(3m))
  repairs
}

// Under the limited policy, a is being reinstalled and b restarted, and c is on probation.
pub fn busy_ladder() -> Ladder {
  var repairs = Ladder.new(limited_policy())
  _ = report_and_treat(edit repairs, "a", "slow", 0s)
  _ = report_and_treat(edit repairs, "c", "slow", 1h)
  repairs.report_recovery("c", at(1h))
  repairs.report_symptom("b", "slow", at(1h))
  expect repairs.poll(at(1h)).count(((_, advice)) => advice is :start(_)) == 2
  repairs
}

// Subjects a, b and c are in the group "rack".
pub fn rack(policy: Policy = prompt_policy(), threshold: Int? = none) -> Ladder {
  var repairs = Ladder.new(policy)
  repairs.set_threshold("rack", threshold)
  for subject in ["a", "b", "c"] { repairs.join_group(subject, "rack", at(0s)) }
  repairs
}

// In that rack, a has been down and being restarted since 0:00.
pub fn restarting_in_rack(policy: Policy = prompt_policy()) -> Ladder {
  var repairs = rack(policy)
  fall_ill(edit repairs, "a", 0s)
  expect poll_orders(edit repairs, 0s) == ["restart"]
  repairs
}
