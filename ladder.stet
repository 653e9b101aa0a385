// Learns which repair to try first for each symptom, from what actually cured it.
//
// A ladder applies no remedies and reads no clock. The caller tells it what happened and when, asks
// what to do, and does it.

pub module

// The private steps behind the calls in this file.
part steps/settling, steps/advising, steps/pausing, saving

// The terms that the claims use.
part rules/orders, rules/cures, rules/failures, rules/pauses, rules/advice, rules/transitions

import bytes { Bytes }

import ./src/catalog { Catalog, Covers, covers_as_much, waiting_covers_nothing_else }
import ./src/experience { Experience, gains_no_cures, gains_one_cure }
import ./src/groups {
  Groups, Threshold, begins_outages, is_reviewed, keeps_statuses, sameness_chains,
}
import ./src/incident { Incident }
import ./src/limiter { Limiter, StartLog }
import ./src/planner
import ./src/policy

pub type Policy = policy.Policy
pub type Remedy = policy.Remedy
pub type RateLimit = policy.RateLimit
pub type PolicyError = policy.PolicyError
pub type Order = incident.Order
pub type Hold = limiter.Hold
pub type Outage = groups.Outage
pub type Plan = planner.Plan
pub type Step = planner.Step
pub type Tally = experience.Tally

// The name of the remedy that does nothing, which every ladder has.
pub const waiting: Str = policy.waiting

// What to do about a subject.
pub type Advice =
  // Apply this remedy now, and then call `finish`. An order is given just once.
  | start(Order)
  // An order that was given earlier hasn't been finished.
  | in_progress(Order)
  // Give this remedy, which may be `waiting`, time to work.
  | watch(remedy: Text, until: Moment)
  // This remedy is next, but a fleet-wide limit doesn't allow it yet.
  | held(remedy: Text, hold: Hold)
  // The subject is left alone because of this group's outage. `until` is none while that's on.
  | paused(group: Text, until: Moment?)
  // The subject has recovered, and counts as cured if that lasts.
  | probation(until: Moment)
  // Every remedy has failed or is covered by one that has.
  | exhausted
  | healthy

Advice is Shown {
  fn text(self) -> Text {
    match self {
      :start(order) => "start {order.remedy}"
      :in_progress(order) => "{order.remedy} is in progress"
      :watch(remedy, until) => "watching {remedy} until {until}"
      :held(remedy, :at_capacity) => "{remedy} is held until another one finishes"
      :held(remedy, :rate_limited(until)) => "{remedy} is held until {until}"
      :paused(group, none) => "paused by {group}"
      :paused(group, some(until)) => "paused by {group} until {until}"
      :probation(until) => "on probation until {until}"
      :exhausted => "nothing is left to try"
      :healthy => "healthy"
    }
  }
}

pub type OrderError = not_in_progress | still_in_progress

OrderError is Shown {
  fn text(self) -> Text {
    match self {
      :not_in_progress => "that order isn't in progress"
      :still_in_progress => "the subject has a remedy in progress"
    }
  }
}

// Why an order by hand wasn't given. If several of these apply, it's the first.
pub type Refusal =
  // Waiting isn't something that can be ordered.
  | wait
  | unknown_remedy
  | not_ill
  // An earlier order hasn't been finished.
  | still_in_progress
  // The remedy has failed in this incident, or is covered by one that has.
  | ruled_out
  // These two say what the advice of the same name does.
  | paused(group: Text, until: Moment?)
  | held(Hold)

Refusal is Shown {
  fn text(self) -> Text {
    match self {
      :wait => "waiting can't be ordered"
      :unknown_remedy => "that remedy isn't in the policy"
      :not_ill => "the subject isn't ill"
      :still_in_progress => "the subject has a remedy in progress"
      :ruled_out => "that remedy has failed in this incident, or is covered by one that has"
      :paused(group, until) => "the subject is {Advice.paused(group, until)}"
      :held(hold) => "{Advice.held("that remedy", hold)}"
    }
  }
}

pub data BadThreshold {}

BadThreshold is Shown {
  fn text(self) -> Text { "a threshold must be at least 2" }
}

pub data UnreadableSave {}

UnreadableSave is Shown {
  fn text(self) -> Text { "these bytes aren't a saved ladder" }
}

pub type Ladder {
  catalog: Catalog,
  // One for each of the catalog's remedies, in the same order.
  limiters: List<Limiter>,
  // The starts of the remedies that earlier policies had, in case one comes back.
  dropped_logs: Map<Text, StartLog>,
  // The key is the subject.
  incidents: Map<Text, Incident>,
  groups: Groups,
  experience: Experience,
  orders_given: Size,
}
  claim limiters_match(@limiters, @catalog.remedies, @incidents)
  claim every method { identical(@catalog, old @catalog) }
  claim every method { stays_within_capacity(old self, self) }
  claim every method except [finish] { keeps_orders(old self, self) }
  claim every method except [forget, order_by_hand] { keeps_failures(old self, self, time: none) }
  claim every method except [report_recovery, finish] {
    new_probations_follow(none, old self, self)
  }
  claim every method except [
    report_symptom,
    report_recovery,
    next,
    poll,
    settle_all,
    settle,
    close_if_cured,
  ] { credits_nothing(old self, self) }
  claim every method { learns_only_tallied_cures(old self, self) }
  claim every method { keeps_start_logs(old self, self) }
  claim every method {
    if (old self).hears_of_outages() { @hears_of_outages() and keeps_spoiled(old self, self) }
  }
  claim every method except [add_symptom] {
    if (old self).counts_the_ill() { @counts_the_ill() }
  }
  claim every pub method except [join_group, leave_group] {
    identical(@groups.memberships, old @groups.memberships)
  }
  claim every pub method except [report_symptom, next, poll, declare_outage, end_outage] {
    keeps_statuses(old @groups, @groups)
  }
  claim every pub method except [report_symptom, report_recovery, next, poll] {
    identical(@experience, old @experience)
  }
  claim every method except [next, poll, order_by_hand, advise_all, advise, propose, start] {
    every at, limiter in @limiters { limiter.all_starts == (old @limiters)[at].all_starts }
  }

pub fn Ladder.new(policy: Policy) -> Ladder fails PolicyError {
  claim if succeeds { result.follows(policy) }
  claim if succeeds { result.hears_of_outages() and result.counts_the_ill() }

  catalog = Catalog.new(policy)
  limiters = catalog.remedies.map(remedy => Limiter.new(remedy))
  Ladder {
    catalog,
    limiters,
    dropped_logs: Map(),
    incidents: Map(),
    groups: Groups.new(),
    experience: Experience.new(),
    orders_given: 0,
  }
}

// Returns everything but the policy, for `restore` to read.
pub fn Ladder.save(self) -> List<u8> {
  claim any state: Saved { bytes.spells(result, state) and state.describes(self) }

  bytes.encode(@snapshot())
}

// Carries on from a saved ladder, under the same policy or a new one. Orders that were in progress
// still are, and count toward the new limits. What an incident had ruled out stays ruled out. If a
// longer grace brings back a pause, it spoils the remedies that were in it and are still under way.
pub fn Ladder.restore(policy: Policy, saved: [u8]) -> Ladder fails PolicyError | UnreadableSave {
  claim if succeeds { result.follows(policy) }
  claim every state: Saved {
    if bytes.spells(saved, state) { never fails UnreadableSave }
  }

  claim every before: Ladder {
    every state: Saved {
      if succeeds and bytes.spells(saved, state) and state.describes(before) {
        carries_on(before, result)
      }
    }
  }

  catalog = Catalog.new(policy)
  state = bytes.try_decode<Saved>(saved) else fail UnreadableSave {}
  prove every written: Saved {
    if bytes.spells(saved, written) { state.groups.is_same_as(written.groups) }
  }

  prove every before: Ladder {
    every written: Saved {
      if bytes.spells(saved, written) and written.describes(before) { state.describes(before) }
    }
  } by {
    sameness_chains(state.groups, written.groups, before.groups)
  }

  Ladder.resume(catalog, state)
}

// Says that a subject is unhealthy. It opens an incident if there's none, and is a relapse if the
// subject is on probation. It can be repeated at every health check. One that's dated before the
// probation's start, by less than a probation, is stale and changes nothing.
pub fn Ladder.report_symptom(edit self, subject: Str, symptom: Str, now: Moment) {
  spec was = (old self).open_incident(subject, now)
  spec meets_pause = was is some(earlier) and (old self).meets_pause(subject, earlier, now)
  spec is_stale = (old self).probation_start(subject) is some(since)
    and 0s < since - now < (old @catalog).policy.probation

  claim if is_stale { identical(self, old self) } else { @probation_start(subject) is none }
  claim is_stale
    or @incidents.get(subject) is some(open)
      and follows_symptom(was, open, symptom, meets_pause, @is_paused(subject, now), now)
  claim leaves_others_alone(subject, old self, self)
  claim credits_what_is_earned(subject, old self, self, now)
  claim learns_what_is_earned(subject, old self, self, now)
  claim keeps_failures(old self, self, now)
  claim learns_nothing_if_spoiled(subject, old self, self)
  claim blames_only_relapse(subject, old self, self)
  claim is_stale or begins_outages(subject, old @groups, @groups, now)
  claim @incidents[subject].earliest_probation() >= now
  claim if (old @incidents).get(subject) is some(open)
      and open.phase is :probation(some(attempt), since)
      and now - since < @catalog.policy.probation
      and not is_stale
      and not @is_paused(subject, now) {
    @tally(attempt.symptom, attempt.remedy).failures
        == (old self).tally(attempt.symptom, attempt.remedy).failures + 1
      and @incidents[subject].failed.has(attempt.remedy)
      and credits_nothing(old self, self)
  }

  if @incidents.get(subject) is some(open) and open.is_stale(@catalog.policy.probation, now) {
    return
  }

  @close_if_cured(subject, now)
  @apply_pauses(subject, now)
  @groups.note_symptom(subject, now)
  is_paused = @groups.pause(subject, @catalog.policy.grace, now) is not none
  @add_symptom(subject, symptom, is_paused, now)
}

// Says that a subject has no symptoms at all. It can be repeated at every health check.
pub fn Ladder.report_recovery(edit self, subject: Str, now: Moment) {
  claim if (old self).open_incident(subject, now) is some(was) {
    @incidents.get(subject) is some(open)
      and follows_recovery(was, open, @catalog, (old self).meets_pause(subject, was, now), now)
  } else {
    not @incidents.has(subject)
  }

  claim leaves_others_alone(subject, old self, self)
  claim credits_what_is_earned(subject, old self, self, now)
  claim learns_what_is_earned(subject, old self, self, now)
  claim keeps_failures(old self, self, now)
  claim new_probations_follow(now, old self, self)
  claim counts_downtime(subject, old self, self, now)
  claim learns_nothing_if_spoiled(subject, old self, self)
  claim blames_nothing(old self, self)

  @close_if_cured(subject, now)
  @apply_pauses(subject, now)
  edit incident = @incidents.get(subject) else return
  spec paused = incident

  wait: Duration? = if may_wait(@catalog, incident) { @catalog.policy.wait } else { none }
  incident.report_recovery(wait, now)
  proof if (old self).open_incident(subject, now) is some(was) {
    pause_then_recovery(
      was,
      paused,
      incident,
      @catalog,
      (old self).meets_pause(subject, was, now),
      now,
    )
  }

  @groups.note_not_ill(subject)
}

// Returns what to do about a subject. If that's `:start`, the remedy is in progress from now on.
pub fn Ladder.next(edit self, subject: Str, now: Moment) -> Advice {
  claim proposes_best_remedy(result, subject, self)
  claim follows_time(subject, old self, self, now, may_start: true)
  claim every name: Text {
    is_reviewed(name, @groups.is_member(subject, name), old @groups, @groups, now)
  }

  claim leaves_others_alone(subject, old self, self)
  claim credits_what_is_earned(subject, old self, self, now)
  claim respects_failures(result, subject, self)
  claim respects_pause(result, subject, self, now)
  claim is_justified(result, subject, self, now)
  claim @is_up_to_date(subject, now)
  claim keeps_failures(old self, self, now)
  claim if (old self).hears_of_outages() and (old self).is_spoiled(subject) {
    identical(@experience.tallies, old @experience.tallies)
  }

  claim if (old self).hears_of_outages() { blames_only_its_trial(subject, old self, self) }
  claim is_only_order(result, subject, old self, self)
  claim every at, remedy in @catalog.remedies {
    @limiters[at].all_starts
      == (old @limiters)[at].all_starts + if result.starts(remedy.name) { [now] } else { [] }
  }

  @groups.review(subject, now)
  @settle(subject, now)
  @experience.catch_up(@catalog.policy, now)
  var rankings = Rankings()
  @advise(subject, now, edit rankings)
}

// Does what `next` does for every subject that has an incident. The oldest incident comes first, so
// it's the first to get any room under a limit. Call this regularly even if you use `next`, since
// it also credits the cures of subjects that nobody asks about any more.
pub fn Ladder.poll(edit self, now: Moment) -> List<(Text, Advice)> {
  claim every (subject, given) in result { proposes_best_remedy(given, subject, self) }
  claim every subject: Text { follows_time(subject, old self, self, now, may_start: true) }
  claim every name: Text {
    is_reviewed(name, is_looked_at: true, old @groups, @groups, now)
  }

  claim conserves_cures(old self, self, now)
  claim if (old self).hears_of_outages() { blames_nothing_spoiled(old self, self) }
  claim every subject: Text { @is_up_to_date(subject, now) }
  claim every subject, _ in old @incidents {
    any each in result { each.0 == subject }
  }

  claim every (subject, given) in result { is_justified(given, subject, self, now) }
  claim every (subject, given) in result { respects_failures(given, subject, self) }
  claim every (subject, given) in result { respects_pause(given, subject, self, now) }
  claim keeps_failures(old self, self, now)
  claim credits_only_after_probation(old self, self, now)
  claim every (subject, given) in result { is_only_order(given, subject, old self, self) }
  claim every at in 0..result.size {
    every earlier in 0..at { result[earlier].0 != result[at].0 }
  }

  claim every at, remedy in @catalog.remedies {
    @limiters[at].all_starts
      == (old @limiters)[at].all_starts
        + result.filter(each => each.1.starts(remedy.name)).map(_ => now)
  }

  subjects = @incidents.keys().sorted_by(subject => @incidents[subject].opened_at)
  @groups.review_all(now)
  @settle_all(subjects, now)
  @experience.catch_up(@catalog.policy, now)
  prove every subject: Text { follows_time(subject, old self, self, now, may_start: false) }
  @advise_all(subjects, now)
}

// Orders a remedy for an ill subject, whatever the plan says. It's in progress from now on, like
// any other order. A wait or a watch is cut short, and counts for nothing.
pub fn Ladder.order_by_hand(edit self, subject: Str, remedy: Str, now: Moment) -> Order
    fails Refusal {
  claim succeeds == (old self).allows_by_hand(subject, remedy, now)
  claim if fails Refusal(reason) { explains(reason, subject, remedy, old self, now) }
  claim if fails { identical(self, old self) }
  claim leaves_others_alone(subject, old self, self)
  claim if succeeds {
    result.remedy == remedy
      and is_only_order(:start(result), subject, old self, self)
      and is_justified(:start(result), subject, self, now)
  }

  claim if succeeds { respects_failures(:start(result), subject, self) }
  claim if succeeds { respects_pause(:start(result), subject, self, now) }
  claim if succeeds {
    was = (old @incidents)[subject]
    follows_order_by_hand(was, @incidents[subject], (old self).meets_pause(subject, was, now))
  }

  claim every at, each in @catalog.remedies {
    @limiters[at].all_starts
      == (old @limiters)[at].all_starts + if succeeds and each.name == remedy { [now] } else { [] }
  }

  if remedy == waiting { fail :wait }
  at = @catalog.position(remedy) else fail :unknown_remedy
  incident = @incidents.get(subject) else fail :not_ill
  if not incident.is_ill() { fail :not_ill }
  if incident.order() is not none { fail :still_in_progress }
  if @catalog.ruled_out(incident.failed).has(remedy) { fail :ruled_out }
  if @groups.pause(subject, @catalog.policy.grace, now) is some(pause) {
    fail :paused(group: pause.group, until: pause.until)
  }

  if @limiters[at].hold(now) is some(hold) { fail :held(hold) }

  // An outage that's over still rules out waiting, but mustn't spoil the new order.
  @apply_pauses(subject, now)
  @incidents[subject].cut_short(now)
  proof waiting_covers_nothing_else(
    @catalog,
    remedy,
    (old @incidents)[subject].failed,
    @incidents[subject].failed,
  )
  @start(subject, at, now)
}

// Says that an order's remedy has stopped running, whether or not it went well, and starts the
// watch.
pub fn Ladder.finish(edit self, subject: Str, order_id: Int, now: Moment) fails OrderError {
  claim if succeeds {
    was = (old @incidents)[subject]
    follows_finish(was, @incidents[subject], (old self).meets_pause(subject, was, now), now)
      and @incidents[subject].earliest_probation() >= now
  }

  claim leaves_others_alone(subject, old self, self)
  claim keeps_failures(old self, self, now)
  claim new_probations_follow(now, old self, self)
  claim counts_downtime(subject, old self, self, now)
  claim succeeds == ((old self).in_progress(subject) is some(current) and current.id == order_id)
  claim if succeeds { @in_progress(subject) is none } else { identical(self, old self) }

  order = @in_progress(subject) else fail :not_in_progress
  if order.id != order_id { fail :not_in_progress }
  @apply_pauses(subject, now)
  @incidents[subject].finish(now)
  if @catalog.position(order.remedy) is some(at) { @limiters[at].finish() }
}

// Drops a subject's incident without crediting or blaming its last remedy, as when a machine is
// retired. Its next symptom opens a new incident.
pub fn Ladder.forget(edit self, subject: Str) fails OrderError {
  claim leaves_others_alone(subject, old self, self)
  claim succeeds == ((old self).in_progress(subject) is none)
  claim if succeeds { not @incidents.has(subject) } else { identical(self, old self) }
  claim identical(self, Ladder { ..old self, incidents: @incidents, groups: @groups })

  if @in_progress(subject) is not none { fail :still_in_progress }
  @incidents.swap_remove(subject)
  @groups.note_not_ill(subject)
}

// Puts a subject in a group, such as its rack or its service, until `leave_group` takes it out.
pub fn Ladder.join_group(edit self, subject: Str, group: Str, now: Moment) {
  claim @groups.is_member(subject, group)
  claim leaves_others_alone(subject, old self, self)
  claim follows_move(subject, old self, self)
  claim if @incidents.get(subject) is some(open)
      and @is_paused(subject, open.not_before_order(now)) {
    (open.is_spoiled or not open.has_remedy_under_way())
      and (open.failed.has(waiting) or not open.is_ill())
  }

  // The group's past outages mustn't count, but a pause that it's in now does.
  @apply_pauses(subject, now)
  is_ill = @incidents.get(subject) is some(open) and open.is_ill()
  is_new = @groups.join(subject, group, is_ill)
  prove if (old self).counts_the_ill() { @counts_the_ill() }
  @apply_pauses(subject, now)
  if is_new and edit @incidents.get(subject) is some(incident) { incident.note_join(group, now) }
}

pub fn Ladder.leave_group(edit self, subject: Str, group: Str, now: Moment) {
  claim not @groups.is_member(subject, group)
  claim leaves_others_alone(subject, old self, self)
  claim follows_move(subject, old self, self)

  @apply_pauses(subject, now)
  @groups.leave(subject, group)
}

// Has a symptom begin an outage if it leaves this many of a group's members ill. That outage ends
// when `poll`, or `next` for a member, finds fewer. With none, the group has no threshold.
pub fn Ladder.set_threshold(edit self, group: Str, threshold: Int?) fails BadThreshold {
  claim identical(self, Ladder { ..old self, groups: @groups })
  claim fails == (threshold is some(least) and least < 2)
  claim if fails { identical(self, old self) }

  if threshold is some(least) and least < 2 { fail BadThreshold {} }
  @groups.set_threshold(group, threshold.map(least => Threshold(least)))
}

// Pauses a group's members until `end_outage`, and for the policy's grace after that. If a symptom
// has already begun an outage, it lasts until then too.
pub fn Ladder.declare_outage(edit self, group: Str, now: Moment) {
  claim identical(self, Ladder { ..old self, groups: @groups })
  claim @groups.status(group) is :declared(_)
  claim every other: Text {
    other == group or @groups.status(other) == (old @groups).status(other)
  }

  @groups.declare_outage(group, now)
}

// Ends an outage of either kind. If the group is at or over its threshold, no symptom begins
// another until it has been under.
pub fn Ladder.end_outage(edit self, group: Str, now: Moment) {
  claim identical(self, Ladder { ..old self, groups: @groups })
  claim if (old @groups).is_on(group) {
    @groups.status(group) is :ended(at, _) and at == now
  } else {
    keeps_statuses(old @groups, @groups)
  }

  claim every other: Text {
    other == group or @groups.status(other) == (old @groups).status(other)
  }

  @groups.end_outage(group, now)
}

// Returns the outages that are on, in the order of their groups' names.
pub fn Ladder.outages(self) -> List<Outage> { @groups.outages() }

pub fn Ladder.in_progress(self, subject: Str) -> Order? { (try @incidents.get(subject)).order() }

// Returns the cheapest sequence for a symptom, once the given remedies have failed. It starts
// nothing.
pub fn Ladder.plan(self, symptom: Str, failed: [Text] = []) -> Plan fails PolicyError {
  for name in failed {
    if @catalog.position(name) is none { fail :unknown_remedy(name) }
  }

  planner.plan(@catalog, @experience.evidence(symptom), failed)
}

// Returns how often a remedy has cured a symptom, and how often it has failed to.
pub fn Ladder.tally(self, symptom: Str, remedy: Str) -> Tally { @experience.tally(symptom, remedy) }
