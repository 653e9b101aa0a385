// Checks each of a ladder's answers against the rules. It knows only the calls, their answers, and
// what `plan` shows. It shares no code with the ladder, so that one slip can't change both.

import ladder { Advice, Hold, Ladder, Order, Policy, Refusal, Remedy, Tally }

import ./outage_model { Model }
import ./policies { Version, add_covered }

pub data Case {
  symptom: Text,
  is_exploring: Bool,
  // When the subject was last left alone, to be watched or to wait.
  left_at: Moment,
  // The times of its symptoms, recoveries and accepted finishes.
  reports: List<Moment> = [],
  healthy_since: Moment? = none,
  running: Order? = none,
  // The symptom at each time that the advice has been to wait, since the last trial began.
  told_to_wait: List<Text> = [],
  // The symptom and the remedy that are due to be credited or blamed.
  on_trial: (Text, Text)? = none,
  // The watch of the last order.
  watch: Duration = 0s,
  // What the failure of the remedy on trial would rule out.
  at_stake: Set<Text> = Set(),
  ruled_out: Set<Text> = Set(),
  ordered_at: Moment = Moment.epoch(),
  // For each of the subject's groups, since when it has been both a member and under that order.
  exposed_since: Map<Text, Moment> = Map(),
  // The remedy on trial is to be neither credited nor blamed.
  is_spoiled: Bool = false,
}

fn Case.has_remedy_under_way(self) -> Bool {
  @running is not none or @on_trial is not none and @healthy_since is none
}

fn Case.pause(edit self) {
  if @has_remedy_under_way() { @is_spoiled = true }
  if @healthy_since is none { @ruled_out.add("wait") }
}

fn Case.put_on_trial(edit self, remedy: Str, version: Version) {
  symptom = if remedy == "wait" { @told_to_wait.first() else @symptom } else { @symptom }
  @on_trial = (symptom, remedy)
  @told_to_wait.clear()
  @is_spoiled = false
  @at_stake = Set()
  @at_stake.add(remedy)
  add_covered(edit @at_stake, version)
}

pub data Auditor {
  version: Version = :original,
  policy: Policy = Version.original.policy(),
  cases: Map<Text, Case> = Map(),
  incident_counts: Map<Text, Int> = Map(),
  orders: List<Order> = [],
  cures: List<(Text, Text)> = [],
  failures: List<(Text, Text)> = [],
  model: Model = Model {},
  // The trials that ended with neither a cure nor a failure.
  spoiled: Int = 0,
  spoiled_by_restores: Int = 0,
  watches_cut_short: Int = 0,
  stale_symptoms: Int = 0,
  refusals: List<Refusal> = [],
}

fn Auditor.ill(self) -> List<Text> {
  @cases.keys().filter(subject => @cases[subject].healthy_since is none)
}

pub fn Auditor.running(self, subject: Str) -> Order? { (try @cases.get(subject)).running }

pub fn Auditor.tally(self, symptom: Str, remedy: Str) -> Tally {
  Tally {
    cures: @cures.count(trial => trial.0 == symptom and trial.1 == remedy),
    failures: @failures.count(trial => trial.0 == symptom and trial.1 == remedy),
  }
}

fn Auditor.pause(self, subject: Str, now: Moment) -> Advice? {
  @model.pause(subject, @policy.grace, now)
}

// Runs for each call about a subject.
fn Auditor.see_time(edit self, subject: Str, now: Moment) {
  case = @cases.get(subject) else return
  if @pause(subject, now) is none { return }
  if case.has_remedy_under_way() and @pause(subject, case.ordered_at) is none { return }
  @cases[subject].pause()
}

// Runs after every call, so an outage reaches all its members at once.
pub fn Auditor.check_outages(edit self, repairs: Ladder) {
  @model.see_counts(@ill())
  expect repairs.outages() == @model.outages(@ill())
  for subject, edit case in @cases {
    if @model.is_in_outage(subject) { case.pause() }
  }
}

fn Auditor.close_if_cured(edit self, subject: Str, now: Moment) {
  case = @cases.get(subject) else return
  if case.running is none
      and case.healthy_since is some(since)
      and now - since >= @policy.probation {
    if case.on_trial is some(trial) {
      if case.is_spoiled { @spoiled += 1 } else { @cures.push(trial) }
    }

    @cases.swap_remove(subject)
  }
}

fn Auditor.blame(edit self, subject: Str) {
  edit case = @cases[subject]
  trial = case.on_trial.take() else return
  if case.is_spoiled {
    @spoiled += 1
  } else {
    case.ruled_out.add_all(case.at_stake)
    @failures.push(trial)
  }
}

pub fn Auditor.is_stale(self, subject: Str, now: Moment) -> Bool {
  case = @cases.get(subject) else return false
  case.running is none
    and case.healthy_since is some(since)
    and since - @policy.probation < now < since
}

pub fn Auditor.see_symptom(edit self, subject: Str, symptom: Str, now: Moment) {
  @close_if_cured(subject, now)
  if not @cases.has(subject) {
    @incident_counts.increment(symptom)
    is_exploring = @policy.explore_every is some(period) and @incident_counts[symptom] % period == 0
    @cases[subject] = Case { symptom, is_exploring, left_at: now }
  }

  @see_time(subject, now)
  was_healthy = @cases[subject].healthy_since.take() is not none
  @model.see_symptom(subject, @ill(), now)
  is_paused = @pause(subject, now) is not none
  edit case = @cases[subject]
  case.symptom = symptom
  case.reports.push(now)
  if is_paused { case.ruled_out.add("wait") }
  if was_healthy and case.running is none {
    if is_paused { case.is_spoiled = true }
    case.left_at = now
    @blame(subject)
  }
}

pub fn Auditor.see_recovery(edit self, subject: Str, now: Moment) {
  @close_if_cured(subject, now)
  @see_time(subject, now)
  edit case = @cases.get(subject) else return
  case.reports.push(now)
  if case.healthy_since is none { case.healthy_since = case.reports.max() }
  if case.on_trial is none and not case.ruled_out.has("wait") {
    case.put_on_trial("wait", @version)
  }
}

pub fn Auditor.see_finish(edit self, subject: Str, now: Moment) {
  @see_time(subject, now)
  edit case = @cases[subject]
  case.running = none
  case.left_at = now
  case.reports.push(now)
  if case.healthy_since is not none { case.healthy_since = case.reports.max() }
}

pub fn Auditor.see_stale_symptom(edit self) { @stale_symptoms += 1 }

pub fn Auditor.see_forget(edit self, subject: Str) { @cases.swap_remove(subject) }

pub fn Auditor.see_join(edit self, subject: Str, group: Str, now: Moment) {
  is_new = @model.group(group).members.add(subject)
  if is_new and edit @cases.get(subject) is some(case) {
    case.exposed_since[group] = max(now, case.ordered_at)
  }

  @see_time(subject, now)
}

pub fn Auditor.see_leave(edit self, subject: Str, group: Str, now: Moment) {
  @see_time(subject, now)
  @model.group(group).members.swap_remove(subject)
  if edit @cases.get(subject) is some(case) { case.exposed_since.swap_remove(group) }
}

pub fn Auditor.see_threshold(edit self, group: Str, threshold: Int?) {
  @model.group(group).threshold = threshold
}

pub fn Auditor.see_declaration(edit self, group: Str, now: Moment) {
  @model.group(group).declare(now)
}

pub fn Auditor.see_end_of_outage(edit self, group: Str, now: Moment) {
  ill = @ill()
  @model.group(group).end(ill, now)
}

fn Auditor.blame_if_overdue(edit self, subject: Str, now: Moment) {
  edit case = @cases.get(subject) else return
  if case.running is not none or case.healthy_since is not none { return }
  if case.on_trial is not none {
    if now - case.left_at < case.watch { return }
    case.left_at = now
  } else if now - case.left_at >= @policy.wait and not case.ruled_out.has("wait") {
    case.put_on_trial("wait", @version)
  }

  @blame(subject)
}

pub fn Auditor.see_restore(edit self, version: Version) {
  @version = version
  @policy = version.policy()
  for _, edit case in @cases {
    add_covered(edit case.ruled_out, version)
    add_covered(edit case.at_stake, version)
    was_in_pause = case.exposed_since.any((name, since) => {
      @model.groups[name].last_end is some(end) and since < end + @policy.grace
    })

    if was_in_pause and case.has_remedy_under_way() and not case.is_spoiled {
      case.pause()
      @spoiled_by_restores += 1
    }
  }
}

fn Auditor.remedy(self, name: Str) -> Remedy {
  @policy.remedies.first_where(remedy => remedy.name == name) else panic("{name} isn't a remedy")
}

// Returns why a remedy can't be started, if it can't.
fn Auditor.hold(self, name: Str, now: Moment) -> Hold? {
  remedy = @remedy(name)
  starts = @orders.filter(order => order.remedy == name).map(order => order.started_at).sorted()
  ends = remedy.rate_limits
    .filter(limit => starts.count(start => now - start < limit.per) >= limit.starts)
    .map(limit => starts[starts.size - limit.starts] + limit.per)
  if ends.max() is some(until) { return :rate_limited(until) }
  running = @cases.count((_, case) => case.running?.remedy == name)
  if remedy.max_at_once is some(most) and running >= most { :at_capacity } else { none }
}

// Returns the remedy that's due: the first of the plan, or the cheapest if the case is exploring.
fn Auditor.best_remedy(self, case: Case, repairs: Ladder) -> Text? {
  by_cost = ["wait"] + @policy.remedies.sorted_by(remedy => remedy.cost).map(remedy => remedy.name)
  if case.is_exploring {
    return by_cost.first_where(name => not case.ruled_out.has(name))
  }

  repairs.plan(case.symptom, by_cost.filter(name => case.ruled_out.has(name))).steps.first()?.remedy
}

pub fn Auditor.check_next(edit self, repairs: Ladder, subject: Str, advice: Advice, now: Moment) {
  @model.see_question(subject, @ill(), now)
  @check_advice(repairs, subject, advice, now)
}

pub fn Auditor.check_poll(edit self, repairs: Ladder, advice: [(Text, Advice)], now: Moment) {
  expect advice.map(each => each.0).sorted() == @cases.keys().sorted()
  @model.see_question(none, @ill(), now)
  for (subject, each) in advice { @check_advice(repairs, subject, each, now) }
}

fn Auditor.check_advice(edit self, repairs: Ladder, subject: Str, advice: Advice, now: Moment) {
  @close_if_cured(subject, now)
  @see_time(subject, now)
  @blame_if_overdue(subject, now)
  case = copy @cases.get(subject) else {
    expect advice == :healthy
    return
  }

  if case.running is some(order) {
    expect advice == :in_progress(order)
  } else if case.healthy_since is some(since) {
    expect advice == :probation(until: since + @policy.probation)
  } else if case.on_trial is some((_, remedy)) {
    expect advice == :watch(remedy, until: case.left_at + case.watch)
  } else if @pause(subject, now) is some(paused) and @best_remedy(case, repairs) is not none {
    expect advice == paused
  } else {
    expect proposed_remedy(advice) == @best_remedy(case, repairs)
    @check_proposal(subject, case, advice, now)
  }
}

fn proposed_remedy(advice: Advice) -> Text? {
  match advice {
    :start(order) => order.remedy
    :held(remedy, _) | :watch(remedy, _) => remedy
    else => none
  }
}

fn Auditor.check_proposal(edit self, subject: Str, case: Case, advice: Advice, now: Moment) {
  match advice {
    :start(order) => @check_order(subject, case, order, now)
    :held(remedy, hold) => expect not case.ruled_out.has(remedy) and @hold(remedy, now) == hold
    :exhausted => expect case.ruled_out.has("wait")
      and @policy.remedies.all(remedy => case.ruled_out.has(remedy.name))
    else => {
      expect advice == :watch(remedy: "wait", until: case.left_at + @policy.wait)
        and not case.ruled_out.has("wait")
      @cases[subject].told_to_wait.push(case.symptom)
    }
  }
}

fn Auditor.check_order(edit self, subject: Str, case: Case, order: Order, now: Moment) {
  expect not case.ruled_out.has(order.remedy) and @hold(order.remedy, now) is none
  expect order == Order {
    ..order,
    subject,
    symptom: case.symptom,
    watch: @remedy(order.remedy).watch,
    started_at: now,
  }

  expect @orders.all(earlier => earlier.id != order.id)
  @orders.push(order)
  @cases[subject].running = order
  @cases[subject].watch = order.watch
  @cases[subject].ordered_at = now
  groups = @model.groups.keys().filter(name => @model.groups[name].members.has(subject))
  @cases[subject].exposed_since = Map.of(groups, name => (name, now))
  @cases[subject].put_on_trial(order.remedy, @version)
}

// Returns why an order by hand can't be given, if it can't.
fn Auditor.refusal(self, subject: Str, name: Str, now: Moment) -> Refusal? {
  if name == "wait" { return :wait }
  if @policy.remedies.all(remedy => remedy.name != name) { return :unknown_remedy }
  if not @ill().has(subject) { return :not_ill }
  if @cases[subject].running is not none { return :still_in_progress }
  if @cases[subject].ruled_out.has(name) { return :ruled_out }
  if @pause(subject, now) is some(:paused(group, until)) { return :paused(group, until) }
  :held(try @hold(name, now))
}

pub fn Auditor.check_refusal(edit self, subject: Str, remedy: Str, reason: Refusal, now: Moment) {
  expect @refusal(subject, remedy, now) == reason
  @refusals.push(reason)
}

pub fn Auditor.check_order_by_hand(
  edit self,
  subject: Str,
  remedy: Str,
  order: Order,
  now: Moment,
) {
  expect @refusal(subject, remedy, now) is none and order.remedy == remedy
  case = copy @cases[subject]
  if case.on_trial is not none { @watches_cut_short += 1 }

  // The new trial takes the place of any other, which is neither credited nor blamed.
  @check_order(subject, case, order, now)
}
