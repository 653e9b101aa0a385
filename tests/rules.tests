// Drives a ladder with generated calls for several subjects at once, while an auditor checks each
// answer against the rules. The auditor knows only the calls, their answers, and what `plan` shows.

import ladder {
  Advice, BadThreshold, Hold, Ladder, Order, Policy, RateLimit, Refusal, Remedy, Tally,
}
import random

import ./outage_model { Model }

// The policies that a ladder is restored under. It's made with the first.
type Version = original | trimmed | loosened | tightened

fn Version.policy(self) -> Policy {
  var reconnect = Remedy { name: "reconnect", cost: 1.0, watch: 1m, max_at_once: 2 }
  var clean = Remedy {
    name: "clean",
    cost: 2.0,
    watch: 2m,
    rate_limits: [RateLimit { starts: 2, per: 40m }],
  }

  restart = Remedy { name: "restart", cost: 3.0, watch: 3m, covers: ["reconnect"], max_at_once: 1 }
  reinstall = Remedy { name: "reinstall", cost: 12.0, watch: 4m, covers: ["restart", "clean"] }
  base = Policy { remedies: [], probation: 6m, wait: 2m, half_life: 3, explore_every: 4 }
  match self {
    :original => Policy { ..base, remedies: [reconnect, clean, restart, reinstall] }
    :trimmed => Policy { ..base, remedies: [reconnect] }
    :loosened => {
      remedies = [reinstall, restart, clean, reconnect].map(remedy => Remedy {
        name: remedy.name,
        cost: remedy.cost,
        watch: 1m,
      })

      Policy { ..base, remedies, probation: 3m, wait: 4m, grace: 0s }
    }
    :tightened => {
      reconnect.max_at_once = 1
      clean.covers = ["restart"]
      clean.rate_limits = [RateLimit { starts: 1, per: 15m }, RateLimit { starts: 2, per: 2h }]
      Policy { ..base, remedies: [reconnect, clean, restart], probation: 9m, grace: 8m }
    }
  }
}

// Worked out by hand from the policies.
table covered_by(version: Version, stronger: Str) -> Str {
  :original               | "reinstall" => "restart clean reconnect wait"
  :original or :tightened | "restart"   => "reconnect wait"
  :original               | "clean"     => "wait"
  :tightened              | "clean"     => "restart reconnect wait"
  _                       | _           => ""
}

fn add_covered(edit names: Set<Text>, version: Version) {
  for stronger in names.keys() {
    for weaker in covered_by(version, stronger).words() { names.add(weaker) }
  }
}

data Case {
  symptom: Text,
  is_exploring: Bool,
  // When the subject was last left alone, to be watched or to wait.
  left_at: Moment,
  // The times of its symptoms, recoveries and accepted finishes.
  reports: List<Moment> = [],
  healthy_since: Moment? = none,
  running: Order? = none,
  // The symptom at each time that the advice has been to wait, since the last trial began.
  told_to_wait: List<Text> = [],
  // The symptom and the remedy that are due to be credited or blamed.
  on_trial: (Text, Text)? = none,
  // The watch of the last order.
  watch: Duration = 0s,
  // What the failure of the remedy on trial would rule out.
  at_stake: Set<Text> = Set(),
  ruled_out: Set<Text> = Set(),
  ordered_at: Moment = Moment.epoch(),
  // For each of the subject's groups, since when it has been both a member and under that order.
  exposed_since: Map<Text, Moment> = Map(),
  // The remedy on trial is to be neither credited nor blamed.
  is_spoiled: Bool = false,
}

fn Case.has_remedy_under_way(self) -> Bool {
  @running is not none or @on_trial is not none and @healthy_since is none
}

fn Case.pause(edit self) {
  if @has_remedy_under_way() { @is_spoiled = true }
  if @healthy_since is none { @ruled_out.add("wait") }
}

fn Case.put_on_trial(edit self, remedy: Str, version: Version) {
  symptom = if remedy == "wait" { @told_to_wait.first() else @symptom } else { @symptom }
  @on_trial = (symptom, remedy)
  @told_to_wait.clear()
  @is_spoiled = false
  @at_stake = Set()
  @at_stake.add(remedy)
  add_covered(edit @at_stake, version)
}

data Auditor {
  version: Version = :original,
  policy: Policy = Version.original.policy(),
  cases: Map<Text, Case> = Map(),
  incident_counts: Map<Text, Int> = Map(),
  orders: List<Order> = [],
  cures: List<(Text, Text)> = [],
  failures: List<(Text, Text)> = [],
  model: Model = Model {},
  // The trials that ended with neither a cure nor a failure.
  spoiled: Int = 0,
  spoiled_by_restores: Int = 0,
  watches_cut_short: Int = 0,
  stale_symptoms: Int = 0,
  refusals: List<Refusal> = [],
}

fn Auditor.ill(self) -> List<Text> {
  @cases.keys().filter(subject => @cases[subject].healthy_since is none)
}

fn Auditor.pause(self, subject: Str, now: Moment) -> Advice? {
  @model.pause(subject, @policy.grace, now)
}

// Runs for each call about a subject.
fn Auditor.see_time(edit self, subject: Str, now: Moment) {
  case = @cases.get(subject) else return
  if @pause(subject, now) is none { return }
  if case.has_remedy_under_way() and @pause(subject, case.ordered_at) is none { return }
  @cases[subject].pause()
}

// Runs after every call, so an outage reaches all its members at once.
fn Auditor.check_outages(edit self, repairs: Ladder) {
  @model.see_counts(@ill())
  expect repairs.outages() == @model.outages(@ill())
  for subject, edit case in @cases {
    if @model.is_in_outage(subject) { case.pause() }
  }
}

fn Auditor.close_if_cured(edit self, subject: Str, now: Moment) {
  case = @cases.get(subject) else return
  if case.running is none
      and case.healthy_since is some(since)
      and now - since >= @policy.probation {
    if case.on_trial is some(trial) {
      if case.is_spoiled { @spoiled += 1 } else { @cures.push(trial) }
    }

    @cases.swap_remove(subject)
  }
}

fn Auditor.blame(edit self, subject: Str) {
  edit case = @cases[subject]
  trial = case.on_trial.take() else return
  if case.is_spoiled {
    @spoiled += 1
  } else {
    case.ruled_out.add_all(case.at_stake)
    @failures.push(trial)
  }
}

fn Auditor.is_stale(self, subject: Str, now: Moment) -> Bool {
  case = @cases.get(subject) else return false
  case.running is none
    and case.healthy_since is some(since)
    and since - @policy.probation < now < since
}

fn Auditor.see_symptom(edit self, subject: Str, symptom: Str, now: Moment) {
  @close_if_cured(subject, now)
  if not @cases.has(subject) {
    @incident_counts.increment(symptom)
    is_exploring = @incident_counts[symptom] % 4 == 0
    @cases[subject] = Case { symptom, is_exploring, left_at: now }
  }

  @see_time(subject, now)
  was_healthy = @cases[subject].healthy_since.take() is not none
  @model.see_symptom(subject, @ill(), now)
  is_paused = @pause(subject, now) is not none
  edit case = @cases[subject]
  case.symptom = symptom
  case.reports.push(now)
  if is_paused { case.ruled_out.add("wait") }
  if was_healthy and case.running is none {
    if is_paused { case.is_spoiled = true }
    case.left_at = now
    @blame(subject)
  }
}

fn Auditor.see_recovery(edit self, subject: Str, now: Moment) {
  @close_if_cured(subject, now)
  @see_time(subject, now)
  edit case = @cases.get(subject) else return
  case.reports.push(now)
  if case.healthy_since is none { case.healthy_since = case.reports.max() }
  if case.on_trial is none and not case.ruled_out.has("wait") {
    case.put_on_trial("wait", @version)
  }
}

fn Auditor.see_finish(edit self, subject: Str, now: Moment) {
  @see_time(subject, now)
  edit case = @cases[subject]
  case.running = none
  case.left_at = now
  case.reports.push(now)
  if case.healthy_since is not none { case.healthy_since = case.reports.max() }
}

fn Auditor.blame_if_overdue(edit self, subject: Str, now: Moment) {
  edit case = @cases.get(subject) else return
  if case.running is not none or case.healthy_since is not none { return }
  if case.on_trial is not none {
    if now - case.left_at < case.watch { return }
    case.left_at = now
  } else if now - case.left_at >= @policy.wait and not case.ruled_out.has("wait") {
    case.put_on_trial("wait", @version)
  }

  @blame(subject)
}

fn Auditor.see_restore(edit self, version: Version) {
  @version = version
  @policy = version.policy()
  for _, edit case in @cases {
    add_covered(edit case.ruled_out, version)
    add_covered(edit case.at_stake, version)
    was_in_pause = case.exposed_since.any((name, since) => {
      @model.groups[name].last_end is some(end) and since < end + @policy.grace
    })

    if was_in_pause and case.has_remedy_under_way() and not case.is_spoiled {
      case.pause()
      @spoiled_by_restores += 1
    }
  }
}

fn Auditor.remedy(self, name: Str) -> Remedy {
  @policy.remedies.first_where(remedy => remedy.name == name) else panic("{name} isn't a remedy")
}

// Returns why a remedy can't be started, if it can't.
fn Auditor.hold(self, name: Str, now: Moment) -> Hold? {
  remedy = @remedy(name)
  starts = @orders.filter(order => order.remedy == name).map(order => order.started_at).sorted()
  ends = remedy.rate_limits
    .filter(limit => starts.count(start => now - start < limit.per) >= limit.starts)
    .map(limit => starts[starts.size - limit.starts] + limit.per)
  if ends.max() is some(until) { return :rate_limited(until) }
  running = @cases.count((_, case) => case.running?.remedy == name)
  if remedy.max_at_once is some(most) and running >= most { :at_capacity } else { none }
}

// Returns the remedy that's due: the first of the plan, or the cheapest if the case is exploring.
fn Auditor.best_remedy(self, case: Case, repairs: Ladder) -> Text? {
  by_cost = ["wait"] + @policy.remedies.sorted_by(remedy => remedy.cost).map(remedy => remedy.name)
  if case.is_exploring {
    return by_cost.first_where(name => not case.ruled_out.has(name))
  }

  repairs.plan(case.symptom, by_cost.filter(name => case.ruled_out.has(name))).steps.first()?.remedy
}

fn Auditor.check_advice(edit self, repairs: Ladder, subject: Str, advice: Advice, now: Moment) {
  @close_if_cured(subject, now)
  @see_time(subject, now)
  @blame_if_overdue(subject, now)
  case = copy @cases.get(subject) else {
    expect advice == :healthy
    return
  }

  if case.running is some(order) {
    expect advice == :in_progress(order)
  } else if case.healthy_since is some(since) {
    expect advice == :probation(until: since + @policy.probation)
  } else if case.on_trial is some((_, remedy)) {
    expect advice == :watch(remedy, until: case.left_at + case.watch)
  } else if @pause(subject, now) is some(paused) and @best_remedy(case, repairs) is not none {
    expect advice == paused
  } else {
    expect proposed_remedy(advice) == @best_remedy(case, repairs)
    @check_proposal(subject, case, advice, now)
  }
}

fn proposed_remedy(advice: Advice) -> Text? {
  match advice {
    :start(order) => order.remedy
    :held(remedy, _) | :watch(remedy, _) => remedy
    else => none
  }
}

fn Auditor.check_proposal(edit self, subject: Str, case: Case, advice: Advice, now: Moment) {
  match advice {
    :start(order) => @check_order(subject, case, order, now)
    :held(remedy, hold) => expect not case.ruled_out.has(remedy) and @hold(remedy, now) == hold
    :exhausted => expect case.ruled_out.has("wait")
      and @policy.remedies.all(remedy => case.ruled_out.has(remedy.name))
    else => {
      expect advice == :watch(remedy: "wait", until: case.left_at + @policy.wait)
        and not case.ruled_out.has("wait")
      @cases[subject].told_to_wait.push(case.symptom)
    }
  }
}

fn Auditor.check_order(edit self, subject: Str, case: Case, order: Order, now: Moment) {
  expect not case.ruled_out.has(order.remedy) and @hold(order.remedy, now) is none
  expect order == Order {
    ..order,
    subject,
    symptom: case.symptom,
    watch: @remedy(order.remedy).watch,
    started_at: now,
  }

  expect @orders.all(earlier => earlier.id != order.id)
  @orders.push(order)
  @cases[subject].running = order
  @cases[subject].watch = order.watch
  @cases[subject].ordered_at = now
  groups = @model.groups.keys().filter(name => @model.groups[name].members.has(subject))
  @cases[subject].exposed_since = Map.of(groups, name => (name, now))
  @cases[subject].put_on_trial(order.remedy, @version)
}

// Returns why an order by hand can't be given, if it can't.
fn Auditor.refusal(self, subject: Str, name: Str, now: Moment) -> Refusal? {
  if name == "wait" { return :wait }
  if @policy.remedies.all(remedy => remedy.name != name) { return :unknown_remedy }
  if not @ill().has(subject) { return :not_ill }
  if @cases[subject].running is not none { return :still_in_progress }
  if @cases[subject].ruled_out.has(name) { return :ruled_out }
  if @pause(subject, now) is some(:paused(group, until)) { return :paused(group, until) }
  :held(try @hold(name, now))
}

fn Auditor.order_by_hand(edit self, edit repairs: Ladder, subject: Str, remedy: Str, now: Moment) {
  saved = repairs.save()
  order = repairs.order_by_hand(subject, remedy, now) catch reason {
    expect @refusal(subject, remedy, now) == reason and repairs.save() == saved
    @refusals.push(reason)
    return
  }

  expect @refusal(subject, remedy, now) is none and order.remedy == remedy
  case = copy @cases[subject]
  if case.on_trial is not none { @watches_cut_short += 1 }

  // The new trial takes the place of any other, which is neither credited nor blamed.
  @check_order(subject, case, order, now)
}

type Subject = a | b | c
type RemedyName = wait | reconnect | clean | restart | reinstall
type Symptom = slow | down
type Minutes = Int where 0 <= it <= 3

type Call =
  | symptom(Subject, Symptom)
  | recovery(Subject)
  | next(Subject)
  | by_hand(Subject, RemedyName)
  | finish(Subject)
  | forget(Subject)
  | poll
  | restore(Version)
  | group(GroupName, GroupCall)

type GroupName = rack | web
type Threshold = Int where 1 <= it <= 3
type GroupCall = join(Subject) | leave(Subject) | threshold(Threshold?) | declare | end

fn Auditor.call_group(edit self, edit repairs: Ladder, name: Str, call: GroupCall, now: Moment) {
  match call {
    :join(subject) => {
      repairs.join_group(subject.name, name, now)
      is_new = @model.group(name).members.add(subject.name)
      if is_new and edit @cases.get(subject.name) is some(case) {
        case.exposed_since[name] = max(now, case.ordered_at)
      }

      @see_time(subject.name, now)
    }
    :leave(subject) => {
      repairs.leave_group(subject.name, name, now)
      @see_time(subject.name, now)
      @model.group(name).members.swap_remove(subject.name)
      if edit @cases.get(subject.name) is some(case) { case.exposed_since.swap_remove(name) }
    }
    :threshold(some(1)) => expect repairs.set_threshold(name, 1) fails BadThreshold {}
    :threshold(threshold) => {
      repairs.set_threshold(name, threshold)
      @model.group(name).threshold = threshold
    }
    :declare => {
      repairs.declare_outage(name, now)
      @model.group(name).declare(now)
    }
    :end => {
      repairs.end_outage(name, now)
      ill = @ill()
      @model.group(name).end(ill, now)
    }
  }
}

// Each call is dated some minutes after the one before it, or earlier if that's negative.
fn audit(calls: [(Int, Call)]) -> Auditor {
  var repairs = Ladder.new(Version.original.policy()), auditor = Auditor {}, now = Moment.epoch()
  for (delay, call) in calls {
    now += delay * 1m
    match call {
      :symptom(subject, symptom) if auditor.is_stale(subject.name, now) => {
        saved = repairs.save()
        repairs.report_symptom(subject.name, symptom.name, now)
        expect repairs.save() == saved
        auditor.stale_symptoms += 1
      }
      :symptom(subject, symptom) => {
        repairs.report_symptom(subject.name, symptom.name, now)
        auditor.see_symptom(subject.name, symptom.name, now)
      }
      :recovery(subject) => {
        repairs.report_recovery(subject.name, now)
        auditor.see_recovery(subject.name, now)
      }
      :next(subject) => {
        advice = repairs.next(subject.name, now)
        auditor.model.see_question(subject.name, auditor.ill(), now)
        auditor.check_advice(repairs, subject.name, advice, now)
      }
      :by_hand(subject, remedy) =>
        auditor.order_by_hand(edit repairs, subject.name, remedy.name, now)
      :finish(subject) => if auditor.cases.get(subject.name)?.running?.id is some(id) {
        repairs.finish(subject.name, id, now)
        auditor.see_finish(subject.name, now)
      } else {
        expect repairs.finish(subject.name, 1, now) fails :not_in_progress
      }
      :forget(subject) => if auditor.cases.get(subject.name)?.running is none {
        repairs.forget(subject.name)
        auditor.cases.swap_remove(subject.name)
      } else {
        expect repairs.forget(subject.name) fails :still_in_progress
      }
      :restore(version) => {
        saved = repairs.save()
        repairs = Ladder.restore(version.policy(), saved)
        if version == auditor.version { expect repairs.save() == saved }
        auditor.see_restore(version)
      }
      :poll => {
        advice = repairs.poll(now)
        expect advice.map(each => each.0).sorted() == auditor.cases.keys().sorted()
        auditor.model.see_question(none, auditor.ill(), now)
        for (subject, each) in advice { auditor.check_advice(repairs, subject, each, now) }
      }
      :group(group, change) => auditor.call_group(edit repairs, group.name, change, now)
    }

    auditor.check_outages(repairs)
    for symptom in Symptom.all {
      for remedy in ["wait", "reconnect", "clean", "restart", "reinstall"] {
        expect repairs.tally(symptom.name, remedy) == Tally {
          cures: auditor.cures.count(trial => trial.0 == symptom.name and trial.1 == remedy),
          failures: auditor.failures.count(trial => trial.0 == symptom.name and trial.1 == remedy),
        }
      }
    }
  }

  auditor
}

test "every answer follows the rules" (calls: List<(Minutes, Call)>) {
  _ = audit(calls.map(((delay, call)) => (Int(delay), call)))
}

type Jump = Int where -9 <= it <= 9

test "every answer follows the rules, with times in any order" (calls: List<(Jump, Call)>) {
  _ = audit(calls.map(((jump, call)) => (Int(jump), call)))
}

// Generated lists are seldom long enough for the ladder to learn anything.
test "the rules hold over a long run in which every remedy both cures and fails" {
  var rng = random.new(each(1, 2, 3))
  is_changing = each(false, true)
  is_in_order = each(true, false)
  calls = List.filled_by(3000, _ => {
    subject = Subject.all[rng.below(3)]
    call: Call = match rng.below(10) {
      0 => :symptom(subject, Symptom.all[rng.below(2)])
      1 => :recovery(subject)
      2..=3 => :next(subject)
      4..=6 => :finish(subject)
      7..=8 => :poll
      _ if not is_changing => :restore(:original)
      else => if rng.below(10) == 0 {
        :forget(subject)
      } else {
        :restore(Version.all[rng.below(4)])
      }
    }

    (if is_in_order { Int(rng.below(3)) } else { rng.below(9) - 3 }, call)
  })

  auditor = audit(calls)
  expect Set.of(auditor.cures.map(trial => trial.1)).size == 5
  expect Set.of(auditor.failures.map(trial => trial.1)).size == 5
}

test "the rules hold over a long run in which outages come and go" {
  var rng = random.new(each(1, 2, 3))
  is_changing = each(false, true)
  is_in_order = each(true, false)
  calls = List.filled_by(3000, _ => {
    subject = Subject.all[rng.below(3)]
    group = GroupName.all[rng.below(2)]
    call: Call = match rng.below(40) {
      0..=4 => :symptom(subject, Symptom.all[rng.below(2)])
      5..=9 => :recovery(subject)
      10..=14 => :next(subject)
      15..=21 => :finish(subject)
      22..=24 => :poll
      25 => :forget(subject)
      26 => :restore(if is_changing { Version.all[rng.below(4)] } else { :original })
      27..=29 => :group(group, :join(subject))
      30..=31 => :group(group, :leave(subject))
      32..=33 => :group(group, :threshold(Threshold.of(rng.below(4))))
      34 => :group(group, :declare)
      else => :group(group, :end)
    }

    (if is_in_order { Int(rng.below(3)) } else { rng.below(9) - 3 }, call)
  })

  auditor = audit(calls)
  expect auditor.cures.size >= 10 and auditor.failures.size >= 10 and auditor.spoiled >= 10
}

test "the rules hold over a long run with orders by hand" {
  var rng = random.new(each(1, 2, 3))
  is_in_order = each(true, false)
  calls = List.filled_by(3000, _ => {
    subject = Subject.all[rng.below(3)]
    group = GroupName.all[rng.below(2)]
    call: Call = match rng.below(50) {
      0..=5 => :symptom(subject, Symptom.all[rng.below(2)])
      6..=9 => :recovery(subject)
      10..=12 => :next(subject)
      13..=24 => :by_hand(subject, RemedyName.all[rng.below(5)])
      25..=34 => :finish(subject)
      35..=36 => :poll
      37 => :forget(subject)
      38..=39 => :restore(Version.all[rng.below(4)])
      40 => :group(group, :join(subject))
      41..=42 => :group(group, :leave(subject))
      43 => :group(group, :threshold(Threshold.of(rng.below(4))))
      44 => :group(group, :declare)
      else => :group(group, :end)
    }

    (if is_in_order { Int(rng.below(3)) } else { rng.below(9) - 3 }, call)
  })

  auditor = audit(calls)
  expect auditor.cures.size >= 10
    and auditor.failures.size >= 10
    and auditor.watches_cut_short >= 10
  for reason in [Refusal.unknown_remedy, :wait, :not_ill, :still_in_progress, :ruled_out] {
    expect auditor.refusals.has(reason)
  }

  expect auditor.refusals.any(reason => reason is :paused(_, _))
  expect auditor.refusals.any(reason => reason is :held(_))
}

test "the rules hold over a long run of reports that are out of order" {
  var rng = random.new(each(1, 2, 3))
  calls = List.filled_by(3000, _ => {
    subject = Subject.all[rng.below(3)]
    call: Call = match rng.below(40) {
      0..=11 => :symptom(subject, Symptom.all[rng.below(2)])
      12..=23 => :recovery(subject)
      24..=27 => :next(subject)
      28..=33 => :finish(subject)
      34 => :restore(Version.all[rng.below(4)])
      35 => :group(:rack, :join(subject))
      36 => :group(:rack, :leave(subject))
      37 => :group(:rack, :threshold(Threshold.of(rng.below(4))))
      else => :poll
    }

    (rng.below(12) - 5, call)
  })

  auditor = audit(calls)
  expect auditor.stale_symptoms >= 10 and auditor.cures.size >= 10 and auditor.failures.size >= 10
}

test "the rules hold over a long run of short outages and changing graces" {
  var rng = random.new(each(1, 2, 3))
  is_in_order = each(true, false)
  calls = List.filled_by(3000, _ => {
    subject = Subject.all[rng.below(3)]
    group = GroupName.all[rng.below(2)]
    steps: List<Call> = match rng.below(30) {
      0..=3 => [:symptom(subject, :down)]
      4..=5 => [:recovery(subject)]
      6..=11 => [:next(subject)]
      12..=15 => [:finish(subject)]
      16 => [:forget(subject)]
      17..=22 => [:restore(Version.all[rng.below(4)])]
      23..=25 => [:group(group, :join(subject))]
      26..=27 => [:group(group, :leave(subject))]
      else => [:group(group, :declare), :group(group, :end)]
    }

    steps.map(call => (if is_in_order { Int(rng.below(2)) } else { rng.below(6) - 2 }, call))
  })

  auditor = audit(calls.flat_map(steps => steps))
  expect auditor.spoiled_by_restores >= 5 and auditor.failures.size >= 10
}
