// Drives a ladder with generated calls for several subjects at once, while an auditor checks each
// answer against the rules. The auditor knows only the calls, their answers, and what `plan` shows.

import ladder { Advice, Ladder, Order, Policy, RateLimit, Remedy, Tally }
import random

const probation = 6m

fn fleet_policy() -> Policy {
  Policy {
    probation,
    wait: 2m,
    half_life: 3,
    explore_every: 4,
    remedies: [
      Remedy { name: "reconnect", cost: 1.0, watch: 1m, max_at_once: 2 },
      Remedy {
        name: "clean",
        cost: 2.0,
        watch: 2m,
        rate_limits: [RateLimit { starts: 2, per: 40m }],
      },
      Remedy { name: "restart", cost: 3.0, watch: 3m, covers: ["reconnect"], max_at_once: 1 },
      Remedy { name: "reinstall", cost: 12.0, watch: 4m, covers: ["restart", "clean"] },
    ],
  }
}

// Worked out by hand from the policy.
table covers(stronger: Str, weaker: Str) -> Bool {
  "reinstall" | _                     => true
  "restart"   | "reconnect" or "wait" => true
  "clean"     | "wait"                => true
  _           | _                     => stronger == weaker
}

data Case {
  symptom: Text,
  is_exploring: Bool,
  // When the subject was last left alone, to be watched or to wait.
  left_at: Moment,
  healthy_since: Moment? = none,
  running: Order? = none,
  // The symptom and the remedy that are due to be credited or blamed.
  on_trial: (Text, Text)? = none,
  failed: List<Text> = [],
}

fn Case.has_ruled_out(self, remedy: Str) -> Bool { @failed.any(failure => covers(failure, remedy)) }

data Auditor {
  cases: Map<Text, Case> = Map(),
  incident_counts: Map<Text, Int> = Map(),
  orders: List<Order> = [],
  cures: List<(Text, Text)> = [],
  failures: List<(Text, Text)> = [],
}

fn Auditor.close_if_cured(edit self, subject: Str, now: Moment) {
  case = @cases.get(subject) else return
  if case.running is none and case.healthy_since is some(since) and now - since >= probation {
    if case.on_trial is some(trial) { @cures.push(trial) }
    @cases.swap_remove(subject)
  }
}

fn Auditor.blame(edit self, subject: Str) {
  trial = @cases[subject].on_trial.take() else return
  @cases[subject].failed.push(trial.1)
  @failures.push(trial)
}

fn Auditor.see_symptom(edit self, subject: Str, symptom: Str, now: Moment) {
  @close_if_cured(subject, now)
  if not @cases.has(subject) {
    @incident_counts.increment(symptom)
    is_exploring = @incident_counts[symptom] % 4 == 0
    @cases[subject] = Case { symptom, is_exploring, left_at: now }
  }

  edit case = @cases[subject]
  case.symptom = symptom
  if case.healthy_since.take() is not none and case.running is none {
    case.left_at = now
    @blame(subject)
  }
}

fn Auditor.see_recovery(edit self, subject: Str, now: Moment) {
  @close_if_cured(subject, now)
  edit case = @cases.get(subject) else return
  if case.healthy_since is none { case.healthy_since = now }
  if case.on_trial is none and not case.has_ruled_out("wait") {
    case.on_trial = (case.symptom, "wait")
  }
}

fn Auditor.see_finish(edit self, subject: Str, now: Moment) {
  edit case = @cases[subject]
  case.running = none
  case.left_at = now
  if case.healthy_since is not none { case.healthy_since = now }
}

fn Auditor.blame_if_overdue(edit self, subject: Str, now: Moment) {
  edit case = @cases.get(subject) else return
  if case.running is not none or case.healthy_since is not none { return }
  if case.on_trial is some((_, remedy)) {
    if now - case.left_at < watch_of(remedy) { return }
    case.left_at = now
  } else if now - case.left_at >= 2m and not case.has_ruled_out("wait") {
    case.on_trial = (case.symptom, "wait")
  }

  @blame(subject)
}

fn watch_of(name: Str) -> Duration {
  fleet_policy().remedies.first_where(remedy => remedy.name == name)?.watch else 2m
}

fn Auditor.has_room(self, remedy: Str, now: Moment) -> Bool {
  running = @cases.count((_, case) => case.running?.remedy == remedy)
  match remedy {
    "reconnect" => running < 2
    "restart" => running < 1
    "clean" => @orders.count(order => order.remedy == remedy and now - order.started_at < 40m) < 2
    else => true
  }
}

// Returns the remedy that's due: the first of the plan, or the cheapest if the case is exploring.
fn Case.best_remedy(self, repairs: Ladder) -> Text? {
  if not @is_exploring { return repairs.plan(@symptom, @failed).steps.first()?.remedy }
  if not @has_ruled_out("wait") { return "wait" }
  fleet_policy().remedies
    .filter(remedy => not @has_ruled_out(remedy.name))
    .min_by(remedy => remedy.cost)?.name
}

fn Auditor.check_advice(edit self, repairs: Ladder, subject: Str, advice: Advice, now: Moment) {
  @close_if_cured(subject, now)
  @blame_if_overdue(subject, now)
  case = copy @cases.get(subject) else {
    expect advice == :healthy
    return
  }

  if case.running is some(order) {
    expect advice == :in_progress(order)
  } else if case.healthy_since is some(since) {
    expect advice == :probation(until: since + probation)
  } else if case.on_trial is some((_, remedy)) {
    expect advice == :watch(remedy, until: case.left_at + watch_of(remedy))
  } else {
    expect proposed_remedy(advice) == case.best_remedy(repairs)
    @check_proposal(subject, case, advice, now)
  }
}

fn proposed_remedy(advice: Advice) -> Text? {
  match advice {
    :start(order) => order.remedy
    :held(remedy, _) | :watch(remedy, _) => remedy
    else => none
  }
}

fn Auditor.check_proposal(edit self, subject: Str, case: Case, advice: Advice, now: Moment) {
  match advice {
    :start(order) => {
      expect not case.has_ruled_out(order.remedy) and @has_room(order.remedy, now)
      expect order == Order {
        ..order,
        subject,
        symptom: case.symptom,
        watch: watch_of(order.remedy),
        started_at: now,
      }

      expect @orders.all(earlier => earlier.id != order.id)
      @orders.push(order)
      @cases[subject].running = order
      @cases[subject].on_trial = (order.symptom, order.remedy)
    }
    :held(remedy, _) => expect not case.has_ruled_out(remedy) and not @has_room(remedy, now)
    :exhausted => expect case.failed.has("reinstall")
    else => expect advice == :watch(remedy: "wait", until: case.left_at + 2m)
      and not case.has_ruled_out("wait")
  }
}

type Subject = a | b | c
type Symptom = slow | down
type Minutes = Int where 0 <= it <= 3

type Call =
  | symptom(Subject, Symptom)
  | recovery(Subject)
  | next(Subject)
  | finish(Subject)
  | poll
  | reload

fn audit(calls: [(Minutes, Call)]) -> Auditor {
  var repairs = Ladder.new(fleet_policy()), auditor = Auditor {}, now = Moment.epoch()
  for (delay, call) in calls {
    now += delay * 1m
    match call {
      :symptom(subject, symptom) => {
        repairs.report_symptom(subject.name, symptom.name, now)
        auditor.see_symptom(subject.name, symptom.name, now)
      }
      :recovery(subject) => {
        repairs.report_recovery(subject.name, now)
        auditor.see_recovery(subject.name, now)
      }
      :next(subject) => {
        advice = repairs.next(subject.name, now)
        auditor.check_advice(repairs, subject.name, advice, now)
      }
      :finish(subject) => if auditor.cases.get(subject.name)?.running?.id is some(id) {
        repairs.finish(subject.name, id, now)
        auditor.see_finish(subject.name, now)
      } else {
        expect repairs.finish(subject.name, 1, now) fails :not_in_progress
      }
      :reload => repairs = Ladder.restore(fleet_policy(), repairs.save())
      :poll => {
        advice = repairs.poll(now)
        expect advice.map(each => each.0).sorted() == auditor.cases.keys().sorted()
        for (subject, each) in advice { auditor.check_advice(repairs, subject, each, now) }
      }
    }

    for symptom in Symptom.all {
      for remedy in ["wait", "reconnect", "clean", "restart", "reinstall"] {
        expect repairs.tally(symptom.name, remedy) == Tally {
          cures: auditor.cures.count(trial => trial.0 == symptom.name and trial.1 == remedy),
          failures: auditor.failures.count(trial => trial.0 == symptom.name and trial.1 == remedy),
        }
      }
    }
  }

  auditor
}

test "every answer follows the rules" (calls: List<(Minutes, Call)>) { _ = audit(calls) }

// Generated lists are seldom long enough for the ladder to learn anything.
test "the rules hold over a long run in which every remedy both cures and fails" {
  var rng = random.new(each(1, 2, 3))
  calls = List.filled_by(3000, _ => {
    subject = Subject.all[rng.below(3)]
    call: Call = match rng.below(10) {
      0 => :symptom(subject, Symptom.all[rng.below(2)])
      1 => :recovery(subject)
      2..=3 => :next(subject)
      4..=6 => :finish(subject)
      7..=8 => :poll
      else => :reload
    }

    (Minutes(rng.below(3)), call)
  })

  auditor = audit(calls)
  expect Set.of(auditor.cures.map(trial => trial.1)).size == 5
  expect Set.of(auditor.failures.map(trial => trial.1)).size == 5
}
