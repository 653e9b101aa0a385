// Audits generated calls for several subjects at once. The auditor is in audit/.

import ladder { Refusal }
import random

import ./audit/driver { Call, GroupName, RemedyName, Subject, Symptom, Threshold, audit }
import ./audit/policies { Version }

type Minutes = Int where 0 <= it <= 3

test "every answer follows the rules" (calls: List<(Minutes, Call)>) {
  _ = audit(calls.map(((delay, call)) => (Int(delay), call)))
}

type Jump = Int where -9 <= it <= 9

test "every answer follows the rules, with times in any order" (calls: List<(Jump, Call)>) {
  _ = audit(calls.map(((jump, call)) => (Int(jump), call)))
}

// Generated lists are seldom long enough for the ladder to learn anything.
test "the rules hold over a long run in which every remedy both cures and fails" {
  var rng = random.new(each(1, 2, 3))
  is_changing = each(false, true)
  is_in_order = each(true, false)
  calls = List.filled_by(3000, _ => {
    subject = Subject.all[rng.below(3)]
    call: Call = match rng.below(10) {
      0 => :symptom(subject, Symptom.all[rng.below(2)])
      1 => :recovery(subject)
      2..=3 => :next(subject)
      4..=6 => :finish(subject)
      7..=8 => :poll
      _ if not is_changing => :restore(:original)
      else => if rng.below(10) == 0 {
        :forget(subject)
      } else {
        :restore(Version.all[rng.below(4)])
      }
    }

    (if is_in_order { Int(rng.below(3)) } else { rng.below(9) - 3 }, call)
  })

  auditor = audit(calls)
  expect Set.of(auditor.cures.map(trial => trial.1)).size == 5
  expect Set.of(auditor.failures.map(trial => trial.1)).size == 5
}

test "the rules hold over a long run in which outages come and go" {
  var rng = random.new(each(1, 2, 3))
  is_changing = each(false, true)
  is_in_order = each(true, false)
  calls = List.filled_by(3000, _ => {
    subject = Subject.all[rng.below(3)]
    group = GroupName.all[rng.below(2)]
    call: Call = match rng.below(40) {
      0..=4 => :symptom(subject, Symptom.all[rng.below(2)])
      5..=9 => :recovery(subject)
      10..=14 => :next(subject)
      15..=21 => :finish(subject)
      22..=24 => :poll
      25 => :forget(subject)
      26 => :restore(if is_changing { Version.all[rng.below(4)] } else { :original })
      27..=29 => :group(group, :join(subject))
      30..=31 => :group(group, :leave(subject))
      32..=33 => :group(group, :threshold(Threshold.of(rng.below(4))))
      34 => :group(group, :declare)
      else => :group(group, :end)
    }

    (if is_in_order { Int(rng.below(3)) } else { rng.below(9) - 3 }, call)
  })

  auditor = audit(calls)
  expect auditor.cures.size >= 10 and auditor.failures.size >= 10 and auditor.spoiled >= 10
}

test "the rules hold over a long run with orders by hand" {
  var rng = random.new(each(1, 2, 3))
  is_in_order = each(true, false)
  calls = List.filled_by(3000, _ => {
    subject = Subject.all[rng.below(3)]
    group = GroupName.all[rng.below(2)]
    call: Call = match rng.below(50) {
      0..=5 => :symptom(subject, Symptom.all[rng.below(2)])
      6..=9 => :recovery(subject)
      10..=12 => :next(subject)
      13..=24 => :by_hand(subject, RemedyName.all[rng.below(5)])
      25..=34 => :finish(subject)
      35..=36 => :poll
      37 => :forget(subject)
      38..=39 => :restore(Version.all[rng.below(4)])
      40 => :group(group, :join(subject))
      41..=42 => :group(group, :leave(subject))
      43 => :group(group, :threshold(Threshold.of(rng.below(4))))
      44 => :group(group, :declare)
      else => :group(group, :end)
    }

    (if is_in_order { Int(rng.below(3)) } else { rng.below(9) - 3 }, call)
  })

  auditor = audit(calls)
  expect auditor.cures.size >= 10
    and auditor.failures.size >= 10
    and auditor.watches_cut_short >= 10
  for reason in [Refusal.unknown_remedy, :wait, :not_ill, :still_in_progress, :ruled_out] {
    expect auditor.refusals.has(reason)
  }

  expect auditor.refusals.any(reason => reason is :paused(_, _))
  expect auditor.refusals.any(reason => reason is :held(_))
}

test "the rules hold over a long run of reports that are out of order" {
  var rng = random.new(each(1, 2, 3))
  calls = List.filled_by(3000, _ => {
    subject = Subject.all[rng.below(3)]
    call: Call = match rng.below(40) {
      0..=11 => :symptom(subject, Symptom.all[rng.below(2)])
      12..=23 => :recovery(subject)
      24..=27 => :next(subject)
      28..=33 => :finish(subject)
      34 => :restore(Version.all[rng.below(4)])
      35 => :group(:rack, :join(subject))
      36 => :group(:rack, :leave(subject))
      37 => :group(:rack, :threshold(Threshold.of(rng.below(4))))
      else => :poll
    }

    (rng.below(12) - 5, call)
  })

  auditor = audit(calls)
  expect auditor.stale_symptoms >= 10 and auditor.cures.size >= 10 and auditor.failures.size >= 10
}

test "the rules hold over a long run of short outages and changing graces" {
  var rng = random.new(each(1, 2, 3))
  is_in_order = each(true, false)
  calls = List.filled_by(3000, _ => {
    subject = Subject.all[rng.below(3)]
    group = GroupName.all[rng.below(2)]
    steps: List<Call> = match rng.below(30) {
      0..=3 => [:symptom(subject, :down)]
      4..=5 => [:recovery(subject)]
      6..=11 => [:next(subject)]
      12..=15 => [:finish(subject)]
      16 => [:forget(subject)]
      17..=22 => [:restore(Version.all[rng.below(4)])]
      23..=25 => [:group(group, :join(subject))]
      26..=27 => [:group(group, :leave(subject))]
      else => [:group(group, :declare), :group(group, :end)]
    }

    steps.map(call => (if is_in_order { Int(rng.below(2)) } else { rng.below(6) - 2 }, call))
  })

  auditor = audit(calls.flat_map(steps => steps))
  expect auditor.spoiled_by_restores >= 5 and auditor.failures.size >= 10
}
