// Audits generated calls for several subjects at once. The auditor is in audit/.

import ladder { Refusal }

import ./audit/driver { Call, audit }
import ./audit/mix { Mix }
import ./audit/policies { Version }

type Minutes = Int where 0 <= it <= 3

test "every answer follows the rules" (calls: List<(Minutes, Call)>) {
  _ = audit(calls.map(((delay, call)) => (Int(delay), call)))
}

type Jump = Int where -9 <= it <= 9

test "every answer follows the rules, with times in any order" (calls: List<(Jump, Call)>) {
  _ = audit(calls.map(((jump, call)) => (Int(jump), call)))
}

// The delays of a run, in minutes.
const in_order = (0, 2)
const out_of_order = (-3, 5)

// Generated lists are seldom long enough for the ladder to learn anything, so the rest are long
// runs. Each also checks that it reached the cases that it's for.
test "the rules hold over a long run in which every remedy both cures and fails" {
  is_changing = each(false, true)
  mix = Mix {
    weights: [
      (:symptom, 1),
      (:recovery, 1),
      (:next, 2),
      (:finish, 3),
      (:poll, 2),
      (if is_changing { :mostly_restore } else { :restore }, 1),
    ],
    delays: each(in_order, out_of_order),
    groups: [:rack],
    versions: if is_changing { Version.all } else { [:original] },
  }

  auditor = audit(mix.draw(seed: each(1, 2, 3)))
  expect Set.of(auditor.cures.map(trial => trial.1)).size == 5
  expect Set.of(auditor.failures.map(trial => trial.1)).size == 5
}

test "the rules hold over a long run in which outages come and go" {
  is_changing = each(false, true)
  mix = Mix {
    weights: [
      (:symptom, 5),
      (:recovery, 5),
      (:next, 5),
      (:finish, 7),
      (:poll, 3),
      (:forget, 1),
      (:restore, 1),
      (:join, 3),
      (:leave, 2),
      (:threshold, 2),
      (:declare, 1),
      (:end, 5),
    ],
    delays: each(in_order, out_of_order),
    versions: if is_changing { Version.all } else { [:original] },
  }

  auditor = audit(mix.draw(seed: each(1, 2, 3)))
  expect auditor.cures.size >= 10 and auditor.failures.size >= 10 and auditor.spoiled >= 10
}

test "the rules hold over a long run with orders by hand" {
  mix = Mix {
    weights: [
      (:symptom, 6),
      (:recovery, 4),
      (:next, 3),
      (:by_hand, 12),
      (:finish, 10),
      (:poll, 2),
      (:forget, 1),
      (:restore, 2),
      (:join, 1),
      (:leave, 2),
      (:threshold, 1),
      (:declare, 1),
      (:end, 5),
    ],
    delays: each(in_order, out_of_order),
  }

  auditor = audit(mix.draw(seed: each(1, 2, 3)))
  expect auditor.cures.size >= 10
    and auditor.failures.size >= 10
    and auditor.watches_cut_short >= 10
  for reason in [Refusal.unknown_remedy, :wait, :not_ill, :still_in_progress, :ruled_out] {
    expect auditor.refusals.has(reason)
  }

  expect auditor.refusals.any(reason => reason is :paused(_, _))
  expect auditor.refusals.any(reason => reason is :held(_))
}

test "the rules hold over a long run of reports that are out of order" {
  mix = Mix {
    weights: [
      (:symptom, 12),
      (:recovery, 12),
      (:next, 4),
      (:finish, 6),
      (:restore, 1),
      (:join, 1),
      (:leave, 1),
      (:threshold, 1),
      (:poll, 2),
    ],
    delays: (-5, 6),
    groups: [:rack],
  }

  auditor = audit(mix.draw(seed: each(1, 2, 3)))
  expect auditor.stale_symptoms >= 10 and auditor.cures.size >= 10 and auditor.failures.size >= 10
}

test "the rules hold over a long run of short outages and changing graces" {
  mix = Mix {
    weights: [
      (:symptom, 4),
      (:recovery, 2),
      (:next, 6),
      (:finish, 4),
      (:forget, 1),
      (:restore, 6),
      (:join, 3),
      (:leave, 2),
      (:short_outage, 2),
    ],
    delays: each((0, 1), (-2, 3)),
    symptoms: [:down],
  }

  auditor = audit(mix.draw(seed: each(1, 2, 3)))
  expect auditor.spoiled_by_restores >= 5 and auditor.failures.size >= 10
}
