// When a wait is credited or blamed, and under which symptom.

import ladder { Ladder, Policy, Step, Tally, waiting }

import ./fleet { every_eleventh, fall_ill_in_turn }
import ./helpers { apply_by_hand, at, limited_policy, report_and_treat, treat, usual_policy }

test "a subject that recovers by itself is credited to waiting" {
  var repairs = Ladder.new(limited_policy(wait: 2m))
  repairs.report_symptom("a", "slow", at(0s))
  repairs.report_recovery("a", at(1m))
  repairs.report_recovery("a", at(31m))
  expect repairs.tally("slow", waiting) == Tally { cures: 1 }
}

test "a wait of no length is learned to be useless, though it's never asked for" {
  var repairs = Ladder.new(limited_policy())
  _ = report_and_treat(edit repairs, "a", "slow", 0s)
  _ = repairs.poll(at(30m))
  expect repairs.plan("slow").steps[0] is Step { remedy: "wait", chance, .. } and chance < 0.4
}

// Subject a is told to wait while it's down, and then it's slow.
fn slow_while_waiting() -> Ladder {
  var repairs = Ladder.new(usual_policy())
  for minute, symptom in ["down", "slow"] {
    repairs.report_symptom("a", symptom, at(minute * 1m))
    expect repairs.next("a", at(minute * 1m)) == :watch(remedy: "wait", until: at(2m))
  }

  Ladder.restore(usual_policy(), repairs.save())
}

// The plan for "slow" is a new ladder's.
fn Ladder.knows_nothing_of_slow(self) -> Bool {
  @tally("slow", "wait") == Tally {} and @plan("slow") == Ladder.new(usual_policy()).plan("slow")
}

test "a wait is blamed under the symptom that it was first for, and the order is for the latest" {
  var repairs = slow_while_waiting()
  expect repairs.next("a", at(2m)) is :start(order)
    and order.remedy == "restart"
    and order.symptom == "slow"
  _ = repairs.poll(at(32m))
  expect repairs.tally("down", "wait") == Tally { failures: 1 } and repairs.knows_nothing_of_slow()
  expect repairs.plan("down").steps[0] is Step { remedy: "wait", chance, .. } and chance < 0.4
}

test "a wait is credited under the symptom that it was first for" {
  var repairs = slow_while_waiting()
  repairs.report_recovery("a", at(2m))
  expect repairs.next("a", at(32m)) == :healthy
  expect repairs.tally("down", "wait") == Tally { cures: 1 } and repairs.knows_nothing_of_slow()
  expect repairs.plan("down").steps[0] is Step { remedy: "wait", chance, .. } and chance > 0.6
}

test "a wait that wasn't asked for goes by the latest symptom" {
  var repairs = Ladder.new(usual_policy())
  repairs.report_symptom("a", "down", at(0s))
  repairs.report_symptom("a", "slow", at(1m))
  expect repairs.next("a", at(2m)) is :start(_)
  expect repairs.tally("slow", "wait") == Tally { failures: 1 }
  expect repairs.tally("down", "wait") == Tally {}
}

test "a wait that follows a remedy is a new one, for the latest symptom" {
  var repairs = Ladder.new(Policy { ..usual_policy(), wait: 6m })
  repairs.report_symptom("a", "down", at(0s))
  expect repairs.next("a", at(0s)) == :watch(remedy: "wait", until: at(6m))
  apply_by_hand(edit repairs, "a", "restart", 1m, 1m)
  repairs.report_symptom("a", "slow", at(2m))
  expect repairs.next("a", at(6m)) == :watch(remedy: "wait", until: at(12m))
  expect treat(edit repairs, "a", 12m) == "reinstall"
  expect repairs.tally("slow", "wait") == Tally { failures: 1 }
  expect repairs.tally("down", "wait") == Tally {}
  expect repairs.tally("down", "restart") == Tally { failures: 1 }
}

test "machines that get better by way of another symptom are left to" {
  var repairs = Ladder.new(usual_policy())
  faults = every_eleventh(1100, :cured_by(["restart"]), others: :passing(["down", "slow"]))
  ordered = fall_ill_in_turn(edit repairs, faults, 0s)
  expect ordered.size == 100 and not ordered.has("reinstall")
  expect repairs.tally("down", "wait") == Tally { cures: 1000, failures: 100 }
  expect repairs.knows_nothing_of_slow()
}
