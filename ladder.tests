// An incident's way through the calls. Other topics are in tests/, and saves in saving.tests.

import ./tests/helpers { at, finish_orders, limited_policy, next_order, report_and_treat }

test "an incident climbs from waiting to the last remedy, and then has nothing left" {
  var repairs = Ladder.new(limited_policy(wait: 2m))
  expect repairs.next("a", at(0s)) == :healthy
  repairs.report_symptom("a", "slow", at(0s))
  expect repairs.next("a", at(1m)) == :watch(remedy: "wait", until: at(2m))
  expect report_and_treat(edit repairs, "a", "slow", 2m) == "restart"
  expect repairs.next("a", at(6m)) == :watch(remedy: "restart", until: at(7m))
  expect report_and_treat(edit repairs, "a", "slow", 7m) == "reinstall"
  expect repairs.next("a", at(27m)) == :exhausted and repairs.next("a", at(100h)) == :exhausted
  expect repairs.tally("slow", each("wait", "restart", "reinstall")) == Tally { failures: 1 }
}

test "a remedy stays in progress until it's finished, whatever is reported" {
  var repairs = Ladder.new(limited_policy())
  repairs.report_symptom("a", "slow", at(0s))
  order = next_order(edit repairs, "a", 0s)
  expect order.remedy == "restart" and order.watch == 5m
  repairs.report_recovery("a", at(1m))
  expect repairs.next("a", at(9h)) == :in_progress(order)
  repairs.report_symptom("a", "down", at(10h))
  expect repairs.next("a", at(20h)) == :in_progress(order)
  expect repairs.forget("a") fails :still_in_progress
  expect repairs.tally("slow", "restart") == Tally {}
}

test "a repeated finish doesn't end a later order" {
  var repairs = Ladder.new(limited_policy())
  expect repairs.finish("a", 1, at(0s)) fails :not_in_progress
  repairs.report_symptom("a", "slow", at(0s))
  first = next_order(edit repairs, "a", 0s)
  repairs.finish("a", first.id, at(0s))
  expect repairs.finish("a", first.id, at(0s)) fails :not_in_progress
  second = next_order(edit repairs, "a", 5m)
  expect repairs.finish("a", first.id, at(5m)) fails :not_in_progress
  expect repairs.in_progress("a") == second
}

test "a forgotten incident is neither credited nor continued" {
  var repairs = Ladder.new(limited_policy())
  _ = report_and_treat(edit repairs, "a", "slow", 0s)
  repairs.report_recovery("a", at(1m))
  repairs.forget("a")
  expect report_and_treat(edit repairs, "a", "slow", 1h) == "restart"
    and repairs.tally("slow", "restart") == Tally {}
}

test "a poll credits a cure, and mentions the subject one last time" {
  var repairs = Ladder.new(limited_policy())
  _ = report_and_treat(edit repairs, "a", "slow", 0s)
  repairs.report_recovery("a", at(1m))
  expect repairs.poll(at(31m)) is [("a", :healthy)]
  expect repairs.poll(at(31m)).is_empty() and repairs.tally("slow", "restart") == Tally { cures: 1 }
}

test "advice can be logged" {
  held: Advice = :held(remedy: "restart", hold: :rate_limited(until: at(1h)))
  expect "{held}" == "restart is held until 1970-01-01T01:00:00.000Z"
}

test "the advice reads as plain text at each step of an incident" {
  var repairs = Ladder.new(Policy { remedies: [Remedy { name: "restart", cost: 10.0 }] })
  repairs.report_symptom("a", "down", at(0s))
  expect "{repairs.next("a", at(0s))}" == "watching wait until 1970-01-01T00:02:00.000Z"
  expect "{repairs.next("a", at(2m))}" == "start restart"
  expect "{repairs.next("a", at(2m))}" == "restart is in progress"
  finish_orders(edit repairs, "a", 3m)
  expect "{repairs.next("a", at(8m))}" == "nothing is left to try"
  repairs.report_recovery("a", at(9m))
  expect "{repairs.next("a", at(9m))}" == "on probation until 1970-01-01T00:39:00.000Z"
  expect "{repairs.next("a", at(39m))}" == "healthy"
}
