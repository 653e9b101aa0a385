// A symptom from shortly before a probation began is old news, and not a relapse.

import ladder { Tally }

import ./helpers { at, restarted }

test "a stale symptom changes nothing" {
  var repairs = restarted()
  repairs.report_recovery("a", at(4m))
  saved = repairs.save()
  repairs.report_symptom("a", "down", at(1m))
  repairs.report_symptom("a", "slow", at(4m - 1s))
  expect repairs.next("a", at(5m)) == :probation(until: at(34m)) and repairs.save() == saved
  expect repairs.next("a", at(34m)) == :healthy
  expect repairs.tally("down", "restart") == Tally { cures: 1 }
}

test "a stale symptom begins no outage" {
  var repairs = restarted()
  repairs.set_threshold("rack", 2)
  for subject in ["a", "b"] { repairs.join_group(subject, "rack", at(3m)) }
  repairs.report_recovery("a", at(4m))
  repairs.report_symptom("b", "down", at(4m))
  repairs.report_symptom("a", "down", at(1m))
  repairs.report_symptom("a", "slow", at(4m - 1s))
  expect repairs.outages().is_empty()
}

test "a symptom is stale until it's a whole probation old" {
  var repairs = restarted()
  repairs.report_recovery("a", at(35m))
  repairs.report_symptom("a", "down", at(5m + 1us))
  expect repairs.next("a", at(11m)) == :probation(until: at(65m))
}

test "any other symptom during probation is a relapse" {
  var repairs = restarted()
  (first, repeated, symptom_at) = each((4m, 4m, 4m), (4m, 10m, 7m), (35m, 35m, 5m))
  for time in Set.of([first, repeated]) { repairs.report_recovery("a", at(time)) }
  repairs.report_symptom("a", "down", at(symptom_at))
  expect repairs.next("a", at(11m)) is :start(order) and order.remedy == "reinstall"
  expect repairs.tally("down", "restart") == Tally { failures: 1 }
}
