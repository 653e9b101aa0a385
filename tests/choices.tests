// Which remedy a subject is given, by the plan or to explore.

import ladder { Ladder, Policy, Remedy }

import ./helpers { apply_by_hand, at, limited_policy, report_and_treat, treat }

// For "slow", every restart has ended in a relapse.
fn ladder_that_skips_restarts() -> Ladder {
  var repairs = Ladder.new(limited_policy())
  for day in 0..20 {
    now = day * 48h
    if report_and_treat(edit repairs, "a", "slow", now) == "restart" {
      repairs.report_recovery("a", at(now + 1m))
      expect report_and_treat(edit repairs, "a", "slow", now + 2m) == "reinstall"
    }

    repairs.report_recovery("a", at(now + 3m))
  }

  repairs
}

test "a remedy that keeps relapsing is skipped for that symptom, and isn't a fallback" {
  var repairs = ladder_that_skips_restarts()
  expect repairs.plan("slow", ["wait"]).steps.map(step => step.remedy) == ["reinstall"]
  expect report_and_treat(edit repairs, "b", "down", 1000h) == "restart"
  expect report_and_treat(edit repairs, "a", "slow", 1000h) == "reinstall"
  expect repairs.next("a", at(1001h)) == :exhausted
}

test "a poll chooses each subject's remedy for its own symptom" {
  var repairs = ladder_that_skips_restarts()
  for symptom in each(["slow", "down"], ["down", "slow"]) {
    repairs.report_symptom("{symptom} machine", symptom, at(1000h))
  }

  _ = repairs.poll(at(1000h))
  expect repairs.in_progress("slow machine")?.remedy == "reinstall"
  expect repairs.in_progress("down machine")?.remedy == "restart"
}

test "every so often, an incident tries a remedy that the plan leaves out" {
  var repairs = Ladder.new(Policy {
    wait: 0s,
    explore_every: 3,
    remedies: [
      Remedy { name: "restart", cost: 10.0, covers: ["reconnect"] },
      Remedy { name: "reconnect", cost: 9.0 },
    ],
  })

  expect report_and_treat(edit repairs, "other", "down", 0s) == "restart"
  for number in 1..=6 { repairs.report_symptom("{number}", "slow", at(number * 1s)) }
  started = repairs.poll(at(1m))
    .filter_map(((_, advice)) => if advice is :start(order) { some(order.remedy) } else { none })
  expect started == ["restart", "restart", "reconnect", "restart", "restart", "reconnect"]
}

test "an incident goes on exploring after an order by hand fails" {
  (explore_every, remedy) = each((some(1), "soak"), (none, "reseat"))
  var repairs = Ladder.new(Policy {
    explore_every,
    remedies: [
      Remedy { name: "soak", cost: 10.0, watch: 10h },
      Remedy { name: "reseat", cost: 11.0 },
      Remedy { name: "new disk", cost: 500.0 },
    ],
  })

  repairs.report_symptom("a", "down", at(0s))
  apply_by_hand(edit repairs, "a", "new disk", 0s, 0s)
  expect treat(edit repairs, "a", 5m) == remedy
}

test "a tie goes to the remedy that's listed first" {
  (first, second) = each(("x", "y"), ("y", "x"))
  remedies = [first, second].map(name => Remedy { name, cost: 10.0 })
  var repairs = Ladder.new(Policy { remedies })
  expect repairs.plan("down").steps.map(step => step.remedy) == ["wait", first, second]
  repairs.report_symptom("a", "down", at(0s))
  expect treat(edit repairs, "a", 2m) == first
}

expect Ladder.new(limited_policy()).plan("slow", ["typo"]) fails :unknown_remedy("typo")
