import ./tests/helpers { at, limited_policy, next_order, report_and_treat }

test "an incident climbs from waiting to the last remedy, and then has nothing left" {
  var repairs = Ladder.new(limited_policy(wait: 2m))
  expect repairs.next("a", at(0s)) == :healthy
  repairs.report_symptom("a", "slow", at(0s))
  expect repairs.next("a", at(1m)) == :watch(remedy: "wait", until: at(2m))
  expect report_and_treat(edit repairs, "a", "slow", 2m) == "restart"
  expect repairs.next("a", at(6m)) == :watch(remedy: "restart", until: at(7m))
  expect report_and_treat(edit repairs, "a", "slow", 7m) == "reinstall"
  expect repairs.next("a", at(27m)) == :exhausted and repairs.next("a", at(100h)) == :exhausted
  expect repairs.tally("slow", each("wait", "restart", "reinstall")) == Tally { failures: 1 }
}

test "a remedy stays in progress until it's finished, whatever is reported" {
  var repairs = Ladder.new(limited_policy())
  repairs.report_symptom("a", "slow", at(0s))
  order = next_order(edit repairs, "a", 0s)
  expect order.remedy == "restart" and order.watch == 5m
  repairs.report_recovery("a", at(1m))
  expect repairs.next("a", at(9h)) == :in_progress(order)
  repairs.report_symptom("a", "down", at(10h))
  expect repairs.next("a", at(20h)) == :in_progress(order)
  expect repairs.forget("a") fails :still_in_progress
  expect repairs.tally("slow", "restart") == Tally {}
}

test "a repeated finish doesn't end a later order" {
  var repairs = Ladder.new(limited_policy())
  expect repairs.finish("a", 1, at(0s)) fails :not_in_progress
  repairs.report_symptom("a", "slow", at(0s))
  first = next_order(edit repairs, "a", 0s)
  repairs.finish("a", first.id, at(0s))
  expect repairs.finish("a", first.id, at(0s)) fails :not_in_progress
  second = next_order(edit repairs, "a", 5m)
  expect repairs.finish("a", first.id, at(5m)) fails :not_in_progress
  expect repairs.in_progress("a") == second
}

test "a cure is credited when its probation passes, and the next incident starts afresh" {
  var repairs = Ladder.new(limited_policy())
  _ = report_and_treat(edit repairs, "a", "slow", 0s)
  repairs.report_recovery("a", at(1m))
  expect repairs.next("a", at(31m - 1us)) == :probation(until: at(31m))
  expect repairs.tally("slow", "restart") == Tally {}
  expect report_and_treat(edit repairs, "a", "slow", 31m) == "restart"
  expect repairs.tally("slow", "restart") == Tally { cures: 1 }
}

test "a cure moves the chances once, when its probation passes, whichever call notices" {
  call = each("symptom", "recovery", "next", "poll")
  var repairs = Ladder.new(limited_policy())
  _ = report_and_treat(edit repairs, "a", "slow", 0s)
  repairs.report_recovery("a", at(1m))
  _ = repairs.poll(at(31m - 1us))
  expect repairs.plan("slow", ["wait"]).steps[0].chance == 0.5
  for _ in 0..2 {
    match call {
      "symptom" => repairs.report_symptom("a", "down", at(31m))
      "recovery" => repairs.report_recovery("a", at(31m))
      "next" => _ = repairs.next("a", at(31m))
      else => _ = repairs.poll(at(31m))
    }

    // An effect starts with one cure and one failure.
    expect (repairs.plan("slow", ["wait"]).steps[0].chance - 2.0 / 3.0).abs() < 0.001
  }
}

test "any symptom during probation is a relapse, which fails the remedy" {
  var repairs = Ladder.new(limited_policy())
  _ = report_and_treat(edit repairs, "a", "slow", 0s)
  repairs.report_recovery("a", at(1m))
  expect report_and_treat(edit repairs, "a", each("slow", "down"), 31m - 1us) == "reinstall"
  expect repairs.tally("slow", "restart") == Tally { failures: 1 }
}

test "a subject that recovers by itself is credited to waiting" {
  var repairs = Ladder.new(limited_policy(wait: 2m))
  repairs.report_symptom("a", "slow", at(0s))
  repairs.report_recovery("a", at(1m))
  repairs.report_recovery("a", at(31m))
  expect repairs.tally("slow", waiting) == Tally { cures: 1 }
}

test "a wait of no length is learned to be useless, though it's never asked for" {
  var repairs = Ladder.new(limited_policy())
  _ = report_and_treat(edit repairs, "a", "slow", 0s)
  _ = repairs.poll(at(30m))
  expect repairs.plan("slow").steps[0] is Step { remedy: "wait", chance, .. } and chance < 0.4
}

test "a recovery after everything has failed is credited to nothing" {
  var repairs = Ladder.new(limited_policy())
  _ = report_and_treat(edit repairs, "a", "slow", 0s)
  _ = report_and_treat(edit repairs, "a", "slow", 5m)
  expect repairs.next("a", at(25m)) == :exhausted
  repairs.report_recovery("a", at(1h))
  expect repairs.next("a", at(2h)) == :healthy
  expect repairs.tally("slow", each("wait", "restart", "reinstall")).cures == 0
}

test "a forgotten incident is neither credited nor continued" {
  var repairs = Ladder.new(limited_policy())
  _ = report_and_treat(edit repairs, "a", "slow", 0s)
  repairs.report_recovery("a", at(1m))
  repairs.forget("a")
  expect report_and_treat(edit repairs, "a", "slow", 1h) == "restart"
    and repairs.tally("slow", "restart") == Tally {}
}

// For "slow", every restart has ended in a relapse.
fn ladder_that_skips_restarts() -> Ladder {
  var repairs = Ladder.new(limited_policy())
  for day in 0..20 {
    now = day * 48h
    if report_and_treat(edit repairs, "a", "slow", now) == "restart" {
      repairs.report_recovery("a", at(now + 1m))
      expect report_and_treat(edit repairs, "a", "slow", now + 2m) == "reinstall"
    }

    repairs.report_recovery("a", at(now + 3m))
  }

  repairs
}

test "a remedy that keeps relapsing is skipped for that symptom, and isn't a fallback" {
  var repairs = ladder_that_skips_restarts()
  expect repairs.plan("slow", ["wait"]).steps.map(step => step.remedy) == ["reinstall"]
  expect report_and_treat(edit repairs, "b", "down", 1000h) == "restart"
  expect report_and_treat(edit repairs, "a", "slow", 1000h) == "reinstall"
  expect repairs.next("a", at(1001h)) == :exhausted
}

test "a poll chooses each subject's remedy for its own symptom" {
  var repairs = ladder_that_skips_restarts()
  for symptom in each(["slow", "down"], ["down", "slow"]) {
    repairs.report_symptom("{symptom} machine", symptom, at(1000h))
  }

  _ = repairs.poll(at(1000h))
  expect repairs.in_progress("slow machine")?.remedy == "reinstall"
  expect repairs.in_progress("down machine")?.remedy == "restart"
}

test "every so often, an incident tries a remedy that the plan leaves out" {
  var repairs = Ladder.new(Policy {
    wait: 0s,
    explore_every: 3,
    remedies: [
      Remedy { name: "restart", cost: 10.0, covers: ["reconnect"] },
      Remedy { name: "reconnect", cost: 9.0 },
    ],
  })

  expect report_and_treat(edit repairs, "other", "down", 0s) == "restart"
  for number in 1..=6 { repairs.report_symptom("{number}", "slow", at(number * 1s)) }
  started = repairs.poll(at(1m))
    .filter_map(((_, advice)) => if advice is :start(order) { some(order.remedy) } else { none })
  expect started == ["restart", "restart", "reconnect", "restart", "restart", "reconnect"]
}

test "a poll credits a cure, and mentions the subject one last time" {
  var repairs = Ladder.new(limited_policy())
  _ = report_and_treat(edit repairs, "a", "slow", 0s)
  repairs.report_recovery("a", at(1m))
  expect repairs.poll(at(31m)) is [("a", :healthy)]
  expect repairs.poll(at(31m)).is_empty() and repairs.tally("slow", "restart") == Tally { cures: 1 }
}

test "advice can be logged" {
  held: Advice = :held(remedy: "restart", hold: :rate_limited(until: at(1h)))
  expect "{held}" == "restart is held until 1970-01-01T01:00:00.000Z"
}

expect Ladder.new(limited_policy()).plan("slow", ["typo"]) fails :unknown_remedy("typo")
