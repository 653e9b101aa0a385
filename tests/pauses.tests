// What a pause does to waits, remedies and probations, even one that a longer grace brings back.

import ladder { Ladder, Policy, Tally }

import ./helpers {
  apply_by_hand, at, fall_ill, finish_orders, have_outage, one_remedy, paused, per_hour,
  poll_advice, poll_orders, prompt_policy, rack, recover, restarting_in_rack, treat, usual_policy,
}

test "waiting is neither credited nor blamed for a subject that's ill during a pause" {
  var repairs = rack(prompt_policy(wait: 2m))
  repairs.declare_outage("rack", at(0s))
  fall_ill(edit repairs, "a b z", 1m)
  expect poll_advice(edit repairs, 10m) is [a, b, :start(order)]
    and order.remedy == "restart"
    and a == paused("rack")
    and b == paused("rack")
  repairs.end_outage("rack", at(3h))
  recover(edit repairs, "a", 3h + 2m)
  expect poll_advice(edit repairs, 3h + 4m)[1] == paused("rack", until: 3h + 5m)
  expect poll_advice(edit repairs, 3h + 5m)[1] is :start(order) and order.remedy == "restart"
  expect poll_advice(edit repairs, 3h + 32m)[0] == :healthy
  expect repairs.tally("down", "wait") == Tally { failures: 1 }
}

test "a spoiled remedy gets its watch, rules nothing out and counts toward its limits" {
  is_limited = each(false, true)
  var policy = prompt_policy()
  if is_limited { policy.remedies[1].rate_limits = [per_hour(1)] }

  var repairs = rack(policy)
  fall_ill(edit repairs, "a", 0s)
  expect poll_orders(edit repairs, 0s) == ["restart"]
  finish_orders(edit repairs, "a", 0s)
  expect poll_orders(edit repairs, 5m) == ["reinstall"]
  repairs.declare_outage("rack", at(10m))
  expect poll_advice(edit repairs, 12m) is [:in_progress(order)] and order.remedy == "reinstall"
  repairs.end_outage("rack", at(15m))
  finish_orders(edit repairs, "a", 40m)
  expect poll_advice(edit repairs, 45m) == [:watch(remedy: "reinstall", until: at(50m))]
  if is_limited {
    expect poll_advice(edit repairs, 50m)
      == [:held(remedy: "reinstall", hold: :rate_limited(until: at(65m)))]
  } else {
    expect poll_orders(edit repairs, 50m) == ["reinstall"]
  }

  expect repairs.tally("down", "restart") == Tally { failures: 1 }
  expect repairs.tally("down", "reinstall") == Tally {}
}

test "an earlier probation goes on, and a symptom fails it only outside the pause" {
  var repairs = rack()
  fall_ill(edit repairs, "a b c", 0s)
  expect poll_orders(edit repairs, 0s) == ["restart", "restart", "restart"]
  finish_orders(edit repairs, "a b c", 1m)
  recover(edit repairs, "a b c", 2m)
  have_outage(edit repairs, "rack", 10m, 15m)
  fall_ill(edit repairs, "a", 19m)
  fall_ill(edit repairs, "b", 20m)
  expect poll_advice(edit repairs, 20m) is [:start(a), :start(b), :probation(until)]
    and a.remedy == "restart"
    and b.remedy == "reinstall"
    and until == at(32m)
  expect poll_advice(edit repairs, 32m)[2] == :healthy
  expect repairs.tally("down", "restart") == Tally { cures: 1, failures: 1 }
}

test "a pause spoils a remedy even if no call about its subject falls inside it" {
  var repairs = restarting_in_rack(Policy { ..prompt_policy(), grace: 0s })
  is_watched = each(false, true)
  if is_watched { finish_orders(edit repairs, "a", 1m) }
  match each("declared", "left", "joined", "restored") {
    "declared" => have_outage(edit repairs, "rack", 2m, 2m)
    "left" => {
      have_outage(edit repairs, "rack", 2m, 2m)
      repairs.leave_group("a", "rack", at(3m))
    }
    "joined" => {
      repairs.declare_outage("web", at(0s))
      repairs.join_group("a", "web", at(2m))
      repairs.leave_group("a", "web", at(2m))
    }
    else => {
      have_outage(edit repairs, "rack", 2m, 2m)
      repairs = Ladder.restore(prompt_policy(), repairs.save())
    }
  }

  if not is_watched { finish_orders(edit repairs, "a", 10m) }
  outcome = each("cure", "relapse", "no change")
  if outcome != "no change" { recover(edit repairs, "a", 11m) }
  if outcome == "relapse" { fall_ill(edit repairs, "a", 12m) }
  if outcome == "cure" {
    expect poll_advice(edit repairs, 40m) == [:probation(until: at(41m))]
      and poll_advice(edit repairs, 41m) == [:healthy]
  } else {
    expect poll_orders(edit repairs, 41m) == ["restart"]
  }

  expect repairs.tally("down", "restart") == Tally {}
}

test "an outage from before a subject joined, or before its order, spoils nothing" {
  var repairs = restarting_in_rack()
  have_outage(edit repairs, "web", 1m, 2m)
  repairs.join_group("a", "web", at(7m))
  repairs.join_group("z", "web", at(7m))
  fall_ill(edit repairs, "z", 6m)
  expect poll_orders(edit repairs, 7m) == ["restart"]
  finish_orders(edit repairs, "a z", 8m)

  // This one arrives late, and is dated inside the pause.
  fall_ill(edit repairs, "z", 3m)
  expect poll_orders(edit repairs, 13m) == ["reinstall", "reinstall"]
}

test "a remedy that's ordered again after a pause counts" {
  var repairs = restarting_in_rack()
  have_outage(edit repairs, "rack", 1m, 2m)
  finish_orders(edit repairs, "a", 2m)
  expect poll_orders(edit repairs, 7m) == ["restart"]
  finish_orders(edit repairs, "a", 7m)
  expect poll_orders(edit repairs, 12m) == ["reinstall"]
  expect repairs.tally("down", "restart") == Tally { failures: 1 }
}

test "a paused subject that has nothing left is still exhausted" {
  var repairs = restarting_in_rack(one_remedy("restart"))
  finish_orders(edit repairs, "a", 0s)
  expect poll_advice(edit repairs, 5m) == [:exhausted]
  repairs.declare_outage("rack", at(6m))
  expect poll_advice(edit repairs, 6m) == [:exhausted]
}

test "the relapse that begins an outage is inside the pause" {
  var repairs = restarting_in_rack()
  repairs.set_threshold("rack", 2)
  finish_orders(edit repairs, "a", 1m)
  recover(edit repairs, "a", 2m)
  fall_ill(edit repairs, "b a", 3m)
  expect repairs.tally("down", "restart") == Tally {}
}

test "a switch that takes 300 machines down causes no order, and teaches nothing" {
  policy = prompt_policy(wait: 2m)
  var repairs = Ladder.new(policy)
  machines = List.filled_by(300, number => "machine-{number}")
  for machine in machines { repairs.join_group(machine, "switch", at(0s)) }
  repairs.set_threshold("switch", 10)
  for minute in 0..=240 {
    if minute == 0 { fall_ill(edit repairs, machines.join(" "), 0s) }
    if minute == 180 { recover(edit repairs, machines.join(" "), 3h) }
    expect poll_orders(edit repairs, minute * 1m).is_empty()
  }

  expect machines.all(machine => repairs.next(machine, at(4h)) == :healthy)
  for remedy in ["wait", "restart", "reinstall"] {
    expect repairs.tally("down", remedy) == Tally {}
  }

  expect repairs.plan("down") == Ladder.new(policy).plan("down")
}

// Subject a is in g, which has an outage from 0:00 to 0:01. If it's down, that's from 0:00.
fn after_outage(is_down: Bool = true) -> Ladder {
  var repairs = Ladder.new(usual_policy())
  if is_down { fall_ill(edit repairs, "a", 0s) }
  repairs.join_group("a", "g", at(0s))
  have_outage(edit repairs, "g", 0s, 1m)
  repairs
}

fn Ladder.with_grace(self, grace: Duration) -> Ladder {
  Ladder.restore(Policy { ..usual_policy(), grace }, @save())
}

test "a pause that's brought back spoils a remedy, whether or not a call falls inside it" {
  var repairs = after_outage()
  expect treat(edit repairs, "a", 6m) == "restart"
  repairs = repairs.with_grace(9m)
  if each(true, false) { _ = repairs.poll(at(8m)) }
  expect treat(edit repairs, "a", 11m) == "restart" and repairs.tally("down", "restart") == Tally {}
}

test "a remedy that was ordered as that pause ended is blamed" {
  var repairs = after_outage()
  expect treat(edit repairs, "a", 10m) == "restart"
  repairs = repairs.with_grace(9m)
  expect treat(edit repairs, "a", 15m) == "reinstall"
  expect repairs.tally("down", "restart") == Tally { failures: 1 }
}

test "an outcome from before the restore stands" {
  var repairs = after_outage()
  expect treat(edit repairs, "a", 6m) == "restart"
  is_cure = each(true, false)
  repairs.report_recovery("a", at(7m))
  if not is_cure { repairs.report_symptom("a", "down", at(8m)) }
  repairs = repairs.with_grace(9m)
  expect (repairs.next("a", at(37m)) == :healthy) == is_cure
  expect repairs.tally("down", "restart")
    == Tally { cures: Int(is_cure), failures: Int(not is_cure) }
}

// Subject b is down at 0:06, and is restarted by hand.
fn Ladder.restart_b(edit self) {
  @report_symptom("b", "slow", at(6m))
  apply_by_hand(edit self, "b", "restart", 6m, 6m)
}

test "it's the first joining of the group that has to be inside the pause" {
  var repairs = after_outage()
  repairs.restart_b()
  (joined, failures) = each((10m - 1us, 0), (10m, 1))
  for time in [joined, 11m] { repairs.join_group("b", "g", at(time)) }
  repairs = repairs.with_grace(9m)
  _ = repairs.poll(at(11m))
  expect repairs.tally("slow", "restart") == Tally { failures }
}

test "the pause rules out waiting too, and neither a shorter grace nor leaving undoes it" {
  var repairs = after_outage()
  repairs.join_group("b", "g", at(0s))
  repairs.restart_b()
  repairs = repairs.with_grace(9m).with_grace(5m)
  repairs.leave_group("b", "g", at(11m))
  expect treat(edit repairs, "b", 11m) == "restart"
  expect repairs.tally("slow", each("wait", "restart")) == Tally {}
}

test "a pause that's brought back rules out a wait only if a call falls inside it" {
  is_polled = each(false, true)
  var repairs = after_outage(is_down: false)
  fall_ill(edit repairs, "a", 7m)
  expect repairs.next("a", at(7m)) == :watch(remedy: "wait", until: at(9m))
  repairs = repairs.with_grace(9m)
  if is_polled {
    expect poll_advice(edit repairs, 8m) == [paused("g", until: 10m)]
  }

  expect treat(edit repairs, "a", 11m) == "restart"
  expect repairs.tally("down", "wait") == Tally { failures: Int(not is_polled) }
}

test "a pause that's brought back doesn't reach a subject that has left the group" {
  var repairs = after_outage(is_down: false)
  fall_ill(edit repairs, "a", 2m)
  expect treat(edit repairs, "a", 6m) == "restart"
  repairs.leave_group("a", "g", at(7m))
  repairs = repairs.with_grace(9m)
  expect treat(edit repairs, "a", 11m) == "reinstall"
  expect repairs.tally("down", "restart") == Tally { failures: 1 }
}
