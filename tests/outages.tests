// Groups, their outages, and what a pause does to advice and to learning.

import ladder { Advice, BadThreshold, Ladder, Outage, Policy, Tally }

import ./helpers {
  at, fall_ill, finish_orders, have_outage, one_remedy, per_hour, poll_advice, poll_orders,
  prompt_policy, rack, recover, restarting_in_rack,
}

fn paused(group: Str, until: Duration? = none) -> Advice {
  :paused(group, until: until.map(time => at(time)))
}

test "the advice names the group whose pause ends last" {
  var repairs = rack()
  repairs.join_group("a", "web", at(0s))
  for group in ["web", "rack"] { repairs.declare_outage(group, at(0s)) }
  fall_ill(edit repairs, "a", 1m)
  expect poll_advice(edit repairs, 1m) == [paused("rack")]
  repairs.end_outage("rack", at(10m))
  expect poll_advice(edit repairs, 11m) == [paused("web")]
  repairs.end_outage("web", at(12m))
  expect poll_advice(edit repairs, 13m) == [paused("web", until: 17m)]
  repairs.leave_group("a", "web", at(13m))
  expect poll_advice(edit repairs, 14m) == [paused("rack", until: 15m)]
  expect poll_orders(edit repairs, 15m) == ["restart"]
}

test "pauses that end together go to the first by name" {
  var repairs = Ladder.new(prompt_policy())
  for group in each(["rack", "web"], ["web", "rack"]) {
    repairs.join_group("a", group, at(0s))
    have_outage(edit repairs, group, 0s, 1m)
  }

  fall_ill(edit repairs, "a", 2m)
  expect poll_advice(edit repairs, 2m) == [paused("rack", until: 6m)]
}

test "joining and leaving take effect at once, and can be repeated" {
  var repairs = rack()
  repairs.declare_outage("web", at(0s))
  fall_ill(edit repairs, "a", 0s)
  for _ in 0..2 { repairs.join_group("a", "web", at(0s)) }
  expect poll_advice(edit repairs, 0s) == [paused("web")]
  for _ in 0..each(1, 2) { repairs.leave_group("a", "web", at(0s)) }
  expect poll_orders(edit repairs, 0s) == ["restart"]
}

test "membership outlasts a forgotten incident" {
  var repairs = rack()
  fall_ill(edit repairs, "a", 0s)
  repairs.forget("a")
  repairs.declare_outage("rack", at(1m))
  fall_ill(edit repairs, "a", 2m)
  expect poll_advice(edit repairs, 2m) == [paused("rack")]
}

test "repeating a declaration, or ending an outage that isn't there, changes nothing" {
  var repairs = rack()
  have_outage(edit repairs, "web", 0s, 1m)
  repairs.declare_outage("rack", at(0s))
  saved = repairs.save()
  repairs.declare_outage("rack", at(2m))
  for group in ["web", "unknown"] { repairs.end_outage(group, at(2m)) }
  expect repairs.save() == saved
}

test "a pause survives a restore, and lasts for the new policy's grace" {
  var repairs = rack()
  have_outage(edit repairs, "rack", 0s, 10m)
  fall_ill(edit repairs, "a", 10m)
  grace = each(1m, 5m, 1h)
  repairs = Ladder.restore(Policy { ..prompt_policy(), grace }, repairs.save())
  expect poll_advice(edit repairs, 10m + grace - 1us) == [paused("rack", until: 10m + grace)]
  expect poll_orders(edit repairs, 10m + grace) == ["restart"]
}

test "an outage that was ended in the future is put right by another" {
  var repairs = rack()
  have_outage(edit repairs, "rack", 0s, 1000h)
  fall_ill(edit repairs, "a", 1h)
  expect poll_advice(edit repairs, 1h) == [paused("rack", until: 1000h + 5m)]
  have_outage(edit repairs, "rack", 1h, 1h)
  expect poll_orders(edit repairs, 65m) == ["restart"]
}

test "waiting is neither credited nor blamed for a subject that's ill during a pause" {
  var repairs = rack(prompt_policy(wait: 2m))
  repairs.declare_outage("rack", at(0s))
  fall_ill(edit repairs, "a b z", 1m)
  expect poll_advice(edit repairs, 10m) is [a, b, :start(order)]
    and order.remedy == "restart"
    and a == paused("rack")
    and b == paused("rack")
  repairs.end_outage("rack", at(3h))
  recover(edit repairs, "a", 3h + 2m)
  expect poll_advice(edit repairs, 3h + 4m)[1] == paused("rack", until: 3h + 5m)
  expect poll_advice(edit repairs, 3h + 5m)[1] is :start(order) and order.remedy == "restart"
  expect poll_advice(edit repairs, 3h + 32m)[0] == :healthy
  expect repairs.tally("down", "wait") == Tally { failures: 1 }
}

test "a spoiled remedy gets its watch, rules nothing out and counts toward its limits" {
  is_limited = each(false, true)
  var policy = prompt_policy()
  if is_limited { policy.remedies[1].rate_limits = [per_hour(1)] }

  var repairs = rack(policy)
  fall_ill(edit repairs, "a", 0s)
  expect poll_orders(edit repairs, 0s) == ["restart"]
  finish_orders(edit repairs, "a", 0s)
  expect poll_orders(edit repairs, 5m) == ["reinstall"]
  repairs.declare_outage("rack", at(10m))
  expect poll_advice(edit repairs, 12m) is [:in_progress(order)] and order.remedy == "reinstall"
  repairs.end_outage("rack", at(15m))
  finish_orders(edit repairs, "a", 40m)
  expect poll_advice(edit repairs, 45m) == [:watch(remedy: "reinstall", until: at(50m))]
  if is_limited {
    expect poll_advice(edit repairs, 50m)
      == [:held(remedy: "reinstall", hold: :rate_limited(until: at(65m)))]
  } else {
    expect poll_orders(edit repairs, 50m) == ["reinstall"]
  }

  expect repairs.tally("down", "restart") == Tally { failures: 1 }
  expect repairs.tally("down", "reinstall") == Tally {}
}

test "an earlier probation goes on, and a symptom fails it only outside the pause" {
  var repairs = rack()
  fall_ill(edit repairs, "a b c", 0s)
  expect poll_orders(edit repairs, 0s) == ["restart", "restart", "restart"]
  finish_orders(edit repairs, "a b c", 1m)
  recover(edit repairs, "a b c", 2m)
  have_outage(edit repairs, "rack", 10m, 15m)
  fall_ill(edit repairs, "a", 19m)
  fall_ill(edit repairs, "b", 20m)
  expect poll_advice(edit repairs, 20m) is [:start(a), :start(b), :probation(until)]
    and a.remedy == "restart"
    and b.remedy == "reinstall"
    and until == at(32m)
  expect poll_advice(edit repairs, 32m)[2] == :healthy
  expect repairs.tally("down", "restart") == Tally { cures: 1, failures: 1 }
}

test "a pause spoils a remedy even if no call about its subject falls inside it" {
  var repairs = restarting_in_rack(Policy { ..prompt_policy(), grace: 0s })
  is_watched = each(false, true)
  if is_watched { finish_orders(edit repairs, "a", 1m) }
  match each("declared", "left", "joined", "restored") {
    "declared" => have_outage(edit repairs, "rack", 2m, 2m)
    "left" => {
      have_outage(edit repairs, "rack", 2m, 2m)
      repairs.leave_group("a", "rack", at(3m))
    }
    "joined" => {
      repairs.declare_outage("web", at(0s))
      repairs.join_group("a", "web", at(2m))
      repairs.leave_group("a", "web", at(2m))
    }
    else => {
      have_outage(edit repairs, "rack", 2m, 2m)
      repairs = Ladder.restore(prompt_policy(), repairs.save())
    }
  }

  if not is_watched { finish_orders(edit repairs, "a", 10m) }
  outcome = each("cure", "relapse", "no change")
  if outcome != "no change" { recover(edit repairs, "a", 11m) }
  if outcome == "relapse" { fall_ill(edit repairs, "a", 12m) }
  if outcome == "cure" {
    expect poll_advice(edit repairs, 40m) == [:probation(until: at(41m))]
      and poll_advice(edit repairs, 41m) == [:healthy]
  } else {
    expect poll_orders(edit repairs, 41m) == ["restart"]
  }

  expect repairs.tally("down", "restart") == Tally {}
}

test "an outage from before a subject joined, or before its order, spoils nothing" {
  var repairs = restarting_in_rack()
  have_outage(edit repairs, "web", 1m, 2m)
  repairs.join_group("a", "web", at(7m))
  repairs.join_group("z", "web", at(7m))
  fall_ill(edit repairs, "z", 6m)
  expect poll_orders(edit repairs, 7m) == ["restart"]
  finish_orders(edit repairs, "a z", 8m)

  // This one arrives late, and is dated inside the pause.
  fall_ill(edit repairs, "z", 3m)
  expect poll_orders(edit repairs, 13m) == ["reinstall", "reinstall"]
}

test "a remedy that's ordered again after a pause counts" {
  var repairs = restarting_in_rack()
  have_outage(edit repairs, "rack", 1m, 2m)
  finish_orders(edit repairs, "a", 2m)
  expect poll_orders(edit repairs, 7m) == ["restart"]
  finish_orders(edit repairs, "a", 7m)
  expect poll_orders(edit repairs, 12m) == ["reinstall"]
  expect repairs.tally("down", "restart") == Tally { failures: 1 }
}

test "a paused subject that has nothing left is still exhausted" {
  var repairs = restarting_in_rack(one_remedy("restart"))
  finish_orders(edit repairs, "a", 0s)
  expect poll_advice(edit repairs, 5m) == [:exhausted]
  repairs.declare_outage("rack", at(6m))
  expect poll_advice(edit repairs, 6m) == [:exhausted]
}

fn rack_outage(since: Duration, ill: Size) -> Outage {
  Outage { group: "rack", since: at(since), ill }
}

test "an outage begins at the threshold, and ends when a poll finds fewer ill" {
  var repairs = rack(threshold: 3)
  fall_ill(edit repairs, "a b", 0s)
  expect poll_orders(edit repairs, 0s) == ["restart", "restart"]
  finish_orders(edit repairs, "a b", 1m)
  fall_ill(edit repairs, "c", 2m)
  expect repairs.outages() == [rack_outage(since: 2m, ill: 3)]
  watched: Advice = :watch(remedy: "restart", until: at(6m))
  expect poll_advice(edit repairs, 3m) == [watched, watched, paused("rack")]
  expect poll_advice(edit repairs, 6m) == [paused("rack"), paused("rack"), paused("rack")]
  recover(edit repairs, "a b", 1h)
  expect poll_advice(edit repairs, 61m)[2] == paused("rack", until: 66m)
    and repairs.outages().is_empty()
  expect poll_advice(edit repairs, 66m)[2] is :start(order) and order.remedy == "restart"
  expect poll_advice(edit repairs, 90m) is [:healthy, :healthy, _]
  expect repairs.tally("down", "restart") == Tally {}
}

test "once I end an outage, the group has to go under its threshold before another" {
  var repairs = rack(threshold: 2)
  expect repairs.set_threshold("rack", each(1, 0, -1)) fails BadThreshold {}
  fall_ill(edit repairs, "a b", 0s)
  repairs.end_outage("rack", at(10m))
  fall_ill(edit repairs, "a b", 12m)
  expect repairs.outages().is_empty()
  expect poll_orders(edit repairs, 15m) == ["restart", "restart"]
  recover(edit repairs, "a", 16m)
  fall_ill(edit repairs, "c", 17m)
  expect poll_advice(edit repairs, 17m)[2] == paused("rack")
  expect repairs.outages() == [rack_outage(since: 17m, ill: 2)]
}

test "a declaration makes an outage last, even after a restore" {
  var repairs = rack(threshold: 2)
  fall_ill(edit repairs, "a", 0s)
  expect poll_orders(edit repairs, 0s) == ["restart"]
  fall_ill(edit repairs, "b", 1m)
  repairs.declare_outage("rack", at(2m))
  repairs = Ladder.restore(prompt_policy(), repairs.save())
  recover(edit repairs, "b", 3m)
  finish_orders(edit repairs, "a", 4m)
  recover(edit repairs, "a", 5m)
  expect poll_advice(edit repairs, 35m) == [:healthy, :healthy]
  expect repairs.tally("down", "restart") == Tally {}
  expect repairs.outages() == [rack_outage(since: 1m, ill: 0)]
}

test "a switch that takes 300 machines down causes no order, and teaches nothing" {
  policy = prompt_policy(wait: 2m)
  var repairs = Ladder.new(policy)
  machines = List.filled_by(300, number => "machine-{number}")
  for machine in machines { repairs.join_group(machine, "switch", at(0s)) }
  repairs.set_threshold("switch", 10)
  for minute in 0..=240 {
    if minute == 0 { fall_ill(edit repairs, machines.join(" "), 0s) }
    if minute == 180 { recover(edit repairs, machines.join(" "), 3h) }
    expect poll_orders(edit repairs, minute * 1m).is_empty()
  }

  expect machines.all(machine => repairs.next(machine, at(4h)) == :healthy)
  for remedy in ["wait", "restart", "reinstall"] {
    expect repairs.tally("down", remedy) == Tally {}
  }

  expect repairs.plan("down") == Ladder.new(policy).plan("down")
}

// Leaves "rack" under its threshold of 2, or without one, while "a" stays ill.
fn Ladder.go_under(edit self, how: Str, time: Duration) {
  match how {
    "recovery" => @report_recovery("b", at(time))
    "forget" => @forget("b")
    "leave" => @leave_group("b", "rack", at(time))
    "raise" => @set_threshold("rack", 3)
    else => @set_threshold("rack", none)
  }
}

test "asking about a member, even a healthy one, ends an outage that's under its threshold" {
  var repairs = rack(threshold: 2)
  fall_ill(edit repairs, "a b", 0s)
  repairs.go_under(each("recovery", "forget", "leave", "raise", "remove"), 1m)
  expect repairs.next("z", at(2m)) == :healthy and repairs.outages().size == 1
  expect repairs.next("c", at(3m)) == :healthy and repairs.outages().is_empty()
  expect repairs.next("a", at(4m)) == paused("rack", until: 8m)
}

test "any moment under the threshold lets a symptom begin an outage again" {
  var repairs = rack(threshold: 2)
  fall_ill(edit repairs, "a b", 0s)
  repairs.end_outage("rack", at(1m))
  repairs.go_under(each("recovery", "forget", "leave", "raise", "remove"), 2m)
  repairs.set_threshold("rack", 2)
  fall_ill(edit repairs, "c", 3m)
  expect repairs.outages() is [outage] and outage.since == at(3m)
}

test "only a member's symptom begins an outage, and outages are listed by name" {
  var repairs = rack()
  repairs.declare_outage("web", at(0s))
  fall_ill(edit repairs, "a z", 0s)
  repairs.join_group("z", "rack", at(1m))
  repairs.set_threshold("rack", 2)
  fall_ill(edit repairs, "y", 1m)
  repairs.declare_outage("dns", at(1m))
  expect repairs.outages().map(outage => outage.group) == ["dns", "web"]
  fall_ill(edit repairs, "a", 2m)
  expect repairs.outages() is [_, outage, _] and outage == rack_outage(since: 2m, ill: 2)
}

test "the relapse that begins an outage is inside the pause" {
  var repairs = restarting_in_rack()
  repairs.set_threshold("rack", 2)
  finish_orders(edit repairs, "a", 1m)
  recover(edit repairs, "a", 2m)
  fall_ill(edit repairs, "b a", 3m)
  expect repairs.tally("down", "restart") == Tally {}
}

expect "{paused("rack")}" == "paused by rack"
expect "{paused("rack", until: 1h)}" == "paused by rack until 1970-01-01T01:00:00.000Z"
expect "{BadThreshold {}}" == "a threshold must be at least 2"
