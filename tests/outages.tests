// Groups, when their outages begin and end, and how long those pause their members.

import ladder { Advice, BadThreshold, Ladder, Outage, Policy, Tally }

import ./helpers {
  at, fall_ill, finish_orders, have_outage, paused, poll_advice, poll_orders, prompt_policy, rack,
  recover,
}

test "the advice names the group whose pause ends last" {
  var repairs = rack()
  repairs.join_group("a", "web", at(0s))
  for group in ["web", "rack"] { repairs.declare_outage(group, at(0s)) }
  fall_ill(edit repairs, "a", 1m)
  expect poll_advice(edit repairs, 1m) == [paused("rack")]
  repairs.end_outage("rack", at(10m))
  expect poll_advice(edit repairs, 11m) == [paused("web")]
  repairs.end_outage("web", at(12m))
  expect poll_advice(edit repairs, 13m) == [paused("web", until: 17m)]
  repairs.leave_group("a", "web", at(13m))
  expect poll_advice(edit repairs, 14m) == [paused("rack", until: 15m)]
  expect poll_orders(edit repairs, 15m) == ["restart"]
}

test "pauses that end together go to the first by name" {
  var repairs = Ladder.new(prompt_policy())
  for group in each(["rack", "web"], ["web", "rack"]) {
    repairs.join_group("a", group, at(0s))
    have_outage(edit repairs, group, 0s, 1m)
  }

  fall_ill(edit repairs, "a", 2m)
  expect poll_advice(edit repairs, 2m) == [paused("rack", until: 6m)]
}

test "joining and leaving take effect at once, and can be repeated" {
  var repairs = rack()
  repairs.declare_outage("web", at(0s))
  fall_ill(edit repairs, "a", 0s)
  for _ in 0..2 { repairs.join_group("a", "web", at(0s)) }
  expect poll_advice(edit repairs, 0s) == [paused("web")]
  for _ in 0..each(1, 2) { repairs.leave_group("a", "web", at(0s)) }
  expect poll_orders(edit repairs, 0s) == ["restart"]
}

test "membership outlasts a forgotten incident" {
  var repairs = rack()
  fall_ill(edit repairs, "a", 0s)
  repairs.forget("a")
  repairs.declare_outage("rack", at(1m))
  fall_ill(edit repairs, "a", 2m)
  expect poll_advice(edit repairs, 2m) == [paused("rack")]
}

test "repeating a declaration, or ending an outage that isn't there, changes nothing" {
  var repairs = rack()
  have_outage(edit repairs, "web", 0s, 1m)
  repairs.declare_outage("rack", at(0s))
  saved = repairs.save()
  repairs.declare_outage("rack", at(2m))
  for group in ["web", "unknown"] { repairs.end_outage(group, at(2m)) }
  expect repairs.save() == saved
}

test "a pause survives a restore, and lasts for the new policy's grace" {
  var repairs = rack()
  have_outage(edit repairs, "rack", 0s, 10m)
  fall_ill(edit repairs, "a", 10m)
  grace = each(1m, 5m, 1h)
  repairs = Ladder.restore(Policy { ..prompt_policy(), grace }, repairs.save())
  expect poll_advice(edit repairs, 10m + grace - 1us) == [paused("rack", until: 10m + grace)]
  expect poll_orders(edit repairs, 10m + grace) == ["restart"]
}

test "an outage that was ended in the future is put right by another" {
  var repairs = rack()
  have_outage(edit repairs, "rack", 0s, 1000h)
  fall_ill(edit repairs, "a", 1h)
  expect poll_advice(edit repairs, 1h) == [paused("rack", until: 1000h + 5m)]
  have_outage(edit repairs, "rack", 1h, 1h)
  expect poll_orders(edit repairs, 65m) == ["restart"]
}

fn rack_outage(since: Duration, ill: Size) -> Outage {
  Outage { group: "rack", since: at(since), ill }
}

test "an outage begins at the threshold, and ends when a poll finds fewer ill" {
  var repairs = rack(threshold: 3)
  fall_ill(edit repairs, "a b", 0s)
  expect poll_orders(edit repairs, 0s) == ["restart", "restart"]
  finish_orders(edit repairs, "a b", 1m)
  fall_ill(edit repairs, "c", 2m)
  expect repairs.outages() == [rack_outage(since: 2m, ill: 3)]
  watched: Advice = :watch(remedy: "restart", until: at(6m))
  expect poll_advice(edit repairs, 3m) == [watched, watched, paused("rack")]
  expect poll_advice(edit repairs, 6m) == [paused("rack"), paused("rack"), paused("rack")]
  recover(edit repairs, "a b", 1h)
  expect poll_advice(edit repairs, 61m)[2] == paused("rack", until: 66m)
    and repairs.outages().is_empty()
  expect poll_advice(edit repairs, 66m)[2] is :start(order) and order.remedy == "restart"
  expect poll_advice(edit repairs, 90m) is [:healthy, :healthy, _]
  expect repairs.tally("down", "restart") == Tally {}
}

test "once I end an outage, the group has to go under its threshold before another" {
  var repairs = rack(threshold: 2)
  expect repairs.set_threshold("rack", each(1, 0, -1)) fails BadThreshold {}
  fall_ill(edit repairs, "a b", 0s)
  repairs.end_outage("rack", at(10m))
  fall_ill(edit repairs, "a b", 12m)
  expect repairs.outages().is_empty()
  expect poll_orders(edit repairs, 15m) == ["restart", "restart"]
  recover(edit repairs, "a", 16m)
  fall_ill(edit repairs, "c", 17m)
  expect poll_advice(edit repairs, 17m)[2] == paused("rack")
  expect repairs.outages() == [rack_outage(since: 17m, ill: 2)]
}

test "a declaration makes an outage last, even after a restore" {
  var repairs = rack(threshold: 2)
  fall_ill(edit repairs, "a", 0s)
  expect poll_orders(edit repairs, 0s) == ["restart"]
  fall_ill(edit repairs, "b", 1m)
  repairs.declare_outage("rack", at(2m))
  repairs = Ladder.restore(prompt_policy(), repairs.save())
  recover(edit repairs, "b", 3m)
  finish_orders(edit repairs, "a", 4m)
  recover(edit repairs, "a", 5m)
  expect poll_advice(edit repairs, 35m) == [:healthy, :healthy]
  expect repairs.tally("down", "restart") == Tally {}
  expect repairs.outages() == [rack_outage(since: 1m, ill: 0)]
}

// Leaves "rack" under its threshold of 2, or without one, while "a" stays ill.
fn Ladder.go_under(edit self, how: Str, time: Duration) {
  match how {
    "recovery" => @report_recovery("b", at(time))
    "forget" => @forget("b")
    "leave" => @leave_group("b", "rack", at(time))
    "raise" => @set_threshold("rack", 3)
    else => @set_threshold("rack", none)
  }
}

test "asking about a member, even a healthy one, ends an outage that's under its threshold" {
  var repairs = rack(threshold: 2)
  fall_ill(edit repairs, "a b", 0s)
  repairs.go_under(each("recovery", "forget", "leave", "raise", "remove"), 1m)
  expect repairs.next("z", at(2m)) == :healthy and repairs.outages().size == 1
  expect repairs.next("c", at(3m)) == :healthy and repairs.outages().is_empty()
  expect repairs.next("a", at(4m)) == paused("rack", until: 8m)
}

test "any moment under the threshold lets a symptom begin an outage again" {
  var repairs = rack(threshold: 2)
  fall_ill(edit repairs, "a b", 0s)
  repairs.end_outage("rack", at(1m))
  repairs.go_under(each("recovery", "forget", "leave", "raise", "remove"), 2m)
  repairs.set_threshold("rack", 2)
  fall_ill(edit repairs, "c", 3m)
  expect repairs.outages() is [outage] and outage.since == at(3m)
}

test "only a member's symptom begins an outage, and outages are listed by name" {
  var repairs = rack()
  repairs.declare_outage("web", at(0s))
  fall_ill(edit repairs, "a z", 0s)
  repairs.join_group("z", "rack", at(1m))
  repairs.set_threshold("rack", 2)
  fall_ill(edit repairs, "y", 1m)
  repairs.declare_outage("dns", at(1m))
  expect repairs.outages().map(outage => outage.group) == ["dns", "web"]
  fall_ill(edit repairs, "a", 2m)
  expect repairs.outages() is [_, outage, _] and outage == rack_outage(since: 2m, ill: 2)
}

expect "{paused("rack")}" == "paused by rack"
expect "{paused("rack", until: 1h)}" == "paused by rack until 1970-01-01T01:00:00.000Z"
expect "{BadThreshold {}}" == "a threshold must be at least 2"
