// Orders that the user gives by hand, and the requests that are refused.

import ladder { Ladder, Order, Policy, Refusal, Tally }

import ./helpers {
  apply_by_hand, at, finish_orders, next_order, per_hour, poll_advice, poll_orders, refusal,
  with_reseat,
}

// Subject a is down at 0:00.
fn down(policy: Policy = with_reseat()) -> Ladder {
  var repairs = Ladder.new(policy)
  repairs.report_symptom("a", "down", at(0s))
  repairs
}

// It also gets a restart then, which finishes at 0:01.
fn watching_restart(policy: Policy = with_reseat()) -> Ladder {
  var repairs = down(policy)
  expect poll_orders(edit repairs, 0s) == ["restart"]
  finish_orders(edit repairs, "a", 1m)
  repairs
}

fn Ladder.chance(self, remedy: Str) -> F64 {
  @plan("down").steps.first_where(step => step.remedy == remedy)?.chance
    else panic("{remedy} isn't in the plan")
}

test "an order by hand cuts a wait short, and earns its cure" {
  var repairs = down(with_reseat(wait: 2m))
  expect poll_advice(edit repairs, 0s) == [:watch(remedy: "wait", until: at(2m))]
  order = repairs.order_by_hand("a", "reinstall", at(1m))
  expect order == Order {
    id: order.id,
    subject: "a",
    symptom: "down",
    remedy: "reinstall",
    watch: 10m,
    started_at: at(1m),
  }

  expect poll_advice(edit repairs, 2m) == [:in_progress(order)]
  repairs.finish("a", order.id, at(20m))
  repairs.report_recovery("a", at(22m))
  expect poll_advice(edit repairs, 51m) == [:probation(until: at(52m))]
  expect poll_advice(edit repairs, 52m) == [:healthy]
  expect repairs.tally("down", "reinstall") == Tally { cures: 1 }
  expect repairs.chance("reinstall") > Ladder.new(with_reseat(wait: 2m)).chance("reinstall")
  expect repairs.tally("down", "wait") == Tally {}
}

test "a remedy whose watch was cut short is tried again when the order by hand fails" {
  var repairs = down()
  expect poll_orders(edit repairs, 0s) == ["restart"]
  restart_id = repairs.in_progress("a")?.id
  finish_orders(edit repairs, "a", 1m)
  reseat = repairs.order_by_hand("a", "reseat", at(3m))
  expect reseat.id != restart_id
  repairs.finish("a", reseat.id, at(4m))
  expect poll_advice(edit repairs, 8m) == [:watch(remedy: "reseat", until: at(9m))]
  expect poll_orders(edit repairs, 9m) == ["restart"]
  expect repairs.tally("down", "reseat") == Tally { failures: 1 }
  expect repairs.tally("down", "restart") == Tally {}
}

test "a watch that ran out with no poll to notice is cut short too" {
  var repairs = watching_restart()
  apply_by_hand(edit repairs, "a", "reseat", 7m, 8m)
  repairs.report_recovery("a", at(9m))
  expect poll_advice(edit repairs, 39m) == [:healthy]
  expect repairs.tally("down", "reseat") == Tally { cures: 1 }
  expect repairs.tally("down", "restart") == Tally {}
}

test "an order by hand is for the latest symptom, and is blamed under it after a restore" {
  var repairs = down()
  repairs.report_symptom("a", "slow", at(1m))
  order = repairs.order_by_hand("a", "reinstall", at(2m))
  expect order.symptom == "slow"
  repairs = Ladder.restore(with_reseat(), repairs.save())
  repairs.finish("a", order.id, at(20m))
  repairs.report_recovery("a", at(21m))
  repairs.report_symptom("a", "slow", at(30m))
  expect poll_orders(edit repairs, 30m) == ["reseat"]
  expect repairs.tally("slow", "reinstall") == Tally { failures: 1 }
  expect repairs.tally("down", "reinstall") == Tally {}
}

test "an unknown remedy, waiting and a subject that isn't ill are refused" {
  var repairs = watching_restart()
  expect refusal(edit repairs, "a", "reboot", 2m) == :unknown_remedy
  expect refusal(edit repairs, "a", "wait", 2m) == :wait
  expect refusal(edit repairs, "b", "restart", 2m) == :not_ill
  expect poll_advice(edit repairs, 3m) == [:watch(remedy: "restart", until: at(6m))]
  repairs.report_recovery("a", at(4m))
  expect refusal(edit repairs, "a", "reinstall", 5m) == :not_ill
  expect poll_advice(edit repairs, 34m) == [:healthy]
  expect repairs.tally("down", "restart") == Tally { cures: 1 }
}

test "a refusal doesn't even close a probation that has passed" {
  var repairs = watching_restart()
  repairs.report_recovery("a", at(2m))
  expect refusal(edit repairs, "a", "reseat", 1h) == :not_ill
}

test "a subject with a remedy in progress is refused another" {
  var repairs = down()
  order = if each(true, false) {
    next_order(edit repairs, "a", 0s)
  } else {
    repairs.order_by_hand("a", "restart", at(0s))
  }

  remedy = each("restart", "reseat")
  expect refusal(edit repairs, "a", remedy, 1h) == :still_in_progress
  repairs.report_recovery("a", at(1h))
  expect refusal(edit repairs, "a", remedy, 1h) == :not_ill
  expect repairs.in_progress("a") == order
}

test "a remedy that has failed, or is covered by one that has, is refused under any policy" {
  var repairs = down(), policy = with_reseat()
  apply_by_hand(edit repairs, "a", "reinstall", 0s, 0s)
  expect poll_orders(edit repairs, 10m) == ["reseat"]
  finish_orders(edit repairs, "a", 10m)
  if each(false, true) { policy.remedies[2].covers = [] }
  repairs = Ladder.restore(policy, repairs.save())
  expect refusal(edit repairs, "a", each("reinstall", "restart"), 11m) == :ruled_out
  expect poll_advice(edit repairs, 15m) == [:exhausted]
  expect refusal(edit repairs, "a", "reseat", 15m) == :ruled_out
}

test "orders by hand and by the plan share a remedy's limits" {
  var policy = with_reseat()
  policy.remedies[0].max_at_once = 1
  policy.remedies[0].rate_limits = [per_hour(2)]
  var repairs = down(policy)
  for subject in ["b", "c"] { repairs.report_symptom(subject, "down", at(0s)) }
  order = repairs.order_by_hand("b", "restart", at(0s))
  expect poll_advice(edit repairs, 0s)[0] == :held(remedy: "restart", hold: :at_capacity)
  expect refusal(edit repairs, "c", "restart", 0s) == :held(:at_capacity)
  repairs.finish("b", order.id, at(1m))
  expect poll_orders(edit repairs, 1m) == ["restart"]
  finish_orders(edit repairs, "a", 2m)
  expect refusal(edit repairs, each("a", "c"), "restart", 1h - 1us)
    == :held(:rate_limited(until: at(1h)))
  expect repairs.order_by_hand("c", "restart", at(1h)).subject == "c"
}

test "a paused subject is refused until the grace has passed" {
  var repairs = watching_restart()
  repairs.join_group("a", "rack", at(1m))
  repairs.declare_outage("rack", at(2m))
  expect refusal(edit repairs, "a", "reseat", 3m) == :paused(group: "rack", until: none)
  repairs.end_outage("rack", at(4m))
  expect refusal(edit repairs, "a", "reseat", 9m - 1us) == :paused(group: "rack", until: at(9m))

  // The restart was spoiled, but the new order isn't.
  apply_by_hand(edit repairs, "a", "reseat", 9m, 10m)
  repairs.report_recovery("a", at(11m))
  expect poll_advice(edit repairs, 41m) == [:healthy]
  expect repairs.tally("down", "reseat") == Tally { cures: 1 }
}

test "a wait that was cut short is tried again in full" {
  var repairs = down(with_reseat(wait: 6m))
  expect poll_advice(edit repairs, 0s) == [:watch(remedy: "wait", until: at(6m))]

  // The reseat's watch is too short to cover waiting.
  apply_by_hand(edit repairs, "a", "reseat", each(1m, 7m), 10m)
  expect poll_advice(edit repairs, 15m) == [:watch(remedy: "wait", until: at(21m))]
  expect repairs.tally("down", "wait") == Tally {}
}

test "the ladder learns just what it would have without the waits and watches that were cut short" {
  policy = with_reseat(wait: 2m)
  var plain = down(policy), repairs = down(policy)
  expect poll_advice(edit repairs, 0s) is [:watch(_, _)]
  apply_by_hand(edit repairs, "a", "restart", each(1m, 3m), 4m)
  apply_by_hand(edit repairs, "a", "reinstall", each(5m, 10m), 11m)
  start = each(12m, 30m)
  is_cured = each(true, false)
  plain.try_reseat(start, is_cured)
  repairs.try_reseat(start, is_cured)
  expect repairs.tally("down", "reseat")
    == Tally { cures: Int(is_cured), failures: Int(not is_cured) }
  for remedy in ["wait", "restart", "reinstall"] {
    expect repairs.tally("down", remedy) == Tally {}
  }

  expect repairs.plan("down") == plain.plan("down")
  expect repairs.plan("down") != Ladder.new(policy).plan("down")
}

// The second poll lets a failure into the evidence.
fn Ladder.try_reseat(edit self, start: Duration, is_cured: Bool) {
  apply_by_hand(edit self, "a", "reseat", start, start)
  if is_cured { @report_recovery("a", at(start + 1m)) }
  for time in [2h, 3h] { _ = @poll(at(time)) }
}

test "a watch that was cut short doesn't rule out what its remedy used to cover" {
  var repairs = down(), policy = with_reseat()
  apply_by_hand(edit repairs, "a", "reinstall", 0s, 1m)
  _ = policy.remedies.pop()
  repairs = Ladder.restore(policy, repairs.save())
  expect refusal(edit repairs, "a", "reinstall", 2m) == :unknown_remedy
  apply_by_hand(edit repairs, "a", "reseat", 2m, 3m)
  expect poll_orders(edit repairs, 8m) == ["restart"]
}

test "an outage that came and went unnoticed rules out waiting, and spoils no later order" {
  var repairs = down(with_reseat(wait: 6m))
  repairs.join_group("a", "rack", at(0s))
  repairs.declare_outage("rack", at(1m))
  repairs.end_outage("rack", at(2m))
  apply_by_hand(edit repairs, "a", "reseat", 7m, 8m)
  expect poll_orders(edit repairs, 13m) == ["restart"]
  expect repairs.tally("down", "reseat") == Tally { failures: 1 }
}

test "a request doesn't end an outage that has gone under its threshold" {
  var repairs = down(Policy { ..with_reseat(), grace: 0s })
  for subject in ["a", "b"] { repairs.join_group(subject, "rack", at(0s)) }
  repairs.set_threshold("rack", 2)
  repairs.report_symptom("b", "down", at(1m))
  repairs.report_recovery("b", at(2m))
  expect refusal(edit repairs, "a", "reseat", 3m) == :paused(group: "rack", until: none)
  _ = repairs.next("b", at(3m))
  expect repairs.order_by_hand("a", "reseat", at(3m)).remedy == "reseat"
}

expect "{Refusal.paused("rack", none)}" == "the subject is paused by rack"
expect "{Refusal.held(:at_capacity)}" == "that remedy is held until another one finishes"
