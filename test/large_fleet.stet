// Takes a large fleet through an outage, and plans over long lists of remedies. It prints the
// times.

import ladder { Ladder, Policy, RateLimit, Remedy, Tally }

const fleet_size = 100_000
const restarts_at_once = 20_000

// With `is_grouped`, every machine is in one group, and is paused for the first few minutes.
fn survive_outage(is_grouped: Bool) {
  policy = Policy {
    probation: 5m,
    grace: 1m,
    remedies: [
      Remedy {
        name: "reconnect",
        cost: 1.0,
        watch: 1m,
        rate_limits: [RateLimit { starts: 50_000, per: 1m }],
      },
      Remedy { name: "restart", cost: 10.0, covers: ["reconnect"], max_at_once: restarts_at_once },
      Remedy { name: "reinstall", cost: 100.0, covers: ["restart"] },
    ],
  }

  var repairs = Ladder.new(policy), now = Moment.epoch()
  if is_grouped {
    repairs.set_threshold("fleet", 10)
    for number in 0..fleet_size { repairs.join_group("machine-{number}", "fleet", now) }
  }

  for number in 0..fleet_size { repairs.report_symptom("machine-{number}", "down", now) }
  for minute in 0..20 {
    now += 1m
    if minute == 2 { repairs.end_outage("fleet", now) }
    var restarts = 0
    for (subject, advice) in repairs.poll(now) {
      :start(order) = advice else continue
      repairs.finish(subject, order.id, now)
      if order.remedy == "restart" {
        restarts += 1
        repairs.report_recovery(subject, now)
      }
    }

    if restarts > restarts_at_once { panic("too many restarts were in progress") }
    if minute == 5 { repairs = Ladder.restore(policy, repairs.save()) }
  }

  if repairs.tally("down", "restart").cures != fleet_size { panic("some machines weren't cured") }
}

// A monitor checks on each machine every five minutes, and they all come back by themselves.
fn sit_out_outage(group_size: Size) {
  var repairs = Ladder.new(Policy { remedies: [Remedy { name: "restart", cost: 10.0 }] })
  machines = List.filled_by(fleet_size, number => "machine-{number}")
  var now = Moment.epoch()
  for number, machine in machines {
    repairs.join_group(machine, "group-{number / group_size}", now)
    repairs.set_threshold("group-{number / group_size}", 10)
  }

  for round in 0..20 {
    now += 5m
    for machine in machines {
      if round < 10 {
        repairs.report_symptom(machine, "down", now)
      } else {
        repairs.report_recovery(machine, now)
      }
    }

    if repairs.poll(now).any(((_, advice)) => advice is :start(_)) { panic("an order was given") }
  }

  if not repairs.poll(now).is_empty() { panic("some machines aren't healthy") }
}

// One machine stays ill while each of the others has a blip, so each begins and ends an outage.
fn survive_flapping() {
  var repairs = Ladder.new(Policy { remedies: [], grace: 0s }), now = Moment.epoch()
  for number in 0..fleet_size { repairs.join_group("machine-{number}", "fleet", now) }
  repairs.set_threshold("fleet", 2)
  repairs.report_symptom("machine-0", "down", now)
  for number in 1..fleet_size {
    repairs.report_symptom("machine-{number}", "down", now)
    if repairs.outages().size != 1 { panic("no outage began") }
    repairs.report_recovery("machine-{number}", now)
    _ = repairs.next("machine-{number}", now)
    if not repairs.outages().is_empty() { panic("the outage didn't end") }
  }
}

// Every machine is being restarted when the policy drops restarts, which covered reconnecting.
fn survive_new_policy() {
  reconnect = Remedy { name: "reconnect", cost: 100.0 }
  restart = Remedy { name: "restart", cost: 1.0, covers: ["reconnect"] }
  policy = Policy { wait: 0s, explore_every: none, remedies: [reconnect, restart] }
  var repairs = Ladder.new(policy), now = Moment.epoch()
  for number in 0..fleet_size { repairs.report_symptom("machine-{number}", "down", now) }
  for (subject, advice) in repairs.poll(now) {
    if advice is :start(order) { repairs.finish(subject, order.id, now) }
  }

  repairs = Ladder.restore(Policy { ..policy, remedies: [reconnect] }, repairs.save())
  exhausted = repairs.poll(now + 1h).count(((_, advice)) => advice is :exhausted)
  if exhausted != fleet_size { panic("a covered remedy was proposed") }
}

// Every machine's restart is being watched when a longer grace brings back a pause. Half of them
// join the group too late to have been in it.
fn survive_longer_grace() {
  policy = Policy { wait: 0s, remedies: [Remedy { name: "restart", cost: 10.0 }] }
  var repairs = Ladder.new(policy), now = Moment.epoch()
  repairs.declare_outage("fleet", now)
  repairs.end_outage("fleet", now + 1m)
  for number in 0..fleet_size {
    machine = "machine-{number}"
    repairs.report_symptom(machine, "down", now + 6m)
    order = repairs.order_by_hand(machine, "restart", now + 6m)
    repairs.finish(machine, order.id, now + 6m)
    repairs.join_group(machine, "fleet", now + if number % 2 == 0 { 7m } else { 10m })
  }

  repairs = Ladder.restore(Policy { ..policy, grace: 9m }, repairs.save())
  _ = repairs.poll(now + 11m)
  if repairs.tally("down", "restart").failures != fleet_size / 2 {
    panic("the wrong restarts were spoiled")
  }
}

// Every machine's restart is being watched when it's reinstalled by hand.
fn reinstall_by_hand() {
  remedies: List<Remedy> = [
    Remedy { name: "restart", cost: 10.0 },
    Remedy { name: "reinstall", cost: 100.0, covers: ["restart"] },
  ]

  var repairs = Ladder.new(Policy { wait: 0s, remedies }), now = Moment.epoch()
  for number in 0..fleet_size { repairs.report_symptom("machine-{number}", "down", now) }
  for (subject, advice) in repairs.poll(now) {
    :start(restart) = advice else panic("{subject} got no order")
    repairs.finish(subject, restart.id, now)
    reinstall = repairs.order_by_hand(subject, "reinstall", now + 1m)
    repairs.finish(subject, reinstall.id, now + 2m)
    repairs.report_recovery(subject, now + 3m)
  }

  _ = repairs.poll(now + 1h)
  if repairs.tally("down", "reinstall").cures != fleet_size { panic("some machines weren't cured") }
  if repairs.tally("down", "restart") != Tally {} {
    panic("a watch that was cut short was tallied")
  }
}

fn plan_over(count: Size, is_chain: Bool) {
  remedies = List.filled_by(count, at => Remedy {
    name: "r{at}",
    cost: F64(at * at),
    covers: if is_chain and at > 0 { ["r{at - 1}"] } else { [] },
  })

  plan = Ladder.new(Policy { remedies, wait: 1h }).plan("down")
  if plan.is_exact != (is_chain or count <= 12) { panic("the wrong search was used") }
}

fn timed<E>(label: Str, work: fn() fails E) fails E {
  started = Clock.monotonic()
  work()
  Console.print("{label}: {Clock.monotonic() - started}")
}

fn main() {
  timed("an outage of {fleet_size} machines", () => survive_outage(is_grouped: false))
  timed("the same in one group", () => survive_outage(is_grouped: true))
  for size in [40, fleet_size] {
    timed("sitting out an outage in groups of {size}", () => sit_out_outage(size))
  }

  timed("a group that crosses its threshold {fleet_size} times", survive_flapping)
  timed("a new policy for {fleet_size} machines", survive_new_policy)
  timed("a longer grace for {fleet_size} machines", survive_longer_grace)
  timed("{fleet_size} orders by hand", reinstall_by_hand)
  for count in [4, 12, 100] {
    timed("{count} remedies in a chain", () => plan_over(count, is_chain: true))
    timed("{count} unrelated remedies", () => plan_over(count, is_chain: false))
  }
}
