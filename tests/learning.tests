// Lets a ladder loose on made-up faults, whose best sequence is known, and sees what it learns.

import ladder { Ladder, Policy, Remedy }
import random

// `weight` says how common the fault is. A remedy that only hides it leads to a relapse.
data Fault { weight: F64, cured_by: List<Text>, hidden_by: List<Text> = [] }

type World { repairs: Ladder, rng: random.Rng, now: Moment }

table cost_of(remedy: Str) -> F64 {
  "reconnect" => 4.0
  "restart"   => 10.0
  "reinstall" => 60.0
  else        => 300.0
}

fn World.new(seed: Int, base: Policy = Policy { remedies: [] }) -> World {
  remedies: List<Remedy> = [
    Remedy { name: "reconnect", cost: cost_of("reconnect"), max_at_once: 20 },
    Remedy { name: "restart", cost: cost_of("restart"), covers: ["reconnect"] },
    Remedy { name: "reinstall", cost: cost_of("reinstall"), covers: ["restart"] },
    Remedy { name: "person", cost: cost_of("person"), covers: ["reinstall"] },
  ]

  World {
    repairs: Ladder.new(Policy { ..base, remedies }),
    rng: random.new(seed),
    now: Moment.epoch(),
  }
}

fn needing(weakest: Str, weight: F64) -> Fault {
  names: List<Text> = ["wait", "reconnect", "restart", "reinstall", "person"]
  Fault { weight, cured_by: copy names[names.find(weakest) else panic("no such remedy")..] }
}

// Plays out one incident, and returns what its remedies cost.
fn World.suffer(edit self, fault: Fault) -> F64 {
  var spent = 0.0
  @repairs.report_symptom("a", "slow", @now)
  loop {
    match @repairs.next("a", @now) {
      :start(order) => {
        spent += cost_of(order.remedy)
        @repairs.finish("a", order.id, @now)
      }
      :watch(remedy, until) => if fault.cured_by.has(remedy) or fault.hidden_by.has(remedy) {
        @now += 1m
        @repairs.report_recovery("a", @now)
        if fault.hidden_by.has(remedy) { @repairs.report_symptom("a", "slow", @now) }
      } else {
        @now = until
      }
      :probation(until) => @now = until
      :healthy => return spent
      else => panic("a lone incident that a person can cure is never stuck")
    }
  }
}

fn World.mean_cost(edit self, faults: [Fault], incidents: Int) -> F64 {
  var total = 0.0
  for _ in 0..incidents {
    total += @suffer(
      faults[@rng.weighted(faults.map(fault => fault.weight)) else panic("no faults")]
    )
  }

  total / F64(incidents)
}

fn World.sequence(self) -> List<Text> { @repairs.plan("slow").steps.map(step => step.remedy) }

test "it learns to wait out a symptom that mostly passes, and how often it does" {
  var world = World.new(each(1, 2, 3))
  cost = world.mean_cost([needing("wait", 0.8), needing("restart", 0.2)], 500)
  first = world.repairs.plan("slow").steps[0]
  expect first.remedy == "wait" and (first.chance - 0.8).abs() < 0.05
  expect cost < 2.0 * 1.2
}

test "it spends within a tenth of the best sequence, learning included" {
  var world = World.new(each(1, 2, 3))
  faults = [needing("reconnect", 0.1), needing("restart", 0.7), needing("reinstall", 0.2)]
  expect world.mean_cost(faults, 1000) < (10.0 + 0.2 * 60.0) * 1.1
}

test "it isn't fooled by remedies that only hide the symptom" {
  var world = World.new(1)
  leak = Fault { ..needing("reinstall", 1.0), hidden_by: ["reconnect", "restart"] }
  _ = world.mean_cost([leak], 30)
  expect world.mean_cost([leak], 100) < 61.0
}

test "it finds out that a remedy which it had given up on now works" {
  var world = World.new(1)
  _ = world.mean_cost([needing("reinstall", 1.0)], 500)
  expect world.mean_cost([needing("reinstall", 1.0)], 100) < 61.0
  _ = world.mean_cost([needing("reconnect", 1.0)], 200)
  expect world.mean_cost([needing("reconnect", 1.0)], 100) == 4.0
}

test "it gives up on a remedy that has stopped working" {
  var world = World.new(1)
  _ = world.mean_cost([needing("reconnect", 1.0)], 500)
  _ = world.mean_cost([needing("restart", 1.0)], 400)
  expect not world.sequence().has("reconnect")
}

// The failures are all known long before the first cure has passed its probation.
test "early in an outage, it keeps to a remedy that's mostly working" {
  var world = World.new(1, Policy { remedies: [], downtime_cost: 0.0 })
  expect world.sequence().has("reconnect")
  for number in 0..1000 { world.repairs.report_symptom("{number}", "slow", world.now) }
  for _ in 0..120 {
    world.now += 1m
    for (subject, advice) in world.repairs.poll(world.now) {
      :start(order) = advice else continue
      world.repairs.finish(subject, order.id, world.now)
      if order.remedy != "reconnect" or not subject.ends_with("0") {
        world.repairs.report_recovery(subject, world.now)
      }
    }
  }

  expect world.repairs.tally("slow", "reconnect").cures == 900
  expect world.repairs.tally("slow", "restart").cures == 100
}

// Restarting's own record can't show that its reconnect does all the work.
test "it finds a cheaper remedy that its first plan left out" {
  var world = World.new(each(1, 2, 3))
  expect not world.sequence().has("reconnect")
  _ = world.mean_cost([needing("reconnect", 0.6), needing("reinstall", 0.4)], 500)
  expect world.sequence().has("reconnect") and not world.sequence().has("restart")
}

// One incident in ten is a blip, and waiting never helps the others.
test "blips that pass before it's asked don't make it wait on real faults" {
  remedies: List<Remedy> = [Remedy { name: "restart", cost: 10.0 }]
  var repairs = Ladder.new(Policy { remedies, explore_every: none }), waits = 0
  for number in 0..400 {
    began = Moment.epoch() + number * 2h
    repairs.report_symptom("a", "slow", began)
    var now = began + 20s
    if number % 10 != 0 {
      now = began + 1m
      if repairs.next("a", now) is :watch("wait", until) {
        if number >= 200 { waits += 1 }
        now = until
        _ = repairs.next("a", now)
      }

      repairs.finish("a", repairs.in_progress("a")?.id else panic("no restart"), now)
    }

    repairs.report_recovery("a", now)
    _ = repairs.poll(began + 1h)
  }

  expect waits < 20
}

type Second = Int where 0 <= it < 150

// When a subject is asked about, and when a restart has room for it, in seconds from its symptom.
data Schedule { asked_at: Set<Second>, room_at: Second, restart_cost: u8 }

// Returns how one incident moves the chance of waiting, and whether the subject was told to wait.
// A restart's watch is too short to cover waiting, so only the wait itself can move that chance.
fn Schedule.play(self, recovers_at: Int?) -> (F64, Bool) {
  restart = Remedy { name: "restart", cost: F64(@restart_cost % 4), watch: 1s, max_at_once: 1 }
  var repairs = Ladder.new(Policy { wait: 2m, remedies: [restart] }), was_told = false
  began = Moment.epoch()
  repairs.report_symptom("other", "down", began - 1h)
  :start(blocker) = repairs.next("other", began) else panic("its wait is long over")
  repairs.report_symptom("a", "slow", began)
  for second in 0..150 {
    now = began + second * 1s
    if second == @room_at { repairs.finish("other", blocker.id, now) }
    if @asked_at.has(second) and repairs.next("a", now) is :watch("wait", _) { was_told = true }
    if second == recovers_at { repairs.report_recovery("a", now) }
  }

  for hour in 1..=2 { _ = repairs.poll(began + hour * 1h) }
  step = repairs.plan("slow").steps.first_where(each => each.remedy == "wait") else panic("no wait")
  (step.chance - 0.5, was_told)
}

test "whether a wait is learned from doesn't depend on how it turns out" (
  schedule: Schedule,
  early: Second,
) {
  (if_never, was_told) = schedule.play(recovers_at: none)
  (if_just_in_time, _) = schedule.play(recovers_at: 119)
  (if_early, _) = schedule.play(recovers_at: early % 120)
  expect (if_just_in_time > 0.0) == (if_never < 0.0)
  if if_early > 0.0 { expect if_never < 0.0 }
  if was_told { expect if_never < 0.0 }
}
