// Cures, relapses and stale symptoms, and when a probation starts if reports arrive out of order.

import ladder { Ladder, Outage, Tally }

import ./helpers { at, limited_policy, one_remedy, report_and_treat, restarted }

test "a cure is credited when its probation passes, and the next incident starts afresh" {
  var repairs = Ladder.new(limited_policy())
  _ = report_and_treat(edit repairs, "a", "slow", 0s)
  repairs.report_recovery("a", at(1m))
  expect repairs.next("a", at(31m - 1us)) == :probation(until: at(31m))
  expect repairs.tally("slow", "restart") == Tally {}
  expect report_and_treat(edit repairs, "a", "slow", 31m) == "restart"
  expect repairs.tally("slow", "restart") == Tally { cures: 1 }
}

test "a cure moves the chances once, when its probation passes, whichever call notices" {
  call = each("symptom", "recovery", "next", "poll")
  var repairs = Ladder.new(limited_policy())
  _ = report_and_treat(edit repairs, "a", "slow", 0s)
  repairs.report_recovery("a", at(1m))
  _ = repairs.poll(at(31m - 1us))
  expect repairs.plan("slow", ["wait"]).steps[0].chance == 0.5
  for _ in 0..2 {
    match call {
      "symptom" => repairs.report_symptom("a", "down", at(31m))
      "recovery" => repairs.report_recovery("a", at(31m))
      "next" => _ = repairs.next("a", at(31m))
      else => _ = repairs.poll(at(31m))
    }

    // An effect starts with one cure and one failure.
    expect (repairs.plan("slow", ["wait"]).steps[0].chance - 2.0 / 3.0).abs() < 0.001
  }
}

test "the same symptom or another, just before probation ends, is a relapse" {
  var repairs = Ladder.new(limited_policy())
  _ = report_and_treat(edit repairs, "a", "slow", 0s)
  repairs.report_recovery("a", at(1m))
  expect report_and_treat(edit repairs, "a", each("slow", "down"), 31m - 1us) == "reinstall"
  expect repairs.tally("slow", "restart") == Tally { failures: 1 }
}

test "a recovery after everything has failed is credited to nothing" {
  var repairs = Ladder.new(limited_policy())
  _ = report_and_treat(edit repairs, "a", "slow", 0s)
  _ = report_and_treat(edit repairs, "a", "slow", 5m)
  expect repairs.next("a", at(25m)) == :exhausted
  repairs.report_recovery("a", at(1h))
  expect repairs.next("a", at(2h)) == :healthy
  expect repairs.tally("slow", each("wait", "restart", "reinstall")).cures == 0
}

test "a stale symptom changes nothing" {
  var repairs = restarted()
  repairs.report_recovery("a", at(4m))
  saved = repairs.save()
  repairs.report_symptom("a", "down", at(1m))
  repairs.report_symptom("a", "slow", at(4m - 1s))
  expect repairs.next("a", at(5m)) == :probation(until: at(34m)) and repairs.save() == saved
  expect repairs.next("a", at(34m)) == :healthy
  expect repairs.tally("down", "restart") == Tally { cures: 1 }
}

test "a stale symptom begins no outage" {
  var repairs = restarted()
  repairs.set_threshold("rack", 2)
  for subject in ["a", "b"] { repairs.join_group(subject, "rack", at(3m)) }
  repairs.report_recovery("a", at(4m))
  repairs.report_symptom("b", "down", at(4m))
  repairs.report_symptom("a", "down", at(1m))
  repairs.report_symptom("a", "slow", at(4m - 1s))
  expect repairs.outages().is_empty()
}

test "a stale symptom during an outage leaves its subject well, and on its way to a cure" {
  var repairs = restarted(group: "g")
  repairs.report_recovery("a", at(4m))
  repairs.declare_outage("g", at(5m))
  repairs.report_symptom("a", "down", at(1m))
  expect repairs.outages() == [Outage { group: "g", since: at(5m), ill: 0 }]
  expect repairs.next("a", at(34m)) == :healthy
  expect repairs.tally("down", "restart") == Tally { cures: 1 }
}

test "a symptom is stale until it's a whole probation old" {
  var repairs = restarted()
  repairs.report_recovery("a", at(35m))
  repairs.report_symptom("a", "down", at(5m + 1us))
  expect repairs.next("a", at(11m)) == :probation(until: at(65m))
}

test "any other symptom during probation is a relapse" {
  var repairs = restarted()
  (first, repeated, symptom_at) = each((4m, 4m, 4m), (4m, 10m, 7m), (35m, 35m, 5m))
  for time in Set.of([first, repeated]) { repairs.report_recovery("a", at(time)) }
  repairs.report_symptom("a", "down", at(symptom_at))
  expect repairs.next("a", at(11m)) is :start(order) and order.remedy == "reinstall"
  expect repairs.tally("down", "restart") == Tally { failures: 1 }
}

// "a" fell ill at 0:00, and was given order 1.
fn reinstalling() -> Ladder {
  var repairs = Ladder.new(one_remedy("reinstall"))
  repairs.report_symptom("a", "down", at(0s))
  expect repairs.next("a", at(0s)) is :start(_)
  repairs
}

test "a recovery from before the finish is on probation from the finish, in either order" {
  is_late = each(false, true)
  var repairs = reinstalling()
  if not is_late { repairs.report_recovery("a", at(5m)) }
  repairs.finish("a", 1, at(40m))
  if is_late { repairs.report_recovery("a", at(5m)) }
  expect repairs.next("a", at(40m)) == :probation(until: at(70m))
  expect repairs.tally("down", "reinstall") == Tally {}
  repairs.report_symptom("a", "down", at(41m))
  expect repairs.tally("down", "reinstall") == Tally { failures: 1 }
  expect repairs.next("a", at(41m)) == :exhausted
}

test "a recovery from before the first symptom is on probation from that symptom" {
  var repairs = Ladder.new(one_remedy("reinstall", wait: 2m))
  repairs.report_symptom("a", "down", at(1h))
  repairs.report_recovery("a", at(0s))
  expect repairs.next("a", at(61m)) == :probation(until: at(90m))
  expect repairs.next("a", at(90m)) == :healthy
  expect repairs.tally("down", "wait") == Tally { cures: 1 }
}

test "the time of a repeated symptom counts, even after a restore" {
  var repairs = reinstalling()
  repairs.finish("a", 1, at(2m))
  repairs.report_symptom("a", "down", at(10m))
  repairs = Ladder.restore(one_remedy("reinstall"), repairs.save())
  repairs.report_recovery("a", at(4m))
  expect repairs.next("a", at(35m)) == :probation(until: at(40m))
}

test "a finish from before the recovery is on probation from the recovery" {
  var repairs = reinstalling()
  repairs.report_recovery("a", at(50m))
  repairs.finish("a", 1, at(40m))
  expect repairs.next("a", at(75m)) == :probation(until: at(80m))
}

test "neither asking for advice nor repeating a recovery moves a probation" {
  var repairs = reinstalling()
  repairs.finish("a", 1, at(40m))
  expect repairs.next("a", at(48m)) == :watch(remedy: "reinstall", until: at(50m))
  repairs.report_recovery("a", at(45m))
  repairs.report_recovery("a", at(55m))
  expect repairs.next("a", at(74m)) == :probation(until: at(75m))
  expect repairs.next("a", at(75m)) == :healthy
  expect repairs.tally("down", "reinstall") == Tally { cures: 1 }
}

test "a report that's dated in the future holds up just its own subject, until it's forgotten" {
  var repairs = Ladder.new(one_remedy("reinstall", wait: 2m))
  repairs.report_symptom("a", "down", at(1000h))
  for subject in ["a", "b"] {
    repairs.report_symptom(subject, "down", at(0s))
    repairs.report_recovery(subject, at(1m))
  }

  expect repairs.poll(at(31m)) == [("b", :healthy), ("a", :probation(until: at(1000h + 30m)))]
  repairs.forget("a")
  repairs.report_symptom("a", "down", at(1h))
  repairs.report_recovery("a", at(61m))
  expect repairs.next("a", at(91m)) == :healthy
}

type Minute = Int where 0 <= it <= 120
type Call = symptom | recovery | finish | next | poll | restore

fn Ladder.cures(self) -> Int {
  @tally("down", "reinstall").cures + @tally("down", "wait").cures
}

test "no cure comes within a probation of its incident's symptoms or finish" (
  may_wait: Bool,
  calls: List<(Minute, Call)>,
) {
  policy = one_remedy("reinstall", wait: if may_wait { 2m } else { 0s })
  var repairs = Ladder.new(policy), unwell_at = List<Moment>()
  for (minute, call) in calls {
    now = at(minute * 1m)
    cures = repairs.cures()
    var is_unwell = call == :symptom

    // A cure that's credited to nothing leaves no tally, but it ends the incident too.
    var probe = copy repairs
    is_over = probe.next("a", now) == :healthy
    match call {
      :symptom => repairs.report_symptom("a", "down", now)
      :recovery => repairs.report_recovery("a", now)
      :finish => {
        order = repairs.in_progress("a") else continue
        repairs.finish("a", order.id, now)
        is_unwell = true
      }
      :next => _ = repairs.next("a", now)
      :poll => _ = repairs.poll(now)
      :restore => {
        repairs = Ladder.restore(policy, repairs.save())
        continue
      }
    }

    if is_over or repairs.cures() > cures {
      expect unwell_at.all(time => now - time >= policy.probation)
      unwell_at.clear()
    }

    if is_unwell { unwell_at.push(now) }
  }
}
