// Fleet-wide limits, and how they count the starts from before a policy changed.

import ladder { Advice, Ladder, Policy, RateLimit }

import ./helpers {
  at, busy_ladder, fall_ill, limited_policy, next_order, one_remedy, per_hour, report_and_treat,
}

// Returns the advice for a subject as it falls ill.
fn Ladder.first_advice(edit self, subject: Str, time: Duration) -> Advice {
  fall_ill(edit self, subject, time)
  @next(subject, at(time))
}

fn held_until(offset: Duration) -> Advice {
  :held(remedy: "reinstall", hold: :rate_limited(until: at(offset)))
}

// Returns the save of a ladder that has ordered a reinstall for each of these machines.
fn save_after_wave(policy: Policy, machines: Size, gap: Duration) -> List<u8> {
  var repairs = Ladder.new(policy)
  for number in 0..machines {
    expect repairs.first_advice("{number}", number * gap) is :start(_)
  }

  repairs.save()
}

test "a subject is held at a limit, and isn't given something costlier" {
  var repairs = Ladder.new(limited_policy())
  for subject in ["a", "b"] { repairs.report_symptom(subject, "slow", at(0s)) }
  order = next_order(edit repairs, "a", 0s)
  expect repairs.next("b", at(1h)) == :held(remedy: "restart", hold: :at_capacity)
  repairs.finish("a", order.id, at(1h))
  expect report_and_treat(edit repairs, "b", "slow", 1h) == "restart"
  expect report_and_treat(edit repairs, "a", "slow", 2h) == "reinstall"
  expect repairs.next("b", at(2h))
    == :held(remedy: "reinstall", hold: :rate_limited(until: at(26h)))
}

test "a poll gives room to the oldest incident" {
  var repairs = Ladder.new(limited_policy())
  for minute, subject in ["d", "c", "b", "a"] {
    repairs.report_symptom(subject, "slow", at(minute * 1m))
  }

  repairs.forget("d")
  expect repairs.poll(at(1h)) is [("c", :start(_)), ("b", :held(_, _)), ("a", :held(_, _))]
  expect repairs.poll(at(1h)) is [("c", :in_progress(_)), ("b", :held(_, _)), ("a", :held(_, _))]
}

test "a start that's dated in the future takes one place under a rate limit, and no more" {
  var repairs = Ladder.new(one_remedy("restart", [per_hour(2)]))
  expect report_and_treat(edit repairs, "early", "slow", 1000h) == "restart"
  for day in 1..=3 {
    expect report_and_treat(edit repairs, "{day}", "slow", day * 24h) == "restart"
  }

  repairs.report_symptom("a", "slow", at(72h))
  expect repairs.next("a", at(72h)) == :held(remedy: "restart", hold: :rate_limited(until: at(73h)))
}

test "a new policy's limits count what was started under the old one" {
  var reordered = limited_policy()
  reordered.remedies.reverse()
  reordered.remedies[0].rate_limits[0].per = 48h
  var repairs = Ladder.restore(reordered, busy_ladder().save())
  repairs.report_symptom("d", "down", at(2h))
  expect repairs.next("d", at(2h)) == :held(remedy: "restart", hold: :at_capacity)
  repairs.finish("b", 4, at(2h))
  expect repairs.next("b", at(3h))
    == :held(remedy: "reinstall", hold: :rate_limited(until: at(49h)))
}

test "a remedy that's dropped and brought back still counts its earlier starts" {
  var repairs = Ladder.new(one_remedy("restart", [per_hour(1)]))
  expect report_and_treat(edit repairs, "a", "slow", 0s) == "restart"
  for _ in 0..each(1, 2) {
    repairs = Ladder.restore(Policy { remedies: [] }, repairs.save())
  }

  repairs = Ladder.restore(one_remedy("restart", [per_hour(1)]), repairs.save())
  repairs.report_symptom("b", "slow", at(5s))
  expect repairs.next("b", at(5s)) == :held(remedy: "restart", hold: :rate_limited(until: at(1h)))
}

test "a rate limit that's lifted and brought back counts the starts in between" {
  var repairs = Ladder.new(one_remedy("restart", [per_hour(3)]))
  repairs = Ladder.restore(one_remedy("restart"), repairs.save())
  for minute, subject in ["a", "b", "c", "d"] {
    _ = report_and_treat(edit repairs, subject, "slow", minute * 1m)
  }

  repairs = Ladder.restore(one_remedy("restart", [per_hour(3)]), repairs.save())
  repairs.report_symptom("e", "slow", at(4m))
  expect repairs.next("e", at(4m)) == :held(remedy: "restart", hold: :rate_limited(until: at(61m)))
}

test "a second, longer limit counts the starts that the first one allowed" {
  hourly = per_hour(10)
  saved = save_after_wave(one_remedy("reinstall", [hourly]), machines: 30, gap: 6m)
  var repairs =
    Ladder.restore(one_remedy("reinstall", [hourly, RateLimit { starts: 20, per: 24h }]), saved)
  expect repairs.first_advice("a", 3h) == held_until(25h)
  expect repairs.next("a", at(25h - 1us)) == held_until(25h)
  expect repairs.next("a", at(25h)) is :start(_)
}

test "a remedy's first limit counts its earlier starts, even if it was dropped in between" {
  saved = save_after_wave(one_remedy("reinstall"), machines: 300, gap: 1s)
  var repairs = Ladder.restore(Policy { ..one_remedy("reinstall"), remedies: [] }, saved)
  repairs = Ladder.restore(one_remedy("reinstall", [per_hour(50)]), repairs.save())
  for subject in ["a", "b"] {
    expect repairs.first_advice(subject, 600s) == held_until(3850s)
  }

  expect repairs.next("a", at(3850s)) is :start(_)
  expect repairs.next("b", at(3850s)) == held_until(3851s)
}

test "a new limit counts just the latest 1,000 starts" {
  saved = save_after_wave(one_remedy("reinstall"), machines: 1200, gap: 1s)
  var repairs =
    Ladder.restore(one_remedy("reinstall", [RateLimit { starts: 1000, per: 24h }]), saved)
  expect repairs.first_advice("a", 1200s) == held_until(86_600s)

  repairs = Ladder.restore(one_remedy("reinstall", [RateLimit { starts: 1100, per: 24h }]), saved)
  for number in 0..100 { expect repairs.first_advice("a{number}", 1200s) is :start(_) }
  for number in 0..50 {
    expect repairs.first_advice("b{number}", 1200s) == held_until(86_600s)
  }
}

test "a limit of more than 1,000 is remembered in full, even while it's lifted" {
  large = one_remedy("reinstall", [RateLimit { starts: 1200, per: 24h }])
  var repairs =
    Ladder.restore(one_remedy("reinstall"), save_after_wave(large, machines: 1100, gap: 1s))
  for number in 0..200 { expect repairs.first_advice("a{number}", 1h) is :start(_) }
  repairs = Ladder.restore(large, repairs.save())
  expect repairs.first_advice("b", 1h) == held_until(24h + 100s)
}

test "raising a limit by the starts that are dated in the future gives back its room" {
  var repairs = Ladder.new(one_remedy("reinstall", [per_hour(2)]))
  for subject in ["a", "b"] { expect repairs.first_advice(subject, 1000h) is :start(_) }
  expect repairs.first_advice("c", 0s) == held_until(1001h)
  repairs = Ladder.restore(one_remedy("reinstall", [per_hour(4)]), repairs.save())
  for subject in ["c", "d"] { expect repairs.first_advice(subject, 0s) is :start(_) }
  expect repairs.first_advice("e", 0s) == held_until(1h)
}

// Each unit stands for many starts, so that a few steps reach past what a ladder remembers.
type Units = Int where 1 <= it <= 6
type Hours = Int where 0 <= it <= 3

type Step = wave(at: Hours, machines: Units) | limit(starts: Units, per: Hours) | lift | drop

test "under any changes of policy, a wave gets just the room that the latest starts leave" (
  unit_is_large: Bool,
  steps: [Step; 8],
) {
  unit = if unit_is_large { 250 } else { 1 }
  var policy = one_remedy("reinstall")
  var repairs = Ladder.new(policy), starts = List<Moment>(), memory = 1000
  for step in steps {
    match step {
      :wave(hours, machines) => {
        now = at(hours * 1h)
        var room = machines * unit
        for limit in policy.remedies[0].rate_limits {
          room = min(room, limit.starts - starts.count(start => now - start < limit.per))
        }

        for number in 0..machines * unit {
          advice = repairs.first_advice("a", hours * 1h)
          expect (advice is :start(_)) == (number < room)
          if advice is :start(order) {
            repairs.finish("a", order.id, now)
            starts.push(now)
          }

          repairs.forget("a")
        }

        starts = copy starts.sorted().last_items(memory)
      }
      :limit(units, hours) => {
        limit = RateLimit { starts: units * unit, per: (hours + 1) * 1h }
        policy.remedies[0].rate_limits.push(limit)
        memory = max(memory, limit.starts)
      }
      :lift => policy = one_remedy("reinstall")
      :drop => repairs = Ladder.restore(Policy { remedies: [] }, repairs.save())
    }

    repairs = Ladder.restore(policy, repairs.save())
  }
}
