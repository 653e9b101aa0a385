import ./tests/helpers { at, limited_policy, one_remedy, per_hour }

fn Ladder.expect_start(edit self, subject: Str, now: Moment) -> Order {
  advice = @next(subject, now)
  :start(order) = advice else panic("expected an order for {subject}, but got {advice}")
  order
}

// Reports a symptom, applies the next remedy at once, and returns its name.
fn Ladder.treat(edit self, subject: Str, now: Moment, symptom: Str = "slow") -> Text {
  @report_symptom(subject, symptom, now)
  order = @expect_start(subject, now)
  @finish(subject, order.id, now)
  order.remedy
}

test "an incident climbs from waiting to the last remedy, and then has nothing left" {
  var ladder = Ladder.new(limited_policy(wait: 2m))
  expect ladder.next("a", at(0s)) == :healthy
  ladder.report_symptom("a", "slow", at(0s))
  expect ladder.next("a", at(1m)) == :watch(remedy: "wait", until: at(2m))
  expect ladder.treat("a", at(2m)) == "restart"
  expect ladder.next("a", at(6m)) == :watch(remedy: "restart", until: at(7m))
  expect ladder.treat("a", at(7m)) == "reinstall"
  expect ladder.next("a", at(27m)) == :exhausted and ladder.next("a", at(100h)) == :exhausted
  expect ladder.tally("slow", each("wait", "restart", "reinstall")) == Tally { failures: 1 }
}

test "a remedy stays in progress until it's finished, whatever is reported" {
  var ladder = Ladder.new(limited_policy())
  ladder.report_symptom("a", "slow", at(0s))
  order = ladder.expect_start("a", at(0s))
  expect order.remedy == "restart" and order.watch == 5m
  ladder.report_recovery("a", at(1m))
  expect ladder.next("a", at(9h)) == :in_progress(order)
  ladder.report_symptom("a", "down", at(10h))
  expect ladder.next("a", at(20h)) == :in_progress(order)
  expect ladder.forget("a") fails :still_in_progress
  expect ladder.tally("slow", "restart") == Tally {}
}

test "a repeated finish doesn't end a later order" {
  var ladder = Ladder.new(limited_policy())
  expect ladder.finish("a", 1, at(0s)) fails :not_in_progress
  ladder.report_symptom("a", "slow", at(0s))
  first = ladder.expect_start("a", at(0s))
  ladder.finish("a", first.id, at(0s))
  expect ladder.finish("a", first.id, at(0s)) fails :not_in_progress
  second = ladder.expect_start("a", at(5m))
  expect ladder.finish("a", first.id, at(5m)) fails :not_in_progress
  expect ladder.in_progress("a") == second
}

test "a cure is credited when its probation passes, and the next incident starts afresh" {
  var ladder = Ladder.new(limited_policy())
  _ = ladder.treat("a", at(0s))
  ladder.report_recovery("a", at(1m))
  expect ladder.next("a", at(31m - 1us)) == :probation(until: at(31m))
  expect ladder.tally("slow", "restart") == Tally {}
  expect ladder.treat("a", at(31m)) == "restart"
  expect ladder.tally("slow", "restart") == Tally { cures: 1 }
}

test "a cure moves the chances once, when its probation passes, whichever call notices" {
  call = each("symptom", "recovery", "next", "poll")
  var ladder = Ladder.new(limited_policy())
  _ = ladder.treat("a", at(0s))
  ladder.report_recovery("a", at(1m))
  _ = ladder.poll(at(31m - 1us))
  expect ladder.plan("slow", ["wait"]).steps[0].chance == 0.5
  for _ in 0..2 {
    match call {
      "symptom" => ladder.report_symptom("a", "down", at(31m))
      "recovery" => ladder.report_recovery("a", at(31m))
      "next" => _ = ladder.next("a", at(31m))
      else => _ = ladder.poll(at(31m))
    }

    // An effect starts with one cure and one failure.
    expect (ladder.plan("slow", ["wait"]).steps[0].chance - 2.0 / 3.0).abs() < 0.001
  }
}

test "any symptom during probation is a relapse, which fails the remedy" {
  var ladder = Ladder.new(limited_policy())
  _ = ladder.treat("a", at(0s))
  ladder.report_recovery("a", at(1m))
  expect ladder.treat("a", at(31m - 1us), each("slow", "down")) == "reinstall"
  expect ladder.tally("slow", "restart") == Tally { failures: 1 }
}

test "a subject that recovers by itself is credited to waiting" {
  var ladder = Ladder.new(limited_policy(wait: 2m))
  ladder.report_symptom("a", "slow", at(0s))
  ladder.report_recovery("a", at(1m))
  ladder.report_recovery("a", at(31m))
  expect ladder.tally("slow", waiting) == Tally { cures: 1 }
}

test "a wait of no length is learned to be useless, though it's never asked for" {
  var ladder = Ladder.new(limited_policy())
  _ = ladder.treat("a", at(0s))
  _ = ladder.poll(at(30m))
  expect ladder.plan("slow").steps[0] is Step { remedy: "wait", chance, .. } and chance < 0.4
}

test "a subject is held at a limit, and isn't given something costlier" {
  var ladder = Ladder.new(limited_policy())
  for subject in ["a", "b"] { ladder.report_symptom(subject, "slow", at(0s)) }
  order = ladder.expect_start("a", at(0s))
  expect ladder.next("b", at(1h)) == :held(remedy: "restart", hold: :at_capacity)
  ladder.finish("a", order.id, at(1h))
  expect ladder.treat("b", at(1h)) == "restart"
  expect ladder.treat("a", at(2h)) == "reinstall"
  expect ladder.next("b", at(2h)) == :held(remedy: "reinstall", hold: :rate_limited(until: at(26h)))
}

test "a recovery after everything has failed is credited to nothing" {
  var ladder = Ladder.new(limited_policy())
  _ = ladder.treat("a", at(0s))
  _ = ladder.treat("a", at(5m))
  expect ladder.next("a", at(25m)) == :exhausted
  ladder.report_recovery("a", at(1h))
  expect ladder.next("a", at(2h)) == :healthy
  expect ladder.tally("slow", each("wait", "restart", "reinstall")).cures == 0
}

test "a forgotten incident is neither credited nor continued" {
  var ladder = Ladder.new(limited_policy())
  _ = ladder.treat("a", at(0s))
  ladder.report_recovery("a", at(1m))
  ladder.forget("a")
  expect ladder.treat("a", at(1h)) == "restart" and ladder.tally("slow", "restart") == Tally {}
}

// For "slow", every restart has ended in a relapse.
fn ladder_that_skips_restarts() -> Ladder {
  var ladder = Ladder.new(limited_policy())
  for day in 0..20 {
    now = at(day * 48h)
    if ladder.treat("a", now) == "restart" {
      ladder.report_recovery("a", now + 1m)
      expect ladder.treat("a", now + 2m) == "reinstall"
    }

    ladder.report_recovery("a", now + 3m)
  }

  ladder
}

test "a remedy that keeps relapsing is skipped for that symptom, and isn't a fallback" {
  var ladder = ladder_that_skips_restarts()
  expect ladder.plan("slow", ["wait"]).steps.map(step => step.remedy) == ["reinstall"]
  expect ladder.treat("b", at(1000h), "down") == "restart"
  expect ladder.treat("a", at(1000h)) == "reinstall"
  expect ladder.next("a", at(1001h)) == :exhausted
}

test "a poll chooses each subject's remedy for its own symptom" {
  var ladder = ladder_that_skips_restarts()
  for symptom in each(["slow", "down"], ["down", "slow"]) {
    ladder.report_symptom("{symptom} machine", symptom, at(1000h))
  }

  _ = ladder.poll(at(1000h))
  expect ladder.in_progress("slow machine")?.remedy == "reinstall"
  expect ladder.in_progress("down machine")?.remedy == "restart"
}

test "every so often, an incident tries a remedy that the plan leaves out" {
  var ladder = Ladder.new(Policy {
    wait: 0s,
    explore_every: 3,
    remedies: [
      Remedy { name: "restart", cost: 10.0, covers: ["reconnect"] },
      Remedy { name: "reconnect", cost: 9.0 },
    ],
  })

  expect ladder.treat("other", at(0s), "down") == "restart"
  for number in 1..=6 { ladder.report_symptom("{number}", "slow", at(number * 1s)) }
  started = ladder.poll(at(1m))
    .filter_map(((_, advice)) => if advice is :start(order) { some(order.remedy) } else { none })
  expect started == ["restart", "restart", "reconnect", "restart", "restart", "reconnect"]
}

test "a poll gives room to the oldest incident" {
  var ladder = Ladder.new(limited_policy())
  for minute, subject in ["d", "c", "b", "a"] {
    ladder.report_symptom(subject, "slow", at(minute * 1m))
  }

  ladder.forget("d")
  expect ladder.poll(at(1h)) is [("c", :start(_)), ("b", :held(_, _)), ("a", :held(_, _))]
  expect ladder.poll(at(1h)) is [("c", :in_progress(_)), ("b", :held(_, _)), ("a", :held(_, _))]
}

test "a poll credits a cure, and mentions the subject one last time" {
  var ladder = Ladder.new(limited_policy())
  _ = ladder.treat("a", at(0s))
  ladder.report_recovery("a", at(1m))
  expect ladder.poll(at(31m)) is [("a", :healthy)]
  expect ladder.poll(at(31m)).is_empty() and ladder.tally("slow", "restart") == Tally { cures: 1 }
}

test "advice can be logged" {
  held: Advice = :held(remedy: "restart", hold: :rate_limited(until: at(1h)))
  expect "{held}" == "restart is held until 1970-01-01T01:00:00.000Z"
}

expect Ladder.new(limited_policy()).plan("slow", ["typo"]) fails :unknown_remedy("typo")

// "a" is being reinstalled and "b" restarted, and "c" is on probation.
fn busy_ladder() -> Ladder {
  var ladder = Ladder.new(limited_policy())
  _ = ladder.treat("a", at(0s))
  _ = ladder.treat("c", at(1h))
  ladder.report_recovery("c", at(1h))
  ladder.report_symptom("b", "slow", at(1h))
  expect ladder.poll(at(1h)).count(((_, advice)) => advice is :start(_)) == 2
  ladder
}

test "a restored ladder carries on as the original would" {
  var original = busy_ladder()
  var restored = Ladder.restore(limited_policy(), original.save())
  expect restored.poll(at(2h)) == original.poll(at(2h))
  expect restored.plan("slow") == original.plan("slow") and restored.save() == original.save()
}

test "a new policy's limits count what was started under the old one" {
  var reordered = limited_policy()
  reordered.remedies.reverse()
  reordered.remedies[0].rate_limits[0].per = 48h
  var ladder = Ladder.restore(reordered, busy_ladder().save())
  ladder.report_symptom("d", "down", at(2h))
  expect ladder.next("d", at(2h)) == :held(remedy: "restart", hold: :at_capacity)
  ladder.finish("b", 4, at(2h))
  expect ladder.next("b", at(3h)) == :held(remedy: "reinstall", hold: :rate_limited(until: at(49h)))
}

test "a remedy that's dropped from the policy stays in progress until it's finished" {
  replaced = Policy { wait: 0s, remedies: [Remedy { name: "replace", cost: 1.0 }] }
  var ladder = Ladder.restore(replaced, busy_ladder().save())
  expect ladder.next("a", at(2h)) is :in_progress(_)
  ladder.finish("a", 3, at(2h))
  expect ladder.treat("a", at(3h)) == "replace"
}

// "strong" is tried first, and covers "weak".
fn strong_and_weak() -> Policy {
  Policy {
    wait: 0s,
    remedies: [
      Remedy { name: "strong", cost: 1.0, covers: ["weak"] },
      Remedy { name: "weak", cost: 100.0 },
    ],
  }
}

// "strong" has been dropped, or no longer covers "weak".
fn without_cover(is_dropped: Bool) -> Policy {
  var changed = strong_and_weak()
  changed.remedies[0].covers.clear()
  if is_dropped { changed.remedies.remove(0) }
  changed
}

test "what a failure ruled out stays ruled out under later policies, in that incident only" {
  var ladder = Ladder.new(strong_and_weak())
  expect ladder.treat("a", at(0s)) == "strong" and ladder.next("a", at(5m)) == :exhausted
  for is_dropped in [each(true, false), true] {
    ladder = Ladder.restore(without_cover(is_dropped), ladder.save())
    expect ladder.next("a", at(6m)) == :exhausted
  }

  expect ladder.tally("slow", "weak") == Tally {}
  ladder.report_recovery("a", at(7m))
  expect ladder.treat("a", at(37m)) == "weak"
}

test "a remedy that fails after a restore rules out what it covered when it was ordered" {
  changed = without_cover(is_dropped: each(true, false))
  restored_at = each("applying", "watching", "probation")
  var ladder = Ladder.new(strong_and_weak())
  ladder.report_symptom("a", "slow", at(0s))
  order = ladder.expect_start("a", at(0s))
  if restored_at == "applying" { ladder = Ladder.restore(changed, ladder.save()) }
  ladder.finish("a", order.id, at(0s))
  if restored_at == "probation" { ladder.report_recovery("a", at(1m)) }
  ladder = Ladder.restore(changed, ladder.save())
  ladder.report_symptom("a", "slow", at(2m))
  expect ladder.next("a", at(5m)) == :exhausted
}

test "a remedy that's ordered after a restore goes by the new policy's covers alone" {
  var ladder = Ladder.new(strong_and_weak())
  ladder.report_symptom("a", "slow", at(0s))
  ladder = Ladder.restore(without_cover(is_dropped: false), ladder.save())
  expect ladder.treat("a", at(0s)) == "strong" and ladder.treat("a", at(5m)) == "weak"
}

test "a remedy that's dropped and brought back still counts its earlier starts" {
  var ladder = Ladder.new(one_remedy("restart", [per_hour(1)]))
  expect ladder.treat("a", at(0s)) == "restart"
  for _ in 0..each(1, 2) {
    ladder = Ladder.restore(Policy { remedies: [] }, ladder.save())
  }

  ladder = Ladder.restore(one_remedy("restart", [per_hour(1)]), ladder.save())
  ladder.report_symptom("b", "slow", at(5s))
  expect ladder.next("b", at(5s)) == :held(remedy: "restart", hold: :rate_limited(until: at(1h)))
}

test "a rate limit that's lifted and brought back counts the starts in between" {
  var ladder = Ladder.new(one_remedy("restart", [per_hour(3)]))
  ladder = Ladder.restore(one_remedy("restart"), ladder.save())
  for minute, subject in ["a", "b", "c", "d"] { _ = ladder.treat(subject, at(minute * 1m)) }
  ladder = Ladder.restore(one_remedy("restart", [per_hour(3)]), ladder.save())
  ladder.report_symptom("e", "slow", at(4m))
  expect ladder.next("e", at(4m)) == :held(remedy: "restart", hold: :rate_limited(until: at(61m)))
}

test "a start that's dated in the future takes one place under a rate limit, and no more" {
  var ladder = Ladder.new(one_remedy("restart", [per_hour(2)]))
  expect ladder.treat("early", at(1000h)) == "restart"
  for day in 1..=3 { expect ladder.treat("{day}", at(day * 24h)) == "restart" }
  ladder.report_symptom("a", "slow", at(72h))
  expect ladder.next("a", at(72h)) == :held(remedy: "restart", hold: :rate_limited(until: at(73h)))
}

// The first version of the package saved this from `busy_ladder`.
const first_version_save: [u8] = embed "tests/first_version.save"

test "a save from the first version can still be restored" {
  // That version kept no starts of a remedy that had no rate limit.
  var expected = busy_ladder().snapshot()
  expected.recent_starts["restart"].clear()
  expect Ladder.restore(limited_policy(), first_version_save).save() == bytes.encode(expected)
}

test "an older save goes by the starts that it holds, and remembers more from then on" {
  var ladder = Ladder.restore(one_remedy("restart"), first_version_save)
  expect ladder.treat("d", at(1h)) == "restart"
  ladder = Ladder.restore(one_remedy("restart", [per_hour(2)]), ladder.save())
  expect ladder.treat("e", at(61m)) == "restart"
  ladder.report_symptom("f", "slow", at(61m))
  expect ladder.next("f", at(61m)) == :held(remedy: "restart", hold: :rate_limited(until: at(2h)))
}

test "a save that's cut short is refused" {
  saved = busy_ladder().save()
  for size in 0..saved.size {
    expect Ladder.restore(limited_policy(), saved[..size]) fails UnreadableSave {}
  }
}

test "a damaged save causes no panic" (position: u16, byte: u8) {
  var saved = busy_ladder().save()
  saved[Int(position) % saved.size] = byte
  var ladder = Ladder.restore(limited_policy(), saved) catch UnreadableSave(_) { return }
  expect ladder.poll(at(2h)).size == 3
}
