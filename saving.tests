// Saving and restoring, damaged saves, and the saves of earlier versions from the oldest on.

import ./tests/helpers {
  apply_by_hand, at, busy_ladder, fall_ill, have_outage, limited_policy, one_remedy, per_hour,
  poll_advice, poll_orders, prompt_policy, recover, refusal, report_and_treat, restarting_in_rack,
  treat, usual_policy, with_reseat,
}

test "a restored ladder carries on as the original would" {
  var original = busy_ladder()
  var restored = Ladder.restore(limited_policy(), original.save())
  expect restored.poll(at(2h)) == original.poll(at(2h))
  expect restored.plan("slow") == original.plan("slow") and restored.save() == original.save()
}

test "a save that's cut short is refused" {
  saved = busy_ladder().save()
  for size in 0..saved.size {
    expect Ladder.restore(limited_policy(), saved[..size]) fails UnreadableSave {}
  }
}

test "a damaged save causes no panic" (position: u16, byte: u8) {
  var saved = busy_ladder().save()
  saved[Int(position) % saved.size] = byte
  var repairs = Ladder.restore(limited_policy(), saved) catch UnreadableSave(_) { return }
  expect repairs.poll(at(2h)).size == 3
}

test "a damaged save of groups causes no panic" (position: u16, byte: u8) {
  var repairs = restarting_in_rack()
  repairs.set_threshold("rack", 2)
  repairs.join_group("a", "web", at(0s))
  have_outage(edit repairs, "web", 0s, 1m)
  fall_ill(edit repairs, "b", 2m)
  var saved = repairs.save()
  saved[Int(position) % saved.size] = byte
  repairs = Ladder.restore(prompt_policy(), saved) catch UnreadableSave(_) { return }
  recover(edit repairs, "a b", 3m)
  repairs.leave_group("a", "web", at(3m))
  expect poll_advice(edit repairs, 4m).size == 2
}

// The first version of the package saved this from `busy_ladder`.
const first_version_save: [u8] = embed "tests/first_version.save"

test "a save from the first version can still be restored" {
  // That version kept no starts of a remedy that had no rate limit.
  var expected = busy_ladder().snapshot()
  expected.recent_starts["restart"].clear()
  expect Ladder.restore(limited_policy(), first_version_save).save() == bytes.encode(expected)
}

test "an older save goes by the starts that it holds, and remembers more from then on" {
  var repairs = Ladder.restore(one_remedy("restart"), first_version_save)
  expect report_and_treat(edit repairs, "d", "slow", 1h) == "restart"
  repairs = Ladder.restore(one_remedy("restart", [per_hour(2)]), repairs.save())
  expect report_and_treat(edit repairs, "e", "slow", 61m) == "restart"
  repairs.report_symptom("f", "slow", at(61m))
  expect repairs.next("f", at(61m)) == :held(remedy: "restart", hold: :rate_limited(until: at(2h)))
}

// The version before `latest_report` saved this, with reinstall as its one remedy, after these
// calls:
//   idle       a symptom at 1:00
//   backdated  a symptom at 1:00, and a recovery dated 0:00
//   applying   a symptom at 0:10, and order 4 at 0:48
// The rest each had a symptom and an order at 0:00, and then:
//   watching   the finish at 0:40
//   probation  the finish at 0:02, and a recovery at 0:45
//   relapsed   the finish at 0:02, a recovery at 0:03, and a symptom at 0:20
const save_without_report_times: [u8] = embed "tests/without_report_times.save"

test "an older save's probations run from the latest report that it holds" {
  (subject, until) = each(
    ("idle", 90m),
    ("backdated", 90m),
    ("applying", 40m),
    ("watching", 70m),
    ("probation", 75m),
    ("relapsed", 50m),
  )

  var repairs = Ladder.restore(one_remedy("reinstall"), save_without_report_times)
  if subject == "applying" { repairs.finish(subject, 4, at(1m)) }
  repairs.report_recovery(subject, at(1m))
  expect repairs.next(subject, at(1m)) == :probation(until: at(until))
}

// The version before groups saved this, under `prompt_policy()`. Both a and b fell ill and got
// restarts at 0:00, and a's finished at 0:01.
const save_without_groups: [u8] = embed "tests/without_groups.save"

test "an older save loads with no groups" {
  var repairs = Ladder.restore(prompt_policy(), save_without_groups)
  repairs.declare_outage("rack", at(2m))
  expect poll_advice(edit repairs, 6m) is [:start(order), :in_progress(_)]
    and order.remedy == "reinstall"
}

test "an older save takes orders by hand" {
  var repairs = Ladder.restore(with_reseat(), save_without_groups)
  expect refusal(edit repairs, "b", "reseat", 2m) == :still_in_progress
  apply_by_hand(edit repairs, "a", "reseat", 2m, 3m)
  expect poll_orders(edit repairs, 8m) == ["restart"]
}

// The version before waits kept their symptom saved this, under `usual_policy()`, after these
// calls:
//   told      "down" and told to wait at 0:00, and "slow" at 0:01
//   unasked   the same, but never asked about
//   skewed    "hot" and told to wait at 0:00, a recovery dated 8:00, and healthy at 9:00
// Group g had an outage from 0:00 to 0:01. These two were "stuck", and their orders finished at
// once:
//   member    in g all along, and restarted at 0:06
//   newcomer  restarted at 0:00, and joined g at 0:12
const save_without_wait_symptoms: [u8] = embed "tests/without_wait_symptoms.save"

test "an older save's wait is for the symptom that it holds, if it was asked for" {
  var repairs = Ladder.restore(usual_policy(), save_without_wait_symptoms)
  (subject, blamed_under) = each(("told", "slow"), ("unasked", "cold"))
  repairs.report_symptom(subject, "cold", at(90s))
  expect repairs.next(subject, at(2m)) is :start(_)
  for symptom in ["down", "slow", "cold"] {
    expect repairs.tally(symptom, "wait").failures == Int(symptom == blamed_under)
  }
}

test "the downtime in an older save is believed" {
  repairs = Ladder.restore(usual_policy(), save_without_wait_symptoms)
  expect not repairs.plan("hot").steps.any(step => step.remedy == "wait")
}

test "an older save's subject counts as a member since its order, if the outage was over by then" {
  (grace, members_remedy) = each((5m, "reinstall"), (9m, "restart"))
  var repairs = Ladder.restore(Policy { ..usual_policy(), grace }, save_without_wait_symptoms)
  expect treat(edit repairs, "member", 13m) == members_remedy
  expect treat(edit repairs, "newcomer", 13m) == "reinstall"
}
