// What a policy that drops a remedy or a cover does to open incidents, and to what's been learned.

import ladder { Ladder, Plan, Policy, Remedy, Tally }

import ./fleet { Fault, every_eleventh, fall_ill_in_turn, fall_ill_together }
import ./helpers { at, busy_ladder, next_order, report_and_treat, usual_policy }

test "a remedy that's dropped from the policy stays in progress until it's finished" {
  replaced = Policy { wait: 0s, remedies: [Remedy { name: "replace", cost: 1.0 }] }
  var repairs = Ladder.restore(replaced, busy_ladder().save())
  expect repairs.next("a", at(2h)) is :in_progress(_)
  repairs.finish("a", 3, at(2h))
  expect report_and_treat(edit repairs, "a", "slow", 3h) == "replace"
}

// "strong" is tried first, and covers "weak".
fn strong_and_weak() -> Policy {
  Policy {
    wait: 0s,
    remedies: [
      Remedy { name: "strong", cost: 1.0, covers: ["weak"] },
      Remedy { name: "weak", cost: 100.0 },
    ],
  }
}

// "strong" has been dropped, or no longer covers "weak".
fn without_cover(is_dropped: Bool) -> Policy {
  var changed = strong_and_weak()
  changed.remedies[0].covers.clear()
  if is_dropped { changed.remedies.remove(0) }
  changed
}

test "what a failure ruled out stays ruled out under later policies, in that incident only" {
  var repairs = Ladder.new(strong_and_weak())
  expect report_and_treat(edit repairs, "a", "slow", 0s) == "strong"
    and repairs.next("a", at(5m)) == :exhausted
  for is_dropped in [each(true, false), true] {
    repairs = Ladder.restore(without_cover(is_dropped), repairs.save())
    expect repairs.next("a", at(6m)) == :exhausted
  }

  expect repairs.tally("slow", "weak") == Tally {}
  repairs.report_recovery("a", at(7m))
  expect report_and_treat(edit repairs, "a", "slow", 37m) == "weak"
}

test "a remedy that fails after a restore rules out what it covered when it was ordered" {
  changed = without_cover(is_dropped: each(true, false))
  restored_at = each("applying", "watching", "probation")
  var repairs = Ladder.new(strong_and_weak())
  repairs.report_symptom("a", "slow", at(0s))
  order = next_order(edit repairs, "a", 0s)
  if restored_at == "applying" { repairs = Ladder.restore(changed, repairs.save()) }
  repairs.finish("a", order.id, at(0s))
  if restored_at == "probation" { repairs.report_recovery("a", at(1m)) }
  repairs = Ladder.restore(changed, repairs.save())
  repairs.report_symptom("a", "slow", at(2m))
  expect repairs.next("a", at(5m)) == :exhausted
}

test "a remedy that's ordered after a restore goes by the new policy's covers alone" {
  var repairs = Ladder.new(strong_and_weak())
  repairs.report_symptom("a", "slow", at(0s))
  repairs = Ladder.restore(without_cover(is_dropped: false), repairs.save())
  expect report_and_treat(edit repairs, "a", "slow", 0s) == "strong"
    and report_and_treat(edit repairs, "a", "slow", 5m) == "weak"
}

fn with_person() -> Policy {
  var policy = usual_policy()
  policy.remedies.push(Remedy { name: "person", cost: 1000.0, covers: ["reinstall"] })
  policy
}

fn without(take policy: Policy, dropped: Str) -> Policy {
  policy.remedies.retain(remedy => remedy.name != dropped)
  for edit remedy in policy.remedies { remedy.covers.retain(name => name != dropped) }
  policy
}

fn mostly_easy(count: Size) -> List<Fault> {
  every_eleventh(count, :cured_by(["person"]), others: :cured_by([
    "restart", "reinstall", "person",
  ]))
}

// Reinstall has failed only where a restart had.
fn experienced() -> Ladder {
  var repairs = Ladder.new(with_person())
  _ = fall_ill_in_turn(edit repairs, mostly_easy(1100), 0s)
  repairs
}

test "dropping a remedy doesn't make the one that covered it look useless" {
  before = experienced()
  var repairs = Ladder.restore(without(with_person(), "restart"), before.save())
  for remedy in ["wait", "restart", "reinstall", "person"] {
    expect repairs.tally("down", remedy) == before.tally("down", remedy)
  }

  ordered = fall_ill_together(edit repairs, mostly_easy(330), 1100h)
  expect ordered.count(remedy => remedy == "reinstall") == 330
  expect ordered.count(remedy => remedy == "person") == 30
}

test "the outcomes count again when the remedy comes back" {
  before = experienced()
  dropped = Ladder.restore(without(with_person(), "restart"), before.save())
  expect Ladder.restore(with_person(), dropped.save()).plan("down") == before.plan("down")
}

type Name = clean | restart | reinstall | person

// The remedies that are tried on a machine in turn, where they aren't ruled out, and the one that
// cures it.
data Treatment { tried: List<Name>, cure: Name? }

// Returns the plan without `dropped`, after these treatments. With `stops_there`, nothing more is
// tried on a machine once that remedy has failed.
fn plan_without(dropped: Name, treatments: [Treatment], stops_there: Bool) -> Plan {
  // Every outcome is learned at the last poll, so none fades.
  var policy = Policy { ..with_person(), probation: 1000h }
  policy.remedies.push(Remedy { name: "clean", cost: 5.0 })
  var repairs = Ladder.new(policy)
  for number, treatment in treatments {
    machine = "{number}"
    repairs.report_symptom(machine, "down", at(0s))
    var is_cured = false
    for remedy in treatment.tried {
      order = repairs.order_by_hand(machine, remedy.name, at(0s)) catch _ { continue }
      repairs.finish(machine, order.id, at(0s))
      repairs.report_recovery(machine, at(1m))
      is_cured = remedy == treatment.cure
      if is_cured { break }
      repairs.report_symptom(machine, "down", at(1m))
      if stops_there and remedy == dropped { break }
    }

    if not is_cured { repairs.forget(machine) }
  }

  _ = repairs.poll(at(1001h))
  Ladder.restore(without(policy, dropped.name), repairs.save()).plan("down")
}

test "whatever followed a dropped remedy's failure, the plan is as if nothing had" (
  dropped: Name,
  treatments: List<Treatment>,
) {
  expect plan_without(dropped, treatments, stops_there: false)
    == plan_without(dropped, treatments, stops_there: true)
}

test "an outcome from before a dropped remedy's failure still counts" {
  treatments = [Treatment { tried: [:restart, :clean], cure: none }]
  expect plan_without(:clean, treatments, stops_there: false).expected_cost
    > plan_without(:clean, [], stops_there: false).expected_cost
}
