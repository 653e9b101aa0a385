// What's made of the outcomes that followed a remedy's failure, once that remedy has been dropped.

import ladder { Ladder, Policy, Remedy }

import ./fleet { Fault, every_eleventh, fall_ill_in_turn, fall_ill_together, usual_policy }

fn with_person() -> Policy {
  var policy = usual_policy()
  policy.remedies.push(Remedy { name: "person", cost: 1000.0, covers: ["reinstall"] })
  policy
}

fn without(take policy: Policy, dropped: Str) -> Policy {
  policy.remedies.retain(remedy => remedy.name != dropped)
  for edit remedy in policy.remedies { remedy.covers.retain(name => name != dropped) }
  policy
}

fn mostly_easy(count: Size) -> List<Fault> {
  every_eleventh(count, :cured_by(["person"]), others: :cured_by([
    "restart", "reinstall", "person",
  ]))
}

// Reinstall has failed only where a restart had.
fn experienced() -> Ladder {
  var repairs = Ladder.new(with_person())
  _ = fall_ill_in_turn(edit repairs, mostly_easy(1100), 0s)
  repairs
}

test "dropping a remedy doesn't make the one that covered it look useless" {
  before = experienced()
  var repairs = Ladder.restore(without(with_person(), "restart"), before.save())
  for remedy in ["wait", "restart", "reinstall", "person"] {
    expect repairs.tally("down", remedy) == before.tally("down", remedy)
  }

  ordered = fall_ill_together(edit repairs, mostly_easy(330), 1100h)
  expect ordered.count(remedy => remedy == "reinstall") == 330
  expect ordered.count(remedy => remedy == "person") == 30
}

test "the outcomes count again when the remedy comes back" {
  before = experienced()
  dropped = Ladder.restore(without(with_person(), "restart"), before.save())
  expect Ladder.restore(with_person(), dropped.save()).plan("down") == before.plan("down")
}
