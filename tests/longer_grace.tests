// A restore with a longer grace can bring back a pause, which spoils the remedies that were in it.

import ladder { Ladder, Policy, Tally }

import ./helpers { apply_by_hand, at, have_outage, treat, usual_policy }

// Subject a is down from 0:00, when g has an outage that ends at 0:01.
fn after_outage() -> Ladder {
  var repairs = Ladder.new(usual_policy())
  repairs.report_symptom("a", "down", at(0s))
  repairs.join_group("a", "g", at(0s))
  have_outage(edit repairs, "g", 0s, 1m)
  repairs
}

fn Ladder.with_grace(self, grace: Duration) -> Ladder {
  Ladder.restore(Policy { ..usual_policy(), grace }, @save())
}

test "a pause that's brought back spoils a remedy, whether or not a call falls inside it" {
  var repairs = after_outage()
  expect treat(edit repairs, "a", 6m) == "restart"
  repairs = repairs.with_grace(9m)
  if each(true, false) { _ = repairs.poll(at(8m)) }
  expect treat(edit repairs, "a", 11m) == "restart" and repairs.tally("down", "restart") == Tally {}
}

test "a remedy that was ordered as that pause ended is blamed" {
  var repairs = after_outage()
  expect treat(edit repairs, "a", 10m) == "restart"
  repairs = repairs.with_grace(9m)
  expect treat(edit repairs, "a", 15m) == "reinstall"
  expect repairs.tally("down", "restart") == Tally { failures: 1 }
}

test "an outcome from before the restore stands" {
  var repairs = after_outage()
  expect treat(edit repairs, "a", 6m) == "restart"
  is_cure = each(true, false)
  repairs.report_recovery("a", at(7m))
  if not is_cure { repairs.report_symptom("a", "down", at(8m)) }
  repairs = repairs.with_grace(9m)
  expect (repairs.next("a", at(37m)) == :healthy) == is_cure
  expect repairs.tally("down", "restart")
    == Tally { cures: Int(is_cure), failures: Int(not is_cure) }
}

// Subject b is down at 0:06, and is restarted by hand.
fn Ladder.restart_b(edit self) {
  @report_symptom("b", "slow", at(6m))
  apply_by_hand(edit self, "b", "restart", 6m, 6m)
}

test "it's the first joining of the group that has to be inside the pause" {
  var repairs = after_outage()
  repairs.restart_b()
  (joined, failures) = each((10m - 1us, 0), (10m, 1))
  for time in [joined, 11m] { repairs.join_group("b", "g", at(time)) }
  repairs = repairs.with_grace(9m)
  _ = repairs.poll(at(11m))
  expect repairs.tally("slow", "restart") == Tally { failures }
}

test "the pause rules out waiting too, and neither a shorter grace nor leaving undoes it" {
  var repairs = after_outage()
  repairs.join_group("b", "g", at(0s))
  repairs.restart_b()
  repairs = repairs.with_grace(9m).with_grace(5m)
  repairs.leave_group("b", "g", at(11m))
  expect treat(edit repairs, "b", 11m) == "restart"
  expect repairs.tally("slow", each("wait", "restart")) == Tally {}
}
