// A restore with a longer grace can bring back a pause, which spoils the remedies that were in it.

import ladder { Ladder, Policy, Tally }

import ./fleet { at, usual_policy }

// Subject a is down from 0:00, when g has an outage that ends at 0:01.
fn after_outage() -> Ladder {
  var repairs = Ladder.new(usual_policy())
  repairs.report_symptom("a", "down", at(0s))
  repairs.join_group("a", "g", at(0s))
  repairs.declare_outage("g", at(0s))
  repairs.end_outage("g", at(1m))
  repairs
}

// Returns the remedy that's ordered, which finishes at once.
fn Ladder.treat(edit self, subject: Str, time: Duration) -> Text {
  advice = @next(subject, at(time))
  :start(order) = advice else panic("expected an order, but got {advice}")
  @finish(subject, order.id, at(time))
  order.remedy
}

fn Ladder.with_grace(self, grace: Duration) -> Ladder {
  Ladder.restore(Policy { ..usual_policy(), grace }, @save())
}

test "a pause that's brought back spoils a remedy, whether or not a call falls inside it" {
  var repairs = after_outage()
  expect repairs.treat("a", 6m) == "restart"
  repairs = repairs.with_grace(9m)
  if each(true, false) { _ = repairs.poll(at(8m)) }
  expect repairs.treat("a", 11m) == "restart" and repairs.tally("down", "restart") == Tally {}
}

test "a remedy that was ordered as that pause ended is blamed" {
  var repairs = after_outage()
  expect repairs.treat("a", 10m) == "restart"
  repairs = repairs.with_grace(9m)
  expect repairs.treat("a", 15m) == "reinstall"
  expect repairs.tally("down", "restart") == Tally { failures: 1 }
}

test "an outcome from before the restore stands" {
  var repairs = after_outage()
  expect repairs.treat("a", 6m) == "restart"
  is_cure = each(true, false)
  repairs.report_recovery("a", at(7m))
  if not is_cure { repairs.report_symptom("a", "down", at(8m)) }
  repairs = repairs.with_grace(9m)
  expect (repairs.next("a", at(37m)) == :healthy) == is_cure
  expect repairs.tally("down", "restart")
    == Tally { cures: Int(is_cure), failures: Int(not is_cure) }
}
