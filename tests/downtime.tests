// What the date of a recovery teaches about downtime.

import ladder { Ladder, Tally }

import ./fleet { Fault, at, fall_ill_in_turn, restarted, usual_policy }

const year = 365 * 24h

// The restart of a is followed by a recovery and a relapse with these dates.
fn relapsed(recovery: Duration, symptom: Duration) -> Ladder {
  var repairs = restarted()
  repairs.report_recovery("a", at(recovery))
  repairs.report_symptom("a", "down", at(symptom))
  repairs.forget("a")
  _ = repairs.poll(at(40m))
  repairs
}

test "a recovery that's a year ahead counts as coming at the end of its watch" {
  expect relapsed(4m + year, 5m).plan("down") == relapsed(8m, 9m).plan("down")
}

test "a recovery that's dated in the future doesn't have the fleet reinstalled" {
  var repairs = relapsed(4m + each(year, 8h), 5m)
  faults = List.filled(2000, Fault.cured_by(["restart", "reinstall"]))
  ordered = fall_ill_in_turn(edit repairs, faults, 1h)
  expect ordered.size == 2000 and not ordered.has("reinstall")
}

fn waited(recovery: Duration) -> Ladder {
  var repairs = Ladder.new(usual_policy())
  repairs.report_symptom("a", "down", at(0s))
  expect repairs.next("a", at(0s)) == :watch(remedy: "wait", until: at(2m))
  repairs.report_recovery("a", at(recovery))
  expect repairs.poll(at(recovery)) == [("a", :probation(until: at(recovery + 30m)))]
  _ = repairs.poll(at(9h))
  repairs
}

test "a recovery that's hours ahead counts as coming at the end of its wait" {
  expect waited(8h).tally("down", "wait") == Tally { cures: 1 }
  expect waited(8h).plan("down") == waited(2m).plan("down")
}
