// What the date of a recovery teaches about downtime.

import ladder { Ladder, Policy, Remedy, Tally }

import ./fleet { Fault, fall_ill_in_turn }
import ./helpers { apply_by_hand, at, restarted, usual_policy }

const year = 365 * 24h

// The restart of a is followed by a recovery and a relapse with these dates.
fn relapsed(recovery: Duration, symptom: Duration) -> Ladder {
  var repairs = restarted()
  repairs.report_recovery("a", at(recovery))
  repairs.report_symptom("a", "down", at(symptom))
  repairs.forget("a")
  _ = repairs.poll(at(40m))
  repairs
}

test "a recovery that's a year ahead counts as coming at the end of its watch" {
  expect relapsed(4m + year, 5m).plan("down") == relapsed(8m, 9m).plan("down")
}

test "a recovery that's dated in the future doesn't have the fleet reinstalled" {
  var repairs = relapsed(4m + each(year, 8h), 5m)
  faults = List.filled(2000, Fault.cured_by(["restart", "reinstall"]))
  ordered = fall_ill_in_turn(edit repairs, faults, 1h)
  expect ordered.size == 2000 and not ordered.has("reinstall")
}

fn waited(recovery: Duration) -> Ladder {
  var repairs = Ladder.new(usual_policy())
  repairs.report_symptom("a", "down", at(0s))
  expect repairs.next("a", at(0s)) == :watch(remedy: "wait", until: at(2m))
  repairs.report_recovery("a", at(recovery))
  expect repairs.poll(at(recovery)) == [("a", :probation(until: at(recovery + 30m)))]
  _ = repairs.poll(at(9h))
  repairs
}

test "a recovery that's hours ahead counts as coming at the end of its wait" {
  expect waited(8h).tally("down", "wait") == Tally { cures: 1 }
  expect waited(8h).plan("down") == waited(2m).plan("down")
}

test "a late finish is believed" {
  var repairs = Ladder.new(usual_policy())
  repairs.report_symptom("a", "cold", at(0s))
  apply_by_hand(edit repairs, "a", "restart", 0s, 8h)
  repairs.report_recovery("a", at(8h))
  _ = repairs.poll(at(9h))
  expect not repairs.plan("cold").steps.any(step => step.remedy == "restart")
}

type Minutes = Int where 1 <= it <= 60

// A wait or a restart, and whether the recovery that follows it lasts.
data Trial { is_wait: Bool, length: Minutes, restart_takes: Minutes, is_cure: Bool }

// Returns the plan's cost once the subject has recovered this long after the trial's time ran out.
fn Trial.expected_cost(self, lateness: Duration) -> F64 {
  restart = Remedy { name: "restart", cost: 1000.0, watch: @length * 1m }
  var repairs = Ladder.new(Policy { wait: @length * 1m, remedies: [restart] })
  repairs.report_symptom("a", "down", at(0s))
  if not @is_wait {
    order = repairs.order_by_hand("a", "restart", at(0s))
    repairs.finish("a", order.id, at(@restart_takes * 1m))
  }

  :watch(_, until) = repairs.next("a", at(0s)) else panic("nothing is being tried")
  recovered = until + lateness
  repairs.report_recovery("a", recovered)
  if not @is_cure {
    repairs.report_symptom("a", "down", recovered)
    repairs.forget("a")
  }

  _ = repairs.poll(recovered + 1h)
  repairs.plan("down").expected_cost
}

test "a recovery's date is believed until its watch or wait ends, and no later" (
  trial: Trial,
  seconds_late: u32,
) {
  expect trial.expected_cost(Int(seconds_late) * 1s) == trial.expected_cost(0s)
  expect trial.expected_cost(-1s) < trial.expected_cost(0s)
}
