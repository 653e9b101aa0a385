// Looks after a made-up machine, which gets a memory leak every day. A restart hides the leak for
// ten minutes, and a reinstall cures it. `check_on` is the part that a real monitor would have.

import ladder { Ladder, Policy, RateLimit, Remedy }

fn repair_policy() -> Policy {
  Policy {
    probation: 30m,
    remedies: [
      Remedy { name: "reconnect", cost: 5.0, watch: 2m },
      Remedy { name: "restart", cost: 20.0, covers: ["reconnect"], max_at_once: 3 },
      Remedy {
        name: "reinstall",
        cost: 60.0,
        covers: ["restart"],
        rate_limits: [RateLimit { starts: 2, per: 1h }],
      },
      Remedy { name: "call a person", cost: 400.0, covers: ["reinstall"] },
    ],
  }
}

// Runs once a minute, and returns the remedies that it applied.
fn check_on(edit machine: Machine, edit repairs: Ladder, now: Moment) -> List<Text> {
  if machine.is_healthy(now) {
    repairs.report_recovery("web-1", now)
  } else {
    repairs.report_symptom("web-1", "out of memory", now)
  }

  var applied = List<Text>()
  for (subject, advice) in repairs.poll(now) {
    match advice {
      :start(order) => {
        machine.apply(order.remedy, now)
        repairs.finish(subject, order.id, now)
        applied.push(order.remedy)
      }
      :exhausted => Log.line("nothing is left to try on {subject}")
      else => {}
    }
  }

  applied
}

type Machine { has_leak: Bool, hidden_until: Moment }

fn Machine.is_healthy(self, now: Moment) -> Bool { not @has_leak or now < @hidden_until }

fn Machine.apply(edit self, remedy: Str, now: Moment) {
  match remedy {
    "reconnect" => {}
    "restart" => @hidden_until = now + 10m
    else => @has_leak = false
  }
}

fn print_plan(repairs: Ladder) {
  steps = repairs.plan("out of memory").steps
    .map(step => "{step.remedy} ({(step.chance * 100.0).round()}%)")
  Console.print("Plan: {steps.join(", ")}")
}

fn main() {
  var repairs = Ladder.new(repair_policy())
  print_plan(repairs)

  for day in 1..=30 {
    midnight = Moment.epoch() + day * 24h
    var machine = Machine { has_leak: true, hidden_until: midnight }, today = List<Text>()
    for minute in 0..24 * 60 {
      today += check_on(edit machine, edit repairs, midnight + minute * 1m)
    }

    if day is 1 | 30 { Console.print("Day {day}: {today.join(", ")}") }
  }

  print_plan(repairs)
}
