// The times and policies that the tests share.

import ladder { Policy, RateLimit, Remedy }

pub fn at(offset: Duration) -> Moment { Moment.epoch() + offset }

const restart = Remedy { name: "restart", cost: 10.0 }
const reinstall = Remedy { name: "reinstall", cost: 100.0, covers: ["restart"] }

// Probation is 30 minutes, the wait is 2, each watch is 5 and the grace is 5.
pub fn usual_policy() -> Policy { Policy { remedies: [restart, reinstall] } }

// With no time to wait and no exploring, a new incident goes straight to a restart. A reinstall is
// a last resort, and is watched for 10 minutes.
pub fn prompt_policy(wait: Duration = 0s) -> Policy {
  last_resort = Remedy { ..reinstall, cost: 1000.0, watch: 10m }
  Policy { remedies: [restart, last_resort], wait, explore_every: none }
}

// The prompt policy, with a remedy between its two that neither covers nor is covered by them.
pub fn with_reseat(wait: Duration = 0s) -> Policy {
  var policy = prompt_policy(wait)
  policy.remedies.insert(1, Remedy { name: "reseat", cost: 300.0 })
  policy
}

// The prompt policy, with just one of its remedies.
pub fn one_remedy(name: Str, rate_limits: [RateLimit] = [], wait: Duration = 0s) -> Policy {
  policy = prompt_policy(wait)
  remedies = policy.remedies
    .filter(remedy => remedy.name == name)
    .map(remedy => Remedy { ..remedy, covers: [], rate_limits })
  Policy { ..policy, remedies }
}

// Allows one restart at a time, and one reinstall a day, which is watched for 20 minutes.
pub fn limited_policy(wait: Duration = 0s) -> Policy {
  Policy {
    wait,
    remedies: [
      Remedy { ..restart, max_at_once: 1 },
      Remedy { ..reinstall, watch: 20m, rate_limits: [RateLimit { starts: 1, per: 24h }] },
    ],
  }
}

pub fn per_hour(starts: Int) -> RateLimit { RateLimit { starts, per: 1h } }
