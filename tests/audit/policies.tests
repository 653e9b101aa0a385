// The policies that an audited ladder runs under, and what each one's remedies cover.

import ladder { Policy, RateLimit, Remedy }

// A ladder is made with the first of these, and may be restored under any.
pub type Version = original | trimmed | loosened | tightened

pub fn Version.policy(self) -> Policy {
  var reconnect = Remedy { name: "reconnect", cost: 1.0, watch: 1m, max_at_once: 2 }
  var clean = Remedy {
    name: "clean",
    cost: 2.0,
    watch: 2m,
    rate_limits: [RateLimit { starts: 2, per: 40m }],
  }

  restart = Remedy { name: "restart", cost: 3.0, watch: 3m, covers: ["reconnect"], max_at_once: 1 }
  reinstall = Remedy { name: "reinstall", cost: 12.0, watch: 4m, covers: ["restart", "clean"] }
  base = Policy { remedies: [], probation: 6m, wait: 2m, half_life: 3, explore_every: 4 }
  match self {
    :original => Policy { ..base, remedies: [reconnect, clean, restart, reinstall] }
    :trimmed => Policy { ..base, remedies: [reconnect] }
    :loosened => {
      remedies = [reinstall, restart, clean, reconnect].map(remedy => Remedy {
        name: remedy.name,
        cost: remedy.cost,
        watch: 1m,
      })

      Policy { ..base, remedies, probation: 3m, wait: 4m, grace: 0s }
    }
    :tightened => {
      reconnect.max_at_once = 1
      clean.covers = ["restart"]
      clean.rate_limits = [RateLimit { starts: 1, per: 15m }, RateLimit { starts: 2, per: 2h }]
      Policy { ..base, remedies: [reconnect, clean, restart], probation: 9m, grace: 8m }
    }
  }
}

// Worked out by hand from the policies.
table covered_by(version: Version, stronger: Str) -> Str {
  :original               | "reinstall" => "restart clean reconnect wait"
  :original or :tightened | "restart"   => "reconnect wait"
  :original               | "clean"     => "wait"
  :tightened              | "clean"     => "restart reconnect wait"
  _                       | _           => ""
}

pub fn add_covered(edit names: Set<Text>, version: Version) {
  for stronger in names.keys() {
    for weaker in covered_by(version, stronger).words() { names.add(weaker) }
  }
}
