fn restart() -> Remedy { Remedy { name: "restart", cost: 5.0 } }

fn validate_remedies(remedies: [Remedy]) { Policy { remedies: copy remedies }.validate() }

test "a remedy may cover waiting, or one that's listed after it" {
  validate_remedies([
    Remedy { name: "reinstall", cost: 0.0, covers: ["restart", waiting] },
    restart(),
  ])
}

test "a policy needs no remedies" { validate_remedies([]) }

test "each name means exactly one remedy" {
  expect validate_remedies([restart(), restart()]) fails :duplicate_name("restart")
  expect validate_remedies([Remedy { ..restart(), name: "wait" }]) fails :reserved_name
  expect validate_remedies([Remedy { ..restart(), covers: ["typo"] }]) fails :unknown_remedy("typo")
}

test "costs are finite and not negative" {
  cost = each(-1.0, F64.infinity(), 0.0 / 0.0)
  expect validate_remedies([Remedy { ..restart(), cost }]) fails :bad_cost("restart")
  expect Policy { remedies: [], downtime_cost: cost }.validate() fails :bad_downtime_cost
}

test "times aren't negative, and counts are at least 1" {
  expect validate_remedies([Remedy { ..restart(), watch: -1s }]) fails :bad_watch("restart")
  expect Policy { remedies: [], probation: -1s }.validate() fails :bad_probation
  expect Policy { remedies: [], wait: -1s }.validate() fails :bad_wait
  expect Policy { remedies: [], grace: -1s }.validate() fails :bad_grace
  expect Policy { remedies: [], half_life: 0 }.validate() fails :bad_half_life
  expect Policy { remedies: [], explore_every: 0 }.validate() fails :bad_explore_every
}

test "limits and their periods are more than zero" {
  remedy = each(
    Remedy { ..restart(), max_at_once: 0 },
    Remedy { ..restart(), rate_limits: [RateLimit { starts: 0, per: 1h }] },
    Remedy { ..restart(), rate_limits: [RateLimit { starts: 1, per: 0s }] },
  )

  expect validate_remedies([remedy]) fails :bad_limit("restart")
}

expect "{PolicyError.unknown_remedy("typo")}" == `"typo" isn't one of the remedies`
