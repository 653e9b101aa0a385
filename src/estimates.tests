import ./policy { Policy, Remedy }

fn seen(remedy: Str, cures: F64, failures: F64, take after: List<Text> = []) -> Evidence {
  Evidence {
    remedy,
    failed_before: after,
    cures: Sample { count: cures },
    failures: Sample { count: failures },
  }
}

fn sample_catalog() -> Catalog {
  Catalog.new(Policy {
    remedies: [
      Remedy { name: "reinstall", cost: 50.0, covers: ["restart"] },
      Remedy { name: "restart", cost: 5.0 },
      Remedy { name: "clean", cost: 2.0 },
    ],
  })
}

fn percent(evidence: [Evidence], remedy: Str, after: [Text] = []) -> F64 {
  catalog = sample_catalog()
  at = catalog.position(remedy) else panic("no such remedy")
  (Estimates.new(catalog, evidence).chance(at, catalog.ruled_out_positions(after)) * 100.0).round()
}

test "with no evidence, each effect has an even chance" {
  expect percent([], "wait") == 50.0
  expect percent([], "restart") == 75.0
  expect percent([], "reinstall", after: ["restart"]) == 50.0
}

test "a few outcomes move a chance only part of the way" {
  expect percent([seen("wait", 0.0, 2.0)], "wait") == 25.0
}

test "the steps of a ladder say what skipping them would do" {
  evidence = [
    seen("wait", 2000.0, 8000.0),
    seen("restart", 4000.0, 4000.0, after: ["wait"]),
    seen("reinstall", 3000.0, 1000.0, after: ["wait", "restart"]),
  ]

  expect percent(evidence, "restart") == 60.0
  expect percent(evidence, "reinstall") == 90.0
  expect percent(evidence, "reinstall", after: ["restart"]) == 75.0
}

test "a remedy gets no credit for what waiting would have cured" {
  evidence = [seen("wait", 60_000.0, 40_000.0), seen("restart", 60_000.0, 40_000.0)]
  expect percent(evidence, "restart", after: ["wait"]) <= 1.0
}

test "a strong remedy's failures count against what it covers" {
  expect percent([seen("reinstall", 0.0, 1000.0)], "restart") == 0.0
}

test "a strong remedy's cures don't outweigh a weaker one's own failures" {
  evidence = [seen("reinstall", 99_000.0, 1000.0), seen("restart", 0.0, 20.0)]
  expect percent(evidence, "restart") == 9.0 and percent(evidence, "wait") == 5.0
  expect percent(evidence, "reinstall", after: ["restart"]) == 99.0
}

test "a failure can make an unrelated remedy likelier" {
  evidence = [seen("clean", 500.0, 500.0), seen("clean", 1000.0, 0.0, after: ["restart"])]
  expect percent(evidence, "clean") == 53.0
  expect percent(evidence, "clean", after: ["restart"]) == 100.0
}

test "downtime is guessed from the watch, and then learned" {
  expect Estimates.new(sample_catalog(), []).expected_minutes(0, chance: 0.5) == 1.5
  quick = Evidence { remedy: "wait", failed_before: [], cures: Sample { count: 7.0, minutes: 1.0 } }
  expect Estimates.new(sample_catalog(), [quick]).expected_minutes(0, chance: 1.0) == 0.25
}

type Name = wait | restart | reinstall | clean | retired

test "a chance is between 0 and 1" (outcomes: List<(Name, u32, u32, Name?)>, failed: List<Name>) {
  evidence = outcomes.map(((remedy, cures, failures, before)) => {
    seen(
      remedy.name,
      F64(cures),
      F64(failures),
      if before is some(other) { [other.name] } else { [] },
    )
  })

  expect 0.0 <= percent(evidence, "reinstall", failed.map(name => "{name.name}")) <= 100.0
}
