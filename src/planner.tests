import ./experience { Sample }
import ./policy { Policy, Remedy }

fn seen(remedy: Str, cures: F64, failures: F64, take after: List<Text> = []) -> Evidence {
  Evidence {
    remedy,
    failed_before: after,
    cures: Sample { count: cures, minutes: cures },
    failures: Sample { count: failures, minutes: failures * 2.0 },
  }
}

fn machines(downtime_cost: F64 = 1.0) -> Catalog {
  Catalog.new(Policy {
    downtime_cost,
    remedies: [
      Remedy { name: "reinstall", cost: 100.0, covers: ["restart"] },
      Remedy { name: "restart", cost: 10.0 },
    ],
  })
}

fn first_step(catalog: Catalog, evidence: [Evidence], failed: [Text]) -> Size? {
  rank(catalog, evidence, failed).first_step(catalog, catalog.ruled_out(failed))
}

fn Plan.names(self) -> List<Text> { @steps.map(step => step.remedy) }

test "with no evidence, the plan climbs from waiting to the costliest remedy" {
  found = plan(machines(), [], [])
  expect found.names() == ["wait", "restart", "reinstall"] and found.is_exact
  expect (found.expected_cost - (1.5 + 13.75 / 2.0 + 103.75 / 4.0)).abs() < 1e-9
}

test "remedies that seldom work are skipped" {
  expect plan(machines(), [seen("restart", 1.0, 500.0)], []).names() == ["reinstall"]
}

test "a useless remedy isn't kept just because a good one has always come after it" {
  remedies: List<Remedy> = [
    Remedy { name: "useless", cost: 2.0 },
    Remedy { name: "good", cost: 60.0, covers: if each(true, false) { ["useless"] } else { [] } },
    Remedy { name: "person", cost: 10_000.0, covers: ["good", "useless"] },
  ]

  evidence = [seen("useless", 0.0, 200.0), seen("good", 200.0, 0.0, after: ["useless"])]
  expect plan(Catalog.new(Policy { remedies }), evidence, []).names()[0] == "good"
}

test "costly downtime is a reason to start higher up" {
  expect plan(machines(downtime_cost: 1000.0), [], []).names()[0] == "reinstall"
}

test "nothing is left once the strongest remedy has failed" {
  expect plan(machines(), [], ["reinstall"])
    == Plan { steps: [], expected_cost: 0.0, is_exact: true }
  expect first_step(machines(), [], ["reinstall"]) is none
}

test "forty unrelated remedies are too many to search, but still get their best order" {
  remedies = List.filled_by(40, at => Remedy { name: "r{at}", cost: F64(40 - at) })
  found = plan(Catalog.new(Policy { remedies }), [], ["wait"])
  expect not found.is_exact and found.names() == remedies.reversed().map(remedy => remedy.name)
}

type Name = a | b | c | d | e
data World { remedies: [(u8, List<Name>, Bool); 5], outcomes: List<(Name, u8, u8, Name?)> }

fn World.catalog(self, search_limit: Size) -> Catalog {
  remedies = Name.all.map(name => {
    (cost, covers, is_quick) = @remedies[Int(name)]
    Remedy {
      name: name.name,
      cost: F64(cost),
      covers: covers.first_items(Int(cost) % 3).map(weaker => "{weaker.name}"),
      watch: if is_quick { 1m } else { 5m },
    }
  })

  Catalog.new(Policy { remedies, search_limit })
}

fn World.evidence(self) -> List<Evidence> {
  @outcomes.map(((name, cures, failures, before)) => {
    seen(
      name.name,
      F64(cures),
      F64(failures),
      if before is some(other) { [other.name] } else { [] },
    )
  })
}

// Lists every sequence that the rules allow, with its expected cost.
fn every_sequence(
  catalog: Catalog,
  estimates: Estimates,
  failed: List<Text>,
  reached: F64 = 1.0,
  spent: F64 = 0.0,
) -> List<(List<Text>, F64)> {
  var sequences = List<(List<Text>, F64)>()
  ruled_out = catalog.ruled_out(failed)
  for at, remedy in catalog.remedies {
    if ruled_out.has(remedy.name) { continue }
    chance = estimates.chance(at, catalog.ruled_out_positions(failed))
    cost = remedy.cost + estimates.expected_minutes(at, chance)
    sequences.append(
      every_sequence(
        catalog,
        estimates,
        failed + [remedy.name],
        reached * (1.0 - chance),
        spent + reached * cost,
      )
    )
  }

  if sequences.is_empty() { [(failed, spent)] } else { sequences }
}

test "a plan is allowed and costs what it says, and an exact one can't be beaten" (
  world: World,
  is_exact: Bool,
) {
  catalog = world.catalog(search_limit: if is_exact { 64 } else { 0 })
  evidence = world.evidence()
  found = plan(catalog, evidence, [])
  sequences = every_sequence(catalog, Estimates.new(catalog, evidence), [])
  expect found.is_exact == is_exact
  expect sequences.any(
    ((names, cost)) => names == found.names() and (cost - found.expected_cost).abs() < 1e-9
  )
  if is_exact {
    expect sequences.all(((_, cost)) => cost > found.expected_cost - 1e-9)
  }

  // Asking again after each failure follows the same plan.
  for at, step in found.steps {
    expect first_step(catalog, evidence, found.names()[..at]) == catalog.position(step.remedy)
  }
}
