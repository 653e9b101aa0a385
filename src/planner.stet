// Finds the sequence of remedies that has the lowest expected cost.

import bitset { BitSet }

import ./catalog { Catalog }
import ./estimates { Estimates }
import ./experience { Evidence }

// The remedies to try in turn, until one cures the subject.
pub data Plan {
  steps: List<Step>,
  // Includes the cost of the downtime.
  expected_cost: F64,
  // Is false if the policy's `search_limit` was reached, so that there may be a cheaper plan.
  is_exact: Bool,
}

// `chance` is the chance of a lasting cure, once all the earlier steps have failed.
pub data Step { remedy: Text, chance: F64, watch: Duration }

pub fn plan(catalog: Catalog, evidence: [Evidence], failed: [Text]) -> Plan {
  var ruled_out = catalog.ruled_out_positions(failed)
  search = Search.new(catalog, evidence, ruled_out)
  var steps = List<Step>(), expected_cost = 0.0, still_unhealthy = 1.0
  while search.best_option(ruled_out) is some(at) {
    remedy = catalog.remedies[at]
    chance = search.estimates.chance(at, ruled_out)
    steps.push(Step { remedy: remedy.name, chance, watch: remedy.watch })
    expected_cost += still_unhealthy * search.cost_of_trying(at, chance)
    still_unhealthy *= 1.0 - chance
    ruled_out = search.after_failure(at, ruled_out)
  }

  Plan { steps, expected_cost, is_exact: not search.exact_costs.is_empty() }
}

// A cost for each remedy in the catalog, by which to choose the next. Subjects in the same
// situation can share one, which saves searching again.
pub type Ranking { costs: List<F64> }

// Ranks the remedies by the expected cost of the best plan that starts with each.
pub fn rank(catalog: Catalog, evidence: [Evidence], failed: [Text]) -> Ranking {
  ruled_out = catalog.ruled_out_positions(failed)
  search = Search.new(catalog, evidence, ruled_out)
  Ranking {
    costs: List.filled_by(catalog.remedies.size, at => search.cost_starting_with(at, ruled_out)),
  }
}

// Ranks the remedies by what one try of each costs, however unlikely it is to work.
pub fn rank_to_explore(catalog: Catalog) -> Ranking {
  Ranking { costs: catalog.remedies.map(remedy => remedy.cost) }
}

// Returns the position in the catalog of the best remedy that's left.
pub fn Ranking.first_step(self, catalog: Catalog, ruled_out: Set<Text>) -> Size? {
  claim is_sound_choice(catalog, ruled_out, result)
  claim if result is some(at) {
    every rival, remedy in catalog.remedies {
      ruled_out.has(remedy.name) or not @prefers(rival, at)
    }
  }

  // The search only ranks these, so no mistake in it can bring back a remedy that's ruled out.
  var options = List<Size>()
  for at, remedy in catalog.remedies {
    invariant every earlier in 0..at {
      ruled_out.has(catalog.remedies[earlier].name) or options.has(earlier)
    }

    if not ruled_out.has(remedy.name) { options.push(at) }
  }

  options.min_by(at => @costs[at])
}

pub spec fn Ranking.prefers(self, better: Int, worse: Int) -> Bool {
  @costs.get(better) is some(low) and @costs.get(worse) is some(high) and low < high
}

// The choice isn't ruled out, and there is one unless everything is.
pub spec fn is_sound_choice(catalog: Catalog, ruled_out: Set<Text>, choice: Size?) -> Bool {
  if choice is some(at) {
    at < catalog.remedies.size and not ruled_out.has(catalog.remedies[at].name)
  } else {
    every remedy in catalog.remedies { ruled_out.has(remedy.name) }
  }
}

type Search {
  catalog: read Catalog,
  estimates: Estimates,
  // The lowest expected cost from each set of ruled-out remedies, or empty if there are too many.
  exact_costs: Map<List<u64>, F64>,
}

fn Search.new(catalog: read Catalog, evidence: [Evidence], start: BitSet) -> Search {
  from catalog

  var search = Search { catalog, estimates: Estimates.new(catalog, evidence), exact_costs: Map() }
  var situations = search.situations_from(start) else return search

  // A failure always leads to a larger set, so the largest come first.
  situations.sort_by_int(ruled_out => -ruled_out.count())
  for ruled_out in situations {
    cheapest = search.options(ruled_out).map(at => search.cost_starting_with(at, ruled_out)).min()

    // With nothing to try, nothing is spent.
    search.exact_costs[ruled_out.key()] = cheapest else 0.0
  }

  search
}

// Returns every set that failures could lead to, or none if that's more than the search limit.
fn Search.situations_from(self, start: BitSet) -> List<BitSet>? {
  var situations: List<BitSet> = [start], seen = Set<List<u64>>(), done = 0
  while done < situations.size {
    if situations.size > @catalog.policy.search_limit { return none }
    for at in @options(situations[done]) {
      next = @after_failure(at, situations[done])
      if seen.add(next.key()) { situations.push(next) }
    }

    done += 1
  }

  situations
}

fn Search.options(self, ruled_out: BitSet) -> List<Size> {
  ruled_out.complement(below: @catalog.remedies.size).list()
}

fn Search.after_failure(self, remedy: Size, take ruled_out: BitSet) -> BitSet {
  ruled_out.add_all(@catalog.effects[remedy])
  ruled_out
}

// A tie goes to the remedy that's listed first.
fn Search.best_option(self, ruled_out: BitSet) -> Size? {
  @options(ruled_out).min_by(at => @cost_starting_with(at, ruled_out))
}

fn Search.cost_starting_with(self, remedy: Size, ruled_out: BitSet) -> F64 {
  chance = @estimates.chance(remedy, ruled_out)
  next = @after_failure(remedy, ruled_out)
  rest = @exact_costs.get(next.key()) else @greedy_cost(next)
  @cost_of_trying(remedy, chance) + (1.0 - chance) * rest
}

fn Search.cost_of_trying(self, remedy: Size, chance: F64) -> F64 {
  @catalog.remedies[remedy].cost
    + @catalog.policy.downtime_cost * @estimates.expected_minutes(remedy, chance)
}

// Returns the expected cost of always trying whatever costs least for its chance. That's the best
// order for remedies that are independent.
fn Search.greedy_cost(self, take ruled_out: BitSet) -> F64 {
  var cost = 0.0, still_unhealthy = 1.0
  loop {
    options = @options(ruled_out)
    remedy = options.min_by(at => @cost_per_cure(at, ruled_out)) else return cost
    chance = @estimates.chance(remedy, ruled_out)
    cost += still_unhealthy * @cost_of_trying(remedy, chance)
    still_unhealthy *= 1.0 - chance
    ruled_out = @after_failure(remedy, ruled_out)
  }
}

fn Search.cost_per_cure(self, remedy: Size, ruled_out: BitSet) -> F64 {
  chance = @estimates.chance(remedy, ruled_out)
  @cost_of_trying(remedy, chance) / chance
}
