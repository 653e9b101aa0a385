// The remedies of a valid policy, with waiting among them, and which ones cover which.

import bitset { BitSet }
import graph

import ./policy { Policy, PolicyError, Remedy, has_distinct_names, waiting }

// For each remedy, those that it covers directly.
pub type Covers = Map<Text, List<Text>>

pub type Catalog {
  pub readonly policy: Policy,
  pub readonly remedies: List<Remedy>,
  // For each remedy, the positions of all that its failure would rule out, including its own.
  pub readonly effects: List<BitSet>,
  pub readonly directly_covered: Covers,
}
  claim has_distinct_names(@remedies)
  claim every remedy in @remedies { lists_covers_of(@directly_covered, remedy) }

spec fn lists_covers_of(covered: Covers, remedy: Remedy) -> Bool {
  covered.get(remedy.name) is some(names) and every weaker in remedy.covers { names.has(weaker) }
}

pub fn Catalog.new(policy: Policy) -> Catalog fails PolicyError {
  claim if succeeds { identical(result.policy, policy) }
  claim if succeeds {
    identical(result.remedies, [doing_nothing(policy)] + policy.remedies)
  }

  policy.validate()
  remedies = [doing_nothing(policy)] + policy.remedies
  var directly_covered = Covers()
  for at, remedy in remedies {
    invariant every earlier in remedies[..at] { lists_covers_of(directly_covered, earlier) }

    edit covered = directly_covered.get_or_insert(remedy.name, [])
    covered.extend(remedy.covers)

    // A shorter watch doesn't show that the whole wait wouldn't be enough.
    if remedy.watch >= policy.wait { covered.push(waiting) }
  }

  effects = remedies.map(remedy => {
    names = graph.reachable([remedy.name], name => directly_covered[name])
    BitSet.of(names.filter_map(name => position_in(remedies, name)))
  })

  Catalog { policy, remedies, effects, directly_covered }
}

fn doing_nothing(policy: Policy) -> Remedy {
  Remedy { name: waiting, cost: 0.0, watch: policy.wait }
}

// Returns the remedies that have failed, and all that they cover, directly or through others.
pub fn Catalog.ruled_out(self, failed: [Text]) -> Set<Text> {
  claim every name: Text {
    if @is_covered(name, failed) { result.has(name) }
  }

  names = with_covered(failed, @directly_covered)
  prove every name: Text {
    every steps: Size {
      if is_covered_within(steps, name, failed, @remedies) { names.has(name) }
    }
  } by {
    closed_set_has_covered(steps, name, failed, @remedies, names)
  }

  names
}

// Returns what these failures ruled out under an earlier policy's covers, and don't under this one.
pub fn Catalog.no_longer_ruled_out(self, failed: [Text], earlier: Covers) -> List<Text> {
  with_covered(failed, earlier).difference(@ruled_out(failed)).keys()
}

fn with_covered(failed: [Text], covers: Covers) -> Set<Text> {
  // A remedy that failed under an earlier policy may be missing from this one.
  graph.reachable(failed, name => covers.get(name) else [])
}

// Says that a remedy has failed, or that a chain of `covers` leads to it from one that has.
pub spec fn Catalog.is_covered(self, name: Str, failed: [Text]) -> Bool {
  any steps: Size { is_covered_within(steps, name, failed, @remedies) }
}

spec fn is_covered_within(steps: Int, name: Str, failed: [Text], remedies: [Remedy]) -> Bool {
  decreases max(steps, 0)

  if steps <= 0 { return failed.has(name) }
  any stronger in remedies {
    stronger.covers.has(name) and is_covered_within(steps - 1, stronger.name, failed, remedies)
  }
}

proof fn closed_set_has_covered(
  steps: Int,
  name: Str,
  failed: [Text],
  remedies: [Remedy],
  names: Set<Text>,
) {
  require every failure in failed { names.has(failure) }
  require every remedy in remedies {
    if names.has(remedy.name) {
      every weaker in remedy.covers { names.has(weaker) }
    }
  }

  claim if is_covered_within(steps, name, failed, remedies) { names.has(name) }
  decreases max(steps, 0)

  if steps > 0 {
    prove every stronger in remedies {
      if is_covered_within(steps - 1, stronger.name, failed, remedies) { names.has(stronger.name) }
    } by {
      closed_set_has_covered(steps - 1, stronger.name, failed, remedies, names)
    }
  }
}

// Is like `ruled_out`, but gives positions in `remedies`, which are quicker to search over.
pub fn Catalog.ruled_out_positions(self, failed: [Text]) -> BitSet {
  var positions = BitSet.new()
  for name in failed {
    if @position(name) is some(at) { positions.add_all(@effects[at]) }
  }

  positions
}

pub fn Catalog.position(self, name: Str) -> Size? { position_in(@remedies, name) }

fn position_in(remedies: [Remedy], name: Str) -> Size? {
  remedies.find_where(remedy => remedy.name == name)
}
