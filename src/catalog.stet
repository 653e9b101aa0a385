// The remedies of a valid policy, with waiting among them, and which ones cover which.

import bitset { BitSet }
import graph

import ./policy { Policy, PolicyError, Remedy, has_distinct_names, waiting }

// For each remedy, those that it covers directly.
pub type Covers = Map<Text, List<Text>>

pub type Catalog {
  pub readonly policy: Policy,
  pub readonly remedies: List<Remedy>,
  // For each remedy, the positions of all that its failure would rule out, including its own.
  pub readonly effects: List<BitSet>,
  pub readonly directly_covered: Covers,
}
  claim has_distinct_names(@remedies)
  claim lists_covers_of(@directly_covered, @remedies, @policy.wait)
  claim every remedy in @remedies { remedy.name != waiting or remedy.covers.is_empty() }

spec fn covers_directly(stronger: Remedy, weaker: Str, wait: Duration) -> Bool {
  stronger.covers.has(weaker) or weaker == waiting and stronger.watch >= wait
}

// These remedies are listed, each with just what it covers, and no others are.
spec fn lists_covers_of(covered: Covers, remedies: [Remedy], wait: Duration) -> Bool {
  (every name, _ in covered {
    any remedy in remedies { remedy.name == name }
  })
    and every remedy in remedies {
      covered.get(remedy.name) is some(names)
        and every weaker: Text { names.has(weaker) == covers_directly(remedy, weaker, wait) }
    }
}

pub fn Catalog.new(policy: Policy) -> Catalog fails PolicyError {
  claim if succeeds { identical(result.policy, policy) }
  claim if succeeds {
    identical(result.remedies, [doing_nothing(policy)] + policy.remedies)
  }

  policy.validate()
  remedies = [doing_nothing(policy)] + policy.remedies
  var directly_covered = Covers()
  for at, remedy in remedies {
    invariant lists_covers_of(directly_covered, remedies[..at], policy.wait)

    edit covered = directly_covered.get_or_insert(remedy.name, [])
    covered.extend(remedy.covers)

    // A shorter watch doesn't show that the whole wait wouldn't be enough.
    if remedy.watch >= policy.wait { covered.push(waiting) }
  }

  effects = remedies.map(remedy => {
    names = graph.reachable([remedy.name], name => directly_covered[name])
    BitSet.of(names.filter_map(name => position_in(remedies, name)))
  })

  Catalog { policy, remedies, effects, directly_covered }
}

fn doing_nothing(policy: Policy) -> Remedy {
  Remedy { name: waiting, cost: 0.0, watch: policy.wait }
}

// Returns the remedies that have failed, and all that they cover, directly or through others.
pub fn Catalog.ruled_out(self, failed: [Text]) -> Set<Text> {
  claim every name: Text { result.has(name) == @is_covered(name, failed) }

  with_covered(failed, @directly_covered)
}

// Returns what these failures ruled out under an earlier policy's covers, and don't under this one.
pub fn Catalog.no_longer_ruled_out(self, failed: [Text], earlier: Covers) -> List<Text> {
  claim if failed.is_empty() { result.is_empty() }
  claim every before: Catalog {
    every name: Text {
      if before.directly_covered == earlier {
        result.has(name) == (before.is_covered(name, failed) and not @is_covered(name, failed))
      }
    }
  }

  with_covered(failed, earlier).difference(@ruled_out(failed)).keys()
}

fn with_covered(failed: [Text], covers: Covers) -> Set<Text> {
  claim if failed.is_empty() { result.is_empty() }
  claim every catalog: Catalog {
    every name: Text {
      if catalog.directly_covered == covers { result.has(name) == catalog.is_covered(name, failed) }
    }
  }

  // A remedy that failed under an earlier policy may be missing from this one.
  names = graph.reachable(failed, name => covers.get(name) else [])
  prove every catalog: Catalog {
    every name: Text {
      every steps: Size {
        if catalog.directly_covered == covers and catalog.is_covered_within(steps, name, failed) {
          names.has(name)
        }
      }
    }
  } by {
    closed_set_has_covered(catalog, steps, name, failed, names)
  }

  prove every catalog: Catalog {
    every at, name in names.keys() {
      if catalog.directly_covered == covers { catalog.is_covered(name, failed) }
    }
  } by {
    search_finds_only_covered(catalog, failed, names.keys(), at)
  }

  names
}

// Says that a remedy has failed, or that a chain of covers leads to it from one that has.
pub spec fn Catalog.is_covered(self, name: Str, failed: [Text]) -> Bool {
  opaque

  claim if failed.has(name) { result }

  prove failed.has(name) == @is_covered_within(0, name, failed)

  any steps: Size { @is_covered_within(steps, name, failed) }
}

spec fn Catalog.is_covered_within(self, steps: Int, name: Str, failed: [Text]) -> Bool {
  decreases max(steps, 0)

  if steps <= 0 { return failed.has(name) }
  any stronger in @remedies {
    covers_directly(stronger, name, @policy.wait)
      and @is_covered_within(steps - 1, stronger.name, failed)
  }
}

// Is like `ruled_out`, but gives positions in `remedies`, which are quicker to search over.
pub fn Catalog.ruled_out_positions(self, failed: [Text]) -> BitSet {
  var positions = BitSet.new()
  for name in failed {
    if @position(name) is some(at) { positions.add_all(@effects[at]) }
  }

  positions
}

pub fn Catalog.position(self, name: Str) -> Size? { position_in(@remedies, name) }

fn position_in(remedies: [Remedy], name: Str) -> Size? {
  remedies.find_where(remedy => remedy.name == name)
}

proof fn closed_set_has_covered(
  catalog: Catalog,
  steps: Int,
  name: Str,
  failed: [Text],
  names: Set<Text>,
) {
  require every failure in failed { names.has(failure) }
  require every stronger in catalog.remedies {
    every weaker: Text {
      if names.has(stronger.name) and covers_directly(stronger, weaker, catalog.policy.wait) {
        names.has(weaker)
      }
    }
  }

  claim if catalog.is_covered_within(steps, name, failed) { names.has(name) }
  decreases max(steps, 0)

  if steps > 0 {
    prove every stronger in catalog.remedies {
      if catalog.is_covered_within(steps - 1, stronger.name, failed) { names.has(stronger.name) }
    } by {
      closed_set_has_covered(catalog, steps - 1, stronger.name, failed, names)
    }
  }
}

// Each name that a search finds has failed, or is covered by one that it found earlier.
proof fn search_finds_only_covered(catalog: Catalog, failed: [Text], found: [Text], at: Int) {
  require 0 <= at < found.size
  require every later, name in found {
    failed.has(name) or any earlier in 0..later {
      catalog.directly_covered.get(found[earlier]) is some(names) and names.has(name)
    }
  }

  claim any steps in 0..=at { catalog.is_covered_within(steps, found[at], failed) }
  decreases at

  prove every earlier in 0..at {
    any steps in 0..=earlier { catalog.is_covered_within(steps, found[earlier], failed) }
  } by {
    search_finds_only_covered(catalog, failed, found, earlier)
  }

  prove every stronger in catalog.remedies {
    every steps in 0..at {
      if covers_directly(stronger, found[at], catalog.policy.wait)
          and catalog.is_covered_within(steps, stronger.name, failed) {
        catalog.is_covered_within(steps + 1, found[at], failed)
      }
    }
  }
}

// With the same covers, more failures rule out at least as much.
pub proof fn covers_as_much(a: Catalog, b: Catalog, fewer: [Text], more: [Text]) {
  require a.directly_covered == b.directly_covered, every name in fewer { more.has(name) }
  claim every name: Text {
    if a.is_covered(name, fewer) { b.is_covered(name, more) }
  }

  prove every name: Text {
    every steps: Size {
      if a.is_covered_within(steps, name, fewer) { b.is_covered_within(steps, name, more) }
    }
  } by {
    covers_as_much_within(a, b, fewer, more, steps, name)
  }
}

proof fn covers_as_much_within(
  a: Catalog,
  b: Catalog,
  fewer: [Text],
  more: [Text],
  steps: Int,
  name: Str,
) {
  require a.directly_covered == b.directly_covered, every failure in fewer { more.has(failure) }
  claim if a.is_covered_within(steps, name, fewer) { b.is_covered_within(steps, name, more) }
  decreases max(steps, 0)

  if steps > 0 {
    prove every stronger in a.remedies {
      if a.is_covered_within(steps - 1, stronger.name, fewer) {
        b.is_covered_within(steps - 1, stronger.name, more)
      }
    } by {
      covers_as_much_within(a, b, fewer, more, steps - 1, stronger.name)
    }
  }
}

// Ruling out waiting rules out no other remedy.
pub proof fn waiting_covers_nothing_else(catalog: Catalog, name: Str, fewer: [Text], more: [Text]) {
  require name != waiting, every failure in more { failure == waiting or fewer.has(failure) }
  claim if catalog.is_covered(name, more) { catalog.is_covered(name, fewer) }

  prove every steps: Size {
    if catalog.is_covered_within(steps, name, more) {
      catalog.is_covered_within(steps, name, fewer)
    }
  } by {
    waiting_covers_nothing_else_within(catalog, name, fewer, more, steps)
  }
}

proof fn waiting_covers_nothing_else_within(
  catalog: Catalog,
  name: Str,
  fewer: [Text],
  more: [Text],
  steps: Int,
) {
  require every failure in more { failure == waiting or fewer.has(failure) }
  claim if name != waiting and catalog.is_covered_within(steps, name, more) {
    catalog.is_covered_within(steps, name, fewer)
  }

  decreases max(steps, 0)

  if steps > 0 {
    prove every stronger in catalog.remedies {
      if stronger.name != waiting and catalog.is_covered_within(steps - 1, stronger.name, more) {
        catalog.is_covered_within(steps - 1, stronger.name, fewer)
      }
    } by {
      waiting_covers_nothing_else_within(catalog, stronger.name, fewer, more, steps - 1)
    }
  }
}
