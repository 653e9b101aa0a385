// What the user tells a ladder: the remedies, what they cost, and their limits.

// The name of the remedy that does nothing. Every ladder has it, so a policy can't list it.
pub const waiting = "wait"

pub data Policy {
  remedies: List<Remedy>,
  // How long a subject has to stay healthy to count as cured.
  probation: Duration = 30m,
  // How long a subject is given to recover by itself, when that's worth trying.
  wait: Duration = 2m,
  // How long a group's members stay paused after its outage, so that they can come back by
  // themselves.
  grace: Duration = 5m,
  // What each minute that a subject is unhealthy costs, in the same unit as the remedies' costs.
  downtime_cost: F64 = 1.0,
  // The number of outcomes for a symptom after which an earlier one counts half as much. At most
  // one outcome per probation counts toward this, so a burst of outcomes fades the earlier ones
  // only a little. Each still counts in full, so a very large outage can outweigh all that's known.
  half_life: Int = 200,
  // One in this many of a symptom's incidents ignores the plan, and tries the remedies from
  // cheapest to costliest. With none, a good remedy that the plan leaves out may never be found.
  explore_every: Int? = 20,
  // Finding the very cheapest plan means looking at every set of remedies that could be ruled out.
  // If there are more of those than this, a quicker search is used, whose plan may cost more. The
  // default is enough for any 12 remedies, and for far more if they cover one another.
  search_limit: Size = 10_000,
}

pub data Remedy {
  name: Text,
  cost: F64,
  // The remedies whose effects this one includes. It also covers whatever they cover.
  covers: List<Text> = [],
  // How long a subject is given to recover after this remedy has finished.
  watch: Duration = 5m,
  // The most subjects that may have this remedy in progress at the same time.
  max_at_once: Int? = none,
  rate_limits: List<RateLimit> = [],
}

// Allows at most `starts` starts across the fleet in any period of length `per`.
pub data RateLimit { starts: Int, per: Duration }

pub type PolicyError =
  | reserved_name
  | duplicate_name(Text)
  | unknown_remedy(Text)
  | bad_cost(Text)
  | bad_watch(Text)
  | bad_limit(Text)
  | bad_probation
  | bad_wait
  | bad_grace
  | bad_downtime_cost
  | bad_half_life
  | bad_explore_every

pub PolicyError is Shown {
  fn text(self) -> Text {
    match self {
      :reserved_name => "no remedy can be named \"{waiting}\", since waiting is built in"
      :duplicate_name(name) => "two remedies are named \"{name}\""
      :unknown_remedy(name) => "\"{name}\" isn't one of the remedies"
      :bad_cost(name) => "the cost of \"{name}\" must be finite and not negative"
      :bad_watch(name) => "the watch of \"{name}\" can't be negative"
      :bad_limit(name) => "the limits of \"{name}\" and their periods must be more than zero"
      :bad_probation => "probation can't be negative"
      :bad_wait => "wait can't be negative"
      :bad_grace => "grace can't be negative"
      :bad_downtime_cost => "downtime_cost must be finite and not negative"
      :bad_half_life => "half_life must be at least 1"
      :bad_explore_every => "explore_every must be at least 1"
    }
  }
}

pub spec fn has_distinct_names(remedies: [Remedy]) -> Bool {
  every at, remedy in remedies {
    every earlier in 0..at { remedies[earlier].name != remedy.name }
  }
}

pub fn Policy.validate(self) fails PolicyError {
  claim if succeeds {
    has_distinct_names(@remedies) and every remedy in @remedies { remedy.name != waiting }
  }

  if @probation < 0s { fail :bad_probation }
  if @wait < 0s { fail :bad_wait }
  if @grace < 0s { fail :bad_grace }
  if not is_cost(@downtime_cost) { fail :bad_downtime_cost }
  if @half_life < 1 { fail :bad_half_life }
  if @explore_every is some(period) and period < 1 { fail :bad_explore_every }

  for at, remedy in @remedies {
    if remedy.name == waiting { fail :reserved_name }
    if @remedies[..at].any(other => other.name == remedy.name) { fail :duplicate_name(remedy.name) }
    if not is_cost(remedy.cost) { fail :bad_cost(remedy.name) }
    if remedy.watch < 0s { fail :bad_watch(remedy.name) }
    if not remedy.has_usable_limits() { fail :bad_limit(remedy.name) }
    for name in remedy.covers {
      if name != waiting and not @remedies.any(other => other.name == name) {
        fail :unknown_remedy(name)
      }
    }
  }
}

fn is_cost(amount: F64) -> Bool { amount.is_finite() and amount >= 0.0 }

// A limit of zero would hold its subjects forever, and a period of zero would limit nothing.
fn Remedy.has_usable_limits(self) -> Bool {
  if @max_at_once is some(limit) and limit < 1 { return false }
  @rate_limits.all(limit => limit.starts >= 1 and limit.per > 0s)
}
