// Remembers how each remedy has done against each symptom.

import bytes { Bytes }

import ./incident { Attempt }
import ./policy { Policy }

// Exact counts, which never fade.
pub data Tally { cures: Size = 0, failures: Size = 0 }

pub type Amount = F64 where it.is_finite() and it >= 0.0

// A number of attempts and their total downtime, in which older attempts count for less.
pub data Sample { count: Amount = 0.0, minutes: Amount = 0.0 }

// How a remedy has done when it was tried after these others had failed.
pub data Evidence {
  remedy: Text,
  failed_before: List<Text>,
  cures: Sample = Sample {},
  failures: Sample = Sample {},
}

fn Evidence.is_about(self, remedy: Str, failed_before: [Text]) -> Bool {
  @remedy == remedy and @failed_before == failed_before
}

data History { evidence: List<Evidence>, faded_at: Moment }
data Failure { attempt: Attempt, at: Moment }

pub type Experience {
  // The key is a symptom and a remedy.
  pub readonly tallies: Map<(Text, Text), Tally> = Map(),
  incident_counts: Map<Text, Int> = Map(),
  histories: Map<Text, History> = Map(),
  // A cure takes a probation to be known, so a failure is kept out of the evidence for as long.
  // Otherwise, early in an outage, a good remedy would show only its failures.
  recent_failures: Deque<Failure> = Deque(),
}
  claim every _, history in @histories { lists_each_once(history.evidence) }
  claim every method except [add_cure, catch_up] { identical(@histories, old @histories) }

spec fn lists_each_once(evidence: [Evidence]) -> Bool {
  every at, seen in evidence {
    every earlier in 0..at {
      not evidence[earlier].is_about(seen.remedy, seen.failed_before)
    }
  }
}

// How many cures a remedy has in the evidence, from when it was tried after these failures.
pub spec fn cure_count(evidence: [Evidence], remedy: Str, failed_before: [Text]) -> Amount {
  at = evidence.find_where(seen => seen.is_about(remedy, failed_before)) else return 0.0
  evidence[at].cures.count
}

// None of this remedy's counts of cures has grown, though they may have faded.
pub spec fn gains_no_cures(before: [Evidence], after: [Evidence], remedy: Str) -> Bool {
  every failed_before: List<Text> {
    cure_count(after, remedy, failed_before) <= cure_count(before, remedy, failed_before)
  }
}

// The evidence has gained this one cure, and no other.
pub spec fn gains_one_cure(before: [Evidence], after: [Evidence], cure: Attempt) -> Bool {
  every remedy: Text {
    every failed_before: List<Text> {
      was = cure_count(before, remedy, failed_before)
      if remedy == cure.remedy and failed_before == cure.failed_before {
        1.0 <= cure_count(after, remedy, failed_before) <= was + 1.0
      } else {
        cure_count(after, remedy, failed_before) <= was
      }
    }
  }
}

pub Experience is Bytes

pub spec fn Experience.is_same_as(self, other: Experience) -> Bool {
  @tallies == other.tallies
    and @incident_counts == other.incident_counts
    and @recent_failures.items() == other.recent_failures.items()
    and every symptom: Text {
      identical(@histories.get(symptom), other.histories.get(symptom))
    }
}

// No outcome has been tallied, learned from or put by to learn from later.
pub spec fn Experience.has_same_outcomes(self, other: Experience) -> Bool {
  identical(self, Experience { ..other, incident_counts: @incident_counts })
}

pub fn Experience.new() -> Experience { Experience {} }

pub fn Experience.tally(self, symptom: Str, remedy: Str) -> Tally {
  @tallies.get((symptom, remedy)) else Tally {}
}

pub fn Experience.evidence(self, symptom: Str) -> [Evidence] {
  if @histories.get(symptom) is some(history) { history.evidence } else { [] }
}

// Counts a new incident, and returns whether it's the turn of this one to explore.
pub fn Experience.add_incident(edit self, symptom: Str, policy: Policy) -> Bool {
  @incident_counts.increment(symptom)
  policy.explore_every is some(period) and @incident_counts[symptom] % period == 0
}

pub fn Experience.add_cure(edit self, attempt: Attempt, policy: Policy, now: Moment) {
  claim if attempt.is_evidence {
    gains_one_cure((old self).evidence(attempt.symptom), @evidence(attempt.symptom), attempt)
  } else {
    identical(@histories, old @histories)
  }

  claim every other: Text {
    other == attempt.symptom or identical(@evidence(other), (old self).evidence(other))
  }

  @tallies.get_or_insert((attempt.symptom, attempt.remedy), Tally {}).cures += 1
  if attempt.is_evidence { learn(edit @histories, attempt, policy, now, is_cure: true) }
}

pub fn Experience.add_failure(edit self, attempt: Attempt, now: Moment) {
  @tallies.get_or_insert((attempt.symptom, attempt.remedy), Tally {}).failures += 1
  if attempt.is_evidence { @recent_failures.push_back(Failure { attempt, at: now }) }
}

// Moves the failures that are a probation old into the evidence.
pub fn Experience.catch_up(edit self, policy: Policy, now: Moment) {
  claim identical(@tallies, old @tallies)
  claim every symptom: Text {
    every remedy: Text {
      gains_no_cures((old self).evidence(symptom), @evidence(symptom), remedy)
    }
  }

  while @recent_failures.first() is some(failure) and are_apart(failure.at, now, policy.probation) {
    decreases @recent_failures.size

    learn(edit @histories, failure.attempt, policy, now, is_cure: false)
    @recent_failures.pop_front()
  }
}

fn learn(
  edit histories: Map<Text, History>,
  attempt: Attempt,
  policy: Policy,
  now: Moment,
  is_cure: Bool,
) {
  proved require every _, history in histories { lists_each_once(history.evidence) }

  edit history = histories.get_or_insert(attempt.symptom, History { evidence: [], faded_at: now })
  history.learn(attempt, policy, now, is_cure)
}

fn History.learn(edit self, attempt: Attempt, policy: Policy, now: Moment, is_cure: Bool) {
  proved require lists_each_once(@evidence)
  claim lists_each_once(@evidence)
  claim if is_cure {
    gains_one_cure(old @evidence, @evidence, attempt)
  } else {
    every remedy: Text { gains_no_cures(old @evidence, @evidence, remedy) }
  }

  if are_apart(@faded_at, now, policy.probation) {
    @fade(policy.half_life)
    @faded_at = now
  }

  proof adding_one_keeps_order(
    cure_count(@evidence, attempt.remedy, attempt.failed_before),
    cure_count(old @evidence, attempt.remedy, attempt.failed_before),
  )
  @add(attempt, is_cure)
}

fn History.add(edit self, attempt: Attempt, is_cure: Bool) {
  proved require lists_each_once(@evidence)
  claim lists_each_once(@evidence)
  claim every remedy: Text {
    every failed_before: List<Text> {
      was = cure_count(old @evidence, remedy, failed_before)
      is_added = is_cure and remedy == attempt.remedy and failed_before == attempt.failed_before
      cure_count(@evidence, remedy, failed_before) == if is_added { was + 1.0 } else { was }
    }
  }

  edit evidence = @evidence_for(attempt)
  edit sample = if is_cure { evidence.cures } else { evidence.failures }
  sample.count += 1.0
  sample.minutes += minutes(attempt.downtime)
}

// Fading lets the estimates follow a fleet that changes. It's also what gives a remedy that's being
// skipped another try, since its failures fade while the others' outcomes keep arriving.
fn History.fade(edit self, half_life: Int) {
  proved require lists_each_once(@evidence)
  claim lists_each_once(@evidence)
  claim every remedy: Text { gains_no_cures(old @evidence, @evidence, remedy) }

  factor: Fraction = (0.5).pow(1.0 / F64(half_life))
  for edit evidence in @evidence {
    evidence.cures.scale(factor)
    evidence.failures.scale(factor)
  }

  @evidence.retain(evidence => evidence.cures.count + evidence.failures.count > negligible_count)
}

const negligible_count = 0.001

type Fraction = F64 where 0.0 <= it <= 1.0

fn Sample.scale(edit self, factor: Fraction) {
  claim @count <= old @count

  @count *= factor
  @minutes *= factor
}

fn History.evidence_for(edit self, attempt: Attempt) -> edit Evidence {
  at = @evidence.find_where(evidence => evidence.is_about(attempt.remedy, attempt.failed_before))
    else @evidence.size

  if at == @evidence.size {
    @evidence.push(Evidence { remedy: attempt.remedy, failed_before: attempt.failed_before })
  }

  @evidence[at]
}

// This looks both ways, so that one time from far in the future can't stop the learning for good.
fn are_apart(a: Moment, b: Moment, gap: Duration) -> Bool { (a - b).abs() >= gap }

pub fn minutes(duration: Duration) -> F64 { duration.float_seconds() / 60.0 }

proof fn adding_one_keeps_order(less: Amount, more: Amount) {
  require less <= more
  claim 1.0 <= less + 1.0 <= more + 1.0
}
