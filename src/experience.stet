// Remembers how each remedy has done against each symptom.

import bytes { Bytes }

import ./incident { Attempt }
import ./policy { Policy }

// Exact counts, which never fade.
pub data Tally { cures: Size = 0, failures: Size = 0 }

pub type Amount = F64 where it.is_finite() and it >= 0.0

// A number of attempts and their total downtime, in which older attempts count for less.
pub data Sample { count: Amount = 0.0, minutes: Amount = 0.0 }

// How a remedy has done when it was tried after these others had failed.
pub data Evidence {
  remedy: Text,
  failed_before: List<Text>,
  cures: Sample = Sample {},
  failures: Sample = Sample {},
}

data History { evidence: List<Evidence>, faded_at: Moment }
data Failure { attempt: Attempt, at: Moment }

pub type Experience {
  // The key is a symptom and a remedy.
  pub readonly tallies: Map<(Text, Text), Tally> = Map(),
  incident_counts: Map<Text, Int> = Map(),
  histories: Map<Text, History> = Map(),
  // A cure takes a probation to be known, so a failure is kept out of the evidence for as long.
  // Otherwise, early in an outage, a good remedy would show only its failures.
  recent_failures: Deque<Failure> = Deque(),
}

pub Experience is Bytes

pub fn Experience.new() -> Experience { Experience {} }

pub fn Experience.tally(self, symptom: Str, remedy: Str) -> Tally {
  @tallies.get((symptom, remedy)) else Tally {}
}

pub fn Experience.evidence(self, symptom: Str) -> [Evidence] {
  if @histories.get(symptom) is some(history) { history.evidence } else { [] }
}

// Counts a new incident, and returns whether it's the turn of this one to explore.
pub fn Experience.add_incident(edit self, symptom: Str, policy: Policy) -> Bool {
  @incident_counts.increment(symptom)
  policy.explore_every is some(period) and @incident_counts[symptom] % period == 0
}

pub fn Experience.add_cure(edit self, attempt: Attempt, policy: Policy, now: Moment) {
  @tallies.get_or_insert((attempt.symptom, attempt.remedy), Tally {}).cures += 1
  learn(edit @histories, attempt, policy, now, is_cure: true)
}

pub fn Experience.add_failure(edit self, attempt: Attempt, now: Moment) {
  @tallies.get_or_insert((attempt.symptom, attempt.remedy), Tally {}).failures += 1
  @recent_failures.push_back(Failure { attempt, at: now })
}

// Moves the failures that are a probation old into the evidence.
pub fn Experience.catch_up(edit self, policy: Policy, now: Moment) {
  claim identical(@tallies, old @tallies)

  while @recent_failures.first() is some(failure) and are_apart(failure.at, now, policy.probation) {
    decreases @recent_failures.size

    learn(edit @histories, failure.attempt, policy, now, is_cure: false)
    @recent_failures.pop_front()
  }
}

fn learn(
  edit histories: Map<Text, History>,
  attempt: Attempt,
  policy: Policy,
  now: Moment,
  is_cure: Bool,
) {
  edit history = histories.get_or_insert(attempt.symptom, History { evidence: [], faded_at: now })
  if are_apart(history.faded_at, now, policy.probation) {
    history.fade(policy.half_life)
    history.faded_at = now
  }

  edit evidence = history.evidence_for(attempt)
  edit sample = if is_cure { evidence.cures } else { evidence.failures }
  sample.count += 1.0
  sample.minutes += minutes(attempt.downtime)
}

// Fading lets the estimates follow a fleet that changes. It's also what gives a remedy that's being
// skipped another try, since its failures fade while the others' outcomes keep arriving.
fn History.fade(edit self, half_life: Int) {
  factor = (0.5).pow(1.0 / F64(half_life))
  for edit evidence in @evidence {
    evidence.cures.scale(factor)
    evidence.failures.scale(factor)
  }

  @evidence.retain(evidence => evidence.cures.count + evidence.failures.count > negligible_count)
}

const negligible_count = 0.001

fn Sample.scale(edit self, factor: F64) {
  @count *= factor
  @minutes *= factor
}

fn History.evidence_for(edit self, attempt: Attempt) -> edit Evidence {
  at = @evidence.find_where(evidence => {
    evidence.remedy == attempt.remedy and evidence.failed_before == attempt.failed_before
  }) else @evidence.size

  if at == @evidence.size {
    @evidence.push(Evidence { remedy: attempt.remedy, failed_before: attempt.failed_before })
  }

  @evidence[at]
}

// This looks both ways, so that one time from far in the future can't stop the learning for good.
fn are_apart(a: Moment, b: Moment, gap: Duration) -> Bool { (a - b).abs() >= gap }

pub fn minutes(duration: Duration) -> F64 { duration.float_seconds() / 60.0 }
