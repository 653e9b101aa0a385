// Estimates, for one symptom, the chance that a remedy cures it once certain others have failed.
//
// Each remedy has an effect of its own, and also has the effects of all that it covers. It cures if
// any of them works, and an effect that has failed in an incident won't work there again. Taking
// the effects to be independent gives a chance for any situation, even one that has never come up.
// If a situation's own outcomes contradict that chance, they overrule it, which catches effects
// that aren't independent.

import bitset { BitSet }

import ./catalog { Catalog }
import ./effects { Outcomes, fit_chances }
import ./experience { Evidence, Sample, minutes }

// How many standard deviations a chance may be from a situation's own outcomes.
const plausible_deviations = 2.0

// Its lists are indexed by position in the catalog.
pub type Estimates { effects: List<BitSet>, effect_chances: List<F64>, records: List<Record> }

data Record { trials: List<Trial>, minutes_if_cured: F64, minutes_if_failed: F64 }

// How a remedy has done in one situation.
data Trial { ruled_out: BitSet, new_effects: BitSet, cures: Sample, failures: Sample }

pub fn Estimates.new(catalog: Catalog, evidence: [Evidence]) -> Estimates {
  records = List.filled_by(catalog.remedies.size, remedy => record_of(catalog, remedy, evidence))
  outcomes = records.flat_map(record => record.trials.map(trial => Outcomes {
    effects: trial.new_effects.list(),
    cures: trial.cures.count,
    failures: trial.failures.count,
  }))

  Estimates {
    effects: catalog.effects,
    effect_chances: fit_chances(records.size, outcomes),
    records,
  }
}

pub fn Estimates.chance(self, remedy: Size, ruled_out: BitSet) -> F64 {
  var all_fail = 1.0
  for effect in @effects[remedy].iter() {
    if not ruled_out.has(effect) { all_fail *= 1.0 - @effect_chances[effect] }
  }

  var cures = 0.0, failures = 0.0
  for trial in @records[remedy].trials {
    if trial.ruled_out.key() == ruled_out.key() {
      cures += trial.cures.count
      failures += trial.failures.count
    }
  }

  nearest_plausible(1.0 - all_fail, cures, failures)
}

// Moves a chance into the Wilson score interval of these outcomes. An average of the two would
// favor whichever situation is the familiar one, and plans would keep useless steps just to reach
// it.
fn nearest_plausible(chance: F64, cures: F64, failures: F64) -> F64 {
  attempts = cures + failures
  if attempts == 0.0 { return chance }
  padding = plausible_deviations * plausible_deviations
  middle = cures + padding / 2.0
  spread = plausible_deviations * (cures * failures / attempts + padding / 4.0).sqrt()
  min(
    max(chance, (middle - spread) / (attempts + padding)),
    (middle + spread) / (attempts + padding),
  )
}

// Returns how long a subject can expect to stay unhealthy while a remedy with this chance is tried.
pub fn Estimates.expected_minutes(self, remedy: Size, chance: F64) -> F64 {
  record = @records[remedy]
  chance * record.minutes_if_cured + (1.0 - chance) * record.minutes_if_failed
}

fn record_of(catalog: Catalog, remedy: Size, evidence: [Evidence]) -> Record {
  var trials = List<Trial>()
  for seen in evidence {
    if seen.remedy != catalog.remedies[remedy].name { continue }

    // The catalog can't say what a dropped remedy's failure ruled out, and without that the outcome
    // would be read as if it hadn't happened.
    if seen.failed_before.any(name => catalog.position(name) is none) { continue }
    ruled_out = catalog.ruled_out_positions(seen.failed_before)
    var new_effects = copy catalog.effects[remedy]
    new_effects.remove_all(ruled_out)
    trials.push(Trial { ruled_out, new_effects, cures: seen.cures, failures: seen.failures })
  }

  watch = minutes(catalog.remedies[remedy].watch)
  Record {
    minutes_if_cured: mean_minutes(trials.map(trial => trial.cures), guess: watch / 2.0),
    minutes_if_failed: mean_minutes(trials.map(trial => trial.failures), guess: watch),
    trials,
  }
}

// The guess counts as one more attempt.
fn mean_minutes(samples: [Sample], guess: F64) -> F64 {
  (guess + samples.sum(sample => sample.minutes)) / (1.0 + samples.sum(sample => sample.count))
}
