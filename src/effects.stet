// Works out the chance of each of several independent effects, from outcomes that only say whether
// any of a set of them worked. Statisticians call this fitting a noisy-OR model.
//
// An effect with strength s fails with chance e^-s, so the strengths in a set add up. The
// log-likelihood is then concave, and Newton's method finds its one peak. Fitting one effect at a
// time would be simpler, but it stalls when some sets have far more outcomes than others.

// How often a set of effects has been applied together, and with what result.
pub data Outcomes { effects: List<Size>, cures: F64, failures: F64 }

// The fit ends when a step promises to add less than this to the log-likelihood. That takes about
// ten steps, so the other two limits only keep rounding errors from making it go on forever.
const tolerance = 1e-8
const max_steps = 200
const max_halvings = 60

// Returns the likeliest chance of each effect.
pub fn fit_chances(effect_count: Size, seen: [Outcomes]) -> List<F64> {
  // Each effect starts with one cure and one failure, so that no evidence can make it certain.
  priors = List.filled_by(effect_count, effect => Outcomes {
    effects: [effect],
    cures: 1.0,
    failures: 1.0,
  })

  all = priors + seen.filter(outcomes => not outcomes.effects.is_empty())

  var strengths = List.filled(effect_count, (2.0).ln())
  for _ in 0..max_steps { strengths = improved(strengths, all) else break }
  strengths.map(chance_of)
}

fn chance_of(strength: F64) -> F64 { -(-strength).expm1() }

// Takes one step of Newton's method, shortened until it helps. Returns none at the peak.
fn improved(strengths: [F64], all: [Outcomes]) -> List<F64>? {
  var slopes = List.filled(strengths.size, 0.0)
  var curvature = List.filled(strengths.size, List.filled(strengths.size, 0.0))
  for outcomes in all {
    odds_against = 1.0 / outcomes.strength(strengths).expm1()
    for row in outcomes.effects {
      slopes[row] += outcomes.cures * odds_against - outcomes.failures
      for column in outcomes.effects {
        curvature[row][column] += outcomes.cures * odds_against * (1.0 + odds_against)
      }
    }
  }

  var step = solve(curvature, slopes)
  if dot(step, slopes) < tolerance { return none }
  before = log_likelihood(strengths, all)
  for _ in 0..max_halvings {
    moved = List.filled_by(strengths.size, at => strengths[at] + step[at])
    if moved.all(strength => strength > 0.0) and log_likelihood(moved, all) > before {
      return moved
    }

    for edit length in step { length /= 2.0 }
  }

  none
}

fn Outcomes.strength(self, strengths: [F64]) -> F64 { @effects.sum(effect => strengths[effect]) }

fn log_likelihood(strengths: [F64], all: [Outcomes]) -> F64 {
  all.sum(outcomes => {
    strength = outcomes.strength(strengths)
    outcomes.cures * chance_of(strength).ln() - outcomes.failures * strength
  })
}

// Solves matrix * x = values by Gaussian elimination. The matrix is positive definite, so it needs
// no pivoting.
fn solve(take matrix: List<List<F64>>, take values: List<F64>) -> List<F64> {
  for pivot in 0..values.size {
    for row in pivot + 1..values.size {
      factor = matrix[row][pivot] / matrix[pivot][pivot]
      for column in pivot..values.size { matrix[row][column] -= factor * matrix[pivot][column] }
      values[row] -= factor * values[pivot]
    }
  }

  for row in reverse 0..values.size {
    values[row] = (values[row] - dot(matrix[row][row + 1..], values[row + 1..])) / matrix[row][row]
  }

  values
}

fn dot(a: [F64], b: [F64]) -> F64 {
  var total = 0.0
  for at, value in a { total += value * b[at] }
  total
}
